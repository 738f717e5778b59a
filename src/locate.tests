import random
import ./insect
import ./samples { any_pose, fly, hovering, speckled }

const origin = vec3(0.0, 0.0, 0.0)

test "it finds the fly among specks" (seed: u32) {
  var rng = random.new(seed)
  rig = fly()
  truth = any_pose(rig, edit rng)
  found = locate(rig.cameras, speckled(rig.draw(truth), 20, edit rng), origin)
  expect (found - insect.body_frame(truth).at).length() < 1.0
}

test "what the cameras leave open is taken from the fallback" {
  rig = fly()
  fallback = vec3(1.0, 1.0, 1.0)
  expect locate(rig.cameras, rig.draw(hovering().without(:body)), fallback) == fallback
  from_above = locate(rig.cameras[2..], rig.draw(hovering(), [:body])[2..], fallback)
  expect from_above.z.is_near(1.0, 0.02) and from_above.xy().length() < 0.3
}
