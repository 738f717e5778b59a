import random
import ./insect
import ./samples { any_pose, fly, hovering, speckled }

const origin = vec3(0.0, 0.0, 0.0)

test "it finds the fly among specks" (seed: u32) {
  var rng = random.new(seed)
  rig = fly()
  truth = any_pose(rig, edit rng)
  place = insect.body_frame(truth).at
  whole = locate(rig.cameras, speckled(rig.draw(truth), 20, edit rng), origin)
  wingless = locate(rig.cameras, speckled(rig.draw(truth, [:body]), 20, edit rng), origin)
  expect (wingless - place).length() < 0.6

  // Wings that are both swept back draw the middle as far as the abdomen.
  expect (whole - place).length() < rig.insect.reach() / 2.0
}

test "what the cameras leave open is taken from the fallback" {
  rig = fly()
  fallback = vec3(1.0, 1.0, 1.0)
  expect locate(rig.cameras, rig.draw(hovering().without(:body)), fallback) == fallback
  from_above = locate(rig.cameras[2..], rig.draw(hovering(), [:body])[2..], fallback)
  expect from_above.z.is_near(1.0, 0.02) and from_above.xy().length() < 0.3
}
