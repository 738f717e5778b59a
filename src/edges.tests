import random
import ./samples { any_pose, fly, fly_json, hovering, rig_of }

fn gaps(rig: Rig, silhouettes: [Mask], pose: Pose) -> List<(Edge, F64)> {
  views = rig.outlines(pose, Part.all)
  find(rig, silhouettes, pose).map(edge => (edge, edge.gap(views)))
}

test "a pose's own silhouettes have their edges at its outlines" (seed: u32) {
  var rng = random.new(seed)
  pose = any_pose(fly(), edit rng)
  sizes = gaps(fly(), fly().draw(pose), pose).map(((_, gap)) => gap.abs()).sorted_by(gap => gap)
  expect sizes.size > 100 and sizes[sizes.size / 2] < 0.5
}

test "a gap is how far the silhouette has moved outward" {
  moved = rig_of(fly_json().replace(`"up"`, `"shift": [2, -1], "up"`)).draw(hovering())
  found = gaps(fly(), moved, hovering())
  right = found.count(((edge, gap)) => gap.is_near(edge.outward.dot(vec2(2.0, -1.0)), 0.75))
  expect found.size > 300 and right * 10 > found.size * 8
}

test "a mask of one color has no edges" (is_all_black: Bool) {
  plain = fly().cameras.map(camera => Mask.of_pixels(camera.extent, (_, _) => is_all_black))
  expect find(fly(), plain, hovering()).is_empty()
}
