import random
import ./samples { any_pose, fly_json, rig_of }

pub fn ellipse_count(view: View) -> Size { view.sweeps.size }

test "each lane has the outlines of its own trial, to the last bit" (
  seed: u32,
  is_known: [Bool; 3],
  moving: Part,
  is_telecentric: Bool,
) {
  var rng = random.new(seed)
  top_camera = `"up": [0.3, 1, 0], "telecentric": ` + "{is_telecentric}"
  rig = rig_of(fly_json().replace(`"up": [0, 1, 0]`, top_camera))
  start = Pose { ..any_pose(rig, edit rng), is_known }
  parts = Part.all.filter(part => moving is :body or part == moving)
  var batch = Batch(rig, start, parts), trials = [start; lanes]
  for lane in 0..lanes {
    other = any_pose(rig, edit rng)
    for axis in Axis.all {
      if parts.has(axis.part) { trials[lane].values[Int(axis)] = other.value(axis) }
    }

    batch.set(lane, trials[lane])
  }

  batch.project(rig)
  for lane in 0..lanes {
    expect batch.views.map(view => List.filled_by(ellipse_count(view), i => view.outline(i, lane)))
      == rig.outlines(trials[lane], parts)
  }
}
