import ./rig_file
import ./samples { fly_json, hovering }

fn holding(held_cameras: List<Int>) -> Leeway {
  Leeway { file: rig_file.parse(fly_json()), max_shift: 20, held_cameras }
}

// The front and top cameras have shifted as if the insect were half a millimeter further along y.
fn drifted() -> Readings {
  Readings { ..Readings.of(holding([]).file), shifts: [[7.0, 0.0], [0.0, 0.0], [0.0, -7.0]] }
}

test "the drift of the cameras that are free becomes a move of the insect" {
  var readings = drifted(), poses: List<Pose> = [hovering()]
  undo(holding([1]), edit readings, edit poses)
  expect readings.shifts.all(shift => shift.all(pixels => pixels.is_near(0.0, 0.02)))
  expect poses[0].units(:y).is_near(hovering().units(:y) + 0.5, 0.002)
}

test "nothing changes if no camera is held, or if one of the poses has no room" {
  (leeway, y) = each((holding([]), 0), (holding([1]), 1000))
  var other = hovering()
  other.values[Int(Axis.y)] = y
  var readings = drifted(), poses: List<Pose> = [hovering(), other]
  undo(leeway, edit readings, edit poses)
  expect readings == drifted() and poses == [hovering(), other]
}
