// Masks can't tell a shift of all the cameras that see the insect from a move of it. So those drift
// together as they're tuned, and out of line with any camera that's held.
import ./dials { Dial, Readings }
import ./insect { Point, body_frame }
import ./leeway { Leeway }
import ./locate { Ray, locate }
import ./pose { Axis, Limits, Pose, steps_per_unit }
import ./rig { Rig }

// Takes the drift out of the shifts, and moves the insect instead. It changes nothing if no camera
// is held, or if the limits have no room for one of the poses to move.
pub fn undo(leeway: Leeway, edit readings: Readings, edit poses: List<Pose>) {
  require poses.size > 0

  free = leeway.free_cameras()
  if free.size == leeway.file.cameras.size { return }

  given = leeway.rig_with(Readings.of(leeway.file)) else panic("the leeway's own rig is valid")
  tuned = leeway.rig_with(readings) else panic("only a valid rig is tuned")
  place = body_frame(poses[0]).at
  drift = drift_at(place, given, tuned, free)
  moved = poses.filter_map(pose => moved_by(drift, pose, given.limits))
  if moved.size < poses.size { return }

  poses = moved
  for i, camera in given.cameras {
    way = camera.image_of(place + drift) - camera.image_of(place)
    for (dial, pixels) in [(Dial.shift(i, 0), way.x), (Dial.shift(i, 1), way.y)] {
      leeway.turn(edit readings, dial, readings.at(dial) - pixels)
    }
  }
}

// Returns how far a point would have to move for some of the given cameras to see it where the
// tuned ones do.
fn drift_at(place: Point, given: Rig, tuned: Rig, cameras: [Int]) -> Point {
  rays = cameras.map(i => {
    seen = tuned.cameras[i].image_of(place)
    Ray { camera: given.cameras[i], x: seen.x, y: seen.y }
  })

  locate(rays, place) - place
}

// Returns none if the pose would leave its limits.
fn moved_by(way: Point, pose: Pose, limits: Limits) -> Pose? {
  var moved = copy pose
  for (axis, length) in [(Axis.x, way.x), (Axis.y, way.y), (Axis.z, way.z)] {
    range = limits.range(axis)
    value = F64(pose.value(axis)) + length * F64(steps_per_unit)
    moved.values[Int(axis)] = try value.round().to_int(range.low, range.high)
  }

  moved
}
