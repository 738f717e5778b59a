import ./pose { Axis }
import ./samples { fly_json, hovering, pose_of, rig_of, with_fields }
import ./rig_file

// Aligns a model with a real fly, from poses whose left wings are 3 degrees out.
fn aligned(model: Str, real: Str, max_shift: Int) -> (rig_file.RigFile, List<Pose>) {
  leeway = Leeway { file: rig_file.parse(model), max_shift }
  truths = [
    hovering(),
    pose_of([-0.2, 0.1, 0.1, 30.0, 40.0, -5.0, -50.0, 20.0, 130.0, 55.0, 15.0, 60.0]),
  ]
  filmed = truths.map(truth => rig_of(real).draw(truth))
  var readings = Readings.of(leeway.file), sightings = List<Sighting>()
  for i, truth in truths {
    var pose = copy truth
    pose.values[Int(Axis.left_stroke)] += 3000
    sightings.push(Sighting { silhouettes: filmed[i], pose })
  }

  for _ in 0..20 { align(leeway, edit readings, edit sightings) }
  (leeway.adjusted(readings), sightings.map(seen => seen.pose))
}

test "it mends a hinge and the wings' angles together" {
  real = with_fields(fly_json(), `"wing_scale": 0.95`).replace("[0.05, 0.33,", "[0.15, 0.33,")
  (new, poses) = aligned(fly_json(), real, 20)
  expect new.wing.hinge[0].is_near(0.15, 0.02) and new.wing_scale.is_near(0.95, 0.01)
  expect poses[0].units(:left_stroke).is_near(25.0, 1.0)
}

test "what's pinned stays still, and what's out of range stops at its end" {
  model = fly_json().replace("[-180, 180]", "[30, 30]")
  (new, poses) = aligned(model, with_fields(model, `"body_scale": 1.3`), 0)
  expect new.body_scale == 1.25 and new.wing_scale.is_near(1.0, 0.02)
  expect new.cameras == rig_file.parse(model).cameras
  expect poses.all(pose => pose.value(:yaw) == 30_000)
}
