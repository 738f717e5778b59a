import ./evidence { score_of }
import ./samples { fly_json, hovering, rig_of, with_fields }
import ./rig_file
import ./mask

fn leeway_of(text: Str) -> Leeway { Leeway { file: rig_file.parse(text), max_shift: 20 } }

fn tuned(leeway: Leeway, silhouettes: [mask.Mask], pose: Pose) -> rig_file.RigFile {
  leeway.adjusted(tune(leeway, Readings.of(leeway.file), [Sighting { silhouettes, pose }]))
}

test "a frame's score is that of the plain drawing" (seed: u32) {
  var rng = random.new(seed)
  rig = rig_of(with_fields(fly_json(), `"body_scale": 1.2`))
  silhouettes = rig.draw(samples.any_pose(rig, edit rng))
  var frame = Frame { scorer: Scorer(silhouettes), pose: samples.any_pose(rig, edit rng) }
  expect frame.score(rig, frame.pose) == score_of(rig, silhouettes, frame.pose)
}

test "it finds a tethered insect's size, and a camera's shift" {
  model = fly_json().replace("[-1.2, 1.2]", "[0, 0]")
  real = with_fields(model, `"body_scale": 1.1, "wing_scale": 0.9`)
    .replace(`"up": [0, 1, 0]`, `"up": [0, 1, 0], "shift": [5, -3]`)
  pose = samples.pose_of([0.0, 0.0, 0.0, 30.0, 45.0, 5.0, 25.0, 10.0, 50.0, -15.0, -5.0, 120.0])
  new = tuned(leeway_of(model), rig_of(real).draw(pose), pose)
  expect new.body_scale.is_near(1.1, 0.03) and new.wing_scale.is_near(0.9, 0.03)
  expect new.cameras[2].shift[0].is_near(5.0, 0.5) and new.cameras[2].shift[1].is_near(-3.0, 0.5)
}

test "what the frames say nothing of keeps its value" {
  wingless = hovering().without(:left_wing).without(:right_wing)
  leeway = leeway_of(fly_json())
  new = tuned(leeway, rig_of(with_fields(fly_json(), `"body_scale": 1.2`)).draw(wingless), wingless)
  expect new.body_scale.is_near(1.2, 0.03)
  expect new.wing_scale == 1.0 and new.wing == leeway.file.wing
}

test "it doesn't grow the insect until it could reach a camera" {
  model = fly_json().replace("[0, 0, 150]", "[0, 0, 4.3]")
  real = with_fields(model, `"wing_scale": 1.2`).replace(`"z": [-1.2, 1.2]`, `"z": [0, 0.1]`)
  new = tuned(leeway_of(model), rig_of(real).draw(hovering()), hovering())
  expect new.wing_scale > 1.0 and new.rig().cameras.size == 3
}
