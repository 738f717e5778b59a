import ./samples { fly_json, hovering, rig_of, with_fields }

fn names(count: Size) -> List<Text> { List.filled_by(count, i => "{i}") }

expect sample_of(names(7), 3) == ["0", "2", "4"]
expect sample_of(names(7), 1) == ["0"]
expect sample_of(names(3), each(3, 4, Int.max_value())) == names(3)

test "a sample is in order, and has no frame twice" (count: u8, size: SampleSize) {
  picked = sample_of(names(count), size).map(name => name.to_int() else panic("it's a number"))
  expect picked.size == min(Int(count), size) and picked.is_sorted()
  expect Set.of(picked).size == picked.size
}

const brief = Fitting { attempts: 1, min_pixels: none }

fn calibrated(sample: Sample) -> Calibration {
  calibrate(Leeway { file: rig_file.parse(fly_json()), max_shift: 20 }, sample, brief)
}

test "an empty frame and a ruined one don't change what's found" {
  set_time_limit(120s)
  filmed = rig_of(with_fields(fly_json(), `"wing_scale": 0.9`)).draw(hovering())
  empty = filmed.map(image => Mask.blank(image.extent))
  var ruined = copy filmed
  ruined[2] = Mask.of_pixels(ruined[2].extent, (_, _) => true)
  alone = calibrated([filmed[..]])
  expect alone.after.total() < alone.before.total() / 2
  expect calibrated([empty[..], filmed[..], ruined[..]]).after.file == alone.after.file
}

test "wings that no frame shows keep their scale and hinge, even if the cameras are far off" {
  set_time_limit(120s)
  real = fly_json()
    .replace(`"front"`, `"front", "shift": [12, -15]`)
    .replace(`"side"`, `"side", "shift": [-14, 16]`)
  filmed = rig_of(real).draw(hovering(), [:body])
  leeway = Leeway { file: rig_file.parse(fly_json()), max_shift: 20 }
  found = fresh_start(leeway, [filmed[..]], brief) else panic("the frame is sound")
  expect found.total() < filmed.sum(image => image.black_count()) / 10
  expect found.file.wing_scale == 1.0 and found.file.wing == leeway.file.wing
}
