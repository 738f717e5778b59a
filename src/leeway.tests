import ./dials { dials_of }
import ./samples { fly_json, with_fields }

fn leeway_of(text: Str, max_shift: MaxShift) -> Leeway {
  Leeway { file: rig_file.parse(text), max_shift }
}

// Returns the numbers that the dials stand for, after each one is turned toward the same value.
fn turned_to(leeway: Leeway, value: F64) -> Readings {
  var readings = Readings.of(leeway.file)
  for dial in dials_of(leeway.file) { readings.at(dial) = value }
  Readings.of(leeway.adjusted(readings))
}

const shifted = fly_json().replace(`"up": [0, 1, 0]`, `"up": [0, 1, 0], "shift": [2, -1.23456]`)

test "each number stops at the end of its range, and the hinge's doesn't grow with the scale" {
  leeway = leeway_of(with_fields(shifted, `"body_scale": 2`), 20)
  expect turned_to(leeway, 1e9) == Readings {
    body_scale: 2.5,
    wing_scale: 1.25,
    hinge: [0.2375, 0.5175, 0.4675],
    shifts: [[20.0, 20.0], [20.0, 20.0], [22.0, 18.76]],
  }

  lowest = turned_to(leeway, -1e9)
  expect (lowest.body_scale, lowest.wing_scale) == (1.6, 0.8)
  expect lowest.shifts == [[-20.0, -20.0], [-20.0, -20.0], [-18.0, -21.23]]
}

test "no number goes beyond what a rig may have" {
  leeway = leeway_of(with_fields(shifted, `"body_scale": 9, "wing_scale": 0.11`), Int.max_value())
  expect turned_to(leeway, 1e9).body_scale == 10.0 and turned_to(leeway, -1e9).wing_scale == 0.1
  expect turned_to(leeway, 1e9).shifts[0][0] == 1e6
}

test "a max shift of 0 keeps the cameras still" (value: F64) {
  expect turned_to(leeway_of(shifted, 0), value).shifts == [[0.0, 0.0], [0.0, 0.0], [2.0, -1.23456]]
}

test "the given values are kept to their last digit" {
  leeway = leeway_of(with_fields(shifted, `"wing_scale": 1.0123456789`), 20)
  expect leeway.adjusted(Readings.of(leeway.file)) == leeway.file
}

test "each dial turns its own number" {
  leeway = leeway_of(shifted, 20)
  values = [1.1, 0.93, 0.1, 0.2, 0.3, 1.0, 2.0, 3.0, 4.0, 5.0, 6.0]
  var readings = Readings.of(leeway.file)
  for i, dial in dials_of(leeway.file) { readings.at(dial) = values[i] + 1e-6 }
  new = leeway.adjusted(readings)
  expect (new.body_scale, new.wing_scale) == (1.1, 0.93) and new.wing.hinge == [0.1, 0.2, 0.3]
  expect new.cameras.map(camera => camera.shift) == [[1.0, 2.0], [3.0, 4.0], [5.0, 6.0]]
}

test "wings that are held keep their scale and hinge, to the last digit" (value: F64) {
  leeway = leeway_of(with_fields(shifted, `"wing_scale": 1.0123456789`), 20)
  (free, held) =
    (turned_to(leeway, value), turned_to(Leeway { ..leeway, holds_wings: true }, value))
  expect held == Readings { ..free, wing_scale: 1.0123456789, hinge: [0.05, 0.33, 0.28] }
}

test "a camera that's held keeps its shift, and no other does" {
  expect turned_to(Leeway { ..leeway_of(shifted, 20), held_cameras: [0, 2] }, 7.0).shifts
    == [[0.0, 0.0], [7.0, 7.0], [2.0, -1.23456]]
}
