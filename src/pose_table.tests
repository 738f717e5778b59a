import random
import ./samples { any_pose, fly, hovering }

const columns = "frame,x,y,z,yaw,pitch,roll,left_stroke,left_elevation,left_pitch,"
  + "right_stroke,right_elevation,right_pitch\n"

const row = "7,0.2,-0.1,0.100,30,45,5,25,10,50,-15,-5,120\n"

fn refusal_of(text: Str) -> Text {
  _ = decode(text, fly().limits) catch e { return e.reason }
  "accepted"
}

test "a row is read exactly" {
  expect decode(columns + row, fly().limits) == [Row { frame: "7", pose: hovering() }]
}

test "a wing may be unknown, but only as a whole" {
  rows = decode(columns + row.replace("25,10,50", "unknown,unknown,unknown"), fly().limits)
  expect rows[0].pose.is_known == [true, false, true]
  expect refusal_of(columns + row.replace("25,", "unknown,"))
    == "line 2: left_stroke must be a number with at most 3 decimal places"
  expect refusal_of(columns + "7," + "unknown,".repeat(6) + "25,10,50,-15,-5,120")
    == "line 2: a wing is known, but the body isn't"
}

test "a bad table is refused" {
  expect refusal_of(columns + row + row) == "line 3: the frame has another row"
  expect refusal_of(columns + "../" + row).contains("no slash")
  expect refusal_of(columns + row.replace("120", "170.001"))
    == "line 2: right_pitch is outside the rig's limits"
  expect refusal_of(columns.replace("yaw", "heading") + row) == "there's no column named yaw"
  expect refusal_of(columns + "7,1\n").contains("line 2")
}

test "a table needs every column, and needn't have any rows" {
  rows = each("", row)
  expect refusal_of(columns + rows) == "accepted"
  names = columns.trim().split(',').list()
  missing = names[each(0..names.size)]
  header = names.map(name => if name == missing { "other" } else { name }).join(",")
  expect refusal_of("{header}\n{rows}") == "there's no column named {missing}"
}

fn fit_of(pose: Pose) -> Fit {
  Fit { pose, score: 3, left_pixels: 0, right_pixels: 40, trials: 9 }
}

test "a report has no angles for an unknown wing" {
  expect report_row("a,b", fit_of(hovering().without(:left_wing)))
    == `"a,b",3,0.200,-0.100,0.100,30.000,45.000,5.000,unknown,unknown,unknown,`
      + "-15.000,-5.000,120.000,0,40,9\n"
}

test "a report reads back as the very pose that was scored" (seed: u32, is_known: [Bool; 3]) {
  var rng = random.new(seed)
  scored = Pose { ..any_pose(fly(), edit rng), is_known }
  rows = decode(report_header() + report_row("1", fit_of(scored)), fly().limits)
  for axis in Axis.all {
    expect rows[0].pose.has(axis.part) == scored.has(axis.part)
    if scored.has(axis.part) { expect rows[0].pose.value(axis) == scored.value(axis) }
  }
}

test "a number has exactly its places, and zero has no sign" {
  expect number_text(0, 0) == "0" and number_text(0, 1) == "0.0" and number_text(0, 2) == "0.00"
  expect number_text(-27_000, 0) == "-27" and number_text(-300, 1) == "-0.3"
  expect number_text(-4_400, 2) == "-4.40" and number_text(-10, 2) == "-0.01"
}
