import ./samples { fly, hovering }

const columns = "frame,x,y,z,yaw,pitch,roll,left_stroke,left_elevation,left_pitch,"
  + "right_stroke,right_elevation,right_pitch\n"

const row = "7,0.2,-0.1,0.100,30,45,5,25,10,50,-15,-5,120\n"

fn refusal_of(text: Str) -> Text {
  _ = decode(text, fly().limits) catch e { return e.reason }
  "accepted"
}

test "a row is read exactly" {
  expect decode(columns + row, fly().limits) == [Row { frame: "7", pose: hovering() }]
}

test "a wing may be unknown, but only as a whole" {
  rows = decode(columns + row.replace("25,10,50", "unknown,unknown,unknown"), fly().limits)
  expect rows[0].pose.is_known == [true, false, true]
  expect refusal_of(columns + row.replace("25,", "unknown,"))
    == "line 2: left_stroke must be a number with at most 3 decimal places"
  expect refusal_of(columns + "7," + "unknown,".repeat(6) + "25,10,50,-15,-5,120")
    == "line 2: a wing is known, but the body isn't"
}

test "a bad table is refused" {
  expect refusal_of(columns + row + row) == "line 3: the frame has another row"
  expect refusal_of(columns + "../" + row).contains("no slash")
  expect refusal_of(columns + row.replace("120", "170.001"))
    == "line 2: right_pitch is outside the rig's limits"
  expect refusal_of(columns.replace("yaw", "heading") + row) == "there's no column named yaw"
  expect refusal_of(columns + "7,1\n").contains("line 2")
}
