import ./samples { fly_json }

// Returns why the sample is refused after one edit.
fn refusal(from: Str, to: Str) -> Text {
  _ = decode(fly_json().replace(from, to)) catch e { return e.reason }
  "accepted"
}

test "the example is read" {
  rig = decode(fly_json())
  expect rig.cameras.map(camera => camera.name) == ["front", "side", "top"]
  expect rig.limits.range(:x) == Range { low: -1200, high: 1200, is_circle: false }
  expect rig.limits.range(:yaw).is_circle
  expect rig.limits.range(:right_pitch) == Range { low: 10_000, high: 170_000, is_circle: false }
}

test "a number that's out of range is named" {
  expect refusal("[0.27,", "[0,") == `"body[0].radii[0]": must be from 0.000001 to 1000000`
  expect refusal("[150,", each("[1e300,", `["NaN",`)).contains("cameras[0].position[0]")
  expect refusal(`"width": 100`, `"width": 0`).contains("cameras[0].width")
  expect refusal("[0, 80]", "[80, 0]") == `"limits.pitch": must have its lower end first`
  expect refusal("[-180, 180]", "[-180, 181]").contains("more than 360 degrees")
}

test "a misspelled name is refused" { expect refusal(`"up"`, `"upp"`).contains("upp") }

test "a camera's name has to be a folder of its own" {
  expect refusal(`"top"`, each(`""`, `".."`, `"a/b"`)).contains("must be a folder's name")
  expect refusal(`"top"`, `"side"`) == "two cameras are named side"
}

test "a camera has to see the whole insect" {
  expect refusal("[0, 1, 0]", "[0, 0, 1]").starts_with("camera top needs a line of sight")
  expect refusal("[0, 0, 150]", "[0, 0, 4]").ends_with("beside or behind camera top")
  expect refusal("[0, 0, 150]", `[0, 0, 4], "telecentric": true`) == "accepted"
}
