import ./evidence { usual_min_pixels }
import ./samples { fly_json, with_fields }

fn decode(text: [u8]) -> Rig { parse(text).rig() }

// Returns why the sample is refused after one edit.
fn refusal(from: Str, to: Str) -> Text {
  _ = decode(fly_json().replace(from, to)) catch e { return e.reason }
  "accepted"
}

test "the example is read" {
  rig = decode(fly_json())
  expect rig.cameras.map(camera => camera.name) == ["front", "side", "top"]
  expect rig.limits.range(:x) == Range { low: -1200, high: 1200, is_circle: false }
  expect rig.limits.range(:yaw).is_circle
  expect rig.limits.range(:right_pitch) == Range { low: 10_000, high: 170_000, is_circle: false }
}

test "a number that's out of range is named" {
  expect refusal("[0.27,", "[0,") == `"body[0].radii[0]": must be from 0.000001 to 1000000`
  expect refusal("[150,", each("[1e300,", `["NaN",`)).contains("cameras[0].position[0]")
  expect refusal(`"width": 100`, `"width": 0`).contains("cameras[0].width")
  expect refusal("[0, 80]", "[80, 0]") == `"limits.pitch": must have its lower end first`
  expect refusal("[-180, 180]", "[-180, 181]").contains("more than 360 degrees")
}

test "a misspelled name is refused" { expect refusal(`"up"`, `"upp"`).contains("upp") }

test "a camera's name has to be a folder of its own" {
  expect refusal(`"top"`, each(`""`, `".."`, `"a/b"`)).contains("must be a folder's name")
  expect refusal(`"top"`, `"side"`) == "two cameras are named side"
}

test "a camera has to see the whole insect" {
  expect refusal("[0, 1, 0]", "[0, 0, 1]").starts_with("camera top needs a line of sight")
  expect refusal("[0, 0, 150]", "[0, 0, 4]").ends_with("beside or behind camera top")
  expect refusal("[0, 0, 150]", `[0, 0, 4], "telecentric": true`) == "accepted"
}

test "a scale is from 0.1 to 10" {
  field = each("body_scale", "wing_scale")
  expect refusal(`"body"`, "\"{field}\": {each("0.1", "10")}, \"body\"") == "accepted"
  expect refusal(`"body"`, "\"{field}\": {each("0", "0.099", "10.01", "-1")}, \"body\"")
    == "\"{field}\": must be from 0.1 to 10"
}

test "a shift is two numbers" {
  shift = each("[1]", "[1, 2, 3]", "[0, 1e7]", `["NaN", 0]`, "null")
  expect refusal(`"up"`, `"shift": ` + shift + `, "up"`).contains("cameras[0].shift")
}

test "the body's scale takes the hinge along, and the wing's doesn't" {
  written = decode(fly_json()).insect
  insect = decode(with_fields(fly_json(), `"body_scale": 2, "wing_scale": 0.5`)).insect
  expect insect.body
    == written.body.map(piece => Ellipsoid { linear: piece.linear * 2.0, at: piece.at * 2.0 })
  expect insect.wing
    == written.wing.map(piece => Ellipsoid { linear: piece.linear * 0.5, at: piece.at * 0.5 })
  expect insect.hinge.at == written.hinge.at * 2.0 and insect.hinge.linear == written.hinge.linear
}

test "the rules are for the scaled insect" {
  expect usual_min_pixels(decode(fly_json())) == 27
  expect usual_min_pixels(decode(with_fields(fly_json(), `"wing_scale": 2`))) == 108

  (from, to, scale, reason) = each(
    ("[0, 0, 150]", "[0, 0, 6]", `"wing_scale": 2`, "the limits let the insect get beside"),
    ("1.2, 0.02]", "1.2, 1e-6]", `"wing_scale": 0.5`, "wing_scale takes a length"),
    ("[0.27,", "[1e-6,", `"body_scale": 0.5`, "body_scale takes a length"),
  )
  expect refusal(from, to) == "accepted"
  message = {
    _ = decode(with_fields(fly_json().replace(from, to), scale))
    "accepted"
  } catch e {
    e.reason
  }

  expect message.starts_with(reason)
}

test "a rig is written with its numbers side by side, and with its scales and shifts" {
  text = parse(fly_json().replace(`"name": "top"`, `"name": "top", "telecentric": false`)).text()
  expect text.starts_with("\{\n  \"cameras\": [\n    \{\n      \"name\": \"front\",\n")
  expect text.contains("\n  \"body_scale\": 1,\n  \"wing_scale\": 1,\n")
  expect text.contains("\n    \"hinge\": [0.05, 0.33, 0.28],\n")
  expect text.count(`"shift": [0, 0]`) == 3 and text.count("telecentric") == 1
  expect text.ends_with("]\n  }\n}\n")
}

test "a rig is read back as it was written" (name: FolderName, shift: [Number; 2], scale: Scale) {
  var file = parse(fly_json())
  file.cameras = file.cameras.map(entry => CameraEntry { ..entry, name, shift })
  file.wing_scale = scale
  expect parse(file.text()) == file
}
