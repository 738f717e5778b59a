// Poses as CSV, with a row for each frame and a column for each axis.
import csv
import ./answer { Fit }
import ./pose {
  Axis, DecimalPlaces, Hundredths, Limits, Part, Pose, Tenths, Thousandths, Value, Whole,
  all_places, last_place,
}
import ./rig_file { is_file_name }

const unknown = "unknown"

pub fn report_header() -> Text {
  line(
    ["frame", "score"]
      + Axis.all.map(axis => "{axis.name}")
      + ["left_pixels", "right_pixels", "trials"]
  )
}

// The fit's angles have to be rounded to these places already.
pub fn report_row(frame: Str, fit: Fit, angle_places: DecimalPlaces = all_places) -> Text {
  line(
    ["{frame}", "{fit.score}"]
      + Axis.all.map(axis => value_text(fit.pose, axis, angle_places))
      + ["{fit.left_pixels}", "{fit.right_pixels}", "{fit.trials}"]
  )
}

// Returns each frame's score with a rig before it was calibrated, and after.
pub fn comparison(frames: [Text], before: [Fit], after: [Fit]) -> Text {
  var text = line(["frame", "before", "after"])
  for i, frame in frames {
    text += line(["{frame}", "{before[i].score}", "{after[i].score}"])
  }

  text
}

fn value_text(pose: Pose, axis: Axis, angle_places: DecimalPlaces) -> Text {
  // An unknown part is never given a number, and a number is exactly the one that was scored.
  claim pose.has(axis.part) or result == unknown
  spec places = if axis.is_angle { angle_places } else { 3 }
  claim if pose.has(axis.part) { reads_as(result, places, pose.value(axis)) }

  // An angle has exactly the places that were asked for, and a position has three.
  claim if pose.has(axis.part) { has_places(result, places) }

  if not pose.has(axis.part) { return unknown }
  number_text(pose.value(axis), if axis.is_angle { angle_places } else { all_places })
}

// Says that a text is exactly this many thousandths.
spec fn reads_as(text: Str, places: DecimalPlaces, value: Value) -> Bool {
  match places {
    0 => Whole.read(text) is some(number) and number.units * 1000 == value
    1 => Tenths.read(text) is some(number) and number.units * 100 == value
    2 => Hundredths.read(text) is some(number) and number.units * 10 == value
    else => Thousandths.read(text) is some(number) and number.units == value
  }
}

spec fn has_places(text: Str, places: DecimalPlaces) -> Bool {
  if places == 0 {
    not text.has('.')
  } else {
    text.size > places and text[text.size - places - 1] == '.'
  }
}

fn number_text(value: Value, places: DecimalPlaces) -> Text {
  require value % last_place(places) == 0
  claim reads_as(result, places, value)
  claim has_places(result, places)

  units = value / last_place(places)
  match places {
    0 => Whole.units(units).text()
    1 => Tenths.units(units).text()
    2 => Hundredths.units(units).text()
    else => Thousandths.units(units).text()
  }
}

fn line(cells: [Text]) -> Text {
  var writer = csv.Writer.for_programs(',', line_ending: :lf)
  writer.write_row(cells)
  writer.take_text()
}

pub data Row { frame: Text, pose: Pose }

// Hidden files aren't frames. macOS leaves one beside each file that it copies to some disks.
pub fn is_frame_name(name: Str) -> Bool { is_file_name(name) and not name.starts_with(".") }

pub data BadTable { reason: Text }

// Columns are found by name, and any others are ignored, so a report can be read back.
pub fn decode(text: Str, limits: Limits) -> List<Row> {
  var rows = List<Row>(), frames = Set<Text>()
  {
    var reader = csv.named_reader(text, ',')
    for column in ["frame"] + Axis.all.map(axis => "{axis.name}") {
      if not reader.names.has(column) {
        fail BadTable { reason: "there's no column named {column}" }
      }
    }

    while reader.next() {
      row = read_row(reader, limits)
      if frames.has(row.frame) { fail refusal(reader, "the frame has another row") }
      frames.add(row.frame)
      rows.push(row)
    }
  } catch csv.ParseError(e) {
    fail BadTable { reason: "{e}" }
  }

  rows
}

fn read_row(reader: csv.Reader, limits: Limits) -> Row {
  frame = cell(reader, "frame")
  if not is_frame_name(frame) {
    fail refusal(reader, "frame must be a file's name, with no slash, and no dot at its start")
  }

  var pose = limits.middle()
  for part in Part.all {
    axes = part.axes()
    if axes.all(axis => cell(reader, axis.name) == unknown) { continue }
    pose = pose.including(part)
    if not pose.has(part) { fail refusal(reader, "a wing is known, but the body isn't") }
    for axis in axes {
      value = Thousandths.read(cell(reader, axis.name))
        else fail refusal(reader, "{axis.name} must be a number with at most 3 decimal places")
      if not limits.range(axis).has(value.units) {
        fail refusal(reader, "{axis.name} is outside the rig's limits")
      }

      pose.values[Int(axis)] = value.units
    }
  }

  Row { frame, pose }
}

fn cell(reader: csv.Reader, column: Str) -> Text {
  reader.get(column) else panic("the header has every column")
}

fn refusal(reader: csv.Reader, reason: Str) -> BadTable {
  BadTable { reason: "line {reader.line}: {reason}" }
}
