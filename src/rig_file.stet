// Reads and writes a rig as JSON, and refuses one that couldn't be drawn. README.md describes the
// format.
import json { Json }
import vectors { vec3 }
import ./camera { Camera, Placement }
import ./insect { Ellipsoid, Insect, Point }
import ./mask { Extent, Side }
import ./pose { Axis, Limits, Range, Thousandths, axis_count, full_turn }
import ./rig { Rig }

// These bounds are far beyond any real rig. They keep the geometry's products finite and nonzero.
type Number = F64 where -1e6 <= it <= 1e6, "must be from -1000000 to 1000000"
type Positive = F64 where 1e-6 <= it <= 1e6, "must be from 0.000001 to 1000000"
type Scale = F64 where 0.1 <= it <= 10.0, "must be from 0.1 to 10"
type Bound = Thousandths where -1_000_000 <= it <= 1_000_000

type Interval = [Bound; 2] where it[0] <= it[1], "must have its lower end first"
type FolderName = Text where is_file_name(it), "must be a folder's name, with no slash"
type Shape = List<Piece> where it.size > 0, "must have an ellipsoid"
type Cameras = List<CameraEntry> where it.size > 0, "must have a camera"

// A rig as it's written.
pub data RigFile is Json {
  cameras: Cameras,
  body_scale: Scale = 1.0,
  wing_scale: Scale = 1.0,
  body: Shape,
  wing: WingEntry,
  limits: LimitsEntry,
}

pub data CameraEntry {
  name: FolderName,
  width: Side,
  height: Side,
  pixels_per_mm: Positive,
  position: [Number; 3],
  looks_at: [Number; 3],
  up: [Number; 3],
  // This is optional so that it's only written back if it was there.
  telecentric: Bool?,
  shift: [Number; 2] = [0.0, 0.0],
}

CameraEntry is Json { null_is_none = false }

pub data Piece is Json { center: [Number; 3], radii: [Positive; 3] }

pub data WingEntry is Json { hinge: [Number; 3], stroke_plane: Number, shape: Shape }

pub data LimitsEntry is Json {
  x: Interval,
  y: Interval,
  z: Interval,
  yaw: Interval,
  pitch: Interval,
  roll: Interval,
  stroke: Interval,
  elevation: Interval,
  wing_pitch: Interval,
}

pub fn is_file_name(name: Str) -> Bool {
  name != "" and name != "." and name != ".." and not name.has('/') and not name.has(0)
}

pub data BadRig { reason: Text }

pub fn parse(text: [u8]) -> RigFile {
  json.decode_strict<RigFile>(text) catch e { fail BadRig { reason: "{e}" } }
}

// Lays a rig out for editing, with a line for each field.
pub fn RigFile.text(self) -> Text {
  claim parse(result) returns read_back and identical(read_back, self)

  compact = json.encode(self)
  text = with_numbers_in_rows(json.pretty(compact))

  // JSON is compared, and not values, since `==` takes -0 for 0.
  written = parse(text) catch e { panic("a rig can't be read back: {e.reason}") }
  if json.try_decode<RigFile>(compact) is none or json.encode(written) != compact {
    panic("a rig changed as it was written")
  }

  text
}

// Puts each list of numbers on one line.
fn with_numbers_in_rows(pretty: Str) -> Text {
  var text = "", follows_number = false
  for line in pretty.lines() {
    item = line.trim_start()
    is_number = item.get(0) is some('-' | '0'..='9')
    if is_number or follows_number {
      text += if is_number and follows_number { " {item}" } else { "{item}" }
    } else {
      text += if text.is_empty() { "{line}" } else { "\n{line}" }
    }

    follows_number = is_number
  }

  text + "\n"
}

pub fn RigFile.rig(self) -> Rig {
  rig = Rig {
    cameras: @cameras.map(entry => entry.camera()),
    insect: @insect(),
    limits: @limits.limits(),
  }

  for camera in rig.cameras {
    if rig.cameras.count(other => other.name == camera.name) > 1 {
      fail BadRig { reason: "two cameras are named {camera.name}" }
    }

    if not rig.stays_in_front_of(camera) {
      fail BadRig { reason: "the limits let the insect get beside or behind camera {camera.name}" }
    }
  }

  rig
}

fn point(xyz: [Number; 3]) -> Point { vec3(xyz[0], xyz[1], xyz[2]) }

fn RigFile.insect(self) -> Insect {
  Insect {
    body: @body.map(piece => piece.ellipsoid(@body_scale) else fail out_of_bounds("body_scale")),
    wing: @wing.shape.map(
      piece => piece.ellipsoid(@wing_scale) else fail out_of_bounds("wing_scale")
    ),
    hinge: insect.hinge_at(
      scaled(@wing.hinge, @body_scale) else fail out_of_bounds("body_scale"),
      @wing.stroke_plane,
    ),
  }
}

fn out_of_bounds(field: Str) -> BadRig {
  BadRig { reason: "{field} takes a length beyond 1000000, or a radius below 0.000001" }
}

// These two return none if scaling makes a number that couldn't have been written.
fn scaled(xyz: [Number; 3], scale: Scale) -> Point? {
  vec3(try Number.of(xyz[0] * scale), try Number.of(xyz[1] * scale), try Number.of(xyz[2] * scale))
}

fn Piece.ellipsoid(self, scale: Scale) -> Ellipsoid? {
  if @radii.any(radius => Positive.of(radius * scale) is none) { return none }
  insect.ellipsoid(try scaled(@center, scale), vec3(@radii[0], @radii[1], @radii[2]) * scale)
}

fn CameraEntry.camera(self) -> Camera {
  placement = Placement {
    position: point(@position),
    looks_at: point(@looks_at),
    up: point(@up),
    pixels_per_mm: @pixels_per_mm,
    is_telecentric: @telecentric else false,
    shift: [@shift[0], @shift[1]],
  }

  Camera.aim(@name, Extent { width: @width, height: @height }, placement)
    else fail BadRig { reason: "camera {@name} needs a line of sight, and an up that crosses it" }
}

fn LimitsEntry.limits(self) -> Limits {
  var ranges = [@range(:x); axis_count]
  for axis in Axis.all { ranges[Int(axis)] = @range(axis) }
  Limits { ranges }
}

fn LimitsEntry.range(self, axis: Axis) -> Range {
  ends = match axis {
    :x => @x
    :y => @y
    :z => @z
    :yaw => @yaw
    :pitch => @pitch
    :roll => @roll
    :left_stroke | :right_stroke => @stroke
    :left_elevation | :right_elevation => @elevation
    :left_pitch | :right_pitch => @wing_pitch
  }

  (low, high) = (ends[0].units, ends[1].units)
  if axis.is_angle and high - low > full_turn {
    fail BadRig { reason: "the limits of an angle are more than 360 degrees apart" }
  }

  Range { low, high, is_circle: axis.is_angle and high - low == full_turn }
}
