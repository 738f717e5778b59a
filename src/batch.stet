// Projects several trials at once, with one in each lane of a vector. The arithmetic is that of
// Rig.outlines, in the same order, so the outlines are the same to the last bit.
import vectors { vec3 }
import extra/space { Affine, Mat3 }
import ./camera { Camera }
import ./canvas { Canvas }
import ./insect { Insect, Point, body_frame }
import ./lanes { Areas, Lane, lanes }
import ./mask { Extent }
import ./pose { Axis, Part, Pose, axis_count, steps_per_unit }
import ./raster { Area, Ellipse, Outline }
import ./rig { Rig }
import ./sweep { ChordEnds, Sweeps }

type Affines { numbers: [[F64; lanes]; 12] = [[0.0; lanes]; 12] }

inline fn Affines.at(self, lane: Lane) -> Affine<F64> {
  Affine {
    linear: Mat3 { x: @vector(0, lane), y: @vector(3, lane), z: @vector(6, lane) },
    at: @vector(9, lane),
  }
}

inline fn Affines.vector(self, first: Int, lane: Lane) -> Point {
  vec3(@numbers[first][lane], @numbers[first + 1][lane], @numbers[first + 2][lane])
}

inline fn Affines.set(edit self, lane: Lane, map: Affine<F64>) {
  @set_vector(0, lane, map.linear.x)
  @set_vector(3, lane, map.linear.y)
  @set_vector(6, lane, map.linear.z)
  @set_vector(9, lane, map.at)
}

inline fn Affines.set_vector(edit self, first: Int, lane: Lane, vector: Point) {
  @numbers[first][lane] = vector.x
  @numbers[first + 1][lane] = vector.y
  @numbers[first + 2][lane] = vector.z
}

type Outlines { numbers: [[F64; lanes]; 5] = [[0.0; lanes]; 5] }

inline fn Outlines.at(self, lane: Lane) -> Outline {
  Outline {
    x: @numbers[0][lane],
    y: @numbers[1][lane],
    xx: @numbers[2][lane],
    xy: @numbers[3][lane],
    yy: @numbers[4][lane],
  }
}

inline fn Outlines.set(edit self, lane: Lane, outline: Outline) {
  @numbers[0][lane] = outline.x
  @numbers[1][lane] = outline.y
  @numbers[2][lane] = outline.xx
  @numbers[3][lane] = outline.xy
  @numbers[4][lane] = outline.yy
}

// What one camera sees of each lane's trial.
pub type View { outlines: List<Outlines>, sweeps: List<Sweeps>, areas: Areas }

pub inline fn View.outline(self, ellipse: Size, lane: Lane) -> Outline {
  @outlines[ellipse].at(lane)
}

// Returns an area that has every tile in which the lane's trial draws.
pub inline fn View.area(self, lane: Lane) -> Area { @areas.at(lane) }

// The scratch space for drawing. It keeps only its memory from one trial to the next.
pub type Pen { chord_ends: List<ChordEnds> = [], clipped: List<Sweeps> = [] }
  claim @chord_ends.is_empty() and @clipped.is_empty()

pub fn Pen.new() -> Pen { Pen {} }

// Draws the part of a lane's trial that's on the canvas, which has to have all of its columns.
pub inline fn View.draw(self, lane: Lane, extent: Extent, edit pen: Pen, edit canvas: Canvas) {
  claim identical(pen, old pen)
  claim canvas.area == old canvas.area and canvas.tiles.size == old canvas.tiles.size
  claim if (old canvas).is_tidy() { canvas.is_tidy() }

  bands = canvas.area.bands()
  is_whole = bands == @area(lane).bands()
  if not is_whole { @clip(lane, canvas.area, edit pen.clipped) }
  sweeps = if is_whole { @sweeps[..] } else { pen.clipped[..] }
  size = bands * canvas.area.columns()
  if not sweep.draw(sweeps, lane, canvas.area, edit pen.chord_ends, edit canvas.tiles[..size]) {
    @draw_the_rest(lane, extent, edit canvas)
  }

  pen.clipped.clear()
}

fn View.clip(self, lane: Lane, strip: Area, edit clipped: List<Sweeps>) {
  clipped.grow_to(@sweeps.size, Sweeps())
  for i, sweeps in @sweeps { clipped[i].set(lane, sweeps.at(lane).within(strip)) }
}

// Has raster draw the ellipses that couldn't be swept.
fn View.draw_the_rest(self, lane: Lane, extent: Extent, edit canvas: Canvas) {
  claim canvas.area == old canvas.area and canvas.tiles.size == old canvas.tiles.size
  claim if (old canvas).is_tidy() { canvas.is_tidy() }

  for i, sweeps in @sweeps {
    sweep = sweeps.at(lane)
    if sweep.window == 0 and not sweep.area.is_empty() {
      canvas.draw(Ellipse(@outline(i, lane), extent))
    }
  }
}

// Each step has a loop of its own, so that the processor can work on several ellipses at once.
simd fn View.project(edit self, camera: Camera, placed: [Affines]) {
  for i, edit outlines in @outlines {
    ellipsoids = placed[i]
    for lane in 0..lanes { outlines.set(lane, camera.outline(ellipsoids.at(lane))) }
  }

  for i, edit sweeps in @sweeps {
    outlines = @outlines[i]
    for lane in 0..lanes { sweeps.set_outline(lane, outlines.at(lane)) }
  }

  for edit sweeps in @sweeps {
    for lane in 0..lanes { sweeps.plan(lane, camera.extent) }
  }

  var areas = Areas {}
  for sweeps in @sweeps {
    for lane in 0..lanes { areas.set(lane, areas.at(lane).with(sweeps.at(lane).area)) }
  }

  for lane in 0..lanes { @areas.set(lane, areas.at(lane)) }
}

// Trials that differ from a start only in some parts, which are all that it projects.
pub type Batch {
  parts: List<Part>,
  values: [[i32; lanes]; axis_count],
  body: Affines,
  placed: List<Affines>,
  pub readonly views: List<View>,
}

pub fn Batch.new(rig: Rig, start: Pose, moving: [Part]) -> Batch {
  parts = moving.filter(part => start.has(part))
  count = parts.sum(part => rig.insect.shape_of(part).size)
  var batch = Batch {
    parts,
    values: [[0; lanes]; axis_count],
    body: Affines {},
    placed: List.filled(count, Affines {}),
    views: rig.cameras.map(_ => View {
      outlines: List.filled(count, Outlines {}),
      sweeps: List.filled(count, Sweeps()),
      areas: Areas {},
    }),
  }

  body = body_frame(start)
  for lane in 0..lanes {
    batch.set(lane, start)
    batch.body.set(lane, body)
  }

  batch
}

pub inline fn Batch.set(edit self, lane: Lane, trial: Pose) {
  for i in 0..axis_count { @values[i][lane] = i32(trial.values[i]) }
}

// Brings the views up to date with the trials that have been set.
pub simd fn Batch.project(edit self, rig: Rig) {
  if @parts.has(:body) { @body = @body_frames() }
  var count = 0
  for part in @parts {
    frames = if part is :body { @body } else { @wing_frames(rig.insect, part) }
    for piece in rig.insect.shape_of(part) {
      edit placed = @placed[count]
      for lane in 0..lanes { placed.set(lane, frames.at(lane).times(piece)) }
      count += 1
    }
  }

  for i, edit view in @views { view.project(rig.cameras[i], @placed) }
}

inline fn Batch.units(self, axis: Axis, lane: Lane) -> F64 {
  F64(@values[Int(axis)][lane]) / F64(steps_per_unit)
}

// This is insect.body_frame.
inline fn Batch.body_frames(self) -> Affines {
  var angles = [[0.0; lanes]; 3], frames = Affines {}
  for lane in 0..lanes {
    angles[0][lane] = @units(:yaw, lane)
    angles[1][lane] = -@units(:pitch, lane)
    angles[2][lane] = @units(:roll, lane)
  }

  turns = Turns(angles)
  for lane in 0..lanes {
    linear =
      then_about_x(then_about_y(about_z(turns.at(0, lane)), turns.at(1, lane)), turns.at(2, lane))
    frames.set(lane, Affine {
      linear,
      at: vec3(@units(:x, lane), @units(:y, lane), @units(:z, lane)),
    })
  }

  frames
}

// This is the body's frame times Insect.joint.
inline fn Batch.wing_frames(self, insect: Insect, wing: Part) -> Affines {
  (stroke, elevation, pitch, side) = if wing is :left_wing {
    (Axis.left_stroke, Axis.left_elevation, Axis.left_pitch, 1.0)
  } else {
    (Axis.right_stroke, Axis.right_elevation, Axis.right_pitch, -1.0)
  }

  var angles = [[0.0; lanes]; 3], frames = Affines {}
  for lane in 0..lanes {
    angles[0][lane] = -@units(stroke, lane)
    angles[1][lane] = @units(elevation, lane)
    angles[2][lane] = -@units(pitch, lane)
  }

  turns = Turns(angles)
  hinge = insect.hinge
  mirror = vec3(1.0, side, 1.0)
  mirrored = Mat3 {
    x: hinge.linear.x * mirror,
    y: hinge.linear.y * mirror,
    z: hinge.linear.z * mirror,
  }

  for lane in 0..lanes {
    turn =
      then_about_y(then_about_x(about_z(turns.at(0, lane)), turns.at(1, lane)), turns.at(2, lane))
    frames.set(lane, @body.at(lane)
      .times(Affine { linear: mirrored.times(turn), at: hinge.at * mirror }))
  }

  frames
}

// The cosines and sines of three angles.
type Turns { cosines: [[F64; lanes]; 3], sines: [[F64; lanes]; 3] }

data Turn { cos: F64, sin: F64 }

simd fn Turns.new(degrees: [[F64; lanes]; 3]) -> Turns {
  var turns = Turns { cosines: degrees, sines: degrees }
  for i in 0..3 {
    var cosines = degrees[i], sines = degrees[i]
    for lane in 0..lanes {
      radians = sines[lane].to_radians()
      cosines[lane] = radians.cos()
      sines[lane] = radians.sin()
    }

    (turns.cosines[i], turns.sines[i]) = (cosines, sines)
  }

  turns
}

inline fn Turns.at(self, i: Int, lane: Lane) -> Turn {
  Turn { cos: @cosines[i][lane], sin: @sines[i][lane] }
}

inline fn about_z(turn: Turn) -> Mat3<F64> {
  Mat3 {
    x: vec3(turn.cos, turn.sin, 0.0),
    y: vec3(-turn.sin, turn.cos, 0.0),
    z: vec3(0.0, 0.0, 1.0),
  }
}

// These two multiply by a rotation, and skip its zeros and ones, which round nothing.
inline fn then_about_x(m: Mat3<F64>, turn: Turn) -> Mat3<F64> {
  Mat3 { x: m.x, y: m.y * turn.cos + m.z * turn.sin, z: m.z * turn.cos - m.y * turn.sin }
}

inline fn then_about_y(m: Mat3<F64>, turn: Turn) -> Mat3<F64> {
  Mat3 { x: m.x * turn.cos - m.z * turn.sin, y: m.y, z: m.x * turn.sin + m.z * turn.cos }
}
