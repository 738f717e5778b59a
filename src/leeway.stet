// What calibrating may change in a rig, and how far.
import ./rig { Rig }
import ./rig_file { CameraEntry, RigFile, WingEntry }

pub type MaxShift = Int where it >= 0

pub data Leeway {
  file: RigFile,
  max_shift: MaxShift,
  // What's held keeps its given value. Cameras are listed by their places in the rig.
  holds_wings: Bool = false,
  held_cameras: List<Int> = [],
}

// Says that a rig differs from the given one only in its scales, hinge and shifts, and that those
// are in their ranges.
pub spec fn Leeway.allows(self, new: RigFile) -> Bool {
  given = @file
  0.8 * given.body_scale <= new.body_scale <= 1.25 * given.body_scale
    and 0.8 * given.wing_scale <= new.wing_scale <= 1.25 * given.wing_scale
    and (not @holds_wings or @has_given_wings(new))
    and identical(new.body, given.body)
    and identical(new.limits, given.limits)
    and identical(new.wing, WingEntry { ..given.wing, hinge: new.wing.hinge })
    and every i in 0..3 {
      is_within(new.wing.hinge[i], given.wing.hinge[i], largest_radius(given) / 4.0)
    }
    and new.cameras.size == given.cameras.size
    and every i, camera in given.cameras {
      identical(new.cameras[i], CameraEntry { ..camera, shift: new.cameras[i].shift })
        and is_within(new.cameras[i].shift[0], camera.shift[0], F64(@max_shift))
        and is_within(new.cameras[i].shift[1], camera.shift[1], F64(@max_shift))
        and (not @held_cameras.has(i) or new.cameras[i].shift == camera.shift)
    }
}

pub fn Leeway.has_given_wings(self, new: RigFile) -> Bool {
  new.wing_scale == @file.wing_scale and new.wing.hinge == @file.wing.hinge
}

spec fn is_within(new: F64, given: F64, most: F64) -> Bool {
  new == given or given - most <= new <= given + most
}

// This is the body's, before it's scaled.
fn largest_radius(file: RigFile) -> F64 {
  claim every piece in file.body {
    every radius in piece.radii { radius <= result }
  }

  claim any piece in file.body {
    any radius in piece.radii { radius == result }
  }

  var largest: F64 = file.body[0].radii[0]
  for piece in file.body {
    for radius in piece.radii {
      if radius > largest { largest = radius }
    }
  }

  largest
}

// One number that may change. It moves in decimal steps, so that it's short when it's written.
pub data Dial { given: F64, low: F64, high: F64, steps_per_unit: F64 }

// Returns the step in the range that's nearest to a value. The given value needn't be on a step.
pub fn Dial.nearest(self, value: F64) -> F64 {
  claim identical(result, @given) or @low <= result <= @high

  (first, last) = ((@low * @steps_per_unit).ceil(), (@high * @steps_per_unit).floor())
  steps = min(max((value * @steps_per_unit).round(), first), last)
  stepped = steps / @steps_per_unit + 0.0  // Adding 0 turns -0 into 0.
  if value != @given and @low <= stepped <= @high { stepped } else { @given }
}

fn scale_dial(given: F64) -> Dial {
  Dial { given, low: max(0.8 * given, 0.1), high: min(1.25 * given, 10.0), steps_per_unit: 1e4 }
}

fn dial_around(given: F64, most: F64, steps_per_unit: F64) -> Dial {
  Dial { given, low: max(given - most, -1e6), high: min(given + most, 1e6), steps_per_unit }
}

// A dial that's held has only its given value.
fn Dial.held_if(self, is_held: Bool) -> Dial {
  if is_held { Dial { ..self, low: @given, high: @given } } else { self }
}

fn Leeway.wing_dial(self) -> Dial { scale_dial(@file.wing_scale).held_if(@holds_wings) }

fn Leeway.hinge_dial(self, axis: Size) -> Dial {
  radius = largest_radius(@file)
  places = max(3.0 - radius.log10().floor(), 0.0)
  dial_around(@file.wing.hinge[axis], radius / 4.0, 10.0.pow(places).round()).held_if(@holds_wings)
}

fn Leeway.shift_dial(self, camera: Size, axis: Size) -> Dial {
  dial_around(@file.cameras[camera].shift[axis], F64(@max_shift), 100.0)
    .held_if(@held_cameras.has(camera))
}

// The dials come in this order: the body's scale, the wing's, the hinge, and each camera's shift.
const first_hinge = 2
pub const first_shift = 5

pub fn values_of(file: RigFile) -> List<F64> {
  Leeway { file, max_shift: 0 }.dials().map(dial => dial.given)
}

pub fn Leeway.dials(self) -> List<Dial> {
  [scale_dial(@file.body_scale), @wing_dial()]
    + List.filled_by(3, axis => @hinge_dial(axis))
    + List.filled_by(2 * @file.cameras.size, i => @shift_dial(i / 2, i % 2))
}

// Returns roughly how far each dial turns to move an outline by the insect's reach.
pub fn Leeway.strides(self, rig: Rig) -> List<F64> {
  reach = rig.insect.reach()
  [@file.body_scale, @file.wing_scale]
    + List.filled(3, reach / @file.body_scale)
    + rig.cameras.flat_map(camera => List.filled(2, reach * camera.pixels_per_mm))
}

// Returns the rig with each dial as near to its value as it may be.
pub fn Leeway.adjusted(self, values: [F64]) -> RigFile {
  require values.size == first_shift + 2 * @file.cameras.size
  claim @allows(result)

  var new = copy @file
  new.body_scale = scale_dial(@file.body_scale).nearest(values[0])
  new.wing_scale = @wing_dial().nearest(values[1])
  for axis in 0..3 {
    new.wing.hinge[axis] = @hinge_dial(axis).nearest(values[first_hinge + axis])
  }

  new.cameras = List.filled_by(@file.cameras.size, i => {
    right = @shift_dial(i, 0).nearest(values[first_shift + 2 * i])
    down = @shift_dial(i, 1).nearest(values[first_shift + 2 * i + 1])
    CameraEntry { ..@file.cameras[i], shift: [right, down] }
  })

  new
}

// Returns none if `fit` would refuse the rig, as it does one whose insect could reach a camera.
pub fn Leeway.rig_with(self, values: [F64]) -> Rig? {
  @adjusted(values).rig() catch _ { return none }
}
