// What calibrating may change in a rig, and how far.
import ./dials { Dial, Readings }
import ./rig { Rig }
import ./rig_file { CameraEntry, RigFile, WingEntry }

pub type MaxShift = Int where it >= 0

pub data Leeway {
  file: RigFile,
  max_shift: MaxShift,
  // What's held keeps its given value. Cameras are listed by their places in the rig.
  holds_wings: Bool = false,
  held_cameras: List<Int> = [],
}

// Says that a rig differs from the given one only in its scales, hinge and shifts, and that those
// are in their ranges.
pub spec fn Leeway.allows(self, new: RigFile) -> Bool {
  given = @file
  0.8 * given.body_scale <= new.body_scale <= 1.25 * given.body_scale
    and 0.8 * given.wing_scale <= new.wing_scale <= 1.25 * given.wing_scale
    and (not @holds_wings or @has_given_wings(new))
    and identical(new.body, given.body)
    and identical(new.limits, given.limits)
    and identical(new.wing, WingEntry { ..given.wing, hinge: new.wing.hinge })
    and every i in 0..3 {
      is_within(new.wing.hinge[i], given.wing.hinge[i], largest_radius(given) / 4.0)
    }
    and new.cameras.size == given.cameras.size
    and every i, camera in given.cameras {
      identical(new.cameras[i], CameraEntry { ..camera, shift: new.cameras[i].shift })
        and is_within(new.cameras[i].shift[0], camera.shift[0], F64(@max_shift))
        and is_within(new.cameras[i].shift[1], camera.shift[1], F64(@max_shift))
        and (not @held_cameras.has(i) or new.cameras[i].shift == camera.shift)
    }
}

pub fn Leeway.has_given_wings(self, new: RigFile) -> Bool {
  new.wing_scale == @file.wing_scale and new.wing.hinge == @file.wing.hinge
}

spec fn is_within(new: F64, given: F64, most: F64) -> Bool {
  new == given or given - most <= new <= given + most
}

// This is the body's, before it's scaled.
fn largest_radius(file: RigFile) -> F64 {
  claim every piece in file.body {
    every radius in piece.radii { radius <= result }
  }

  claim any piece in file.body {
    any radius in piece.radii { radius == result }
  }

  var largest: F64 = file.body[0].radii[0]
  for piece in file.body {
    for radius in piece.radii {
      if radius > largest { largest = radius }
    }
  }

  largest
}

// How far a dial may turn. It moves in decimal steps, so that it's short when it's written.
pub data Travel { given: F64, low: F64, high: F64, steps_per_unit: F64 }

// Returns the step in the range that's nearest to a value. The given value needn't be on a step.
pub fn Travel.nearest(self, value: F64) -> F64 {
  claim identical(result, @given) or @low <= result <= @high

  (first, last) = ((@low * @steps_per_unit).ceil(), (@high * @steps_per_unit).floor())
  steps = min(max((value * @steps_per_unit).round(), first), last)
  stepped = steps / @steps_per_unit + 0.0  // Adding 0 turns -0 into 0.
  if value != @given and @low <= stepped <= @high { stepped } else { @given }
}

fn scale_travel(given: F64) -> Travel {
  Travel { given, low: max(0.8 * given, 0.1), high: min(1.25 * given, 10.0), steps_per_unit: 1e4 }
}

fn travel_around(given: F64, most: F64, steps_per_unit: F64) -> Travel {
  Travel { given, low: max(given - most, -1e6), high: min(given + most, 1e6), steps_per_unit }
}

// A dial that's held has only its given value.
pub fn Leeway.travel(self, dial: Dial) -> Travel {
  free = match dial {
    :body_scale => scale_travel(@file.body_scale)
    :wing_scale => scale_travel(@file.wing_scale)
    :hinge(axis) => {
      radius = largest_radius(@file)
      places = max(3.0 - radius.log10().floor(), 0.0)
      travel_around(@file.wing.hinge[axis], radius / 4.0, 10.0.pow(places).round())
    }
    :shift(camera, axis) => travel_around(@file.cameras[camera].shift[axis], F64(@max_shift), 100.0)
  }

  if @holds(dial) { Travel { ..free, low: free.given, high: free.given } } else { free }
}

pub fn Leeway.free_cameras(self) -> List<Int> {
  List.filled_by(@file.cameras.size, i => i).filter(i => not @held_cameras.has(i))
}

fn Leeway.holds(self, dial: Dial) -> Bool {
  match dial {
    :body_scale => false
    :wing_scale | :hinge(_) => @holds_wings
    :shift(camera, _) => @held_cameras.has(camera)
  }
}

// Returns roughly how far a dial turns to move an outline by the insect's reach.
pub fn Leeway.stride(self, dial: Dial, rig: Rig) -> F64 {
  match dial {
    :body_scale => @file.body_scale
    :wing_scale => @file.wing_scale
    :hinge(_) => rig.insect.reach() / @file.body_scale
    :shift(camera, _) => rig.insect.reach() * rig.cameras[camera].pixels_per_mm
  }
}

// Turns a dial as near to a value as it may be.
pub fn Leeway.turn(self, edit readings: Readings, dial: Dial, value: F64) {
  readings.at(dial) = @travel(dial).nearest(value)
}

// Returns the rig with each dial as near to its reading as it may be.
pub fn Leeway.adjusted(self, readings: Readings) -> RigFile {
  require readings.shifts.size == @file.cameras.size
  claim @allows(result)

  var new = copy @file
  new.body_scale = @allowed(readings, :body_scale)
  new.wing_scale = @allowed(readings, :wing_scale)
  for axis in 0..3 { new.wing.hinge[axis] = @allowed(readings, :hinge(axis)) }
  new.cameras = List.filled_by(@file.cameras.size, i => CameraEntry {
    ..@file.cameras[i],
    shift: [@allowed(readings, :shift(i, 0)), @allowed(readings, :shift(i, 1))],
  })

  new
}

fn Leeway.allowed(self, readings: Readings, dial: Dial) -> F64 {
  @travel(dial).nearest(readings.at(dial))
}

// Returns none if `fit` would refuse the rig, as it does one whose insect could reach a camera.
pub fn Leeway.rig_with(self, readings: Readings) -> Rig? {
  @adjusted(readings).rig() catch _ { return none }
}
