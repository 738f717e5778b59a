// The numbers of a rig that calibrating may change.
import ./rig_file { RigFile }

// A hinge's axis is x, y or z, and a shift's is right or down. A camera is its place in the rig.
pub type Dial = body_scale | wing_scale | hinge(axis: Size) | shift(camera: Size, axis: Size)

// The searches draw their random numbers in this order, so changing it changes their answers.
pub fn dials_of(file: RigFile) -> List<Dial> {
  [Dial.body_scale, Dial.wing_scale]
    + List.filled_by(3, axis => Dial.hinge(axis))
    + List.filled_by(file.cameras.size, camera => shift_dials(camera)).join([])
}

pub fn shift_dials(camera: Size) -> List<Dial> { [:shift(camera, 0), :shift(camera, 1)] }

// A value for each dial. They needn't be in range, since a leeway decides what they may be.
pub data Readings { body_scale: F64, wing_scale: F64, hinge: [F64; 3], shifts: List<[F64; 2]> }

pub fn Readings.of(file: RigFile) -> Readings {
  hinge = file.wing.hinge
  Readings {
    body_scale: file.body_scale,
    wing_scale: file.wing_scale,
    hinge: [hinge[0], hinge[1], hinge[2]],
    shifts: file.cameras.map(camera => [F64(camera.shift[0]), camera.shift[1]]),
  }
}

pub fn Readings.at(self, dial: Dial) -> edit F64 {
  match dial {
    :body_scale => @body_scale
    :wing_scale => @wing_scale
    :hinge(axis) => @hinge[axis]
    :shift(camera, axis) => @shifts[camera][axis]
  }
}
