// The jointed model. The body and each wing are a few ellipsoids, and lengths are in millimeters.
//
// In the body's frame, x points to the head, y to the insect's left and z to its back. In the left
// wing's, the hinge is the origin, y points to the tip and x to the leading edge. The right wing is
// the left one's mirror image.
import vectors { Vec3, vec3 }
import extra/space { Affine, Mat3 }
import ./pose { Axis, Part, Pose }

pub type Point = Vec3<F64>

// An ellipsoid is stored as the map that makes it from the ball of radius 1 around the origin.
pub type Ellipsoid = Affine<F64>

pub fn ellipsoid(center: Point, radii: Point) -> Ellipsoid {
  Affine { linear: Mat3.from_scale(radii), at: center }
}

pub fn radii_of(piece: Ellipsoid) -> [F64; 3] {
  [piece.linear.x.length(), piece.linear.y.length(), piece.linear.z.length()]
}

pub data Insect {
  body: List<Ellipsoid>,
  wing: List<Ellipsoid>,
  // The left wing's hinge frame, whose x and y span the stroke plane. See `hinge_at`.
  hinge: Affine<F64>,
}

// The stroke plane is level when the body is pitched up by `stroke_plane` degrees.
pub fn hinge_at(place: Point, stroke_plane: F64) -> Affine<F64> {
  Affine { linear: about_y(stroke_plane), at: place }
}

pub fn Insect.shape_of(self, part: Part) -> [Ellipsoid] {
  if part is :body { @body } else { @wing }
}

// Enlarges each ellipsoid around its own center.
pub fn Insect.swollen(self, factor: F64) -> Insect {
  var larger = self
  for edit piece in larger.body { piece.linear *= factor }
  for edit piece in larger.wing { piece.linear *= factor }
  larger
}

// Returns the map from the body's frame to the lab's. Yaw turns the head to the left, pitch raises
// it, and roll raises the left side.
pub fn body_frame(pose: Pose) -> Affine<F64> {
  Affine {
    linear: about_z(pose.units(:yaw))
      .times(about_y(-pose.units(:pitch)))
      .times(about_x(pose.units(:roll))),
    at: vec3(pose.units(:x), pose.units(:y), pose.units(:z)),
  }
}

const mirror = ellipsoid(vec3(0.0, 0.0, 0.0), vec3(1.0, -1.0, 1.0))

// Returns the map from a part's frame to the body's.
pub fn Insect.joint(self, part: Part, pose: Pose) -> Affine<F64> {
  match part {
    :body => Affine.identity()
    :left_wing => @flapped(pose, :left_stroke, :left_elevation, :left_pitch)
    :right_wing => mirror.times(@flapped(pose, :right_stroke, :right_elevation, :right_pitch))
  }
}

// Stroke swings the tip forward, elevation lifts it out of the stroke plane, and pitch raises the
// leading edge.
fn Insect.flapped(self, pose: Pose, stroke: Axis, elevation: Axis, pitch: Axis) -> Affine<F64> {
  turn = about_z(-pose.units(stroke))
    .times(about_x(pose.units(elevation)))
    .times(about_y(-pose.units(pitch)))
  Affine { linear: @hinge.linear.times(turn), at: @hinge.at }
}

// Returns a distance from the body's origin that no part passes in any pose.
pub fn Insect.reach(self) -> F64 { max(reach_of(@body), @hinge.at.length() + reach_of(@wing)) }

fn reach_of(shape: [Ellipsoid]) -> F64 {
  var reach = 0.0
  for piece in shape {
    [x, y, z] = radii_of(piece)
    reach = max(reach, piece.at.length() + max(x, max(y, z)))
  }

  reach
}

// Returns how many times as broad a wing is, from its leading edge to its trailing one, as the
// body's thickest ellipsoid is across its middle axis.
pub fn Insect.wing_breadth(self) -> F64 {
  edges = @wing
    .flat_map(piece => [piece.at.x - radii_of(piece)[0], piece.at.x + radii_of(piece)[0]])
    .sorted_by(edge => edge)
  girths = @body.map(piece => 2.0 * radii_of(piece).sorted_by(radius => radius)[1])
  thickest = girths.max_by(girth => girth) else panic("a body has an ellipsoid")
  (edges[edges.size - 1] - edges[0]) / thickest
}

fn cos_sin(degrees: F64) -> (F64, F64) { (degrees.to_radians().cos(), degrees.to_radians().sin()) }

fn about_x(degrees: F64) -> Mat3<F64> {
  (c, s) = cos_sin(degrees)
  Mat3 { x: vec3(1.0, 0.0, 0.0), y: vec3(0.0, c, s), z: vec3(0.0, -s, c) }
}

fn about_y(degrees: F64) -> Mat3<F64> {
  (c, s) = cos_sin(degrees)
  Mat3 { x: vec3(c, 0.0, -s), y: vec3(0.0, 1.0, 0.0), z: vec3(s, 0.0, c) }
}

fn about_z(degrees: F64) -> Mat3<F64> {
  (c, s) = cos_sin(degrees)
  Mat3 { x: vec3(c, s, 0.0), y: vec3(-s, c, 0.0), z: vec3(0.0, 0.0, 1.0) }
}
