// A camera turns an ellipsoid in the lab into the exact ellipse that it hides in the image.
import vectors { Vec2, vec2, vec3 }
import extra/space { Affine, Mat3 }
import ./insect { Ellipsoid, Point }
import ./mask { Extent }
import ./raster { Outline }

// Where a camera is and how much it magnifies what's at `looks_at`, the middle of its image.
pub data Placement {
  position: Point,
  looks_at: Point,
  up: Point,
  pixels_per_mm: F64,
  // A telecentric lens has no perspective.
  is_telecentric: Bool,
  // Everything in the image is moved this many pixels right and down.
  shift: [F64; 2] = [0.0, 0.0],
}

pub data Camera {
  name: Text,
  extent: Extent,
  pixels_per_mm: F64,
  // Maps a point in the lab to (x * w, y * w, w), where (x, y) is its place in the image. w is its
  // depth as a share of that of `looks_at`, or is always 1 for a telecentric lens.
  to_image: Affine<F64>,
}

// Returns none if the camera has no direction, or `up` is along its line of sight.
pub fn Camera.aim(name: Str, extent: Extent, placement: Placement) -> Camera? {
  sight = placement.looks_at - placement.position
  forward = try sight.normalize()
  sideways = forward.cross(try placement.up.normalize())
  if sideways.length() < 1e-9 { return none }
  right = try sideways.normalize()
  down = forward.cross(right)

  w_row = if placement.is_telecentric { vec3(0.0, 0.0, 0.0) } else { forward / sight.length() }
  middle = vec3(F64(extent.width) / 2.0, F64(extent.height) / 2.0, 1.0)
    + vec3(placement.shift[0], placement.shift[1], 0.0)
  linear = Mat3 {
    x: right * placement.pixels_per_mm + w_row * middle.x,
    y: down * placement.pixels_per_mm + w_row * middle.y,
    z: w_row,
  }.transpose()

  to_image = Affine { linear, at: middle - linear.apply(placement.looks_at) }
  Camera { name, extent, pixels_per_mm: placement.pixels_per_mm, to_image }
}

// Says whether a ball is wholly in front of the camera. Only then is an outline an ellipse.
pub fn Camera.faces(self, center: Point, radius: F64) -> Bool {
  @to_image.transform_point(center).z > radius * @to_image.linear.transpose().z.length()
}

// Returns the place in the image of a point that's in front of the camera.
pub fn Camera.image_of(self, point: Point) -> Vec2<F64> {
  seen = @to_image.transform_point(point)
  vec2(seen.x / seen.z, seen.y / seen.z)
}

// Says whether such a point falls in one of its pixels.
pub fn Camera.sees(self, point: Point) -> Bool {
  place = @image_of(point)
  0.0 <= place.x < F64(@extent.width) and 0.0 <= place.y < F64(@extent.height)
}

// This is the ellipsoid's dual quadric, projected. Working relative to the image of its center
// avoids subtracting large numbers, which would lose the width of a thin wing that's seen edge on.
pub inline fn Camera.outline(self, ellipsoid: Ellipsoid) -> Outline {
  seen = @to_image.times(ellipsoid)
  rows = seen.linear.transpose()
  (x, y) = (seen.at.x / seen.at.z, seen.at.y / seen.at.z)
  (across, down) = (rows.x - rows.z * x, rows.y - rows.z * y)
  scale = 1.0 / (seen.at.z * seen.at.z - rows.z.dot(rows.z))

  // Perspective moves the ellipse's center away from the image of the ellipsoid's.
  (shift_x, shift_y) = (-across.dot(rows.z) * scale, -down.dot(rows.z) * scale)
  Outline {
    x: x + shift_x,
    y: y + shift_y,
    xx: across.dot(across) * scale + shift_x * shift_x,
    xy: across.dot(down) * scale + shift_x * shift_y,
    yy: down.dot(down) * scale + shift_y * shift_y,
  }
}
