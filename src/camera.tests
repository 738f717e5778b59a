import random
import extra/space { Quat }
import ./insect { ellipsoid }
import ./raster { Ellipse }

const image = Extent { width: 70, height: 50 }

// It's close, so that the perspective is strong.
const front = Placement {
  position: vec3(0.0, -6.0, 0.0),
  looks_at: vec3(0.0, 0.0, 0.0),
  up: vec3(0.0, 0.0, 1.0),
  pixels_per_mm: 10.0,
  is_telecentric: false,
}

fn aimed(placement: Placement) -> Camera {
  Camera.aim("test", image, placement) else panic("it has a direction")
}

test "right is right and up is up" {
  ball = ellipsoid(vec3(1.0, 3.0, 2.0), vec3(0.5, 0.5, 0.5))
  expect aimed(Placement { ..front, is_telecentric: true }).outline(ball)
    == Outline { x: 45.0, y: 5.0, xx: 25.0, xy: 0.0, yy: 25.0 }
}

test "an image has its left and top edges, but not its right and bottom ones" {
  camera = aimed(Placement { ..front, is_telecentric: true })
  expect camera.sees(vec3(-3.5, 0.0, 2.5)) and camera.sees(vec3(3.499, 0.0, -2.499))
  (x, z) = each((-3.501, 0.0), (0.0, 2.501), (3.5, 0.0), (0.0, -2.5))
  expect not camera.sees(vec3(x, 0.0, z))
}

test "a camera needs a direction and a way up" {
  expect Camera.aim("test", image, Placement { ..front, position: front.looks_at }) is none
  expect Camera.aim("test", image, Placement { ..front, up: vec3(0.0, each(0.0, 3.0), 0.0) })
    is none
}

test "a camera only faces what's wholly in front of it" {
  expect aimed(front).faces(front.looks_at, 5.9) and not aimed(front).faces(front.looks_at, 6.1)
  expect not aimed(front).faces(vec3(0.0, -9.0, 0.0), 1.0)
}

// The plain version follows a pixel's ray through the lab. It returns how near the ray passes to
// the ellipsoid's center, which is under 1 if it hits.
fn nearest_pass(placement: Placement, x: Int, y: Int, shape: Ellipsoid) -> F64 {
  sight = placement.looks_at - placement.position
  right = sight.cross(placement.up).normalize_or_zero()
  upward = right.cross(sight).normalize_or_zero()
  offset = right * (F64(x) + 0.5 - 35.0 - placement.shift[0])
    + upward * (25.0 + placement.shift[1] - F64(y) - 0.5)
  through = placement.looks_at + offset / placement.pixels_per_mm
  direction = if placement.is_telecentric { sight } else { through - placement.position }
  to_ball = shape.inverse() else panic("an ellipsoid has volume")
  to_ball.transform_point(through)
    .cross(to_ball.transform_vector(direction).normalize_or_zero())
    .length()
}

test "a pixel is black if its ray hits the ellipsoid" (
  seed: u32,
  is_telecentric: Bool,
  moved: [i8; 2],
) {
  var rng = random.new(seed)
  points = List.filled_by(5, _ => vec3(rng.float(), rng.float(), rng.float()))
  around = points.map(point => point * 2.0 - vec3(1.0, 1.0, 1.0))
  position = around[0].normalize_or_zero() * 7.0
  shift = [F64(moved[0]) / 10.0, F64(moved[1]) / 10.0]
  placement = Placement { ..front, position, looks_at: around[1] * 0.5, is_telecentric, shift }
  radii = points[2].times(vec3(2.0, 1.0, 0.3)) + vec3(0.02, 0.02, 0.02)
  turn = Quat.from_rotation_vector(around[3] * 3.0)
  shape = Affine.from_scale_rotation_translation(radii, turn, around[4] * 1.5)

  mask = raster.draw([Ellipse(aimed(placement).outline(shape), image)], image)
  for y in 0..image.height {
    for x in 0..image.width {
      pass = nearest_pass(placement, x, y, shape)

      // Rounding decides a ray that just grazes it.
      if not pass.is_near(1.0, 0.0005) { expect mask.is_black(x, y) == (pass < 1.0) }
    }
  }
}
