import ./pose { axis_count, steps_per_unit }
import ./samples

const forward = vec3(1.0, 0.0, 0.0)
const left = vec3(0.0, 1.0, 0.0)
const up = vec3(0.0, 0.0, 1.0)

fn posed(settings: [(Axis, Int)]) -> Pose {
  var whole = Pose { values: [0; axis_count], is_known: [true; 3] }
  for (axis, units) in settings { whole.values[Int(axis)] = units * steps_per_unit }
  whole
}

fn with_stroke_plane(degrees: F64) -> Insect {
  Insect {
    body: [ellipsoid(-forward, vec3(2.0, 1.0, 1.0))],
    wing: [ellipsoid(left * 2.0, vec3(0.5, 2.0, 0.1))],
    hinge: hinge_at(left, degrees),
  }
}

fn is_at(a: Point, b: Point) -> Bool { (a - b).length() < 1e-9 }

test "the body's angles turn it as README.md says" {
  expect is_at(body_frame(posed([(:yaw, 90)])).transform_point(forward), left)
  expect is_at(body_frame(posed([(:pitch, 90)])).transform_point(forward), up)
  expect is_at(body_frame(posed([(:roll, 90)])).transform_point(left), up)
  moved = body_frame(posed([(:x, 1), (:y, 2), (:z, 3), (:yaw, 90), (:pitch, 90), (:roll, 90)]))
  expect is_at(moved.transform_point(left), vec3(1.0, 1.0, 3.0))
}

test "a wing's angles turn it as README.md says" {
  insect = with_stroke_plane(0.0)
  swung = insect.joint(:left_wing, posed([(:left_stroke, 90)]))
  expect is_at(swung.transform_point(left), left + forward)
  lifted = insect.joint(:left_wing, posed([(:left_elevation, 90)]))
  expect is_at(lifted.transform_point(left), left + up)
  pitched = insect.joint(:left_wing, posed([(:left_stroke, 90), (:left_pitch, 90)]))
  expect is_at(pitched.transform_vector(forward), up)
  expect is_at(pitched.transform_vector(left), forward)
}

test "equal angles put the wings in mirror image" (stroke: i8, elevation: i8, pitch: u8) {
  both = posed([
    (:left_stroke, stroke),
    (:left_elevation, elevation),
    (:left_pitch, pitch),
    (:right_stroke, stroke),
    (:right_elevation, elevation),
    (:right_pitch, pitch),
  ])
  insect = with_stroke_plane(40.0)
  a = insect.joint(:left_wing, both).transform_point(vec3(1.0, 2.0, 3.0))
  b = insect.joint(:right_wing, both).transform_point(vec3(1.0, 2.0, 3.0))
  expect is_at(a, vec3(b.x, -b.y, b.z))
}

test "the stroke plane is level when the body is pitched up by its angle" (stroke: i8) {
  hovering = posed([(:pitch, 40), (:left_stroke, stroke)])
  wing = body_frame(hovering).times(with_stroke_plane(40.0).joint(:left_wing, hovering))
  expect wing.transform_point(left).z.is_near(0.0, 1e-9)
}

expect with_stroke_plane(0.0).reach() == 5.0

test "a fly's wing is about as broad as its body, and a moth's is three times as broad" {
  expect samples.fly().insect.wing_breadth().is_near(0.94 / 0.9, 1e-9)
  expect samples.rig_of(samples.moth_json()).insect.wing_breadth().is_near(3.0, 1e-9)
}
