test "a circle wraps around, and any other range stops at its ends" {
  circle = Range { low: -180_000, high: 180_000, is_circle: true }
  expect circle.confine(190_000) == -170_000 and circle.confine(-541_000) == 179_000
  arc = Range { low: 0, high: 90_000, is_circle: false }
  expect arc.confine(-1) == 0 and arc.confine(400_000) == 90_000 and arc.confine(7) == 7
  expect circle.way(170_000, -170_000) == 20_000 and arc.way(90_000, 0) == -90_000
}

test "a pose with no body has no wings" {
  whole = Pose { values: [0; axis_count], is_known: [true; 3] }
  expect not whole.without(:body).has(each(Part.all))
  expect whole.without(:left_wing).has(:right_wing)
  expect not whole.without(:left_wing).has(:left_wing)
}
