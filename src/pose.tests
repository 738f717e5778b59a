test "a circle wraps around, and any other range stops at its ends" {
  circle = Range { low: -180_000, high: 180_000, is_circle: true }
  expect circle.confine(190_000) == -170_000 and circle.confine(-541_000) == 179_000
  arc = Range { low: 0, high: 90_000, is_circle: false }
  expect arc.confine(-1) == 0 and arc.confine(400_000) == 90_000 and arc.confine(7) == 7
  expect circle.way(170_000, -170_000) == 20_000 and arc.way(90_000, 0) == -90_000
}

test "a pose with no body has no wings" {
  whole = Pose { values: [0; axis_count], is_known: [true; 3] }
  expect not whole.without(:body).has(each(Part.all))
  expect whole.without(:left_wing).has(:right_wing)
  expect not whole.without(:left_wing).has(:left_wing)
}

fn arc_of(low: Value, high: Value) -> Range { Range { low, high, is_circle: false } }

test "halves are rounded away from zero" {
  wide = arc_of(-90_000, 90_000)
  expect wide.round(10_085, 2) == 10_090 and wide.round(-2_185, 2) == -2_190
  expect wide.round(500, 0) == 1_000 and wide.round(-2_500, 0) == -3_000
  expect wide.round(-274, 0) == 0 and wide.round(-274, 1) == -300 and wide.round(-274, 3) == -274

  // It isn't rounded a place at a time.
  expect wide.round(1_449, 1) == 1_400 and wide.round(1_499, 0) == 1_000
}

test "rounding turns back at a limit, or goes around a circle" {
  arc = arc_of(-10_600, 10_600)
  expect arc.round(10_600, 0) == 10_000 and arc.round(-10_500, 0) == -10_000
  expect arc.round(10_550, 1) == 10_600
  expect Range { low: 300, high: 360_300, is_circle: true }.round(400, 0) == 360_000
  expect Range { low: 700, high: 360_700, is_circle: true }.round(360_600, 0) == 1_000
  circle = Range { low: -180_000, high: 180_000, is_circle: true }
  expect circle.round(179_600, 0) == 180_000 and circle.round(-179_600, 0) == -180_000
}

type Small = Int where -2_500 <= it <= 2_500

test "a value is rounded to the nearest that its range has, if it has any" (values: [Small; 3]) {
  [low, value, high] = values.sorted() else panic("there are three")
  (places, step) = each((0, 1000), (1, 100), (2, 10), (3, 1))
  choices = List.filled_by(high - low + 1, i => low + i).filter(choice => choice % step == 0)
  nearest = choices.min_by(choice => ((choice - value).abs(), -choice.abs()))
  expect arc_of(low, high).can_round_to(places) == (nearest is not none)
  if nearest is some(expected) { expect arc_of(low, high).round(value, places) == expected }
}

test "only a pose's angles are rounded" {
  limits = Limits { ranges: [arc_of(0, 9_000); axis_count] }
  exact = Pose { values: [1_678; axis_count], is_known: [true, false, true] }
  rounded = limits.round_angles(exact, 1)
  expect rounded.values[..] == List.filled_by(axis_count, i => if i < 3 { 1_678 } else { 1_700 })
  expect rounded.is_known == exact.is_known
}
