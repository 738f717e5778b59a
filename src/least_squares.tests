import random

fn are_near(found: [F64], wanted: [F64]) -> Bool {
  found.size == wanted.size and range_of(found).all(i => found[i].is_near(wanted[i], 0.02))
}

fn range_of(values: [F64]) -> List<Int> { List.filled_by(values.size, i => i) }

test "it finds each group's own unknowns, and those that they share" (seed: u32) {
  var rng = random.new(seed)
  shared = List.filled_by(3, _ => rng.float())
  own = List.filled_by(4, _ => List.filled_by(2, _ => rng.float()))
  groups = own.map(values => {
    var equations = Equations([false; 5])
    for _ in 0..50 {
      slopes = List.filled_by(5, _ => rng.normal())
      var gap = 0.0
      for i, value in values + shared { gap += slopes[i] * value }
      equations.add(slopes, gap, 0.5 + rng.float())
    }

    equations
  })

  found = solve(groups, 2)
  expect are_near(found.shared, shared)
  for i, values in own { expect are_near(found.own[i], values) }
}

test "what the equations leave open stays as small as it can" {
  var equations = Equations([false; 3])
  equations.add([1.0, 0.0, 1.0], 4.0, 1.0)
  found = solve([equations], 1)
  expect are_near(found.own[0] + found.shared, [2.0, 0.0, 2.0])
}

test "an unknown that only rises stays at 0, and the others make up for it" {
  (gap, wanted) = each((-2.0, [4.0, 0.0]), (2.0, [2.0, 2.0]))
  var equations = Equations([false, true])
  equations.add([1.0, 1.0], 4.0, 1.0)
  equations.add([0.0, 1.0], gap, 1.0)
  found = solve([equations], 1)
  expect are_near(found.own[0] + found.shared, wanted)
}
