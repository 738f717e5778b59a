import ./samples { any_pose, fly, hovering, plain_score, speckled }

const anywhere: [Size; axis_count] = [pose.full_turn; axis_count]

test "it finds a wing from far away" {
  rig = fly()
  silhouettes = rig.draw(hovering())
  var start = hovering()
  start.values[Int(Axis.left_stroke)] = -80_000
  var search = Search(rig, silhouettes, true)
  plan = Plan {
    moving: [:left_wing],
    spread: anywhere,
    scattered: 300,
    population: 16,
    generations: 30,
  }

  found = search.improve(start, plan)
  expect search.trials == 1 + 300 + 16 * 30
  for axis in Axis.all {
    expect found.pose.units(axis)
      .is_near(hovering().units(axis), if axis.part is :left_wing { 2.0 } else { 0.0 })
  }
}

test "abandoning trials never changes the winner, whose score is exact" (
  seed: u32,
  moves_all: Bool,
) {
  var rng = random.new(seed)
  rig = fly()
  silhouettes = speckled(rig.draw(any_pose(rig, edit rng)), 50, edit rng)
  start = any_pose(rig, edit rng)
  moving = Part.all.filter(part => moves_all or part is :right_wing)
  plan = Plan { moving, spread: anywhere, scattered: 30, population: 6, generations: 5 }
  var quick = Search(rig, silhouettes, true), thorough = Search(rig, silhouettes, false)
  winner = quick.improve(start, plan)
  expect winner == thorough.improve(start, plan)
  expect winner.score == plain_score(silhouettes, rig.draw(winner.pose))
  expect winner.score <= score.mismatches(silhouettes, rig.draw(start))
  expect Axis.all.all(axis => rig.limits.range(axis).has(winner.pose.value(axis)))
}
