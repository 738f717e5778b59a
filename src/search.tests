import ./evidence { score_of }
import ./plain { plain_score }
import ./samples { any_pose, fly, fly_json, hovering, rig_of, speckled, tuned_score }

const anywhere: [Size; axis_count] = [pose.full_turn; axis_count]

test "it finds a wing from far away" {
  rig = fly()
  silhouettes = rig.draw(hovering())
  var start = hovering()
  start.values[Int(Axis.left_stroke)] = -80_000
  var search = Search(rig, silhouettes)
  plan = Plan {
    moving: [:left_wing],
    spread: anywhere,
    scattered: 300,
    population: 16,
    generations: 30,
  }

  found = search.improve(start, plan)
  expect search.trials == 1 + 300 + 16 * 30
  for axis in Axis.all {
    expect found.pose.units(axis)
      .is_near(hovering().units(axis), if axis.part is :left_wing { 2.0 } else { 0.0 })
  }
}

test "abandoning trials never changes the winner, whose score is exact" (
  seed: u32,
  moves_all: Bool,
) {
  var rng = random.new(seed)
  rig = fly()
  silhouettes = speckled(rig.draw(any_pose(rig, edit rng)), 50, edit rng)
  start = any_pose(rig, edit rng)
  moving = Part.all.filter(part => moves_all or part is :right_wing)
  plan = Plan { moving, spread: anywhere, scattered: 30, population: 6, generations: 5 }
  var quick = Search(rig, silhouettes), thorough = Search(rig, silhouettes)
  winner = quick.improve(start, plan)
  expect winner == thorough.improve_in_full(start, plan)
  expect winner.score == plain_score(silhouettes, rig.draw(winner.pose))
  expect winner.score <= tuned_score(silhouettes, rig.draw(start))
  expect Axis.all.all(axis => rig.limits.range(axis).has(winner.pose.value(axis)))
}

// The search as it's defined: one trial at a time, each drawn whole and counted to the end.
fn plain_improve(rig: Rig, silhouettes: [Mask], start: Pose, plan: Plan, edit rng: Rng) -> Scored {
  axes = Axis.all.filter(axis => plan.moving.has(axis.part) and start.has(axis.part))
  var population = List.filled(1, Scored { pose: start, score: score_of(rig, silhouettes, start) })
  for _ in 0..plan.scattered {
    var trial = copy start
    for axis in axes {
      trial.values[Int(axis)] =
        near(start.value(axis), plan.spread[Int(axis)], rig.limits.range(axis), edit rng)
    }

    population.push(Scored { pose: trial, score: score_of(rig, silhouettes, trial) })
  }

  population.sort_by(member => member.score)
  population.truncate(plan.population)
  for _ in 0..plan.generations {
    for i in 0..population.size {
      child = plain_child(population, i, axes, rig.limits, edit rng)
      score = score_of(rig, silhouettes, child)
      if score <= population[i].score { population[i] = Scored { pose: child, score } }
    }

    population.sort_by(member => member.score)
  }

  population[0]
}

fn plain_child(
  population: [Scored],
  parent: Size,
  axes: [Axis],
  limits: Limits,
  edit rng: Rng,
) -> Pose {
  leader = population[rng.below(population.size.ceil_div(4))].pose
  from = population[rng.below(population.size)].pose
  to = population[rng.below(population.size)].pose
  weight = 0.4 + 0.6 * rng.float()
  var child = copy population[parent].pose
  for axis in axes {
    if not rng.chance(0.9) { continue }
    range = limits.range(axis)
    way = range.way(child.value(axis), leader.value(axis))
      + range.way(from.value(axis), to.value(axis))
    step = (weight * F64(way)).round().to_int() else panic("a step is finite")
    child.values[Int(axis)] = range.confine(child.value(axis) + step)
  }

  child
}

test "breeding in batches finds what breeding one at a time does" (
  seed: u32,
  moving: Part,
  has_right_wing: Bool,
) {
  var rng = random.new(seed)

  // Roll is a circle that doesn't have 0 in its middle, and the fly may be outside an image.
  rig = rig_of(fly_json().replace("[-45, 45]", "[-20, 340]").replace("[-1.2, 1.2]", "[-3, 3]"))
  silhouettes = speckled(rig.draw(any_pose(rig, edit rng)), 50, edit rng)
  start = Pose { ..any_pose(rig, edit rng), is_known: [true, true, has_right_wing] }
  plan = Plan {
    moving: Part.all.filter(part => moving is :body or part == moving),
    spread: anywhere,
    scattered: rng.below(40),
    population: 1 + rng.below(34),
    generations: rng.below(6),
  }

  var search = Search(rig, silhouettes), plain_rng = random.new(1)
  expect search.improve(start, plan) == plain_improve(rig, silhouettes, start, plan, edit plain_rng)
  expect search.rng.next() == plain_rng.next()
}
