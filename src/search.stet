// Looks for a better pose. It scatters trials at random, keeps the best few as a population, and
// then breeds those by differential evolution.
//
// Both steps only ask whether a trial beats some score that's already known, and forget a trial
// that doesn't. That's why one can be abandoned early without changing what happens next.
import random { Rng }
import ./mask { Mask }
import ./pose { Axis, Part, Pose, Range, Value, axis_count }
import ./rig { Rig }
import ./score { Scorer, views_of }

pub data Scored { pose: Pose, score: Int }

pub data Plan {
  // The wings go wherever the body does, so they can't be still while it moves.
  moving: List<Part>,
  // How far from the start the scattered trials may be, along each axis.
  spread: [Size; axis_count],
  scattered: Size,
  population: Size,
  generations: Size,
} where population >= 1

// The search of one frame.
pub type Search {
  pub readonly rig: read Rig,
  pub readonly silhouettes: [Mask],
  abandons_early: Bool,
  scorer: Scorer,
  rng: Rng,
  pub readonly trials: Int = 0,
}

// Every search has the same seed, so its answer depends on nothing but its inputs.
pub fn Search.new(rig: Rig, silhouettes: [Mask], abandons_early: Bool) -> Search {
  Search { rig, silhouettes, abandons_early, scorer: Scorer(silhouettes), rng: random.new(1) }
}

spec fn Search.allows_all(self, population: [Scored]) -> Bool {
  every member in population { @rig.limits.allow(member.pose) }
}

// What the trials of one plan share.
type Stage { moving: List<Part>, axes: List<Axis> }

// Returns the best pose that the plan finds, which is never worse than `start`.
pub fn Search.improve(edit self, start: Pose, plan: Plan) -> Scored {
  proved require @rig.limits.allow(start)
  claim @rig.limits.allow(result.pose)

  still = Part.all.filter(part => not plan.moving.has(part))
  if plan.moving.has(:body) and still.any(part => start.has(part)) {
    panic("a wing can't be still while the body moves")
  }

  stage = Stage {
    moving: plan.moving,
    axes: Axis.all.filter(axis => plan.moving.has(axis.part) and start.has(axis.part)),
  }

  @scorer.set_backdrop(@rig.ellipses(start, still))
  var population = @scatter(stage, start, plan)
  for _ in 0..plan.generations { @breed(stage, edit population) }

  population[0]
}

// Returns the pose with its score, or none unless that's below the limit.
fn Search.judge(edit self, stage: Stage, pose: Pose, limit: Int) -> Scored? {
  @trials += 1
  views = views_of(@rig, pose, stage.moving)
  score = try @scorer.score_below(views, if @abandons_early { limit } else { Int.max_value() })
  if score < limit { Scored { pose, score } } else { none }
}

// Returns the best of the start and the trials around it, best first.
fn Search.scatter(edit self, stage: Stage, start: Pose, plan: Plan) -> List<Scored> {
  proved require @rig.limits.allow(start)
  claim @allows_all(result)

  var best = List<Scored>()
  for i in 0..plan.scattered + 1 {
    var trial = start
    if i > 0 {
      for axis in stage.axes {
        invariant @rig.limits.allow(trial)

        trial.values[Int(axis)] =
          near(start.value(axis), plan.spread[Int(axis)], @rig.limits.range(axis), edit @rng)
      }
    }

    limit = if best.size < plan.population { Int.max_value() } else { best[best.size - 1].score }
    scored = @judge(stage, trial, limit) else continue
    best.insert(best.partition_point(other => other.score <= scored.score), scored)
    best.truncate(plan.population)
  }

  best
}

// Picks evenly among the values of a range that are within `spread` of `center`.
fn near(center: Value, spread: Size, range: Range, edit rng: Rng) -> Value {
  claim range.low <= result <= range.high

  if range.is_circle {
    reach = min(spread, (range.high - range.low) / 2)
    return range.confine(center - reach + rng.below(2 * reach + 1))
  }

  low = max(center - spread, range.low)
  low + rng.below(min(center + spread, range.high) - low + 1)
}

// A child takes this share of its axes from the mutation, and the rest from its parent.
const crossover = 0.9

// Gives each member one child, which replaces it unless it's worse. A child steps toward one of the
// leaders, and also by the difference between two members. So the steps shrink as the population
// gathers, and they follow valleys such as a roll of the body that the wings undo.
fn Search.breed(edit self, stage: Stage, edit population: List<Scored>) {
  proved require @allows_all(population)
  claim @allows_all(population)

  for i in 0..population.size {
    parent = population[i]
    leader = population[@rng.below(population.size.ceil_div(4))].pose
    from = population[@rng.below(population.size)].pose
    to = population[@rng.below(population.size)].pose
    weight = 0.4 + 0.6 * @rng.float()
    var child = copy parent.pose
    for axis in stage.axes {
      invariant @rig.limits.allow(child)

      if not @rng.chance(crossover) { continue }
      range = @rig.limits.range(axis)
      way = range.way(child.value(axis), leader.value(axis))
        + range.way(from.value(axis), to.value(axis))
      step = (weight * F64(way)).round().to_int() else panic("a step is finite")
      child.values[Int(axis)] = range.confine(child.value(axis) + step)
    }

    // A tie goes to the child, so that the population can cross ground where no pixel changes.
    if @judge(stage, child, parent.score + 1) is some(scored) { population[i] = scored }
  }

  population.sort_by(member => member.score)
}
