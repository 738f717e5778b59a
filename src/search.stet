// Looks for a better pose. It scatters trials at random, keeps the best few as a population, and
// then breeds those by differential evolution.
//
// Both steps only ask whether a trial beats some score that's already known, and forget a trial
// that doesn't. That's why one can be abandoned early without changing what happens next.
import random { Rng }
import ./batch { Batch, View }
import ./breeding { Mutation, is_mutated }
import ./evidence { score_of }
import ./lanes { Lane, lanes }
import ./mask { Mask }
import ./pose { Axis, Limits, Part, Pose, Range, Value, axis_count, full_turn }
import ./rig { Rig }
import ./score { Scorer, is_verdict }

pub data Scored { pose: Pose, score: Int }

pub data Plan {
  // The wings go wherever the body does, so they can't be still while it moves.
  moving: List<Part>,
  // How far from the start the scattered trials may be, along each axis.
  spread: [Size; axis_count],
  scattered: Size,
  population: Size,
  generations: Size,
} where population >= 1

// The search of one frame.
pub type Search {
  pub readonly rig: read Rig,
  pub readonly silhouettes: [Mask],
  scorer: Scorer,
  rng: Rng,
  pub readonly trials: Int = 0,
  // No trial of the latest plan has a full count below this, even if it was abandoned.
  pub readonly lowest: ProofOnly<Int> = proof_only(0),
}
  claim identical(@scorer.silhouettes, @silhouettes)

// Every search has the same seed, so its answer depends on nothing but its inputs.
pub fn Search.new(rig: Rig, silhouettes: [Mask]) -> Search {
  Search { rig, silhouettes, scorer: Scorer(silhouettes), rng: random.new(1) }
}

spec fn Search.allows_all(self, population: [Scored]) -> Bool {
  every member in population { @rig.limits.allow(member.pose) }
}

spec fn Search.allows_each(self, trials: [Pose]) -> Bool {
  every trial in trials { @rig.limits.allow(trial) }
}

// What the trials of one plan share.
type Stage { axes: List<Axis>, batch: Batch }

// Whether poor trials are abandoned. The code that takes one is built once for each choice, and the
// prover compares the two. It can only do that if this is a type, and that code is all `inline`.
pub trait Counting {
  score(self, edit scorer: Scorer, views: [View], lane: Lane, limit: Int) -> Int?
  improve(self, edit search: Search, start: Pose, plan: Plan) -> Scored
}

pub data Abandoning {}

pub Abandoning is Counting {
  inline fn score(self, edit scorer: Scorer, views: [View], lane: Lane, limit: Int) -> Int? {
    scorer.score_below(views, lane, limit)
  }

  inline fn improve(self, edit search: Search, start: Pose, plan: Plan) -> Scored {
    search.improve(start, plan)
  }
}

pub data InFull {}

pub InFull is Counting {
  inline fn score(self, edit scorer: Scorer, views: [View], lane: Lane, limit: Int) -> Int? {
    scorer.count_to_the_end(views, lane, limit)
  }

  inline fn improve(self, edit search: Search, start: Pose, plan: Plan) -> Scored {
    search.improve_in_full(start, plan)
  }
}

// Returns the best pose that the plan finds, which is never worse than `start`.
pub simd fn Search.improve(edit self, start: Pose, plan: Plan) -> Scored {
  claim if @rig.limits.allow(start) { @rig.limits.allow(result.pose) }

  // No trial that was dropped or abandoned would have beaten the winner.
  claim result.score == @lowest

  // Abandoning never changes the winner, its score, or the random numbers that later searches get.
  claim same as Search.improve_in_full

  var stage = @set_stage(start, plan), brood = Brood {}
  var population = @scatter(edit stage, start, plan, Abandoning {})
  for _ in 0..plan.generations {
    @breed(edit stage, edit brood, edit population, Abandoning {})
  }

  population[0]
}

// This repeats `improve`, and neither has a `proved require` for the limits. With a shared body or
// such a line, the prover can't compare two whole fits.
pub simd fn Search.improve_in_full(edit self, start: Pose, plan: Plan) -> Scored {
  claim if @rig.limits.allow(start) { @rig.limits.allow(result.pose) }

  var stage = @set_stage(start, plan), brood = Brood {}
  var population = @scatter(edit stage, start, plan, InFull {})
  for _ in 0..plan.generations { @breed(edit stage, edit brood, edit population, InFull {}) }
  population[0]
}

fn Search.set_stage(edit self, start: Pose, plan: Plan) -> Stage {
  claim @lowest == Int.max_value()

  @lowest = proof_only(Int.max_value())
  still = Part.all.filter(part => not plan.moving.has(part))
  if plan.moving.has(:body) and still.any(part => start.has(part)) {
    panic("a wing can't be still while the body moves")
  }

  @scorer.set_backdrop(@rig.ellipses(start, still))
  Stage {
    axes: Axis.all.filter(axis => plan.moving.has(axis.part) and start.has(axis.part)),
    batch: Batch(@rig, start, plan.moving),
  }
}

// Returns the score of one of the batch's trials, or none unless that's below the limit.
inline fn Search.judge(
  edit self,
  batch: Batch,
  lane: Lane,
  limit: Int,
  counting: any Counting,
) -> Int? {
  spec scorer = old @scorer

  // The answer is the same whether or not trials are abandoned.
  claim is_verdict(result, scorer.full_count(batch.views, lane), limit)
  claim identical(@scorer, scorer)
  claim @lowest == min(old @lowest, min(scorer.full_count(batch.views, lane), limit))

  // A trial is judged by its pose's own score, if the fast drawing has that pose's pixels.
  claim every pose: Pose {
    if @rig.draw(pose) returns drawn and scorer.draws(batch.views, lane, drawn) {
      if score_of(@rig, @silhouettes, pose) returns exact { is_verdict(result, exact, limit) }
    }
  } by {
    score.full_count_is_exact(scorer, batch.views, lane, @rig.draw(pose))
  }

  @trials += 1
  verdict = counting.score(edit @scorer, batch.views, lane, limit)
  @lowest = proof_only(min(@lowest, verdict else limit))
  verdict
}

// Says that the first member has this score, and that none has a lower one.
spec fn is_led_by(population: [Scored], score: Int) -> Bool {
  (if population.is_empty() { score == Int.max_value() } else { population[0].score == score })
    and every member in population { member.score >= score }
}

// Returns the best of the start and the trials around it, best first.
inline fn Search.scatter(
  edit self,
  edit stage: Stage,
  start: Pose,
  plan: Plan,
  counting: any Counting,
) -> List<Scored> {
  claim if @rig.limits.allow(start) { @allows_all(result) }
  claim if old @lowest == Int.max_value() { is_led_by(result, @lowest) }

  var best = List<Scored>(), trials = [start; lanes]
  for first in 0..plan.scattered + 1 by lanes {
    invariant if @rig.limits.allow(start) { @allows_each(trials) and @allows_all(best) }

    count = min(plan.scattered + 1 - first, lanes)
    for lane in 0..count {
      if first + lane == 0 { continue }
      for axis in stage.axes {
        trials[lane].values[Int(axis)] =
          near(start.value(axis), plan.spread[Int(axis)], @rig.limits.range(axis), edit @rng)
      }
    }

    for lane in 0..lanes { stage.batch.set(lane, trials[lane]) }
    stage.batch.project(@rig)
    for lane in 0..count {
      // A trial that can't beat the last of the best can't beat the first.
      invariant if old @lowest == Int.max_value() { is_led_by(best, @lowest) }

      limit = if best.size < plan.population { Int.max_value() } else { best[best.size - 1].score }
      score = @judge(stage.batch, lane, limit, counting) else continue
      best.insert(best.partition_point(other => other.score <= score), Scored {
        pose: trials[lane],
        score,
      })

      best.truncate(plan.population)
    }
  }

  best
}

// Picks evenly among the values of a range that are within `spread` of `center`.
fn near(center: Value, spread: Size, range: Range, edit rng: Rng) -> Value {
  claim range.low <= result <= range.high

  if range.is_circle {
    reach = min(spread, (range.high - range.low) / 2)
    return range.confine(center - reach + rng.below(2 * reach + 1))
  }

  low = max(center - spread, range.low)
  low + rng.below(min(center + spread, range.high) - low + 1)
}

// The random choices that make one child. `axes` has a bit set for each axis that's mutated.
data Recipe { mutation: Mutation, axes: u16 }

inline fn Recipe.choose(population: Size, axes: [Axis], edit rng: Rng) -> Recipe {
  mutation = Mutation.choose(population, edit rng)
  var chosen: u16 = 0
  for axis in axes { chosen |= u16(is_mutated(edit rng)) << Int(axis) }
  Recipe { mutation, axes: chosen }
}

// One generation's children. It's kept from one to the next only for its memory.
type Brood {
  recipes: List<Recipe> = [],
  // The population as it was, before any child had taken its parent's place.
  parents: List<Scored> = [],
  // The members whose children haven't been judged, last first.
  waiting: List<Size> = [],
  // For each member, the first round in which it's known what will be in its place.
  settled_by: List<Int> = [],
  // The keys that the next generation is sorted by.
  ranks: List<Int> = [],
}

spec fn is_lowest(population: [Scored], leader: Int, score: Int) -> Bool {
  0 <= leader < population.size
    and population[leader].score == score
    and every member in population { member.score >= score }
}

// Gives each member one child, which replaces it unless it's worse.
//
// The result is that of taking the members in order, so a child may be bred from earlier children.
// But most of those lose, so a batch is bred as if they all will. A child for which that turns out
// to be wrong is bred again in the next round.
inline fn Search.breed(
  edit self,
  edit stage: Stage,
  edit brood: Brood,
  edit population: List<Scored>,
  counting: any Counting,
) {
  claim if @allows_all(old population) { @allows_all(population) }
  claim if is_led_by(old population, old @lowest) { is_led_by(population, @lowest) }

  size = population.size
  bounds = Bounds(@rig.limits)
  brood.recipes.clear()
  brood.waiting.clear()
  brood.settled_by.clear()
  var rng = @rng
  for i in 0..size {
    brood.recipes.push(Recipe.choose(size, stage.axes, edit rng))
    brood.waiting.push(size - 1 - i)
    brood.settled_by.push(Int.max_value())
  }

  @rng = rng
  brood.parents.clear()
  brood.parents.extend(population)

  var round = 0, children = [population[0].pose; lanes], members = [Size(0); lanes]
  spec was_led = is_led_by(population, @lowest)
  spec var leader = 0
  while not brood.waiting.is_empty() {
    invariant if was_led {
      is_lowest(population, leader, @lowest) and @lowest <= old @lowest
    }

    invariant if @allows_all(old population) {
      @allows_all(population) and @allows_all(brood.parents) and @allows_each(children)
    }

    count = min(brood.waiting.size, lanes)
    for lane in 0..count {
      members[lane] = brood.waiting.pop() else panic("it has that many")
      children[lane] = brood.child(members[lane], population, bounds)
      stage.batch.set(lane, children[lane])
    }

    stage.batch.project(@rig)
    for lane in 0..count {
      invariant if was_led {
        is_lowest(population, leader, @lowest) and @lowest <= old @lowest
      }

      member = members[lane]
      if not brood.is_sound(member, round) { continue }

      // A tie goes to the child, so that the population can cross ground where no pixel changes.
      brood.settled_by[member] = round
      if @judge(stage.batch, lane, population[member].score + 1, counting) is some(score) {
        population[member] = Scored { pose: children[lane], score }
        brood.settled_by[member] = round + 1
        spec leader = if score == @lowest { member } else { leader }
      }
    }

    for lane in reverse 0..count {
      if brood.settled_by[members[lane]] > round + 1 { brood.waiting.push(members[lane]) }
    }

    round += 1
  }

  brood.sort(edit population)
}

// Says whether a child that was bred in this round had the members that it would have had in order.
inline fn Brood.is_sound(self, member: Size, round: Int) -> Bool {
  mutation = @recipes[member].mutation
  @is_known(mutation.leader, member, round)
    & @is_known(mutation.from, member, round)
    & @is_known(mutation.to, member, round)
}

inline fn Brood.is_known(self, other: Size, member: Size, round: Int) -> Bool {
  (other >= member) | (@settled_by[other] <= round)
}

// Returns the pose that's in another member's place when it's this member's turn.
inline fn Brood.seen(self, other: Size, member: Size, population: [Scored]) -> read Pose {
  if other < member { population[other].pose } else { @parents[other].pose }
}

inline fn Brood.child(self, member: Size, population: [Scored], bounds: Bounds) -> Pose {
  claim every i in 0..axis_count {
    result.values[i] <= bounds.highs[i] and min(bounds.lows[i], bounds.highs[i]) <= result.values[i]
  }

  mutation = @recipes[member].mutation
  parent = @parents[member].pose
  leader = @seen(mutation.leader, member, population)
  from = @seen(mutation.from, member, population)
  to = @seen(mutation.to, member, population)
  var child = copy parent
  for i in 0..axis_count {
    way = bounds.way(i, parent.values[i], leader.values[i])
      + bounds.way(i, from.values[i], to.values[i])
    weight = if (@recipes[member].axes >> i) & 1 == 1 { mutation.weight } else { 0.0 }
    step = (weight * F64(way)).round().to_int_clamped(-longest_step, longest_step)
    child.values[i] = bounds.confine(i, parent.values[i] + step)
  }

  child
}

// No two differences between values add up to more than this.
const longest_step = 4_000_000_000

// A rig's limits, laid out so that all of the axes can be handled at once. `turns` is 0 for an axis
// that isn't a circle.
type Bounds { lows: [Value; axis_count], highs: [Value; axis_count], turns: [Value; axis_count] }

spec fn Bounds.are(self, limits: Limits) -> Bool {
  every i in 0..axis_count {
    @lows[i] == limits.ranges[i].low and @highs[i] == limits.ranges[i].high
  }
}

inline fn Bounds.new(limits: Limits) -> Bounds {
  claim result.are(limits)

  var bounds = Bounds { lows: [0; axis_count], highs: [0; axis_count], turns: [0; axis_count] }
  for i, range in limits.ranges {
    (bounds.lows[i], bounds.highs[i]) = (range.low, range.high)
    bounds.turns[i] = if range.is_circle { full_turn } else { 0 }
  }

  bounds
}

// This is Range.way, for values that are in their range.
inline fn Bounds.way(self, axis: Size, from: Value, to: Value) -> Int {
  way = to - from
  if way >= full_turn / 2 {
    way - @turns[axis]
  } else if way < -full_turn / 2 {
    way + @turns[axis]
  } else {
    way
  }
}

// This is Range.confine, for a value that's less than a turn outside its range.
inline fn Bounds.confine(self, axis: Size, value: Int) -> Value {
  (low, high, turn) = (@lows[axis], @highs[axis], @turns[axis])
  turned = if value < low { value + turn } else if value > high { value - turn } else { value }
  min(max(turned, low), high)
}

// Sorts by score, and keeps ties in order. It counts the members that are ahead of each one, since
// a usual sort would spend most of its time on branches that can't be predicted.
inline fn Brood.sort(edit self, edit population: List<Scored>) {
  claim every member in population { (old population).has(member) or (old @parents).has(member) }
  claim population.size == old population.size
  claim every member in old population { population[0].score <= member.score }

  @ranks.clear()
  for i, member in population { @ranks.push(member.score * population.size + i) }
  spec first = @ranks.find_min_by(rank => rank) else 0
  prove every i in 0..population.size {
    every j in 0..population.size {
      if @ranks[i] <= @ranks[j] { population[i].score <= population[j].score }
    }
  }

  for i, member in population {
    invariant if i > first {
      @parents.size > 0 and @parents[0].score <= population[first].score
    }

    own = @ranks[i]
    var ahead = 0
    for j, rank in @ranks {
      invariant ahead >= 0 and (ahead == 0) == every k in 0..j { @ranks[k] >= own }

      ahead += Int(rank < own)
    }

    @parents[ahead] = member
  }

  population.copy_from(@parents)
}
