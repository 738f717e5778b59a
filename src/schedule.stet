// Finds a whole pose by a series of searches.
//
// Twelve numbers are too many to search at once. So an attempt places the body, then each wing, and
// only then moves them together. Broad wings get searches of the whole insect too. The best of all
// those is polished.
import ./evidence { all_parts_show, better_of, shown_parts }
import ./locate { agreeing, find_spots, starting_pose }
import ./mask { Mask }
import ./pose { Axis, Limits, Part, Pose, Range, Value, axis_count, full_turn, steps_per_unit }
import ./rig { Rig }
import ./search { Abandoning, Counting, InFull, Plan, Scored, Search }
import ./settings { Settings }

// How widely and how long each kind of search goes. Its trials are scattered over a share of the
// insect's reach, and over some degrees. The numbers were tuned on random poses of the example,
// and of a moth.
table PosePass | share: F64 | degrees: Size | scattered: Size | population: Size
    | generations: Size {
  body   | 0.25  | 360 | 300 | 20 | 20
  wing   | 0.0   | 360 | 250 | 12 | 16
  whole  | 0.25  | 30  | 200 | 32 | 60
  rough  | 0.04  | 15  | 48  | 24 | 45
  closer | 0.02  | 8   | 48  | 24 | 25
  fine   | 0.005 | 3   | 64  | 32 | 70
}

const max_polishing_rounds = 6
const both_wings = [Part.left_wing, Part.right_wing]

// The best pose that the searches found, less any part that the silhouettes don't show.
pub data Found { pose: Pose, trials: Int }

// The two builds of `find` need a function each, for the prover to line them up. It can't do that
// through another layer of `inline` calls.
pub fn find_abandoning(rig: Rig, silhouettes: [Mask], settings: Settings) -> Found {
  claim same as find_in_full

  find(Abandoning {}, rig, silhouettes, settings)
}

pub fn find_in_full(rig: Rig, silhouettes: [Mask], settings: Settings) -> Found {
  find(InFull {}, rig, silhouettes, settings)
}

inline fn find(counting: any Counting, rig: Rig, silhouettes: [Mask], settings: Settings) -> Found {
  claim rig.limits.allow(result.pose)
  claim all_parts_show(rig, silhouettes, result.pose, settings.min_pixels)

  var search = Search(rig, silhouettes)
  start = starting_pose(rig, agreeing(rig, find_spots(rig, silhouettes)))
  var pose = best_attempt(edit search, counting, start, both_wings, settings)

  // A lone wing may be the other one, on a body that has rolled over to reach it. That would give
  // angles to a wing that's hidden, so the other wing gets a search to itself. If that does about
  // as well, the silhouettes don't say which wing it is.
  if pose.has(:left_wing) != pose.has(:right_wing) {
    other = if pose.has(:left_wing) { Part.right_wing } else { Part.left_wing }
    rival = best_attempt(edit search, counting, start, [other], settings)
    better = better_of(rig, silhouettes, pose, rival, settings.min_pixels)
    pose = shown_parts(rig, silhouettes, better, settings.min_pixels)
  }

  Found { pose, trials: search.trials }
}

// Returns the best of the attempts that place these wings, polished, less any part that doesn't
// show.
inline fn best_attempt(
  edit search: Search,
  counting: any Counting,
  start: Pose,
  wings: [Part],
  settings: Settings,
) -> Pose {
  claim if search.rig.limits.allow(start) { search.rig.limits.allow(result) }
  claim all_parts_show(search.rig, search.silhouettes, result, settings.min_pixels)

  var best = attempt(edit search, counting, start, wings, 0)
  for number in 1..settings.attempts {
    found = attempt(edit search, counting, start, wings, number)
    if found.score < best.score { best = found }
  }

  for number in 0..settings.attempts * whole_searches_per_attempt(search.rig) {
    found = search_whole(edit search, counting, start, wings, number)
    if found.score < best.score { best = found }
  }

  best = polish(edit search, counting, best)
  shown = shown_parts(search.rig, search.silhouettes, best.pose, settings.min_pixels)
  if shown == best.pose or not shown.has(:body) { return shown }

  // A wing that has just been left out may have pulled the rest out of place.
  best = counting.improve(edit search, shown, plan(search.rig, :fine, Part.all))
  shown_parts(search.rig, search.silhouettes, best.pose, settings.min_pixels)
}

inline fn attempt(
  edit search: Search,
  counting: any Counting,
  start: Pose,
  wings: [Part],
  number: Size,
) -> Scored {
  claim if search.rig.limits.allow(start) { search.rig.limits.allow(result.pose) }

  // A body is too round to show its roll, and left to itself it picks the same wrong one each time.
  // So each attempt assumes a roll until it has wings. Steps of the golden ratio spread those
  // evenly, however many attempts there are.
  var rolled = copy start
  rolled.values[Int(Axis.roll)] = stepped(search.rig.limits.range(:roll), 618, number)
  var body_plan = plan(search.rig, :body, [:body])
  body_plan.spread[Int(Axis.roll)] = 0

  var best = counting.improve(edit search, rolled, body_plan)
  for pass in [PosePass.rough, PosePass.closer] {
    best = place_wings(edit search, counting, best, wings, number)
    best = counting.improve(edit search, best.pose, plan(search.rig, pass, Part.all))
  }

  best
}

// A body that's placed alone can lie anywhere inside a wing that's broader than it is, and then its
// wings can't reach their pixels. The broader they are, the more often that happens. So there's a
// search for each quarter by which a wing is broader than the body, up to four.
fn whole_searches_per_attempt(rig: Rig) -> Int {
  (4.0 * (rig.insect.wing_breadth() - 1.0)).floor().to_int_clamped(0, 4)
}

// Moves the body and its wings together from the outset, so that the wings say where the body is.
// That only works if the body starts out turned about the right way.
inline fn search_whole(
  edit search: Search,
  counting: any Counting,
  start: Pose,
  wings: [Part],
  number: Size,
) -> Scored {
  claim if search.rig.limits.allow(start) { search.rig.limits.allow(result.pose) }

  var whole_plan = plan(search.rig, :whole, Part.all)
  for axis in Axis.all {
    if axis.part is not :body { whole_plan.spread[Int(axis)] = full_turn }
  }

  counting.improve(edit search, turned_start(search.rig.limits, start, wings, number), whole_plan)
}

// Returns the start with these wings, and turned another way for each number. The steps are to
// three angles what the golden ratio is to one.
fn turned_start(limits: Limits, start: Pose, wings: [Part], number: Size) -> Pose {
  claim if limits.allow(start) { limits.allow(result) }

  var turned = copy start
  for wing in wings { turned = turned.including(wing) }
  for (axis, step) in [(Axis.yaw, 819), (Axis.pitch, 671), (Axis.roll, 549)] {
    turned.values[Int(axis)] = stepped(limits.range(axis), step, number)
  }

  turned
}

// Starts in the middle of a range, and takes some steps around it, each of so many thousandths.
fn stepped(range: Range, step: Size, count: Size) -> Value {
  claim range.has(result)

  per_mille = (500 + step * (count % 1000)) % 1000
  range.low + (range.high - range.low) * per_mille / 1000
}

inline fn polish(edit search: Search, counting: any Counting, take best: Scored) -> Scored {
  claim if search.rig.limits.allow(best.pose) { search.rig.limits.allow(result.pose) }

  for round in 0..max_polishing_rounds {
    before = best.score
    best = place_wings(edit search, counting, best, both_wings, round)
    for pass in [if round % 2 == 0 { PosePass.rough } else { PosePass.closer }, PosePass.fine] {
      best = counting.improve(edit search, best.pose, plan(search.rig, pass, Part.all))
    }

    if best.score == before { break }
  }

  best
}

// Searches each wing's whole range. A wing is left out for as long as it explains nothing, so that
// it can't drag the body along. The first one may take the other's pixels, so they take turns.
inline fn place_wings(
  edit search: Search,
  counting: any Counting,
  take best: Scored,
  wings: [Part],
  turn: Size,
) -> Scored {
  claim if search.rig.limits.allow(best.pose) { search.rig.limits.allow(result.pose) }

  for i in 0..wings.size {
    wing = wings[(turn + i) % wings.size]
    found =
      counting.improve(edit search, best.pose.including(wing), plan(search.rig, :wing, [wing]))
    if found.score < best.score { best = found }
  }

  best
}

fn plan(rig: Rig, pass: PosePass, moving: [Part]) -> Plan {
  millimeters = rig.insect.reach() * pass.share
  length = (millimeters * F64(steps_per_unit)).ceil().to_int() else panic("a rig is finite")
  var spread = [Size(length); axis_count]
  for axis in Axis.all {
    if axis.is_angle { spread[Int(axis)] = pass.degrees * steps_per_unit }
  }

  Plan {
    moving: copy moving,
    spread,
    scattered: pass.scattered,
    population: pass.population,
    generations: pass.generations,
  }
}
