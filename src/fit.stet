// Fits a whole pose to one frame's silhouettes, by a series of searches.
//
// Twelve numbers are too many to search at once. So an attempt places the body, then each wing, and
// only then moves them together. Broad wings get searches of the whole insect too. The best of all
// those is polished.
import ./evidence {
  MinPixels, all_parts_show, better_of, is_hidden, pixels_explained, pixels_shown, score_of,
  shown_parts,
}
import ./insect
import ./locate { Spot, agreeing, find_spots, locate }
import ./mask { Mask, mismatches_across }
import ./poor_fit { contradicting_camera, contradicts }
import ./pose {
  Axis, Limits, Part, Places, Pose, Range, Value, all_places, axis_count, full_turn, steps_per_unit,
}
import ./rig { Rig }
import ./search { Abandoning, Counting, InFull, Plan, Scored, Search }

pub type Attempts = Int where it >= 1

pub data Settings {
  attempts: Attempts,
  min_pixels: MinPixels,
  keeps_poor_fits: Bool = false,
  angle_places: Places = all_places,
}

// The default for `min_pixels` depends on the rig.
pub fn Settings.of(rig: Rig, attempts: Attempts, min_pixels: MinPixels?) -> Settings {
  Settings { attempts, min_pixels: min_pixels else evidence.usual_min_pixels(rig) }
}

pub data Fit {
  pose: Pose,
  score: Int,
  // These say how much worse the score would be without each wing.
  left_pixels: Int,
  right_pixels: Int,
  trials: Int,
  flaw: Flaw? = none,
}

// Why a pose was given up. A poor fit has the first camera that contradicted it.
pub type Flaw = poor_in_camera(Size) | out_of_view

// How widely and how long each kind of search goes. Its trials are scattered over a share of the
// insect's reach, and over some degrees. The numbers were tuned on random poses of the example,
// and of a moth.
table Pass | share: F64 | degrees: Size | scattered: Size | population: Size | generations: Size {
  body     | 0.25       | 360           | 300             | 20               | 20
  wing     | 0.0        | 360           | 250             | 12               | 16
  whole    | 0.25       | 30            | 200             | 32               | 60
  rough    | 0.04       | 15            | 48              | 24               | 45
  closer   | 0.02       | 8             | 48              | 24               | 25
  fine     | 0.005      | 3             | 64              | 32               | 70
}

const max_polishing_rounds = 6
const both_wings = [Part.left_wing, Part.right_wing]

pub fn fit(rig: Rig, silhouettes: [Mask], settings: Settings, abandons_early: Bool = true) -> Fit
    uses nothing {
  // Abandoning poor trials changes nothing that's reported.
  claim same as fit_in_full

  claim rig.limits.allow(result.pose)
  claim result.score == score_of(rig, silhouettes, result.pose)

  // The score is the exact number of mismatched pixels, across all cameras.
  claim if rig.draw(result.pose) returns drawn {
    result.score == mismatches_across(silhouettes, drawn, rig.cameras.size)
  }

  claim every part: Part {
    if result.pose.has(part) {
      score_of(rig, silhouettes, result.pose.without(part)) - result.score >= settings.min_pixels
    }
  }

  // Those pixels aren't just the rim of a part that's larger than its model.
  claim every part: Part {
    if result.pose.has(part) {
      pixels_shown(rig, silhouettes, result.pose, part) >= settings.min_pixels
    }
  }

  // Nobody is given angles for a wing that makes no difference to any camera's image.
  claim every part: Part {
    if result.pose.has(part) { not is_hidden(rig, result.pose, part) }
  }

  // Nobody is given numbers from a pose that a camera contradicts, unless they ask to see it.
  claim if not settings.keeps_poor_fits
      and result.pose.has(:body)
      and rig.draw(result.pose) returns drawn {
    every i, image in drawn { not contradicts(silhouettes[i], image, settings.min_pixels) }
  }

  // Nor from one that's out of view.
  claim settings.keeps_poor_fits or not rig.is_out_of_view(result.pose)

  if abandons_early {
    fit_abandoning(rig, silhouettes, settings)
  } else {
    fit_in_full(rig, silhouettes, settings)
  }
}

// The two builds of `fit_by` need a function each, for the prover to line them up.
fn fit_abandoning(rig: Rig, silhouettes: [Mask], settings: Settings) -> Fit {
  claim same as fit_in_full

  fit_by(Abandoning {}, rig, silhouettes, settings)
}

pub fn fit_in_full(rig: Rig, silhouettes: [Mask], settings: Settings) -> Fit {
  fit_by(InFull {}, rig, silhouettes, settings)
}

inline fn fit_by(counting: any Counting, rig: Rig, silhouettes: [Mask], settings: Settings) -> Fit {
  claim rig.limits.allow(result.pose)
    and all_parts_show(rig, silhouettes, result.pose, settings.min_pixels)
  claim result.stands(rig, silhouettes, settings)
  claim settings.keeps_poor_fits or not rig.is_out_of_view(result.pose)

  var search = Search(rig, silhouettes)
  start = starting_pose(rig, agreeing(rig, find_spots(rig, silhouettes)))
  var pose = best_attempt(edit search, counting, start, both_wings, settings)

  // A lone wing may be the other one, on a body that has rolled over to reach it. That would give
  // angles to a wing that's hidden, so the other wing gets a search to itself. If that does about
  // as well, the silhouettes don't say which wing it is.
  if pose.has(:left_wing) != pose.has(:right_wing) {
    other = if pose.has(:left_wing) { Part.right_wing } else { Part.left_wing }
    rival = best_attempt(edit search, counting, start, [other], settings)
    better = better_of(rig, silhouettes, pose, rival, settings.min_pixels)
    pose = shown_parts(rig, silhouettes, better, settings.min_pixels)
  }

  report(rig, silhouettes, pose, search.trials, settings)
}

// Returns what's printed for the best pose that the search found.
fn report(rig: Rig, silhouettes: [Mask], best: Pose, trials: Int, settings: Settings) -> Fit {
  claim if rig.limits.allow(best) { rig.limits.allow(result.pose) }
  claim if all_parts_show(rig, silhouettes, best, settings.min_pixels) {
    all_parts_show(rig, silhouettes, result.pose, settings.min_pixels)
  }

  claim result.stands(rig, silhouettes, settings)

  // A frame that's out of view gets no numbers, even if rounding would bring it into view.
  claim if result.pose.has(:body) and not settings.keeps_poor_fits {
    not rig.is_out_of_view(best) and not rig.is_out_of_view(result.pose)
  }

  Fit.of(rig, silhouettes, best, trials, settings)
    .rounded(rig, silhouettes, settings)
    .if_in_view(rig, silhouettes, best, settings)
}

// Says that the score is the pose's own, and that no camera contradicts a pose that has numbers,
// unless poor fits are kept.
spec fn Fit.stands(self, rig: Rig, silhouettes: [Mask], settings: Settings) -> Bool {
  @score == score_of(rig, silhouettes, @pose)
    and if rig.draw(@pose) returns drawn {
      @score == mismatches_across(silhouettes, drawn, rig.cameras.size)
        and (settings.keeps_poor_fits or not @pose.has(:body) or every i, image in drawn {
          not contradicts(silhouettes[i], image, settings.min_pixels)
        })
    }
}

// Rounding the angles makes another pose. That's the one that's printed, so it's scored and judged
// afresh.
fn Fit.rounded(self, rig: Rig, silhouettes: [Mask], settings: Settings) -> Fit {
  require silhouettes.size == rig.cameras.size
  claim result.trials == @trials
  claim if @stands(rig, silhouettes, settings) { result.stands(rig, silhouettes, settings) }
  claim if settings.angle_places == all_places { result == self }
  claim if result.pose.has(:body) {
    result.pose.values == rig.limits.round_angles(@pose, settings.angle_places).values
  }

  // Nothing that was unknown gets numbers, and a poor fit stays one.
  claim every part: Part {
    if result.pose.has(part) { @pose.has(part) }
  }

  claim if not @pose.has(:body) { result == self }

  // A part is only lost if the rounded pose is a poor fit, or has a part that shows too little.
  claim if @pose.has(:body)
      and rig.limits.round_angles(@pose, settings.angle_places) returns whole {
    result.pose == whole or result.flaw is some(:poor_in_camera(_)) or any part: Part {
      whole.has(part) and pixels_shown(rig, silhouettes, whole, part) < settings.min_pixels
    }
  }

  pose = rig.limits.round_angles(@pose, settings.angle_places)
  if pose == @pose or not @pose.has(:body) { return self }
  shown = shown_parts(rig, silhouettes, pose, settings.min_pixels)
  Fit.of(rig, silhouettes, shown, @trials, settings)
}

// Gives up a frame whose best pose is out of view, before or after rounding. This comes last, so
// that one that's also a poor fit is named as that.
fn Fit.if_in_view(self, rig: Rig, silhouettes: [Mask], best: Pose, settings: Settings) -> Fit {
  require silhouettes.size == rig.cameras.size
  spec is_refused = not settings.keeps_poor_fits
    and @flaw is none
    and (rig.is_out_of_view(best) or rig.is_out_of_view(@pose))
  claim if is_refused {
    result.flaw is some(:out_of_view) and result.pose == @pose.without(:body)
  } else {
    result == self
  }

  claim result.trials == @trials
  claim if @stands(rig, silhouettes, settings) { result.stands(rig, silhouettes, settings) }

  if settings.keeps_poor_fits or @flaw is not none { return self }
  if not rig.is_out_of_view(best) and not rig.is_out_of_view(@pose) { return self }
  Fit { ..Fit.of(rig, silhouettes, @pose.without(:body), @trials, settings), flaw: :out_of_view }
}

// Reports the best pose that was found, or no insect if that's a poor fit.
fn Fit.of(rig: Rig, silhouettes: [Mask], best: Pose, trials: Int, settings: Settings) -> Fit {
  // A pose is only given up if the camera that's named contradicts it.
  claim result.flaw is some(:poor_in_camera(_)) or (result.flaw is none and result.pose == best)
  claim if result.flaw is some(:poor_in_camera(i)) and rig.draw(best) returns drawn {
    best.has(:body) and contradicts(silhouettes[i], drawn[i], settings.min_pixels)
  }

  // Then nothing of it is left.
  claim result.flaw is none or not result.pose.has(:body)

  claim if settings.keeps_poor_fits { result.flaw is none }
  claim result.stands(rig, silhouettes, settings)

  poor_in_camera = if settings.keeps_poor_fits {
    none
  } else {
    contradicting_camera(rig, silhouettes, best, settings.min_pixels)
  }

  pose = if poor_in_camera is none { best } else { best.without(:body) }
  Fit {
    pose,
    score: score_of(rig, silhouettes, pose),
    left_pixels: pixels_explained(rig, silhouettes, pose, :left_wing),
    right_pixels: pixels_explained(rig, silhouettes, pose, :right_wing),
    trials,
    flaw: poor_in_camera.map(i => Flaw.poor_in_camera(i)),
  }
}

pub fn starting_pose(rig: Rig, spots: [Spot]) -> Pose {
  claim rig.limits.allow(result)

  var start = rig.limits.middle().including(:body)
  place = locate(spots, insect.body_frame(start).at) * F64(steps_per_unit)
  for (axis, value) in [(Axis.x, place.x), (Axis.y, place.y), (Axis.z, place.z)] {
    range = rig.limits.range(axis)
    start.values[Int(axis)] = value.to_int_clamped(range.low, range.high)
  }

  start
}

// Returns the best of the attempts that place these wings, polished, less any part that doesn't
// show.
inline fn best_attempt(
  edit search: Search,
  counting: any Counting,
  start: Pose,
  wings: [Part],
  settings: Settings,
) -> Pose {
  claim if search.rig.limits.allow(start) { search.rig.limits.allow(result) }
  claim all_parts_show(search.rig, search.silhouettes, result, settings.min_pixels)

  var best = attempt(edit search, counting, start, wings, 0)
  for number in 1..settings.attempts {
    found = attempt(edit search, counting, start, wings, number)
    if found.score < best.score { best = found }
  }

  for number in 0..settings.attempts * whole_searches_per_attempt(search.rig) {
    found = search_whole(edit search, counting, start, wings, number)
    if found.score < best.score { best = found }
  }

  best = polish(edit search, counting, best)
  shown = shown_parts(search.rig, search.silhouettes, best.pose, settings.min_pixels)
  if shown == best.pose or not shown.has(:body) { return shown }

  // A wing that has just been left out may have pulled the rest out of place.
  best = counting.improve(edit search, shown, plan(search.rig, :fine, Part.all))
  shown_parts(search.rig, search.silhouettes, best.pose, settings.min_pixels)
}

inline fn attempt(
  edit search: Search,
  counting: any Counting,
  start: Pose,
  wings: [Part],
  number: Size,
) -> Scored {
  claim if search.rig.limits.allow(start) { search.rig.limits.allow(result.pose) }

  // A body is too round to show its roll, and left to itself it picks the same wrong one each time.
  // So each attempt assumes a roll until it has wings. Steps of the golden ratio spread those
  // evenly, however many attempts there are.
  var rolled = copy start
  rolled.values[Int(Axis.roll)] = stepped(search.rig.limits.range(:roll), 618, number)
  var body_plan = plan(search.rig, :body, [:body])
  body_plan.spread[Int(Axis.roll)] = 0

  var best = counting.improve(edit search, rolled, body_plan)
  for pass in [Pass.rough, Pass.closer] {
    best = place_wings(edit search, counting, best, wings, number)
    best = counting.improve(edit search, best.pose, plan(search.rig, pass, Part.all))
  }

  best
}

// A body that's placed alone can lie anywhere inside a wing that's broader than it is, and then its
// wings can't reach their pixels. The broader they are, the more often that happens. So there's a
// search for each quarter by which a wing is broader than the body, up to four.
fn whole_searches_per_attempt(rig: Rig) -> Int {
  (4.0 * (rig.insect.wing_breadth() - 1.0)).floor().to_int_clamped(0, 4)
}

// Moves the body and its wings together from the outset, so that the wings say where the body is.
// That only works if the body starts out turned about the right way.
inline fn search_whole(
  edit search: Search,
  counting: any Counting,
  start: Pose,
  wings: [Part],
  number: Size,
) -> Scored {
  claim if search.rig.limits.allow(start) { search.rig.limits.allow(result.pose) }

  var whole_plan = plan(search.rig, :whole, Part.all)
  for axis in Axis.all {
    if axis.part is not :body { whole_plan.spread[Int(axis)] = full_turn }
  }

  counting.improve(edit search, turned_start(search.rig.limits, start, wings, number), whole_plan)
}

// Returns the start with these wings, and turned another way for each number. The steps are to
// three angles what the golden ratio is to one.
fn turned_start(limits: Limits, start: Pose, wings: [Part], number: Size) -> Pose {
  claim if limits.allow(start) { limits.allow(result) }

  var turned = copy start
  for wing in wings { turned = turned.including(wing) }
  for (axis, step) in [(Axis.yaw, 819), (Axis.pitch, 671), (Axis.roll, 549)] {
    turned.values[Int(axis)] = stepped(limits.range(axis), step, number)
  }

  turned
}

// Starts in the middle of a range, and takes some steps around it, each of so many thousandths.
fn stepped(range: Range, step: Size, count: Size) -> Value {
  claim range.has(result)

  per_mille = (500 + step * (count % 1000)) % 1000
  range.low + (range.high - range.low) * per_mille / 1000
}

inline fn polish(edit search: Search, counting: any Counting, take best: Scored) -> Scored {
  claim if search.rig.limits.allow(best.pose) { search.rig.limits.allow(result.pose) }

  for round in 0..max_polishing_rounds {
    before = best.score
    best = place_wings(edit search, counting, best, both_wings, round)
    for pass in [if round % 2 == 0 { Pass.rough } else { Pass.closer }, Pass.fine] {
      best = counting.improve(edit search, best.pose, plan(search.rig, pass, Part.all))
    }

    if best.score == before { break }
  }

  best
}

// Searches each wing's whole range. A wing is left out for as long as it explains nothing, so that
// it can't drag the body along. The first one may take the other's pixels, so they take turns.
inline fn place_wings(
  edit search: Search,
  counting: any Counting,
  take best: Scored,
  wings: [Part],
  turn: Size,
) -> Scored {
  claim if search.rig.limits.allow(best.pose) { search.rig.limits.allow(result.pose) }

  for i in 0..wings.size {
    wing = wings[(turn + i) % wings.size]
    found =
      counting.improve(edit search, best.pose.including(wing), plan(search.rig, :wing, [wing]))
    if found.score < best.score { best = found }
  }

  best
}

fn plan(rig: Rig, pass: Pass, moving: [Part]) -> Plan {
  millimeters = rig.insect.reach() * pass.share
  length = (millimeters * F64(steps_per_unit)).ceil().to_int() else panic("a rig is finite")
  var spread = [Size(length); axis_count]
  for axis in Axis.all {
    if axis.is_angle { spread[Int(axis)] = pass.degrees * steps_per_unit }
  }

  Plan {
    moving: copy moving,
    spread,
    scattered: pass.scattered,
    population: pass.population,
    generations: pass.generations,
  }
}
