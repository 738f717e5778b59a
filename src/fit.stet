// Fits a whole pose to one frame's silhouettes. schedule.stet finds the best pose that it can, and
// answer.stet decides what's reported for it. The claims here are what a user can rely on.
import ./answer { Fit, answer_for }
import ./evidence { all_parts_show, is_hidden, pixels_shown, score_of }
import ./mask { Mask, mismatches_across }
import ./poor_fit { contradicts }
import ./pose { Part }
import ./rig { Rig }
import ./schedule { best_pose }
import ./search { Abandoning, Counting, InFull, Search }
import ./settings { Settings }

pub fn fit(rig: Rig, silhouettes: [Mask], settings: Settings, abandons_early: Bool = true) -> Fit
    uses nothing {
  // Abandoning poor trials changes nothing that's reported.
  claim same as fit_in_full

  claim rig.limits.allow(result.pose)
  claim result.score == score_of(rig, silhouettes, result.pose)

  // The score is the exact number of mismatched pixels, across all cameras.
  claim if rig.draw(result.pose) returns drawn {
    result.score == mismatches_across(silhouettes, drawn, rig.cameras.size)
  }

  claim every part: Part {
    if result.pose.has(part) {
      score_of(rig, silhouettes, result.pose.without(part)) - result.score >= settings.min_pixels
    }
  }

  // Those pixels aren't just the rim of a part that's larger than its model.
  claim every part: Part {
    if result.pose.has(part) {
      pixels_shown(rig, silhouettes, result.pose, part) >= settings.min_pixels
    }
  }

  // Nobody is given angles for a wing that makes no difference to any camera's image.
  claim every part: Part {
    if result.pose.has(part) { not is_hidden(rig, result.pose, part) }
  }

  // Nobody is given numbers from a pose that a camera contradicts, unless they ask to see it.
  claim if not settings.keeps_poor_fits
      and result.pose.has(:body)
      and rig.draw(result.pose) returns drawn {
    every i, image in drawn { not contradicts(silhouettes[i], image, settings.min_pixels) }
  }

  // Nor from one that's out of view.
  claim settings.keeps_poor_fits or not rig.is_out_of_view(result.pose)

  if abandons_early {
    fit_abandoning(rig, silhouettes, settings)
  } else {
    fit_in_full(rig, silhouettes, settings)
  }
}

// The two builds of `fit_by` need a function each, for the prover to line them up.
fn fit_abandoning(rig: Rig, silhouettes: [Mask], settings: Settings) -> Fit {
  claim same as fit_in_full

  fit_by(Abandoning {}, rig, silhouettes, settings)
}

pub fn fit_in_full(rig: Rig, silhouettes: [Mask], settings: Settings) -> Fit {
  fit_by(InFull {}, rig, silhouettes, settings)
}

inline fn fit_by(counting: any Counting, rig: Rig, silhouettes: [Mask], settings: Settings) -> Fit {
  claim rig.limits.allow(result.pose)
    and all_parts_show(rig, silhouettes, result.pose, settings.min_pixels)
  claim result.stands(rig, silhouettes, settings)
  claim settings.keeps_poor_fits or not rig.is_out_of_view(result.pose)

  var search = Search(rig, silhouettes)
  best = best_pose(edit search, counting, settings)
  answer_for(rig, silhouettes, best, search.trials, settings)
}
