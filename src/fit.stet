// Fits a whole pose to one frame's silhouettes. schedule.stet finds the best pose that it can, and
// answer.stet decides what's reported for it. The claims here are what a user can rely on.
import ./answer { Fit, answer_for }
import ./evidence { is_hidden, pixels_shown, score_of }
import ./mask { Mask, mismatches_across }
import ./poor_fit { contradicts }
import ./pose { Part }
import ./rig { Rig }
import ./schedule { find_abandoning, find_in_full }
import ./settings { Settings }

pub fn fit(rig: Rig, silhouettes: [Mask], settings: Settings, abandons_early: Bool = true) -> Fit
    uses nothing {
  // Abandoning poor trials changes nothing that's reported.
  claim same as fit_in_full

  claim rig.limits.allow(result.pose)
  claim result.score == score_of(rig, silhouettes, result.pose)

  // The score is the exact number of mismatched pixels, across all cameras.
  claim if rig.draw(result.pose) returns drawn {
    result.score == mismatches_across(silhouettes, drawn, rig.cameras.size)
  }

  claim every part: Part {
    if result.pose.has(part) {
      score_of(rig, silhouettes, result.pose.without(part)) - result.score >= settings.min_pixels
    }
  }

  // Those pixels aren't just the rim of a part that's larger than its model.
  claim every part: Part {
    if result.pose.has(part) {
      pixels_shown(rig, silhouettes, result.pose, part) >= settings.min_pixels
    }
  }

  // Nobody is given angles for a wing that makes no difference to any camera's image.
  claim every part: Part {
    if result.pose.has(part) { not is_hidden(rig, result.pose, part) }
  }

  // Nobody is given numbers from a pose that a camera contradicts, unless they ask to see it.
  claim if not settings.keeps_poor_fits
      and result.pose.has(:body)
      and rig.draw(result.pose) returns drawn {
    every i, image in drawn { not contradicts(silhouettes[i], image, settings.min_pixels) }
  }

  // Nor from one that's out of view.
  claim settings.keeps_poor_fits or not rig.is_out_of_view(result.pose)

  if not abandons_early { return fit_in_full(rig, silhouettes, settings) }
  found = find_abandoning(rig, silhouettes, settings)
  answer_for(rig, silhouettes, found.pose, found.trials, settings)
}

// This is what --no-abandon runs.
pub fn fit_in_full(rig: Rig, silhouettes: [Mask], settings: Settings) -> Fit {
  found = find_in_full(rig, silhouettes, settings)
  answer_for(rig, silhouettes, found.pose, found.trials, settings)
}
