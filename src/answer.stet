// Decides what's reported for the best pose that a frame's search found.
import ./evidence { all_parts_show, pixels_explained, pixels_shown, score_of, shown_parts }
import ./mask { Mask, mismatches_across }
import ./poor_fit { contradicting_camera, contradicts }
import ./pose { Part, Pose, all_places }
import ./rig { Rig }
import ./settings { Settings }

pub data Fit {
  pose: Pose,
  score: Int,
  // These say how much worse the score would be without each wing.
  left_pixels: Int,
  right_pixels: Int,
  trials: Int,
  flaw: Flaw? = none,
}

// Why a pose was given up. A poor fit has the first camera that contradicted it.
pub type Flaw = poor_in_camera(Size) | out_of_view

// Returns what's printed for the best pose that the search found.
pub fn answer_for(
  rig: Rig,
  silhouettes: [Mask],
  best: Pose,
  trials: Int,
  settings: Settings,
) -> Fit {
  claim if rig.limits.allow(best) { rig.limits.allow(result.pose) }
  claim if all_parts_show(rig, silhouettes, best, settings.min_pixels) {
    all_parts_show(rig, silhouettes, result.pose, settings.min_pixels)
  }

  claim result.stands(rig, silhouettes, settings)

  // A frame that's out of view gets no numbers, even if rounding would bring it into view.
  claim if result.pose.has(:body) and not settings.keeps_poor_fits {
    not rig.is_out_of_view(best) and not rig.is_out_of_view(result.pose)
  }

  Fit.of(rig, silhouettes, best, trials, settings)
    .rounded(rig, silhouettes, settings)
    .if_in_view(rig, silhouettes, best, settings)
}

// Says that the score is the pose's own, and that no camera contradicts a pose that has numbers,
// unless poor fits are kept.
pub spec fn Fit.stands(self, rig: Rig, silhouettes: [Mask], settings: Settings) -> Bool {
  @score == score_of(rig, silhouettes, @pose)
    and if rig.draw(@pose) returns drawn {
      @score == mismatches_across(silhouettes, drawn, rig.cameras.size)
        and (settings.keeps_poor_fits or not @pose.has(:body) or every i, image in drawn {
          not contradicts(silhouettes[i], image, settings.min_pixels)
        })
    }
}

// Rounding the angles makes another pose. That's the one that's printed, so it's scored and judged
// afresh.
pub fn Fit.rounded(self, rig: Rig, silhouettes: [Mask], settings: Settings) -> Fit {
  require silhouettes.size == rig.cameras.size
  claim result.trials == @trials
  claim if @stands(rig, silhouettes, settings) { result.stands(rig, silhouettes, settings) }
  claim if settings.angle_places == all_places { result == self }
  claim if result.pose.has(:body) {
    result.pose.values == rig.limits.round_angles(@pose, settings.angle_places).values
  }

  // Nothing that was unknown gets numbers, and a poor fit stays one.
  claim every part: Part {
    if result.pose.has(part) { @pose.has(part) }
  }

  claim if not @pose.has(:body) { result == self }

  // A part is only lost if the rounded pose is a poor fit, or has a part that shows too little.
  claim if @pose.has(:body)
      and rig.limits.round_angles(@pose, settings.angle_places) returns whole {
    result.pose == whole or result.flaw is some(:poor_in_camera(_)) or any part: Part {
      whole.has(part) and pixels_shown(rig, silhouettes, whole, part) < settings.min_pixels
    }
  }

  pose = rig.limits.round_angles(@pose, settings.angle_places)
  if pose == @pose or not @pose.has(:body) { return self }
  shown = shown_parts(rig, silhouettes, pose, settings.min_pixels)
  Fit.of(rig, silhouettes, shown, @trials, settings)
}

// Gives up a frame whose best pose is out of view, before or after rounding. This comes last, so
// that one that's also a poor fit is named as that.
fn Fit.if_in_view(self, rig: Rig, silhouettes: [Mask], best: Pose, settings: Settings) -> Fit {
  require silhouettes.size == rig.cameras.size
  spec is_refused = not settings.keeps_poor_fits
    and @flaw is none
    and (rig.is_out_of_view(best) or rig.is_out_of_view(@pose))
  claim if is_refused {
    result.flaw is some(:out_of_view) and result.pose == @pose.without(:body)
  } else {
    result == self
  }

  claim result.trials == @trials
  claim if @stands(rig, silhouettes, settings) { result.stands(rig, silhouettes, settings) }

  if settings.keeps_poor_fits or @flaw is not none { return self }
  if not rig.is_out_of_view(best) and not rig.is_out_of_view(@pose) { return self }
  Fit { ..Fit.of(rig, silhouettes, @pose.without(:body), @trials, settings), flaw: :out_of_view }
}

// Reports the best pose that was found, or no insect if that's a poor fit.
fn Fit.of(rig: Rig, silhouettes: [Mask], best: Pose, trials: Int, settings: Settings) -> Fit {
  // A pose is only given up if the camera that's named contradicts it.
  claim result.flaw is some(:poor_in_camera(_)) or (result.flaw is none and result.pose == best)
  claim if result.flaw is some(:poor_in_camera(i)) and rig.draw(best) returns drawn {
    best.has(:body) and contradicts(silhouettes[i], drawn[i], settings.min_pixels)
  }

  // Then nothing of it is left.
  claim result.flaw is none or not result.pose.has(:body)

  claim if settings.keeps_poor_fits { result.flaw is none }
  claim result.stands(rig, silhouettes, settings)

  poor_in_camera = if settings.keeps_poor_fits {
    none
  } else {
    contradicting_camera(rig, silhouettes, best, settings.min_pixels)
  }

  pose = if poor_in_camera is none { best } else { best.without(:body) }
  Fit {
    pose,
    score: score_of(rig, silhouettes, pose),
    left_pixels: pixels_explained(rig, silhouettes, pose, :left_wing),
    right_pixels: pixels_explained(rig, silhouettes, pose, :right_wing),
    trials,
    flaw: poor_in_camera.map(i => Flaw.poor_in_camera(i)),
  }
}
