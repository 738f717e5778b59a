// Decides what's reported for the best pose that a frame's search found. It's either printed, with
// its angles rounded, or given up.
import ./evidence { all_parts_show, pixels_explained, pixels_shown, score_of, shown_parts }
import ./mask { Mask, mismatches_across }
import ./poor_fit { contradicting_camera, contradicts }
import ./pose { Part, Pose, all_places }
import ./rig { Rig }
import ./settings { Settings }

pub data Fit {
  pose: Pose,
  score: Int,
  // These say how much worse the score would be without each wing.
  left_pixels: Int,
  right_pixels: Int,
  trials: Int,
  flaw: Flaw? = none,
}

// Why a pose was given up. A poor fit has the first camera that contradicted it.
pub type Flaw = poor_in_camera(Size) | out_of_view

type Outcome = printed(Pose) | given_up(Flaw)

// A frame that's given up is all unknown, and has the score of no insect.
pub fn answer_for(
  rig: Rig,
  silhouettes: [Mask],
  best: Pose,
  trials: Int,
  settings: Settings,
) -> Fit {
  claim result.trials == trials
  claim match outcome_of(rig, silhouettes, best, settings) {
    :printed(pose) => result.flaw is none and result.pose == pose
    :given_up(flaw) => result.flaw == flaw and result.pose == best.without(:body)
  }

  claim if rig.limits.allow(best) { rig.limits.allow(result.pose) }
  claim if all_parts_show(rig, silhouettes, best, settings.min_pixels) {
    all_parts_show(rig, silhouettes, result.pose, settings.min_pixels)
  }

  claim result.stands(rig, silhouettes, settings)

  // A frame that's out of view gets no numbers, even if rounding would bring it into view.
  claim if result.pose.has(:body) and not settings.keeps_poor_fits {
    not rig.is_out_of_view(best) and not rig.is_out_of_view(result.pose)
  }

  outcome = outcome_of(rig, silhouettes, best, settings)
  pose = if outcome is :printed(printed) { printed } else { best.without(:body) }
  Fit {
    pose,
    score: score_of(rig, silhouettes, pose),
    left_pixels: pixels_explained(rig, silhouettes, pose, :left_wing),
    right_pixels: pixels_explained(rig, silhouettes, pose, :right_wing),
    trials,
    flaw: if outcome is :given_up(flaw) { flaw } else { none },
  }
}

// Says that the score is the pose's own, and that no camera contradicts a pose that has numbers,
// unless poor fits are kept.
pub spec fn Fit.stands(self, rig: Rig, silhouettes: [Mask], settings: Settings) -> Bool {
  @score == score_of(rig, silhouettes, @pose)
    and if rig.draw(@pose) returns drawn {
      @score == mismatches_across(silhouettes, drawn, rig.cameras.size)
        and (settings.keeps_poor_fits or not @pose.has(:body) or every i, image in drawn {
          not contradicts(silhouettes[i], image, settings.min_pixels)
        })
    }
}

// Rounding the angles makes another pose, so both are judged. Being out of view comes last, so that
// a frame that's also a poor fit is named as that.
fn outcome_of(rig: Rig, silhouettes: [Mask], best: Pose, settings: Settings) -> Outcome {
  spec after = rounded(rig, silhouettes, best, settings)
  claim if result is :printed(pose) { pose == after }
  claim if settings.keeps_poor_fits { result is :printed(_) }

  // A frame is only a poor fit if the camera that's named contradicts it, before or after rounding.
  claim if result is :given_up(:poor_in_camera(i)) {
    is_poor_in(i, rig, silhouettes, best, settings)
      or is_poor_in(i, rig, silhouettes, after, settings)
  }

  // A poor fit stays one, whatever rounding would make of it.
  claim if not settings.keeps_poor_fits
      and contradicting_camera(rig, silhouettes, best, settings.min_pixels) is some(i) {
    result == :given_up(:poor_in_camera(i))
  }

  // Any other frame is given up just if it's out of view, before or after rounding.
  claim if not settings.keeps_poor_fits and result is not :given_up(:poor_in_camera(_)) {
    (result is :given_up(:out_of_view)) == (rig.is_out_of_view(best) or rig.is_out_of_view(after))
  }

  if settings.keeps_poor_fits { return :printed(rounded(rig, silhouettes, best, settings)) }
  if contradicting_camera(rig, silhouettes, best, settings.min_pixels) is some(i) {
    return :given_up(:poor_in_camera(i))
  }

  pose = rounded(rig, silhouettes, best, settings)
  if pose != best and contradicting_camera(rig, silhouettes, pose, settings.min_pixels) is some(i) {
    return :given_up(:poor_in_camera(i))
  }

  if rig.is_out_of_view(best) or rig.is_out_of_view(pose) { return :given_up(:out_of_view) }
  :printed(pose)
}

spec fn is_poor_in(
  camera: Size,
  rig: Rig,
  silhouettes: [Mask],
  pose: Pose,
  settings: Settings,
) -> Bool {
  pose.has(:body)
    and if rig.draw(pose) returns drawn {
      contradicts(silhouettes[camera], drawn[camera], settings.min_pixels)
    }
}

// Rounds a pose's angles, and leaves out any part that then shows too little.
fn rounded(rig: Rig, silhouettes: [Mask], pose: Pose, settings: Settings) -> Pose {
  claim if settings.angle_places == all_places or not pose.has(:body) { result == pose }
  claim if result.has(:body) {
    result.values == rig.limits.round_angles(pose, settings.angle_places).values
  }

  // Nothing that was unknown gets numbers.
  claim every part: Part {
    if result.has(part) { pose.has(part) }
  }

  // A part is only lost if the rounded pose has one that shows too little.
  claim if pose.has(:body) and rig.limits.round_angles(pose, settings.angle_places) returns whole {
    result == whole or any part: Part {
      whole.has(part) and pixels_shown(rig, silhouettes, whole, part) < settings.min_pixels
    }
  }

  whole = rig.limits.round_angles(pose, settings.angle_places)
  if whole == pose or not pose.has(:body) { return pose }
  shown_parts(rig, silhouettes, whole, settings.min_pixels)
}
