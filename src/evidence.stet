// Decides which parts of a fitted pose the silhouettes really show. The rest are unknown.
import math { pi }
import ./insect { radii_of }
import ./mask { Mask, mismatches_across }
import ./pose { Part, Pose }
import ./raster
import ./rig { Rig }

pub type MinPixels = Int where it >= 1

// It draws one camera's view at a time, to save memory.
pub fn score_of(rig: Rig, silhouettes: [Mask], pose: Pose) -> Size {
  require silhouettes.size == rig.cameras.size
  claim if rig.draw(pose) returns drawn {
    result == mismatches_across(silhouettes, drawn, silhouettes.size)
  }

  views = rig.ellipses(pose, Part.all)
  var total = 0
  for i, silhouette in silhouettes {
    invariant if rig.draw(pose) returns drawn { total == mismatches_across(silhouettes, drawn, i) }

    total += silhouette.differences(raster.draw(views[i], rig.cameras[i].extent))
  }

  total
}

// Says that leaving a part out changes no camera's image.
pub spec fn is_hidden(rig: Rig, pose: Pose, part: Part) -> Bool {
  opaque

  rig.draw(pose) returns _
    and rig.draw(pose.without(part)) returns _
    and identical(rig.draw(pose), rig.draw(pose.without(part)))
}

// Returns how much worse the score would be without a part. That's 0 for one that's hidden.
pub fn pixels_explained(rig: Rig, silhouettes: [Mask], pose: Pose, part: Part) -> Int {
  claim if is_hidden(rig, pose, part) { result == 0 }

  score_of(rig, silhouettes, pose.without(part)) - score_of(rig, silhouettes, pose)
}

// A real insect is never quite its model, and a search will lay a hidden wing along any rim that's
// left over. So what's within this many times the radii of the other parts says nothing of a wing.
const rim = 1.2

// Returns how much worse the score would be without a part, if the others had those rims.
fn pixels_beyond_rims(rig: Rig, silhouettes: [Mask], pose: Pose, part: Part) -> Int {
  rimmed = Rig { ..rig, insect: rig.insect.swollen(rim) }
  others = rimmed.ellipses(pose.without(part), Part.all)
  whole = rig.ellipses(pose, Part.all)
  var total = 0
  for i, silhouette in silhouettes {
    total += silhouette.differences(raster.draw(others[i], silhouette.extent))
    total -= silhouette.differences(raster.draw(others[i] + whole[i], silhouette.extent))
  }

  total
}

// Returns how many pixels speak for a part, whether or not the others are larger than their models.
pub fn pixels_shown(rig: Rig, silhouettes: [Mask], pose: Pose, part: Part) -> Int {
  claim result <= pixels_explained(rig, silhouettes, pose, part)

  min(
    pixels_explained(rig, silhouettes, pose, part),
    pixels_beyond_rims(rig, silhouettes, pose, part),
  )
}

// Says that the silhouettes give enough evidence for each part that a pose has.
pub spec fn all_parts_show(
  rig: Rig,
  silhouettes: [Mask],
  pose: Pose,
  min_pixels: MinPixels,
) -> Bool {
  every part: Part {
    if pose.has(part) {
      pixels_explained(rig, silhouettes, pose, part) >= min_pixels
        and pixels_shown(rig, silhouettes, pose, part) >= min_pixels
        and not is_hidden(rig, pose, part)
    }
  }
}

// Leaves out each wing that shows too few pixels, and the whole insect if that does.
pub fn shown_parts(rig: Rig, silhouettes: [Mask], pose: Pose, min_pixels: MinPixels) -> Pose {
  claim all_parts_show(rig, silhouettes, result, min_pixels)

  // Nothing is moved or added, and nothing is left out of a pose whose parts all show.
  claim result.values == pose.values
  claim every part: Part {
    if result.has(part) { pose.has(part) }
  }

  claim if pose.has(:body) and result != pose {
    any part: Part {
      pose.has(part) and pixels_shown(rig, silhouettes, pose, part) < min_pixels
    }
  }

  // Two wings that cover each other both seem useless, but one is needed once the other has gone.
  // So the weaker is judged first.
  left = pixels_shown(rig, silhouettes, pose, :left_wing)
  right = pixels_shown(rig, silhouettes, pose, :right_wing)
  (weaker, stronger) = if left <= right {
    (Part.left_wing, Part.right_wing)
  } else {
    (Part.right_wing, Part.left_wing)
  }

  var shown = pose
  for part in [weaker, stronger, Part.body] {
    if pixels_shown(rig, silhouettes, shown, part) < min_pixels { shown = shown.without(part) }
  }

  shown
}

// Returns the better of two poses, less any wing that the other does nearly as well without.
pub fn better_of(
  rig: Rig,
  silhouettes: [Mask],
  first: Pose,
  second: Pose,
  min_pixels: MinPixels,
) -> Pose {
  // A wing that either pose does without is only known if that pose is clearly worse.
  claim every rival in [first, second] {
    every part: Part {
      if result.has(part) and not rival.has(part) {
        score_of(rig, silhouettes, rival) - score_of(rig, silhouettes, result) >= min_pixels
      }
    }
  }

  claim result.values == first.values or result.values == second.values

  lead = score_of(rig, silhouettes, second) - score_of(rig, silhouettes, first)
  var (better, worse) = if lead >= 0 { (first, second) } else { (second, first) }
  if lead.abs() >= min_pixels { return better }
  for part in Part.all {
    if not worse.has(part) { better = better.without(part) }
  }

  better
}

// Returns a tenth of the pixels that the wing's largest ellipsoid covers, face on, in the camera
// that magnifies least. That's more than a hidden wing can gain from specks.
pub fn usual_min_pixels(rig: Rig) -> MinPixels {
  faces = rig.insect.wing.flat_map(piece => {
    [x, y, z] = radii_of(piece)
    [pi * x * y, pi * y * z, pi * z * x]
  })

  face = faces.max_by(area => area) else panic("a wing has an ellipsoid")
  weakest = rig.cameras.min_by(camera => camera.pixels_per_mm) else panic("a rig has a camera")
  (face * weakest.pixels_per_mm.powi(2) / 10.0).ceil().to_int_clamped(1, Int.max_value())
}
