// Decides which parts of a fitted pose the silhouettes really show. The rest are unknown.
import math { pi }
import ./mask { Mask, mismatches_across }
import ./pose { Part, Pose }
import ./raster
import ./rig { Rig }

pub type MinPixels = Int where it >= 1

// It draws one camera's view at a time, to save memory.
pub fn score_of(rig: Rig, silhouettes: [Mask], pose: Pose) -> Size {
  require silhouettes.size == rig.cameras.size
  claim if rig.draw(pose) returns drawn {
    result == mismatches_across(silhouettes, drawn, silhouettes.size)
  }

  views = rig.ellipses(pose, Part.all)
  var total = 0
  for i, silhouette in silhouettes {
    invariant if rig.draw(pose) returns drawn { total == mismatches_across(silhouettes, drawn, i) }

    total += silhouette.differences(raster.draw(views[i], rig.cameras[i].extent))
  }

  total
}

// Says that leaving a part out changes no camera's image.
pub spec fn is_hidden(rig: Rig, pose: Pose, part: Part) -> Bool {
  opaque

  rig.draw(pose) returns _
    and rig.draw(pose.without(part)) returns _
    and identical(rig.draw(pose), rig.draw(pose.without(part)))
}

// Returns how much worse the score would be without a part. That's 0 for one that's hidden.
pub fn pixels_explained(rig: Rig, silhouettes: [Mask], pose: Pose, part: Part) -> Int {
  claim if is_hidden(rig, pose, part) { result == 0 }

  score_of(rig, silhouettes, pose.without(part)) - score_of(rig, silhouettes, pose)
}

// Leaves out each wing that explains too few pixels, and the whole insect if that does.
pub fn shown_parts(rig: Rig, silhouettes: [Mask], pose: Pose, min_pixels: MinPixels) -> Pose {
  claim every part: Part {
    if result.has(part) {
      pixels_explained(rig, silhouettes, result, part) >= min_pixels
        and not is_hidden(rig, result, part)
    }
  }

  // Nothing is moved or added, and nothing is left out of a pose whose parts all show.
  claim result.values == pose.values
  claim every part: Part {
    if result.has(part) { pose.has(part) }
  }

  claim result == pose
    or any part: Part { pixels_explained(rig, silhouettes, pose, part) < min_pixels }

  // Two wings that cover each other both seem useless, but one is needed once the other has gone.
  // So the weaker is judged first.
  left = pixels_explained(rig, silhouettes, pose, :left_wing)
  right = pixels_explained(rig, silhouettes, pose, :right_wing)
  (weaker, stronger) = if left <= right {
    (Part.left_wing, Part.right_wing)
  } else {
    (Part.right_wing, Part.left_wing)
  }

  var shown = pose
  for part in [weaker, stronger, Part.body] {
    if pixels_explained(rig, silhouettes, shown, part) < min_pixels { shown = shown.without(part) }
  }

  shown
}

// Returns a tenth of the pixels that the wing's largest ellipsoid covers, face on, in the camera
// that magnifies least. That's more than a hidden wing can gain from specks, or from the rim of a
// body that's a little larger than its model.
pub fn usual_min_pixels(rig: Rig) -> MinPixels {
  faces = rig.insect.wing.flat_map(piece => {
    (x, y, z) = (piece.linear.x.length(), piece.linear.y.length(), piece.linear.z.length())
    [pi * x * y, pi * y * z, pi * z * x]
  })

  face = faces.max_by(area => area) else panic("a wing has an ellipsoid")
  weakest = rig.cameras.min_by(camera => camera.pixels_per_mm) else panic("a rig has a camera")
  (face * weakest.pixels_per_mm.powi(2) / 10.0).ceil().to_int_clamped(1, Int.max_value())
}
