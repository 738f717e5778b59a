// A fit is poor if a camera contradicts its pose, as one does whose backlight has failed.
import ./evidence { MinPixels }
import ./mask { Mask }
import ./pose { Part, Pose }
import ./raster
import ./rig { Rig }

// Says that of the pixels that a pose draws black, or of those that it leaves white, most have the
// other color in the silhouette, and that those are too many to be specks.
pub spec fn contradicts(silhouette: Mask, drawn: Mask, min_pixels: Int) -> Bool {
  any is_black in [true, false] {
    wrong = drawn.mismatches_in(is_black, silhouette)
    2 * wrong > drawn.pixels_in(is_black) and wrong >= min_pixels
  }
}

// No pose stands against a mask that's all white or all black, unless it's nearly so itself.
pub proof fn one_color_contradicts(
  silhouette: Mask,
  drawn: Mask,
  is_black: Bool,
  min_pixels: MinPixels,
) {
  require silhouette.extent == drawn.extent, silhouette.pixels_in(not is_black) == 0
  claim if drawn.pixels_in(not is_black) >= min_pixels {
    contradicts(silhouette, drawn, min_pixels)
  }

  mask.pixels_are_black_or_white(silhouette)
  mask.black_in_both(drawn, silhouette)
}

// No frame is lost to a mask that the pose matches, or nearly matches.
pub proof fn close_match_stands(silhouette: Mask, drawn: Mask, min_pixels: MinPixels) {
  require silhouette.extent == drawn.extent, silhouette.mismatches(drawn) < min_pixels
  claim not contradicts(silhouette, drawn, min_pixels)

  mask.mismatches_are_black_or_white(drawn, silhouette)
}

fn is_contradicted(silhouette: Mask, drawn: Mask, min_pixels: MinPixels) -> Bool {
  claim result == contradicts(silhouette, drawn, min_pixels)

  black = drawn.black_count()
  white = drawn.extent.width * drawn.extent.height - black

  // `surplus` is black only in the drawing, and `unexplained` only in the silhouette. Their sum is
  // the mismatches, and their difference is that of the two masks' black pixels.
  mismatches = silhouette.differences(drawn)
  surplus = (mismatches + black - silhouette.black_count()) / 2
  unexplained = mismatches - surplus
  proof mask.pixels_are_black_or_white(drawn)
  proof mask.mismatches_are_black_or_white(drawn, silhouette)
  proof mask.black_in_both(drawn, silhouette)

  (2 * surplus > black and surplus >= min_pixels)
    or (2 * unexplained > white and unexplained >= min_pixels)
}

// Returns the first camera that contradicts a pose, by its place in the rig. None contradicts a
// pose that's all unknown. It draws one view at a time, to save memory.
pub fn contradicting_camera(
  rig: Rig,
  silhouettes: [Mask],
  pose: Pose,
  min_pixels: MinPixels,
) -> Size? {
  require silhouettes.size == rig.cameras.size
  claim pose.has(:body) or result is none
  claim if pose.has(:body) and rig.draw(pose) returns drawn {
    every i in 0..(result else drawn.size) { not contradicts(silhouettes[i], drawn[i], min_pixels) }
  }

  claim if result is some(i) and rig.draw(pose) returns drawn {
    contradicts(silhouettes[i], drawn[i], min_pixels)
  }

  if not pose.has(:body) { return none }
  views = rig.ellipses(pose, Part.all)
  for i, silhouette in silhouettes {
    if is_contradicted(silhouette, raster.draw(views[i], rig.cameras[i].extent), min_pixels) {
      return i
    }
  }

  none
}
