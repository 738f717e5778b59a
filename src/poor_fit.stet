// A fit is poor if a camera contradicts its pose, as one does whose backlight has failed.
import ./mask { Mask }

// Says that a silhouette gets most of what a pose draws black wrong, or most of what it leaves
// white.
pub spec fn contradicts(silhouette: Mask, drawn: Mask, min_pixels: Int) -> Bool {
  any is_black in [true, false] {
    wrong = drawn.mismatches_in(is_black, silhouette)
    2 * wrong > drawn.pixels_in(is_black) and wrong >= min_pixels
  }
}
