// Guesses the cameras' shifts from the middles of the silhouettes. That needs no poses, so it works
// even if the cameras are so far off that every frame is a poor fit.
import ./insect { body_frame }
import ./leeway { Leeway, first_shift, values_of }
import ./locate { find_spots, is_mostly_black, starting_pose }
import ./mask { Mask }
import ./rig { Rig }

// Says that every camera sees something solid on a white ground, so that no mask is plainly ruined.
pub fn looks_sound(rig: Rig, silhouettes: [Mask]) -> Bool {
  not silhouettes.any(mask => is_mostly_black(mask))
    and find_spots(rig, silhouettes).size == silhouettes.size
}

// One is enough, unless a shift or the insect reaches the end of its range.
const rounds = 4

// Returns values for the dials that put the insect's origin in the middle of a typical frame's
// silhouettes. The frames have to look sound.
pub fn recenter(leeway: Leeway, frames: [[Mask]]) -> List<F64> {
  require frames.size > 0

  dials = leeway.dials()
  var values = values_of(leeway.file)
  for _ in 0..rounds {
    rig = leeway.rig_with(values) else panic("a shift in its range leaves a rig valid")
    misses = frames.map(silhouettes => misses_of(rig, silhouettes))
    for i in first_shift..values.size {
      sorted = misses.map(frame => frame[i - first_shift]).sorted_by(miss => miss)
      values[i] = dials[i].nearest(values[i] + sorted[sorted.size / 2])
    }
  }

  values
}

// Returns how far right and down each silhouette's middle is from where the cameras together put
// it.
fn misses_of(rig: Rig, silhouettes: [Mask]) -> List<F64> {
  spots = find_spots(rig, silhouettes)
  origin = body_frame(starting_pose(rig, spots)).at
  spots.flat_map(spot => {
    seen = spot.camera.image_of(origin)
    [spot.x - seen.x, spot.y - seen.y]
  })
}
