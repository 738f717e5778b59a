// Guesses the cameras' shifts from the middles of the silhouettes. That needs no poses, so it works
// even if the cameras are so far off that every frame is a poor fit.
import ./dials { Dial, Readings }
import ./insect { body_frame }
import ./leeway { Leeway }
import ./locate { find_spots, is_mostly_black, starting_pose }
import ./mask { Mask }
import ./rig { Rig }

// Says that every camera sees something solid on a white ground, so that no mask is plainly ruined.
pub fn looks_sound(rig: Rig, silhouettes: [Mask]) -> Bool {
  not silhouettes.any(mask => is_mostly_black(mask))
    and find_spots(rig, silhouettes).size == silhouettes.size
}

// One is enough, unless a shift or the insect reaches the end of its range.
const rounds = 4

// Returns readings that put the insect's origin in the middle of a typical frame's
// silhouettes. The frames have to look sound.
pub fn recenter(leeway: Leeway, frames: [[Mask]]) -> Readings {
  require frames.size > 0

  var readings = Readings.of(leeway.file)
  for _ in 0..rounds {
    rig = leeway.rig_with(readings) else panic("a shift in its range leaves a rig valid")
    misses = frames.map(silhouettes => misses_of(rig, silhouettes))
    for camera in 0..rig.cameras.size {
      for axis in 0..2 {
        dial = Dial.shift(camera, axis)
        sorted = misses.map(frame => frame[camera][axis]).sorted_by(miss => miss)
        leeway.turn(edit readings, dial, readings.at(dial) + sorted[sorted.size / 2])
      }
    }
  }

  readings
}

// Returns how far right and down each silhouette's middle is from where the cameras together put
// it.
fn misses_of(rig: Rig, silhouettes: [Mask]) -> List<[F64; 2]> {
  spots = find_spots(rig, silhouettes)
  origin = body_frame(starting_pose(rig, spots)).at
  spots.map(spot => {
    seen = spot.middle.camera.image_of(origin)
    [spot.middle.x - seen.x, spot.middle.y - seen.y]
  })
}
