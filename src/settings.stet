// The choices that a user makes about how each frame is fitted.
import ./evidence { MinPixels }
import ./pose { DecimalPlaces, all_places }
import ./rig { Rig }

pub type Attempts = Int where it >= 1

pub data Settings {
  attempts: Attempts,
  min_pixels: MinPixels,
  keeps_poor_fits: Bool = false,
  angle_places: DecimalPlaces = all_places,
}

// The default for `min_pixels` depends on the rig.
pub fn Settings.of(rig: Rig, attempts: Attempts, min_pixels: MinPixels?) -> Settings {
  Settings { attempts, min_pixels: min_pixels else evidence.usual_min_pixels(rig) }
}
