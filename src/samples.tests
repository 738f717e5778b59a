// Rigs and poses that several modules' tests share.
import math
import random { Rng }
import ./mask { Extent, Mask }
import ./pose { Pose, axis_count, steps_per_unit }
import ./raster { Outline }
import ./rig { Rig }
import ./rig_file

const fly_file: [u8] = embed "../example/fly.json"

// The example's fly, in smaller images whose edges fall inside tiles.
pub fn fly_json() -> Text {
  fly_file.utf8_lossy()
    .replace(`"width": 320, "height": 320`, `"width": 100, "height": 91`)
    .replace(`"pixels_per_mm": 40`, `"pixels_per_mm": 14`)
}

// Adds fields at the top level of a rig.
pub fn with_fields(rig: Str, fields: Str) -> Text { rig.replace(`"body":`, fields + `, "body":`) }

pub fn rig_of(text: Str) -> Rig {
  rig_file.parse(text).rig() catch e { panic("{e.reason}") }
}

pub fn fly() -> Rig { rig_of(fly_json()) }

// Makes a pose from millimeters and degrees, in the order of the axes.
pub fn pose_of(units: [F64; axis_count]) -> Pose {
  var whole = Pose { values: [0; axis_count], is_known: [true; 3] }
  for i, value in units {
    whole.values[i] = (value * F64(steps_per_unit)).round().to_int() else panic("it's finite")
  }

  whole
}

pub fn hovering() -> Pose {
  pose_of([0.2, -0.1, 0.1, 30.0, 45.0, 5.0, 25.0, 10.0, 50.0, -15.0, -5.0, 120.0])
}

pub fn any_pose(rig: Rig, edit rng: Rng) -> Pose {
  var whole = hovering()
  for i, range in rig.limits.ranges {
    whole.values[i] = range.low + rng.below(range.high - range.low + 1)
  }

  whole
}

// Flips about one pixel in every `period`.
pub fn speckled(masks: [Mask], period: Int, edit rng: Rng) -> List<Mask> {
  masks.map(
    mask => Mask.of_pixels(mask.extent, (x, y) => mask.is_black(x, y) != (rng.below(period) == 0))
  )
}

// A score by the program's own count of words, for images that are too large for `plain_score`.
pub fn tuned_score(silhouettes: [Mask], drawn: [Mask]) -> Size {
  require silhouettes.size == drawn.size

  var total = 0
  for i, silhouette in silhouettes { total += silhouette.differences(drawn[i]) }
  total
}

// The fly with a body so broad that it hides a wing that's swung far back.
pub fn beetle_json() -> Text {
  fly_json().replace(
    `[-1, 0, -0.12], "radii": [0.75, 0.38, 0.38]`,
    `[-1.1, 0, 0], "radii": [1.7, 1.1, 1.2]`,
  )
}

// The fly with a forewing and a hindwing that are each about twice as broad as its body.
pub fn moth_json() -> Text {
  fly_json()
    .replace(`[0, 1.15, 0], "radii": [0.2, 1.2,`, `[0.2, 1.4, 0], "radii": [0.8, 1.4,`)
    .replace(`[-0.28, 1.45, 0], "radii": [0.46, 0.95,`, `[-0.8, 1, 0], "radii": [0.9, 1,`)
}

// Gives each of the fly's cameras another size and magnification.
pub fn with_images(rig: Str, width: Int, height: Int, pixels_per_mm: F64) -> Text {
  rig.replace(
    `100, "height": 91, "pixels_per_mm": 14`,
    "{width}, \"height\": {height}, \"pixels_per_mm\": {pixels_per_mm}",
  )
}

// Replaces some of a rig's limits, each of which is a name and its two ends.
pub fn with_limits(rig: Str, limits: [(Str, F64, F64)]) -> Text {
  var text: Text = rig
  for (name, low, high) in limits {
    (before, some(rest)) = text.cut_text("\"{name}\": [") else panic("a rig has every limit")
    after = rest.cut(']').1 else panic("a limit has an end")
    text = "{before}\"{name}\": [{low}, {high}]{after}"
  }

  text
}

// The beetle's left wing is hidden in this pose, and its right wing is spread.
pub fn left_wing_folded() -> Pose {
  pose_of([0.6, 0.3, 0.9, 30.0, 20.0, 5.0, -88.0, -38.0, 90.0, 30.0, 10.0, 60.0])
}

// Counts every bit that's set, so it would also notice one beyond the image's edges.
pub fn black_count(image: Mask) -> Int {
  image.differences(Mask.of_tiles(image.extent, (_, _) => mask.blank_tile))
}

pub fn tilted(x: F64, y: F64, long: F64, short: F64, angle: F64) -> Outline {
  (c, s) = (angle.cos(), angle.sin())
  (a, b) = (long * long, short * short)
  Outline { x, y, xx: a * c * c + b * s * s, xy: (a - b) * c * s, yy: a * s * s + b * c * c }
}

// Returns an outline of any size whose edge is near an image. Many pass within a rounding error of
// pixels' centers, and many just reach a new tile.
pub fn any_outline(image: Extent, edit rng: Rng) -> Outline {
  scale = [1e-9, 0.5, 8.0, 40.0, 40.0, 40.0, 130.0, 130.0, 700.0, 9000.0, 1e6, 1e12][rng.below(12)]
  var long = scale * rng.float() + 1e-9, short = long * rng.float().powi(1 + rng.below(4)) + 1e-9
  var x = F64(image.width) * rng.float(), y = F64(image.height) * rng.float()
  angle = if rng.chance(0.4) { F64(rng.below(4)) * math.pi / 4.0 } else { 4.0 * rng.float() }
  if rng.chance(0.5) {
    (x, y) = (32.0 * (x / 32.0).round() + 0.5, 8.0 * (y / 8.0).round() + 0.5)
    (x, y) = (x - F64(rng.below(2)), y - F64(rng.below(2)))
    (long, short) = (long.ceil(), short.ceil())
  }

  // The point that was chosen is the center, or the end of either axis.
  (along, across) =
    [(0.0, 0.0), (long, 0.0), (-long, 0.0), (0.0, short), (0.0, -short)][rng.below(5)]
  error = [0.0, 1e-6, 1e-5, 1e-4][rng.below(4)]
  x += along * angle.cos() - across * angle.sin() + error * rng.normal()
  y += along * angle.sin() + across * angle.cos() + error * rng.normal()
  tilted(x, y, long, short, angle)
}
