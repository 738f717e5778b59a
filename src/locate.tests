import random
import ./insect
import ./samples { any_pose, fly, hovering, speckled }

fn located(rig: Rig, silhouettes: [Mask]) -> Point {
  locate(middles_of(agreeing(rig, find_spots(rig, silhouettes))), vec3(0.0, 0.0, 0.0))
}

test "it finds the fly among specks" (seed: u32) {
  var rng = random.new(seed)
  rig = fly()
  truth = any_pose(rig, edit rng)
  place = insect.body_frame(truth).at
  whole = located(rig, speckled(rig.draw(truth), 20, edit rng))
  wingless = located(rig, speckled(rig.draw(truth, [:body]), 20, edit rng))
  expect (wingless - place).length() < 0.6

  // Wings that are both swept back draw the middle as far as the abdomen.
  expect (whole - place).length() < rig.insect.reach() / 2.0
}

test "what the cameras leave open is taken from the fallback" {
  rig = fly()
  fallback = vec3(1.0, 1.0, 1.0)
  expect locate(middles_of(find_spots(rig, rig.draw(hovering().without(:body)))), fallback)
    == fallback
  from_above = locate(middles_of(find_spots(rig, rig.draw(hovering(), [:body])))[2..], fallback)
  expect from_above.z.is_near(1.0, 0.02) and from_above.xy().length() < 0.3
}

test "no window has more solid pixels than the densest" (
  seed: u32,
  width: SmallSide,
  height: SmallSide,
  side: SmallSide,
) {
  var rng = random.new(seed)
  image = Mask.of_pixels(mask.Extent { width, height }, (_, _) => rng.chance(0.4))
  var solid = List<(Int, Int)>()
  for band in 0..image.extent.bands() {
    each_solid_pixel(image, band, (x, y) => solid.push((x, y)))
  }

  var most = 0
  for top in 0..image.extent.bands() {
    for left in 0..width {
      bottom = top + side.ceil_div(tile_height)
      most = max(most, count_in(solid, Window { top, bottom, left, right: left + side }))
    }
  }

  expect densest_window(image, side).map(window => count_in(solid, window))
    == if most > 0 { most } else { none }
}

type SmallSide = Int where 1 <= it <= 70

fn count_in(pixels: [(Int, Int)], window: Window) -> Int {
  pixels.count(
    ((x, y)) => window.left <= x < window.right and window.top <= y / tile_height < window.bottom
  )
}
