import random
import ./raster
import ./mask { Mask }
import ./samples { any_outline, tilted }

// Draws each band by itself if `in_strips`, as the scorer may.
fn swept(outline: Outline, extent: Extent, in_strips: Bool) -> Mask {
  sweep = Sweep(outline, extent)
  var image = Mask.blank(extent), area = copy sweep.area
  while not area.is_empty() {
    if in_strips { area.bottom = area.top + 1 }
    var canvas = Canvas { area, tiles: List.filled(area.bands() * area.columns(), blank_tile) }
    sweep.draw(() => outline, extent, edit canvas)
    for band in Int(area.top)..Int(area.bottom) {
      for column in Int(area.left)..Int(area.right) {
        image.add(band, column, canvas.tile(band, column))
      }
    }

    area = Area { ..sweep.area, top: area.bottom }
  }

  image
}

fn expect_same_pixels(outline: Outline, extent: Extent, in_strips: Bool) {
  expect swept(outline, extent, in_strips) == raster.draw([Ellipse(outline, extent)], extent)
}

test "a sweep draws exactly raster's pixels" (seed: u32, in_strips: Bool) {
  var rng = random.new(seed)
  extent = Extent { width: 1 + rng.below(700), height: 1 + rng.below(200) }
  for _ in 0..30 {
    expect_same_pixels(any_outline(extent, edit rng), extent, in_strips)
  }
}

test "it does so in the widest and tallest images" (seed: u32, is_wide: Bool) {
  var rng = random.new(seed)
  (long, short) = (65_535, 1 + rng.below(40))
  extent = if is_wide {
    Extent { width: long, height: short }
  } else {
    Extent { width: short, height: long }
  }

  expect_same_pixels(any_outline(extent, edit rng), extent, false)
}

test "the window follows a thin ellipse, and only an odd one is left to raster" {
  extent = Extent { width: 400, height: 400 }
  thin = Sweep(tilted(200.3, 200.3, 190.0, 10.0, 0.8), extent)
  expect thin.area.columns() == 9 and thin.window == 3
  expect Sweep(tilted(200.5, 200.5, 8.0, 8.0, 0.0), extent).window == 0  // It just reaches row 192.
  expect Sweep(tilted(200.3, 200.3, 9000.0, 8.0, 0.0), extent).window == 0
}
