import random
import ./canvas { Canvas }
import ./raster { Ellipse }
import ./mask { Mask }
import ./samples { any_outline, tilted }

fn sweep_of(outline: Outline, extent: Extent) -> Sweep {
  var sweeps = Sweeps()
  sweeps.set_outline(0, outline)
  sweeps.plan(0, extent)
  sweeps.at(0)
}

// Draws each band by itself if `in_strips`, as the scorer may.
fn swept(outline: Outline, extent: Extent, in_strips: Bool) -> Mask {
  sweep = sweep_of(outline, extent)
  var image = Mask.blank(extent), area = copy sweep.area
  while not area.is_empty() {
    if in_strips { area.bottom = area.top + 1 }
    var canvas = Canvas { area, tiles: List.filled(area.bands() * area.columns(), blank_tile) }
    var chord_ends = List<ChordEnds>()
    var sweeps = Sweeps()
    sweeps.set(0, sweep.within(area))
    if not draw([sweeps], 0, area, edit chord_ends, edit canvas.tiles) {
      canvas.draw(Ellipse(outline, extent))
    }

    for band in area.top..area.bottom {
      for column in area.left..area.right {
        image.add(Int(band), Int(column), canvas.tile(band, column))
      }
    }

    area = Area { ..sweep.area, top: area.bottom }
  }

  image
}

fn expect_same_pixels(outline: Outline, extent: Extent, in_strips: Bool) {
  expect swept(outline, extent, in_strips) == raster.draw([Ellipse(outline, extent)], extent)
}

test "a sweep draws exactly raster's pixels" (seed: u32, in_strips: Bool) {
  var rng = random.new(seed)
  extent = Extent { width: 1 + rng.below(700), height: 1 + rng.below(200) }
  for _ in 0..30 {
    expect_same_pixels(any_outline(extent, edit rng), extent, in_strips)
  }
}

test "it does so in the widest and tallest images" (seed: u32, is_wide: Bool) {
  var rng = random.new(seed)
  (long, short) = (65_535, 1 + rng.below(40))
  extent = if is_wide {
    Extent { width: long, height: short }
  } else {
    Extent { width: short, height: long }
  }

  expect_same_pixels(any_outline(extent, edit rng), extent, false)
}

test "the window follows a thin ellipse, and only an odd one is left to raster" {
  extent = Extent { width: 400, height: 400 }
  thin = sweep_of(tilted(200.3, 200.3, 190.0, 10.0, 0.8), extent)
  expect thin.area.columns() == 9 and thin.window == 3

  // It just reaches row 192.
  expect sweep_of(tilted(200.5, 200.5, 8.0, 8.0, 0.0), extent).window == 0
  expect sweep_of(tilted(200.3, 200.3, 9000.0, 8.0, 0.0), extent).window == 0
}

test "an ellipse that's far to the right keeps its pixels" {
  expect_same_pixels(
    tilted(each(61_700.3, 65_000.3), 40.3, 620.0, 9.0, 0.0),
    Extent { width: 65_535, height: 64 },
    false,
  )
}

test "a sweep that's beside the image has no bands" {
  beside = tilted(each(-40.3, 80.3), 280.3, 200.0, 9.0, 1.57)
  expect sweep_of(beside, Extent { width: 1, height: 561 }).area.bands() == 0
}
