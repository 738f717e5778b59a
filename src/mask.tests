import ./samples { black_count }

// These sides fall on, before and after the edges of tiles.
type SmallSide = Int where 1 <= it <= 130

test "a mask keeps its pixels, and counts nothing beyond its edges" (
  width: SmallSide,
  height: SmallSide,
  period: SmallSide,
) {
  mask = Mask.of_pixels(Extent { width, height }, (x, y) => (x + 3 * y) % period == 0)
  var black = 0
  for y in 0..height {
    for x in 0..width {
      expect mask.is_black(x, y) == ((x + 3 * y) % period == 0)
      black += Int(mask.is_black(x, y))
    }
  }

  expect black_count(mask) == black and mask.black_count() == black
}

test "bits beyond the edges are dropped" {
  extent = Extent { width: each(1, 31, 32, 33, 64), height: each(1, 15, 16, 17) }
  mask = Mask.of_tiles(extent, (_, _) => [~u32(0); tile_height])
  expect black_count(mask) == extent.width * extent.height
}

test "a span can be empty or fill its word" {
  expect span(1, 4) == 0b1110
  expect span(0, 32) == ~u32(0)
  expect span(5, 5) == 0 and span(32, 32) == 0 and span(9, 2) == 0
}

test "every pixel of the widest band can differ" {
  extent = Extent { width: 65_535, height: 17 }
  expect black_count(Mask.of_tiles(extent, (_, _) => [~u32(0); tile_height])) == 65_535 * 17
}
