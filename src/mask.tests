import ./samples { black_count }

// These sides fall on, before and after the edges of tiles.
type SmallSide = Int where 1 <= it <= 130

test "a mask keeps its pixels, and counts nothing beyond its edges" (
  width: SmallSide,
  height: SmallSide,
  period: SmallSide,
) {
  mask = Mask.of_pixels(Extent { width, height }, (x, y) => (x + 3 * y) % period == 0)
  var black = 0
  for y in 0..height {
    for x in 0..width {
      expect mask.is_black(x, y) == ((x + 3 * y) % period == 0)
      black += Int(mask.is_black(x, y))
    }
  }

  expect black_count(mask) == black
}

test "bits beyond the edges are dropped" {
  extent = Extent { width: each(1, 63, 64, 65, 128), height: each(1, 7, 8, 9) }
  mask = Mask.of_tiles(extent, (_, _) => [~u64(0); tile_height])
  expect black_count(mask) == extent.width * extent.height
}

test "a span can be empty or fill its word" {
  expect span(1, 4) == 0b1110
  expect span(0, 64) == ~u64(0)
  expect span(5, 5) == 0 and span(64, 64) == 0 and span(9, 2) == 0
}
