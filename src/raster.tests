import random
import ./plain
import ./samples { any_outline, black_count, tilted }

const image = Extent { width: 140, height: 21 }

fn drawn(outlines: [Outline]) -> Mask {
  draw(outlines.map(outline => Ellipse(outline, image)), image)
}

test "a small circle" {
  mask = drawn([tilted(64.0, 16.0, 2.0, 2.0, 0.0)])  // It's on the corner of four tiles.
  expect black_count(mask) == 12
  expect mask.word(14, 1) == u32(1) << 31 and mask.word(14, 2) == 0b1
  expect mask.word(16, 1) == u32(3) << 30 and mask.word(16, 2) == 0b11
}

test "a pixel is black if its center is inside the ellipse" (seed: u32) {
  var rng = random.new(seed)
  (x, y) = (180.0 * rng.float() - 20.0, 40.0 * rng.float() - 10.0)
  (long, short) = (0.5 + 90.0 * rng.float(), 0.1 + 12.0 * rng.float())
  angle = 4.0 * rng.float()
  outline = tilted(x, y, long, short, angle)
  mask = drawn([outline])
  area = Ellipse(outline, image).area
  for row in 0..image.height {
    for column in 0..image.width {
      (dx, dy) = (F64(column) + 0.5 - x, F64(row) + 0.5 - y)
      along = (dx * angle.cos() + dy * angle.sin()) / long
      across = (dy * angle.cos() - dx * angle.sin()) / short
      radius = along.hypot(across)

      // Rounding decides a center that's on the edge itself.
      if not radius.is_near(1.0, 0.0005) { expect mask.is_black(column, row) == (radius < 1.0) }
      if mask.is_black(column, row) { expect area.has(row / tile_height, column / tile_width) }
    }
  }
}

test "overlapping ellipses are joined" {
  (a, b) = (tilted(60.0, 9.0, 30.0, 4.0, 0.2), tilted(70.0, 11.0, 9.0, 8.0, 1.0))
  (first, second) = (drawn([a]), drawn([b]))
  expect drawn([a, b])
    == Mask.of_pixels(image, (x, y) => first.is_black(x, y) or second.is_black(x, y))
}

test "an ellipse is cut off at the image's edges" {
  expect black_count(drawn([tilted(0.0, 0.0, 1e6, 1e6, 0.0)])) == 140 * 21
  far = tilted(each(-1e9, -6.0, 146.0, 1e9), each(-6.0, 10.0, 27.0), 5.0, 5.0, 0.0)
  expect black_count(drawn([far])) == 0
}

test "even a pixel on the outline is drawn as the plain rule says" (seed: u32) {
  var rng = random.new(seed)
  outline = any_outline(image, edit rng)
  expect drawn([outline]) == plain.draw(outline, image)
}
