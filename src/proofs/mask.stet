// Why counting bits by whole tiles gives the same answer as counting pixels one at a time. It goes
// from pixels to words along each row, and then from words to tiles down each band.
part of mask

spec fn Mask.wrong_in_word(self, other: Mask, y: Int, column: Int) -> Int {
  (other.word_at(y, column) ^ @word_at(y, column)).count_ones()
}

spec fn unequal_below(a: u32, b: u32, bits: Int) -> Int {
  opaque

  require 0 <= bits <= 32

  ((a ^ b) & span(0, u32(bits))).count_ones()
}

proof fn one_more_bit(a: u32, b: u32, bit: Int) {
  require 0 <= bit < 32
  claim unequal_below(a, b, bit + 1)
    == unequal_below(a, b, bit) + Int(has_bit32(a, bit) != has_bit32(b, bit))
}

proof fn no_more_bits(a: u32, b: u32, bits: Int) {
  require 0 <= bits <= 32, a & span(0, u32(bits)) == a, b & span(0, u32(bits)) == b
  claim unequal_below(a, b, bits) == (a ^ b).count_ones()
}

proof fn word_is_confined(mask: Mask, y: Int, column: Int) {
  require 0 <= y < tile_height * mask.extent.bands(), 0 <= column < mask.extent.columns()
  claim mask.word_at(y, column) & mask.extent.pixels_of_word(y, column) == mask.word_at(y, column)
}

proof fn word_counts_pixels(a: Mask, b: Mask, y: Int, column: Int, bits: Int) {
  require 0 <= column, 0 <= bits <= tile_width
  decreases bits
  claim grid.row_sum(y, 0, tile_width * column + bits, (r, x) => a.wrong_in_pixel(b, r, x))
    == grid.row_sum(y, 0, tile_width * column, (r, x) => a.wrong_in_pixel(b, r, x))
      + unequal_below(b.word_at(y, column), a.word_at(y, column), bits)

  if bits > 0 {
    word_counts_pixels(a, b, y, column, bits - 1)
    one_more_bit(b.word_at(y, column), a.word_at(y, column), bits - 1)
  }
}

proof fn words_count_pixels(a: Mask, b: Mask, y: Int, columns: Int) {
  require a.extent == b.extent, 0 <= y < a.extent.height, 0 <= columns <= a.extent.columns()
  decreases columns
  claim grid.row_sum(y, 0, columns, (r, c) => a.wrong_in_word(b, r, c)) == grid.row_sum(
    y,
    0,
    min(tile_width * columns, a.extent.width),
    (r, x) => a.wrong_in_pixel(b, r, x),
  )

  if columns > 0 {
    last = columns - 1
    bits = min(a.extent.width - tile_width * last, tile_width)
    words_count_pixels(a, b, y, last)
    word_counts_pixels(a, b, y, last, bits)
    word_is_confined(a, y, last)
    no_more_bits(b.word_at(y, last), a.word_at(y, last), bits)
  }
}

proof fn nothing_below_the_image(a: Mask, b: Mask, y: Int, columns: Int) {
  require a.extent == b.extent, a.extent.height <= y < tile_height * a.extent.bands()
  require 0 <= columns <= a.extent.columns()
  decreases columns
  claim grid.row_sum(y, 0, columns, (r, c) => a.wrong_in_word(b, r, c)) == 0

  if columns > 0 {
    nothing_below_the_image(a, b, y, columns - 1)
    word_is_confined(b, y, columns - 1)
  }
}

proof fn rows_count_pixels(a: Mask, b: Mask, rows: Int) {
  require a.extent == b.extent, 0 <= rows <= tile_height * a.extent.bands()
  decreases rows
  claim grid.sum(0, rows, 0, a.extent.columns(), (r, c) => a.wrong_in_word(b, r, c)) == grid.sum(
    0,
    min(rows, a.extent.height),
    0,
    a.extent.width,
    (r, x) => a.wrong_in_pixel(b, r, x),
  )

  if rows > 0 {
    rows_count_pixels(a, b, rows - 1)
    if rows <= a.extent.height {
      words_count_pixels(a, b, rows - 1, a.extent.columns())
    } else {
      nothing_below_the_image(a, b, rows - 1, a.extent.columns())
    }
  }
}

proof fn tile_counts_words(a: Mask, b: Mask, band: Int, column: Int, rows: Int) {
  require 0 <= band, 0 <= rows <= tile_height
  decreases rows
  claim unequal_in_rows(b.tile_at(band, column), a.tile_at(band, column), rows) == grid.sum(
    tile_height * band,
    tile_height * band + rows,
    column,
    column + 1,
    (r, c) => a.wrong_in_word(b, r, c),
  )

  if rows > 0 { tile_counts_words(a, b, band, column, rows - 1) }
}

proof fn band_counts_words(a: Mask, b: Mask, band: Int, columns: Int) {
  require 0 <= band, 0 <= columns
  decreases columns
  claim grid.row_sum(band, 0, columns, (r, c) => a.wrong_in_tile(b, r, c)) == grid.sum(
    tile_height * band,
    tile_height * (band + 1),
    0,
    columns,
    (r, c) => a.wrong_in_word(b, r, c),
  )

  top = tile_height * band
  grid.split_columns(
    top,
    top + tile_height,
    0,
    max(columns - 1, 0),
    columns,
    (r, c) => a.wrong_in_word(b, r, c),
  )
  if columns > 0 {
    band_counts_words(a, b, band, columns - 1)
    tile_counts_words(a, b, band, columns - 1, tile_height)
  }
}

proof fn bands_count_words(a: Mask, b: Mask, bands: Int, columns: Int) {
  require 0 <= bands, 0 <= columns
  decreases bands
  claim grid.sum(0, bands, 0, columns, (r, c) => a.wrong_in_tile(b, r, c))
    == grid.sum(0, tile_height * bands, 0, columns, (r, c) => a.wrong_in_word(b, r, c))

  if bands > 0 {
    bands_count_words(a, b, bands - 1, columns)
    band_counts_words(a, b, bands - 1, columns)
  }
}

pub proof fn tiles_count_pixels(a: Mask, b: Mask) {
  require a.extent == b.extent
  claim a.mismatches(b)
    == grid.sum(0, a.extent.bands(), 0, a.extent.columns(), (r, c) => a.wrong_in_tile(b, r, c))

  bands_count_words(a, b, a.extent.bands(), a.extent.columns())
  rows_count_pixels(a, b, tile_height * a.extent.bands())
}

// Cropping changes nothing the second time, and nothing in a tile that's blank or wholly inside.
pub proof fn cropping(extent: Extent, band: Int, column: Int, tile: Tile) {
  spec kept = extent.cropped(band, column, tile)
  spec is_inside =
    (band + 1) * tile_height <= extent.height and (column + 1) * tile_width <= extent.width
  claim extent.cropped(band, column, kept) == kept
  claim if is_inside or tile == blank_tile { kept == tile }
}

proof fn blank_mismatches_black(image: Mask, blank: Mask) {
  require every band: Int, column: Int { blank.tile_at(band, column) == blank_tile }
  claim image.mismatches(blank) == image.pixels_in(true)

  grid.sums_agree(
    0,
    image.extent.height,
    0,
    image.extent.width,
    0,
    0,
    (y, x) => image.wrong_in_pixel(blank, y, x),
    (y, x) => Int(image.pixel(x, y) == true),
  )
}

pub proof fn pixels_are_black_or_white(a: Mask) {
  claim a.pixels_in(true) + a.pixels_in(false) == a.extent.width * a.extent.height
}

pub proof fn mismatches_are_black_or_white(a: Mask, b: Mask) {
  require a.extent == b.extent
  claim b.mismatches(a) == a.mismatches_in(true, b) + a.mismatches_in(false, b)
}

// Each side counts the pixels that are black in both masks.
pub proof fn black_in_both(a: Mask, b: Mask) {
  require a.extent == b.extent
  claim a.pixels_in(true) - a.mismatches_in(true, b)
    == b.pixels_in(true) - a.mismatches_in(false, b)
}
