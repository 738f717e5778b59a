// One-bit images. A row of pixels is packed into words, 32 to a word, with the leftmost in the
// lowest bit. A bit that's set is a black pixel.
//
// The words of 16 rows are stored together as a tile, which fills one cache line or vector, so the
// hot loops work on 16 rows at once. A band is a row of tiles.
part proofs/mask

import ./grid

pub const tile_width = 32
pub const tile_height = 16

pub type Tile = [u32; tile_height]

pub const blank_tile: Tile = [0; tile_height]

pub type Side = Int where 1 <= it <= 65_535

// The size of an image, in pixels.
pub data Extent { width: Side, height: Side }

pub Extent is Shown {
  fn text(self) -> Text { "{@width} by {@height}" }
}

pub fn Extent.columns(self) -> Size { (@width + tile_width - 1) / tile_width }

pub fn Extent.bands(self) -> Size { (@height + tile_height - 1) / tile_height }

// How many tiles apart a mask stores its bands. If that were a power of two, the tiles of one
// column would compete for a few places in the cache.
pub fn Extent.stride(self) -> Size { @columns() / 2 * 2 + 1 }

// The bits of a row's word that are pixels.
pub spec fn Extent.pixels_of_word(self, y: Int, column: Int) -> u32 {
  if y < @height {
    span(0, u32(max(min(@width - column * tile_width, tile_width), 0)))
  } else {
    0
  }
}

// Says that a tile has no bits beyond the image's right and bottom edges.
pub spec fn Extent.confines(self, band: Int, column: Int, tile: Tile) -> Bool {
  every k in 0..tile_height {
    tile[k] & @pixels_of_word(band * tile_height + k, column) == tile[k]
  }
}

pub spec fn Extent.cropped(self, band: Int, column: Int, tile: Tile) -> Tile {
  opaque

  claim every k in 0..tile_height {
    result[k] == tile[k] & @pixels_of_word(band * tile_height + k, column)
  }

  var kept = tile
  for k in 0..tile_height {
    kept[k] = tile[k] & @pixels_of_word(band * tile_height + k, column)
  }

  kept
}

// Returns the bits of a tile that are pixels. The tiles along two of the edges have others.
pub inline fn Extent.pixels_of_tile(self, band: Size, column: Size) -> Tile {
  require band < @bands(), column < @columns()
  claim every k in 0..tile_height { result[k] == @pixels_of_word(band * tile_height + k, column) }

  row = span(0, u32(min(@width - column * tile_width, tile_width)))
  rows = u32(@height - band * tile_height)
  var tile = blank_tile
  for k in 0..tile_height {
    tile[k] = if u32(k) < rows { row } else { 0 }
  }

  tile
}

// Returns a word whose black pixels run from `start` up to `end`, not including it.
pub inline fn span(start: u32, end: u32) -> u32 {
  claim every i in 0..32 { ((result >> i) & 1 == 1) == (start <= u32(i) < end) } by bits

  bits_from(start) & ~bits_from(end)
}

inline fn bits_from(start: u32) -> u32 {
  if start < 32 { ~u32(0) <<% Int(start & 31) } else { 0 }
}

pub spec fn joined(a: Tile, b: Tile) -> Tile {
  opaque

  claim every k in 0..tile_height { result[k] == a[k] | b[k] }

  var tile = blank_tile
  for k in 0..tile_height { tile[k] = a[k] | b[k] }
  tile
}

pub inline fn union(a: Tile, b: Tile) -> Tile {
  claim result == joined(a, b)

  var either = a
  for k in 0..tile_height { either[k] |= b[k] }
  either
}

pub type Mask { pub readonly extent: Extent, tiles: List<Tile> }
  claim @tiles.size == @extent.bands() * @extent.stride()
  // The bits that aren't pixels are always 0, so masks can be compared and counted by whole words.
  claim every i, tile in @tiles {
    @extent.confines(i / @extent.stride(), i % @extent.stride(), tile)
  }

pub spec fn Mask.tile_at(self, band: Int, column: Int) -> Tile {
  tile_in(@tiles, @extent.stride(), band, column)
}

// Picks a tile out of bands that are stored `stride` apart.
pub spec fn tile_in(tiles: [Tile], stride: Int, band: Int, column: Int) -> Tile {
  tiles.get(band * stride + column) else blank_tile
}

pub fn Mask.blank(extent: Extent) -> Mask {
  Mask { extent, tiles: List.filled(extent.bands() * extent.stride(), blank_tile) }
}

// Blackens the pixels of a tile that are set in `black`. Bits beyond the edges are dropped.
pub inline fn Mask.add(edit self, band: Size, column: Size, black: Tile) {
  pixels = @extent.pixels_of_tile(band, column)
  at = band * @extent.stride() + column
  var tile = @tiles[at]
  for k in 0..tile_height { tile[k] |= black[k] & pixels[k] }
  @tiles[at] = tile
}

// Makes a mask from each of its tiles, by band and column.
pub inline fn Mask.of_tiles(extent: Extent, tile_at: fn(Size, Size) -> Tile) -> Mask {
  var mask = Mask.blank(extent)
  for band in 0..extent.bands() {
    for column in 0..extent.columns() { mask.add(band, column, tile_at(band, column)) }
  }

  mask
}

// Makes a mask from each of its words, by row and column.
pub fn Mask.of_words(extent: Extent, word_at: fn(Size, Size) -> u32) -> Mask {
  Mask.of_tiles(extent, (band, column) => {
    var tile = blank_tile
    for k in 0..min(tile_height, extent.height - band * tile_height) {
      tile[k] = word_at(band * tile_height + k, column)
    }

    tile
  })
}

// Makes a mask by asking whether each pixel, by x and y, is black.
pub fn Mask.of_pixels(extent: Extent, is_black: fn(Size, Size) -> Bool) -> Mask {
  Mask.of_words(extent, (y, column) => {
    var word: u32 = 0
    for bit in 0..min(tile_width, extent.width - column * tile_width) {
      if is_black(column * tile_width + bit, y) { word |= u32(1) << bit }
    }

    word
  })
}

pub inline fn Mask.tile(self, band: Size, column: Size) -> Tile {
  require column < @extent.columns()

  @tiles[band * @extent.stride() + column]
}

pub inline fn Mask.band(self, band: Size) -> [Tile] {
  @tiles[band * @extent.stride()..][..@extent.columns()]
}

pub inline fn Mask.tiles_from(self, band: Size, column: Size) -> [Tile] {
  @tiles[band * @extent.stride() + column..]
}

pub fn Mask.word(self, y: Size, column: Size) -> u32 {
  @tile(y / tile_height, column)[y % tile_height]
}

pub spec fn Mask.pixel(self, x: Int, y: Int) -> Bool {
  has_bit32(@word_at(y, x / tile_width), x % tile_width)
}

spec fn Mask.word_at(self, y: Int, column: Int) -> u32 {
  if y < 0 { 0 } else { @tile_at(y / tile_height, column)[y % tile_height] }
}

pub fn Mask.is_black(self, x: Size, y: Size) -> Bool {
  claim result == @pixel(x, y)

  (@word(y, x / tile_width) >> (x % tile_width)) & 1 == 1
}

// A score in the spec's words. It looks at each pixel of the image once, and at nothing else.
pub spec fn Mask.mismatches(self, other: Mask) -> Int {
  opaque
  grid.sum(0, @extent.height, 0, @extent.width, (y, x) => @wrong_in_pixel(other, y, x))
}

// Counts the pixels of one color.
pub spec fn Mask.pixels_in(self, is_black: Bool) -> Int {
  opaque
  grid.sum(0, @extent.height, 0, @extent.width, (y, x) => Int(@pixel(x, y) == is_black))
}

// Counts the pixels of one color that have the opposite color in another mask.
pub spec fn Mask.mismatches_in(self, is_black: Bool, other: Mask) -> Int {
  opaque

  claim result >= 0

  grid.sum(
    0,
    @extent.height,
    0,
    @extent.width,
    (y, x) => Int(@pixel(x, y) == is_black and other.pixel(x, y) != is_black),
  )
}

// Adds up the mismatched pixels of the first cameras.
pub spec fn mismatches_across(silhouettes: [Mask], drawn: [Mask], cameras: Int) -> Int {
  decreases cameras

  if not (0 < cameras <= min(silhouettes.size, drawn.size)) { return 0 }
  mismatches_across(silhouettes, drawn, cameras - 1)
    + silhouettes[cameras - 1].mismatches(drawn[cameras - 1])
}

spec fn Mask.wrong_in_pixel(self, other: Mask, y: Int, x: Int) -> Int {
  Int(@pixel(x, y) != other.pixel(x, y))
}

pub spec fn Mask.wrong_in_tile(self, other: Mask, band: Int, column: Int) -> Int {
  unequal_bits(other.tile_at(band, column), @tile_at(band, column))
}

// Counts the pixels that are black in just one of two masks.
pub simd fn Mask.differences(self, other: Mask) -> Size {
  require @extent == other.extent
  claim result == @mismatches(other)

  var count = 0
  for band in 0..@extent.bands() {
    invariant count
      == grid.sum(0, band, 0, @extent.columns(), (b, c) => @wrong_in_tile(other, b, c))

    (ours, theirs) = (@band(band), other.band(band))
    var counts = blank_tile
    for column, tile in ours {
      invariant every k in 0..tile_height { counts[k] <= tile_width * column }
      invariant sum_of(counts, tile_height)
        == grid.row_sum(band, 0, column, (b, c) => @wrong_in_tile(other, b, c))

      count_differences(theirs[column], tile, edit counts)
    }

    count += total_of(counts)
  }

  proof tiles_count_pixels(self, other)
  count
}

pub simd fn Mask.black_count(self) -> Size {
  claim result == @pixels_in(true)

  spec blank = Mask.blank(@extent)
  var count = 0
  for band in 0..@extent.bands() {
    invariant count
      == grid.sum(0, band, 0, @extent.columns(), (b, c) => @wrong_in_tile(blank, b, c))

    var counts = blank_tile
    for column, tile in @band(band) {
      invariant every k in 0..tile_height { counts[k] <= tile_width * column }
      invariant sum_of(counts, tile_height)
        == grid.row_sum(band, 0, column, (b, c) => @wrong_in_tile(blank, b, c))

      count_differences(blank_tile, tile, edit counts)
    }

    count += total_of(counts)
  }

  proof tiles_count_pixels(self, blank)
  proof blank_mismatches_black(self, blank)
  count
}

pub spec fn unequal_bits(a: Tile, b: Tile) -> Int {
  opaque

  claim result >= 0

  unequal_in_rows(a, b, tile_height)
}

spec fn unequal_in_rows(a: Tile, b: Tile, rows: Int) -> Int {
  claim result >= 0

  if rows <= 0 or rows > tile_height { return 0 }
  unequal_in_rows(a, b, rows - 1) + (a[rows - 1] ^ b[rows - 1]).count_ones()
}

// Adds up the counts of the first rows.
pub spec fn sum_of(counts: Tile, rows: Int) -> Int {
  if rows <= 0 or rows > tile_height { 0 } else { sum_of(counts, rows - 1) + counts[rows - 1] }
}

// Adds the pixels that differ to a count for each row. A guard would keep these adds out of
// vectors, so each caller has to prove that they don't wrap.
pub inline fn count_differences(a: Tile, b: Tile, edit counts: Tile) {
  proved require every k in 0..tile_height { counts[k] <= most_in_row }
  claim every k in 0..tile_height { counts[k] <= (old counts)[k] + tile_width }
  claim sum_of(counts, tile_height) == sum_of(old counts, tile_height) + unequal_bits(a, b)

  for k in 0..tile_height { counts[k] +%= u32((a[k] ^ b[k]).count_ones()) }
}

pub inline fn add_counts(more: Tile, edit counts: Tile) {
  proved require every k in 0..tile_height { counts[k] <= most_in_row and more[k] <= most_in_row }
  claim every k in 0..tile_height { counts[k] == (old counts)[k] + more[k] }
  claim sum_of(counts, tile_height) == sum_of(old counts, tile_height) + sum_of(more, tile_height)

  for k in 0..tile_height { counts[k] +%= more[k] }
}

// Sixteen counts of this many add up to half of what a u32 holds.
const most_in_row = 1 << 27

// Adds up a count for each row.
pub inline fn total_of(counts: Tile) -> Size {
  proved require every k in 0..tile_height { counts[k] <= most_in_row }
  claim result == sum_of(counts, tile_height)

  var total: u32 = 0
  for k in 0..tile_height {
    // This is why the add never wraps.
    invariant total == sum_of(counts, k) and total <= k * most_in_row

    total +%= counts[k]
  }

  Size(total)
}

pub Mask is Equal
