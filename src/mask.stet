// One-bit images. A row of pixels is packed into words, 32 to a word, with the leftmost in the
// lowest bit. A bit that's set is a black pixel.
//
// The words of 16 rows are stored together as a tile, which fills one cache line or vector, so the
// hot loops work on 16 rows at once. A band is a row of tiles.

pub const tile_width = 32
pub const tile_height = 16

pub type Tile = [u32; tile_height]

pub const blank_tile: Tile = [0; tile_height]

pub type Side = Int where 1 <= it <= 65_535

// The size of an image, in pixels.
pub data Extent { width: Side, height: Side }

pub Extent is Shown {
  fn text(self) -> Text { "{@width} by {@height}" }
}

pub fn Extent.columns(self) -> Size { (@width + tile_width - 1) / tile_width }

pub fn Extent.bands(self) -> Size { (@height + tile_height - 1) / tile_height }

// How many tiles apart a mask stores its bands. If that were a power of two, the tiles of one
// column would compete for a few places in the cache.
pub fn Extent.stride(self) -> Size { @columns() / 2 * 2 + 1 }

// Returns the bits of a tile that are pixels. The tiles along two of the edges have others.
pub inline fn Extent.pixels_of_tile(self, band: Size, column: Size) -> Tile {
  require band < @bands(), column < @columns()

  row = span(0, u32(min(@width - column * tile_width, tile_width)))
  rows = u32(@height - band * tile_height)
  var tile = blank_tile
  for k in 0..tile_height {
    tile[k] = if u32(k) < rows { row } else { 0 }
  }

  tile
}

// Returns a word whose black pixels run from `start` up to `end`, not including it.
pub inline fn span(start: u32, end: u32) -> u32 {
  claim every i in 0..32 { ((result >> i) & 1 == 1) == (start <= u32(i) < end) } by bits

  bits_from(start) & ~bits_from(end)
}

inline fn bits_from(start: u32) -> u32 {
  if start < 32 { ~u32(0) <<% Int(start & 31) } else { 0 }
}

pub inline fn union(a: Tile, b: Tile) -> Tile {
  var either = a
  for k in 0..tile_height { either[k] |= b[k] }
  either
}

// The bits that aren't pixels are always 0, so masks can be compared and counted by whole words.
pub type Mask { pub readonly extent: Extent, tiles: List<Tile> }

pub fn Mask.blank(extent: Extent) -> Mask {
  Mask { extent, tiles: List.filled(extent.bands() * extent.stride(), blank_tile) }
}

// Blackens the pixels of a tile that are set in `black`. Bits beyond the edges are dropped.
pub inline fn Mask.add(edit self, band: Size, column: Size, black: Tile) {
  pixels = @extent.pixels_of_tile(band, column)
  at = band * @extent.stride() + column
  var tile = @tiles[at]
  for k in 0..tile_height { tile[k] |= black[k] & pixels[k] }
  @tiles[at] = tile
}

// Makes a mask from each of its tiles, by band and column.
pub inline fn Mask.of_tiles(extent: Extent, tile_at: fn(Size, Size) -> Tile) -> Mask {
  var mask = Mask.blank(extent)
  for band in 0..extent.bands() {
    for column in 0..extent.columns() { mask.add(band, column, tile_at(band, column)) }
  }

  mask
}

// Makes a mask from each of its words, by row and column.
pub fn Mask.of_words(extent: Extent, word_at: fn(Size, Size) -> u32) -> Mask {
  Mask.of_tiles(extent, (band, column) => {
    var tile = blank_tile
    for k in 0..min(tile_height, extent.height - band * tile_height) {
      tile[k] = word_at(band * tile_height + k, column)
    }

    tile
  })
}

// Makes a mask by asking whether each pixel, by x and y, is black.
pub fn Mask.of_pixels(extent: Extent, is_black: fn(Size, Size) -> Bool) -> Mask {
  Mask.of_words(extent, (y, column) => {
    var word: u32 = 0
    for bit in 0..min(tile_width, extent.width - column * tile_width) {
      if is_black(column * tile_width + bit, y) { word |= u32(1) << bit }
    }

    word
  })
}

pub inline fn Mask.tile(self, band: Size, column: Size) -> Tile {
  require column < @extent.columns()

  @tiles[band * @extent.stride() + column]
}

pub inline fn Mask.band(self, band: Size) -> [Tile] {
  @tiles[band * @extent.stride()..][..@extent.columns()]
}

pub inline fn Mask.tiles_from(self, band: Size, column: Size) -> [Tile] {
  @tiles[band * @extent.stride() + column..]
}

pub fn Mask.word(self, y: Size, column: Size) -> u32 {
  @tile(y / tile_height, column)[y % tile_height]
}

pub fn Mask.is_black(self, x: Size, y: Size) -> Bool {
  (@word(y, x / tile_width) >> (x % tile_width)) & 1 == 1
}

// Counts the pixels that are black in just one of two masks.
pub simd fn Mask.differences(self, other: Mask) -> Size {
  require @extent == other.extent

  var count = 0
  for band in 0..@extent.bands() {
    (ours, theirs) = (@band(band), other.band(band))
    var counts = blank_tile
    for column, tile in ours { count_differences(tile, theirs[column], edit counts) }
    count += total_of(counts)
  }

  count
}

// Adds the pixels that differ to a count for each row.
pub inline fn count_differences(a: Tile, b: Tile, edit counts: Tile) {
  for k in 0..tile_height { counts[k] +%= u32((a[k] ^ b[k]).count_ones()) }
}

// Adds up a count for each row. The hot loops add to those without a guard, which would keep them
// out of vectors, so none may count more than 2^27 pixels. A whole band has 2^20.
pub inline fn total_of(counts: Tile) -> Size {
  var total: u32 = 0
  for k in 0..tile_height { total +%= counts[k] }
  Size(total)
}

pub Mask is Equal
