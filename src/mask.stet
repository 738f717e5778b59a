// One-bit images. A row of pixels is packed into words, 64 to a word, with the leftmost in the
// lowest bit. A bit that's set is a black pixel.
//
// The words of 8 rows are stored together as a tile, which fills one cache line or vector, so the
// hot loops work on 8 rows at once. A band is a row of tiles.

pub const tile_width = 64
pub const tile_height = 8

pub type Tile = [u64; tile_height]

pub const blank_tile: Tile = [0; tile_height]

pub type Side = Int where 1 <= it <= 65_535

// The size of an image, in pixels.
pub data Extent { width: Side, height: Side }

pub Extent is Shown {
  fn text(self) -> Text { "{@width} by {@height}" }
}

pub fn Extent.columns(self) -> Size { (@width + tile_width - 1) / tile_width }

pub fn Extent.bands(self) -> Size { (@height + tile_height - 1) / tile_height }

// Returns the bits of a tile that are pixels. The tiles along two of the edges have others.
pub fn Extent.pixels_of_tile(self, band: Size, column: Size) -> Tile {
  require band < @bands(), column < @columns()

  row = span(0, u64(min(@width - column * tile_width, tile_width)))
  var tile = blank_tile
  for k in 0..tile_height {
    tile[k] = if band * tile_height + k < @height { row } else { 0 }
  }

  tile
}

// Returns a word whose black pixels run from `start` up to `end`, not including it.
pub inline fn span(start: u64, end: u64) -> u64 {
  claim every i in 0..64 { ((result >> i) & 1 == 1) == (start <= u64(i) < end) } by bits

  bits_from(start) & ~bits_from(end)
}

inline fn bits_from(start: u64) -> u64 {
  if start < 64 { ~u64(0) <<% Int(start & 63) } else { 0 }
}

// The bits that aren't pixels are always 0, so masks can be compared and counted by whole words.
pub type Mask { pub readonly extent: Extent, tiles: List<Tile> }

// Makes a mask from each of its tiles, by band and column. Bits beyond the edges are dropped.
pub inline fn Mask.of_tiles(extent: Extent, tile_at: fn(Size, Size) -> Tile) -> Mask {
  var tiles = List<Tile>()
  tiles.reserve(extent.bands() * extent.columns())
  for band in 0..extent.bands() {
    for column in 0..extent.columns() {
      var tile = tile_at(band, column)
      pixels = extent.pixels_of_tile(band, column)
      for k in 0..tile_height { tile[k] &= pixels[k] }
      tiles.push(tile)
    }
  }

  Mask { extent, tiles }
}

// Makes a mask from each of its words, by row and column.
pub fn Mask.of_words(extent: Extent, word_at: fn(Size, Size) -> u64) -> Mask {
  Mask.of_tiles(extent, (band, column) => {
    var tile = blank_tile
    for k in 0..min(tile_height, extent.height - band * tile_height) {
      tile[k] = word_at(band * tile_height + k, column)
    }

    tile
  })
}

// Makes a mask by asking whether each pixel, by x and y, is black.
pub fn Mask.of_pixels(extent: Extent, is_black: fn(Size, Size) -> Bool) -> Mask {
  Mask.of_words(extent, (y, column) => {
    var word: u64 = 0
    for bit in 0..min(tile_width, extent.width - column * tile_width) {
      if is_black(column * tile_width + bit, y) { word |= u64(1) << bit }
    }

    word
  })
}

pub inline fn Mask.tile(self, band: Size, column: Size) -> Tile {
  require column < @extent.columns()

  @tiles[band * @extent.columns() + column]
}

pub fn Mask.word(self, y: Size, column: Size) -> u64 {
  @tile(y / tile_height, column)[y % tile_height]
}

pub fn Mask.is_black(self, x: Size, y: Size) -> Bool {
  (@word(y, x / tile_width) >> (x % tile_width)) & 1 == 1
}

// Counts the pixels that are black in just one of two masks.
pub simd fn Mask.differences(self, other: Mask) -> Size {
  require @extent == other.extent

  var count = 0
  for i, tile in @tiles {
    for k in 0..tile_height { count += (tile[k] ^ other.tiles[i][k]).count_ones() }
  }

  count
}

pub Mask is Equal
