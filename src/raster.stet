// Draws filled ellipses straight into packed words. A pixel is black if its center is inside one.
part proofs/raster

import ./grid
import ./mask { Extent, Mask, Side, Tile, blank_tile, span, tile_height, tile_width }

pub const most_tiles = 4096

// A number of tiles along one side of an image.
pub type TileCount = i32 where 0 <= it <= most_tiles

// A rectangle of tiles. It has the bands from `top` up to `bottom` and the columns from `left` up
// to `right`, not including those ends.
pub data Area { top: TileCount, bottom: TileCount, left: TileCount, right: TileCount }

pub const nowhere = Area { top: 0, bottom: 0, left: 0, right: 0 }

pub fn Area.whole(extent: Extent) -> Area {
  Area { top: 0, bottom: i32(extent.bands()), left: 0, right: i32(extent.columns()) }
}

pub inline fn Area.is_empty(self) -> Bool { (@top >= @bottom) | (@left >= @right) }

pub inline fn Area.bands(self) -> Int { Int(@bottom) - @top }

pub inline fn Area.columns(self) -> Int { Int(@right) - @left }

// Returns the tiles that are in both.
pub inline fn Area.within(self, other: Area) -> Area {
  Area {
    top: max(@top, other.top),
    bottom: min(@bottom, other.bottom),
    left: max(@left, other.left),
    right: min(@right, other.right),
  }
}

pub inline fn Area.has(self, band: Int, column: Int) -> Bool {
  @top <= band < @bottom and @left <= column < @right
}

// This is `has` for claims, whose numbers have no limits.
pub spec fn Area.covers(self, band: Int, column: Int) -> Bool {
  @top <= band < @bottom and @left <= column < @right
}

// Leaves out the bands above this one.
pub spec fn Area.below(self, band: Int) -> Area {
  Area { ..self, top: i32(min(max(Int(@top), band), most_tiles)) }
}

pub spec fn Area.is_in(self, extent: Extent) -> Bool {
  @is_empty() or (@bottom <= extent.bands() and @right <= extent.columns())
}

// Adds up a count for each tile, by band and column.
pub spec fn Area.sum(self, count_at: fn(Int, Int) -> Int) -> Int {
  claim if @is_empty() { result == 0 } by {
    grid.sum_of_zeros(@top, @bottom, @left, @right, count_at)
  }

  grid.sum(@top, @bottom, @left, @right, count_at)
}

// Picks a tile out of a list that has the area's bands one after another.
pub spec fn Area.tile_of(self, tiles: [Tile], band: Int, column: Int) -> Tile {
  opaque
  mask.tile_in(tiles, @columns(), band - @top, column - @left)
}

// Says that such a list has room for the area, and that any tiles it has to spare are blank.
pub spec fn Area.is_stored_in(self, tiles: [Tile]) -> Bool {
  opaque
  size = @bands() * @columns()
  not @is_empty()
    and 0 <= size <= tiles.size
    and every i in size..tiles.size { tiles[i] == blank_tile }
}

// Returns the smallest area that has the tiles of both.
pub inline fn Area.with(self, other: Area) -> Area {
  claim every band: Int, column: Int {
    if @has(band, column) or other.has(band, column) { result.has(band, column) }
  }

  (first, second) = (@is_empty(), other.is_empty())
  Area {
    top: if first { other.top } else if second { @top } else { min(@top, other.top) },
    bottom: if first {
      other.bottom
    } else if second {
      @bottom
    } else {
      max(@bottom, other.bottom)
    },
    left: if first { other.left } else if second { @left } else { min(@left, other.left) },
    right: if first { other.right } else if second { @right } else { max(@right, other.right) },
  }
}

// An ellipse in an image whose top left corner is (0, 0), in pixels. It's the points p for which
// (p - center)' S^-1 (p - center) <= 1, where S is the symmetric matrix [xx xy; xy yy]. So it
// reaches sqrt(xx) to each side of its center, and sqrt(yy) above and below.
pub data Outline { x: F64, y: F64, xx: F64, xy: F64, yy: F64 }

// Chords are worked out in F32s, from the corner of the block of this size that a pixel is in. That
// decides the pixels whose centers are on an outline, so another size would change some answers.
const block_width = 64
pub const block_height = 8

// An outline that's ready to be cut into rows. The row that's d below `y` has a chord whose middle
// is at x + slant * d, and whose half length is sqrt(widest - taper * d^2).
pub data Chords { x: F32, y: F32, slant: F32, widest: F32, taper: F32 }

pub inline fn Chords.of(outline: Outline) -> Chords {
  slant = outline.xy / outline.yy
  widest = outline.xx - slant * outline.xy

  // From here on, a pixel's center is at its own coordinates.
  Chords {
    x: F32(outline.x - 0.5),
    y: F32(outline.y - 0.5),
    slant: F32(slant),
    widest: F32(widest),
    taper: F32(widest / outline.yy),
  }
}

// Returns the pixels of a tile that are within their rows' chords. Each loop here is a few vector
// instructions, with a row in each lane.
pub inline fn Chords.tile(self, band: Size, column: Size) -> Tile {
  left = column * tile_width
  origin = @x - F32(left - left % block_width)
  skipped = F32(left % block_width)
  top = F32(band * tile_height)
  var starts = blank_tile, ends = blank_tile
  for k in 0..tile_height {
    down = (top + block_tops[k] - @y) + rows_in_block[k]
    squared = @widest - @taper * down * down
    half = (if squared > 0.0 { squared } else { 0.0 }).sqrt()
    middle = origin + @slant * down
    starts[k] = u32(((middle - half).ceil() - skipped).to_int_clamped(0, tile_width))
    ends[k] = u32(((middle + half).ceil() - skipped).to_int_clamped(0, tile_width))
  }

  var tile = blank_tile
  for k in 0..tile_height { tile[k] = span(starts[k], ends[k]) }
  tile
}

// These add up to the number of each row of a tile.
const block_tops: [F32; tile_height] = [0, 0, 0, 0, 0, 0, 0, 0, 8, 8, 8, 8, 8, 8, 8, 8]
const rows_in_block: [F32; tile_height] = [0, 1, 2, 3, 4, 5, 6, 7, 0, 1, 2, 3, 4, 5, 6, 7]

// Chords that are confined to the blocks that their outline reaches.
pub type Ellipse {
  chords: Chords,
  // The rows of those blocks, not including `bottom`.
  top: u32,
  bottom: u32,
  // Nothing is drawn outside this, and it's never outside the image.
  pub readonly area: Area,
}

pub fn Ellipse.new(outline: Outline, extent: Extent) -> Ellipse {
  (left, right) = blocks_reached(outline.x - 0.5, outline.xx.sqrt(), block_width, extent.width)
  (top, bottom) = blocks_reached(outline.y - 0.5, outline.yy.sqrt(), block_height, extent.height)
  area = Area {
    top: i32(top / tile_height),
    bottom: i32(bottom.ceil_div(tile_height)),
    left: i32(left / tile_width),
    right: i32(right.ceil_div(tile_width)),
  }

  Ellipse {
    chords: Chords.of(outline),
    top: u32(top),
    bottom: u32(bottom),
    area: if top < bottom and left < right { area } else { nowhere },
  }
}

// Returns the range of an image's pixels, along one axis, whose blocks have any that are within
// `reach` of `center`.
inline fn blocks_reached(center: F64, reach: F64, block_size: Side, pixels: Side) -> (Size, Size) {
  first = ((center - reach).ceil() / F64(block_size)).to_int_clamped(0, pixels)
  end = ((center + reach).floor() / F64(block_size) + 1.0).to_int_clamped(0, pixels)
  (min(first * block_size, pixels), min(end * block_size, pixels))
}

// Returns one of the tiles in its area. It may have bits beyond the image's edges.
pub inline fn Ellipse.tile(self, band: Size, column: Size) -> Tile {
  var tile = @chords.tile(band, column)
  first_row = u32(band * tile_height)
  for k in 0..tile_height {
    tile[k] = if @top <= first_row +% u32(k) < @bottom { tile[k] } else { 0 }
  }

  tile
}

// What a tile becomes when the ellipse is drawn over it.
pub spec fn Ellipse.over(self, under: Tile, band: Int, column: Int) -> Tile {
  if @area.covers(band, column) { mask.joined(under, @tile(band, column)) } else { under }
}

// One tile of the first few ellipses, drawn together.
pub spec fn drawn_by(ellipses: [Ellipse], count: Int, band: Int, column: Int) -> Tile {
  decreases count

  if not (0 < count <= ellipses.size) { return blank_tile }
  ellipses[count - 1].over(drawn_by(ellipses, count - 1, band, column), band, column)
}

pub simd fn draw(ellipses: [Ellipse], extent: Extent) -> Mask {
  var mask = Mask.blank(extent)
  for ellipse in ellipses {
    area = ellipse.area
    for band in Int(area.top)..Int(area.bottom) {
      for column in Int(area.left)..Int(area.right) {
        mask.add(band, column, ellipse.tile(band, column))
      }
    }
  }

  mask
}

// Returns an area that has every tile in which the ellipses draw.
pub fn area_of(ellipses: [Ellipse]) -> Area {
  claim every band: Int, column: Int {
    result.covers(band, column) or drawn_by(ellipses, ellipses.size, band, column) == blank_tile
  }

  var area = nowhere
  for i, ellipse in ellipses {
    invariant every band: Int, column: Int {
      area.covers(band, column) or drawn_by(ellipses, i, band, column) == blank_tile
    }

    area = area.with(ellipse.area)
  }

  area
}
