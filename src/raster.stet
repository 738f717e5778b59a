// Draws filled ellipses straight into packed words. A pixel is black if its center is inside one.
import ./mask { Extent, Mask, Tile, blank_tile, span, tile_height, tile_width }

// A rectangle of tiles. It has the bands from `top` up to `bottom` and the columns from `left` up
// to `right`, not including those ends.
pub data Area { top: u16, bottom: u16, left: u16, right: u16 }

pub const nowhere = Area { top: 0, bottom: 0, left: 0, right: 0 }

pub fn Area.is_empty(self) -> Bool { @top >= @bottom or @left >= @right }

pub inline fn Area.has(self, band: Int, column: Int) -> Bool {
  @top <= band < @bottom and @left <= column < @right
}

// Returns the smallest area that has the tiles of both.
pub fn Area.with(self, other: Area) -> Area {
  claim every band: Int, column: Int {
    if @has(band, column) or other.has(band, column) { result.has(band, column) }
  }

  if @is_empty() { return other }
  if other.is_empty() { return self }
  Area {
    top: min(@top, other.top),
    bottom: max(@bottom, other.bottom),
    left: min(@left, other.left),
    right: max(@right, other.right),
  }
}

// An ellipse in an image whose top left corner is (0, 0), in pixels. It's the points p for which
// (p - center)' S^-1 (p - center) <= 1, where S is the symmetric matrix [xx xy; xy yy]. So it
// reaches sqrt(xx) to each side of its center, and sqrt(yy) above and below.
pub data Outline { x: F64, y: F64, xx: F64, xy: F64, yy: F64 }

// An outline that's ready to be cut into rows. The row that's d below `y` has a chord whose middle
// is at x + slant * d, and whose half length is sqrt(widest - taper * d^2).
pub type Ellipse {
  x: F32,
  y: F32,
  slant: F32,
  widest: F32,
  taper: F32,
  // Nothing is drawn outside this, and it's never outside the image.
  pub readonly area: Area,
}

pub inline fn Ellipse.new(outline: Outline, extent: Extent) -> Ellipse {
  // From here on, a pixel's center is at its own coordinates.
  x = outline.x - 0.5
  y = outline.y - 0.5
  (left, right) = tiles_reached(x, outline.xx.sqrt(), tile_width, extent.columns())
  (top, bottom) = tiles_reached(y, outline.yy.sqrt(), tile_height, extent.bands())
  slant = outline.xy / outline.yy
  widest = outline.xx - slant * outline.xy
  Ellipse {
    x: F32(x),
    y: F32(y),
    slant: F32(slant),
    widest: F32(widest),
    taper: F32(widest / outline.yy),
    area: Area { top, bottom, left, right },
  }
}

// Returns the range of tiles, along one axis, that have the pixels within `reach` of `center`.
inline fn tiles_reached(center: F64, reach: F64, tile_size: Size, count: Size) -> (u16, u16) {
  first = (center - reach).ceil() / F64(tile_size)
  last = (center + reach).floor() / F64(tile_size)
  (u16(first.to_int_clamped(0, count)), u16((last + 1.0).to_int_clamped(0, count)))
}

const row_offsets: [F32; tile_height] = [0.0, 1.0, 2.0, 3.0, 4.0, 5.0, 6.0, 7.0]

// Each loop here is a few vector instructions, with a row in each lane.
inline fn Ellipse.draw(self, band: Int, column: Int, edit tile: Tile) {
  top = F32(band * tile_height) - @y
  origin = @x - F32(column * tile_width)
  var starts = [i32(0); tile_height], ends = [i32(0); tile_height]
  for k in 0..tile_height {
    down = top + row_offsets[k]
    squared = @widest - @taper * down * down
    half = (if squared > 0.0 { squared } else { 0.0 }).sqrt()
    middle = origin + @slant * down
    starts[k] = i32((middle - half).ceil().to_int_clamped(0, tile_width))
    ends[k] = i32((middle + half).ceil().to_int_clamped(0, tile_width))
  }

  for k in 0..tile_height { tile[k] |= span(u64.wrap(starts[k]), u64.wrap(ends[k])) }
}

// Returns one tile of the ellipses' union. It may have bits beyond the image's edges.
pub inline fn draw_tile(ellipses: [Ellipse], band: Int, column: Int) -> Tile {
  var tile = blank_tile
  for ellipse in ellipses {
    if ellipse.area.has(band, column) { ellipse.draw(band, column, edit tile) }
  }

  tile
}

pub simd fn draw(ellipses: [Ellipse], extent: Extent) -> Mask {
  Mask.of_tiles(extent, (band, column) => draw_tile(ellipses, band, column))
}

// Returns an area that has every tile in which the ellipses draw.
pub fn area_of(ellipses: [Ellipse]) -> Area {
  var area = nowhere
  for ellipse in ellipses { area = area.with(ellipse.area) }
  area
}
