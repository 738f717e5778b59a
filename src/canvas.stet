// A rectangle of an image's tiles, stored close together, for drawing what covers only part of it.
part proofs/canvas

import ./grid
import ./mask {
  Extent, Mask, Tile, add_counts, blank_tile, count_differences, joined, sum_of, tile_height,
  tile_in, tile_width, total_of, unequal_bits, union,
}
import ./raster { Area, Ellipse, TileCount, area_of, drawn_by }

// `tiles` has the area's bands one after another, and may have more to spare.
pub data Canvas { area: Area, tiles: List<Tile> }

pub spec fn Canvas.tile_at(self, band: Int, column: Int) -> Tile {
  if @area.covers(band, column) { @area.tile_of(@tiles, band, column) } else { blank_tile }
}

pub spec fn Canvas.is_blank(self) -> Bool {
  every tile in @tiles { tile == blank_tile }
}

// Says that nothing has been drawn outside the area.
pub spec fn Canvas.is_tidy(self) -> Bool { @area.is_stored_in(@tiles) }

// Says that it's tidy, and what each of its tiles is.
pub spec fn Canvas.shows(self, tile_at: fn(Int, Int) -> Tile) -> Bool {
  @is_tidy() and every band in Int(@area.top)..Int(@area.bottom) {
    every column in Int(@area.left)..Int(@area.right) {
      @area.tile_of(@tiles, band, column) == tile_at(band, column)
    }
  }
}

// Says what has become of each tile of a canvas, if that was tidy.
pub spec fn Canvas.is_redrawn(self, before: Canvas, tile_at: fn(Int, Int) -> Tile) -> Bool {
  @area == before.area
    and @tiles.size == before.tiles.size
    and if before.is_tidy() { @shows(tile_at) }
}

// The same, when only some of the tiles have been done.
pub spec fn Canvas.is_redrawn_where(
  self,
  before: Canvas,
  is_done: fn(Int, Int) -> Bool,
  tile_at: fn(Int, Int) -> Tile,
) -> Bool {
  @is_redrawn(before, (b, c) => if is_done(b, c) { tile_at(b, c) } else { before.tile_at(b, c) })
}

// Says that it has every pixel that the ellipses draw in an image, and no other.
pub spec fn Canvas.is_of(self, ellipses: [Ellipse], extent: Extent) -> Bool {
  opaque
  every band: Int, column: Int {
    @tile_at(band, column)
      == extent.cropped(band, column, drawn_by(ellipses, ellipses.size, band, column))
  }
}

// Draws ellipses on a canvas that's just large enough.
pub fn Canvas.of(ellipses: [Ellipse], extent: Extent) -> Canvas {
  claim result.area.is_in(extent) and (result.area.is_empty() or result.is_tidy())
  claim result.is_of(ellipses, extent)

  area = area_of(ellipses)
  var canvas = Canvas { area, tiles: List.filled(area.bands() * area.columns(), blank_tile) }
  for i, ellipse in ellipses {
    invariant area.is_empty() or canvas.shows((b, c) => drawn_by(ellipses, i, b, c))

    canvas.draw(ellipse)
  }

  canvas.crop(extent)
  prove every band: Int, column: Int {
    canvas.tile_at(band, column)
      == extent.cropped(band, column, drawn_by(ellipses, ellipses.size, band, column))
  } by {
    mask.cropping(extent, band, column, blank_tile)
  }

  canvas
}

pub inline fn Canvas.index_of(self, band: TileCount, column: TileCount) -> Int {
  (Int(band) - @area.top) * @area.columns() + column - @area.left
}

pub inline fn Canvas.tile(self, band: TileCount, column: TileCount) -> Tile {
  claim if @area.covers(band, column) { result == @tile_at(band, column) }

  @tiles[@index_of(band, column)]
}

inline fn Canvas.set(edit self, band: TileCount, column: TileCount, tile: Tile) {
  spec before = old self
  claim @area == before.area and @tiles.size == before.tiles.size
  claim if @area.covers(band, column) {
    @is_redrawn_where(before, (b, c) => b == band and c == column, (_, _) => tile)
  }

  @tiles[@index_of(band, column)] = tile
}

// Draws the part of an ellipse that's on the canvas.
pub simd fn Canvas.draw(edit self, ellipse: Ellipse) {
  spec under = old self
  claim @is_redrawn(under, (b, c) => ellipse.over(under.tile_at(b, c), b, c))

  shared = ellipse.area.within(@area)
  for band in shared.top..shared.bottom {
    for column in shared.left..shared.right {
      invariant @is_redrawn_where(
        under,
        (b, c) => b < band or (b == band and c < column),
        (b, c) => ellipse.over(under.tile_at(b, c), b, c),
      )

      @set(band, column, union(@tile(band, column), ellipse.tile(band, column)))
    }
  }
}

// What a tile becomes when the canvas is drawn over it.
pub spec fn Canvas.over(self, under: Tile, band: Int, column: Int) -> Tile {
  if @area.covers(band, column) { joined(under, @tile_at(band, column)) } else { under }
}

// Draws what another canvas has in this one's area.
pub simd fn Canvas.add(edit self, other: Canvas) {
  spec under = old self
  claim @is_redrawn(under, (b, c) => other.over(under.tile_at(b, c), b, c))

  shared = other.area.within(@area)
  if shared.is_empty() { return }
  for column in shared.left..shared.right {
    invariant @is_redrawn_where(
      under,
      (_, c) => c < column,
      (b, c) => other.over(under.tile_at(b, c), b, c),
    )

    var from = other.index_of(shared.top, column), to = @index_of(shared.top, column)
    for band in shared.top..shared.bottom {
      invariant from == other.index_of(band, column) and to == under.index_of(band, column)
      invariant @is_redrawn_where(
        under,
        (b, c) => c < column or (c == column and b < band),
        (b, c) => other.over(under.tile_at(b, c), b, c),
      )

      spec before = self
      @tiles[to] = union(@tiles[to], other.tiles[from])
      prove before.tiles[to] == before.tile_at(band, column)
      prove other.tiles[from] == other.tile_at(band, column)
      proof tile_was_written(before, self, band, column, @tiles[to])
      from += other.area.columns()
      to += @area.columns()
    }
  }
}

// Clears the bits that are beyond an image's right and bottom edges.
pub inline fn Canvas.crop(edit self, extent: Extent) {
  spec drawn = old self
  claim @area.is_in(extent)
  claim @is_redrawn(drawn, (b, c) => extent.cropped(b, c, drawn.tile_at(b, c)))

  if Int(@area.right) * tile_width > extent.width
      or Int(@area.bottom) * tile_height > extent.height {
    @crop_edges(extent)
  }
}

simd fn Canvas.crop_edges(edit self, extent: Extent) {
  spec drawn = old self
  claim @area.is_in(extent)
  claim @is_redrawn(drawn, (b, c) => extent.cropped(b, c, drawn.tile_at(b, c)))

  spec area = drawn.area
  proof cropping_each_tile(drawn, extent)
  for band in @area.top..@area.bottom {
    invariant band == area.top or (band <= extent.bands() and area.right <= extent.columns())
    invariant @is_redrawn_where(
      drawn,
      (b, c) => c == area.right - 1 and b < band,
      (b, c) => extent.cropped(b, c, drawn.tile_at(b, c)),
    )

    @crop_tile(extent, band, @area.right - 1)
  }

  for column in @area.left..@area.right {
    invariant @is_redrawn_where(
      drawn,
      (b, c) => c == area.right - 1 or (b == area.bottom - 1 and c < column),
      (b, c) => extent.cropped(b, c, drawn.tile_at(b, c)),
    )

    @crop_tile(extent, @area.bottom - 1, column)
  }
}

inline fn Canvas.crop_tile(edit self, extent: Extent, band: TileCount, column: TileCount) {
  spec drawn = old self
  claim band < extent.bands() and column < extent.columns()
  claim @area == drawn.area and @tiles.size == drawn.tiles.size
  claim if @area.covers(band, column) {
    @is_redrawn_where(
      drawn,
      (b, c) => b == band and c == column,
      (b, c) => extent.cropped(b, c, drawn.tile_at(b, c)),
    )
  }

  pixels = extent.pixels_of_tile(band, column)
  var tile = @tile(band, column)
  for k in 0..tile_height { tile[k] &= pixels[k] }

  @set(band, column, tile)
}

// Counts the pixels that differ from a mask's, and leaves the canvas blank.
pub inline fn Canvas.count_and_clear(edit self, mask: Mask) -> Size {
  claim @tiles.size == old @tiles.size
  claim if (old self).is_tidy() { @is_blank() }
  claim if (old self).is_tidy() { result == (old self).mismatches(mask) }

  spec drawn = self
  black = mask.tiles_from(@area.top, @area.left)
  stride = i32(mask.extent.stride())
  columns = i32(@area.columns())
  var count = 0, left = 0
  while left < columns {
    invariant 0 <= left <= max(columns, 0)
      and @area == drawn.area
      and @tiles.size == drawn.tiles.size
    invariant if columns > 0 {
      is_cleared(drawn.tiles, @tiles, columns, @area.bands(), left)
    }

    invariant count == drawn.wrong_in_columns(mask, left)

    width = min(columns - left, widest_slab)
    spec before = @tiles
    count += count_slab(
      width,
      i32(@area.bands()),
      black[left..],
      stride,
      edit @tiles[left..],
      columns,
    )
    proof slab_adds_up(drawn, before, mask, black, left, width)
    proof slab_is_cleared(drawn.tiles, before, @tiles, columns, @area.bands(), left, width)
    left += width
  }

  count
}

pub spec fn Canvas.mismatches(self, mask: Mask) -> Int {
  @area.sum((b, c) => @wrong_in_tile(mask, b, c))
}

pub spec fn Canvas.wrong_in_tile(self, mask: Mask, band: Int, column: Int) -> Int {
  unequal_bits(@tile_at(band, column), mask.tile_at(band, column))
}

const widest_slab = 12

// Each width gets a loop of its own, with the columns unrolled.
simd fn count_slab(
  width: Int,
  bands: TileCount,
  black: [Tile],
  black_stride: TileCount,
  edit drawn: [Tile],
  drawn_stride: TileCount,
) -> Size {
  proved require 1 <= width <= min(widest_slab, drawn_stride)
  claim is_cleared(old drawn, drawn, drawn_stride, bands, width)
  claim result == wrong_in_slab(width, bands, black, black_stride, old drawn, drawn_stride)

  total_of(match width {
    1 => count_rows(1, bands, black, black_stride, edit drawn, drawn_stride)
    2 => count_rows(2, bands, black, black_stride, edit drawn, drawn_stride)
    3 => count_rows(3, bands, black, black_stride, edit drawn, drawn_stride)
    4 => count_rows(4, bands, black, black_stride, edit drawn, drawn_stride)
    5 => count_rows(5, bands, black, black_stride, edit drawn, drawn_stride)
    6 => count_rows(6, bands, black, black_stride, edit drawn, drawn_stride)
    7 => count_rows(7, bands, black, black_stride, edit drawn, drawn_stride)
    8 => count_rows(8, bands, black, black_stride, edit drawn, drawn_stride)
    9 => count_rows(9, bands, black, black_stride, edit drawn, drawn_stride)
    10 => count_rows(10, bands, black, black_stride, edit drawn, drawn_stride)
    11 => count_rows(11, bands, black, black_stride, edit drawn, drawn_stride)
    else => count_rows(widest_slab, bands, black, black_stride, edit drawn, drawn_stride)
  })
}

inline fn count_rows(
  width: Size,
  bands: TileCount,
  black: [Tile],
  black_stride: TileCount,
  edit drawn: [Tile],
  drawn_stride: TileCount,
) -> Tile {
  spec before = old drawn
  proved require 1 <= width <= min(widest_slab, drawn_stride)
  claim is_cleared(before, drawn, drawn_stride, bands, width)
  claim sum_of(result, tile_height)
    == wrong_in_slab(width, bands, black, black_stride, before, drawn_stride)
  claim every k in 0..tile_height { result[k] <= tile_width * widest_slab * bands }

  var counts = [u32(0); tile_height]
  for band in 0..Int(bands) {
    invariant every k in 0..tile_height { counts[k] <= tile_width * widest_slab * band }
    invariant is_cleared(before, drawn, drawn_stride, band, width)

    (from, to) = (band * black_stride, band * drawn_stride)
    theirs = black[from..from + width]
    edit ours = drawn[to..to + width]

    // Counting each band by itself lets the processor work on several at once.
    var in_band = [u32(0); tile_height]
    for column in 0..width {
      invariant every k in 0..tile_height { in_band[k] <= tile_width * column }

      invariant sum_of(in_band, tile_height) == grid.row_sum(
        band,
        0,
        column,
        (b, c) => wrong_at(black, black_stride, before, drawn_stride, b, c),
      )

      count_differences(ours[column], theirs[column], edit in_band)
      ours[column] = [0; tile_height]
    }

    add_counts(in_band, edit counts)
  }

  counts
}
