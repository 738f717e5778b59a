// A rectangle of an image's tiles, stored close together, for drawing what covers only part of it.
part proofs/canvas

import ./grid
import ./mask {
  Extent, Mask, Tile, add_counts, blank_tile, count_differences, sum_of, tile_height, tile_in,
  tile_width, total_of, unequal_bits, union,
}
import ./raster { Area, Ellipse, TileCount, area_of }

// `tiles` has the area's bands one after another, and may have more to spare.
pub data Canvas { area: Area, tiles: List<Tile> }

pub spec fn Canvas.tile_at(self, band: Int, column: Int) -> Tile {
  if @area.covers(band, column) { @area.tile_of(@tiles, band, column) } else { blank_tile }
}

pub spec fn Canvas.is_blank(self) -> Bool {
  every tile in @tiles { tile == blank_tile }
}

// Says that nothing has been drawn outside the area.
pub spec fn Canvas.is_tidy(self) -> Bool { @area.is_stored_in(@tiles) }

// Says that it's tidy, and what each of its tiles is.
pub spec fn Canvas.shows(self, tile_at: fn(Int, Int) -> Tile) -> Bool {
  @is_tidy() and every band in Int(@area.top)..Int(@area.bottom) {
    every column in Int(@area.left)..Int(@area.right) {
      @area.tile_of(@tiles, band, column) == tile_at(band, column)
    }
  }
}

// Draws ellipses on a canvas that's just large enough.
pub fn Canvas.of(ellipses: [Ellipse], extent: Extent) -> Canvas {
  area = area_of(ellipses)
  var canvas = Canvas { area, tiles: List.filled(area.bands() * area.columns(), blank_tile) }
  for ellipse in ellipses { canvas.draw(ellipse) }
  canvas.crop(extent)
  canvas
}

pub inline fn Canvas.index_of(self, band: TileCount, column: TileCount) -> Int {
  (Int(band) - @area.top) * @area.columns() + column - @area.left
}

pub inline fn Canvas.tile(self, band: TileCount, column: TileCount) -> Tile {
  @tiles[@index_of(band, column)]
}

// Draws the part of an ellipse that's on the canvas.
pub simd fn Canvas.draw(edit self, ellipse: Ellipse) {
  shared = ellipse.area.within(@area)
  for band in shared.top..shared.bottom {
    for column in shared.left..shared.right {
      @tiles[@index_of(band, column)] = union(@tile(band, column), ellipse.tile(band, column))
    }
  }
}

// Draws what another canvas has in this one's area.
pub simd fn Canvas.add(edit self, other: Canvas) {
  shared = other.area.within(@area)
  if shared.is_empty() { return }
  for column in shared.left..shared.right {
    var from = other.index_of(shared.top, column), to = @index_of(shared.top, column)
    for _ in 0..shared.bands() {
      @tiles[to] = union(@tiles[to], other.tiles[from])
      from += other.area.columns()
      to += @area.columns()
    }
  }
}

// Clears the bits that are beyond an image's right and bottom edges.
pub inline fn Canvas.crop(edit self, extent: Extent) {
  if Int(@area.right) * tile_width > extent.width
      or Int(@area.bottom) * tile_height > extent.height {
    @crop_edges(extent)
  }
}

simd fn Canvas.crop_edges(edit self, extent: Extent) {
  for band in @area.top..@area.bottom { @crop_tile(extent, band, @area.right - 1) }
  for column in @area.left..@area.right { @crop_tile(extent, @area.bottom - 1, column) }
}

inline fn Canvas.crop_tile(edit self, extent: Extent, band: TileCount, column: TileCount) {
  pixels = extent.pixels_of_tile(band, column)
  var tile = @tile(band, column)
  for k in 0..tile_height { tile[k] &= pixels[k] }
  @tiles[@index_of(band, column)] = tile
}

// Counts the pixels that differ from a mask's, and leaves the canvas blank.
pub inline fn Canvas.count_and_clear(edit self, mask: Mask) -> Size {
  claim @tiles.size == old @tiles.size
  claim if (old self).is_tidy() { @is_blank() }
  claim if (old self).is_tidy() {
    result == (old @area).sum((b, c) => (old self).wrong_in_tile(mask, b, c))
  }

  spec drawn = self
  black = mask.tiles_from(@area.top, @area.left)
  stride = i32(mask.extent.stride())
  columns = i32(@area.columns())
  var count = 0, left = 0
  while left < columns {
    invariant 0 <= left <= max(columns, 0)
      and @area == drawn.area
      and @tiles.size == drawn.tiles.size
    invariant if columns > 0 {
      is_cleared(drawn.tiles, @tiles, columns, @area.bands(), left)
    }

    invariant count == drawn.wrong_in_columns(mask, left)

    width = min(columns - left, widest_slab)
    spec before = @tiles
    count += count_slab(
      width,
      i32(@area.bands()),
      black[left..],
      stride,
      edit @tiles[left..],
      columns,
    )
    proof slab_adds_up(drawn, before, mask, black, left, width)
    proof slab_is_cleared(drawn.tiles, before, @tiles, columns, @area.bands(), left, width)
    left += width
  }

  count
}

pub spec fn Canvas.wrong_in_tile(self, mask: Mask, band: Int, column: Int) -> Int {
  unequal_bits(@tile_at(band, column), mask.tile_at(band, column))
}

const widest_slab = 12

// Each width gets a loop of its own, with the columns unrolled.
simd fn count_slab(
  width: Int,
  bands: TileCount,
  black: [Tile],
  black_stride: TileCount,
  edit drawn: [Tile],
  drawn_stride: TileCount,
) -> Size {
  proved require 1 <= width <= min(widest_slab, drawn_stride)
  claim is_cleared(old drawn, drawn, drawn_stride, bands, width)
  claim result == wrong_in_slab(width, bands, black, black_stride, old drawn, drawn_stride)

  total_of(match width {
    1 => count_rows(1, bands, black, black_stride, edit drawn, drawn_stride)
    2 => count_rows(2, bands, black, black_stride, edit drawn, drawn_stride)
    3 => count_rows(3, bands, black, black_stride, edit drawn, drawn_stride)
    4 => count_rows(4, bands, black, black_stride, edit drawn, drawn_stride)
    5 => count_rows(5, bands, black, black_stride, edit drawn, drawn_stride)
    6 => count_rows(6, bands, black, black_stride, edit drawn, drawn_stride)
    7 => count_rows(7, bands, black, black_stride, edit drawn, drawn_stride)
    8 => count_rows(8, bands, black, black_stride, edit drawn, drawn_stride)
    9 => count_rows(9, bands, black, black_stride, edit drawn, drawn_stride)
    10 => count_rows(10, bands, black, black_stride, edit drawn, drawn_stride)
    11 => count_rows(11, bands, black, black_stride, edit drawn, drawn_stride)
    else => count_rows(widest_slab, bands, black, black_stride, edit drawn, drawn_stride)
  })
}

inline fn count_rows(
  width: Size,
  bands: TileCount,
  black: [Tile],
  black_stride: TileCount,
  edit drawn: [Tile],
  drawn_stride: TileCount,
) -> Tile {
  spec before = old drawn
  proved require 1 <= width <= min(widest_slab, drawn_stride)
  claim is_cleared(before, drawn, drawn_stride, bands, width)
  claim sum_of(result, tile_height)
    == wrong_in_slab(width, bands, black, black_stride, before, drawn_stride)
  claim every k in 0..tile_height { result[k] <= tile_width * widest_slab * bands }

  var counts = [u32(0); tile_height]
  for band in 0..Int(bands) {
    invariant every k in 0..tile_height { counts[k] <= tile_width * widest_slab * band }
    invariant is_cleared(before, drawn, drawn_stride, band, width)
    invariant sum_of(counts, tile_height) == grid.sum(
      0,
      band,
      0,
      width,
      (b, c) => wrong_at(black, black_stride, before, drawn_stride, b, c),
    )

    (from, to) = (band * black_stride, band * drawn_stride)
    theirs = black[from..from + width]
    spec so_far = drawn
    proof band_is_untouched(before, so_far, drawn_stride, band, width)
    edit ours = drawn[to..to + width]

    // Counting each band by itself lets the processor work on several at once.
    var in_band = [u32(0); tile_height]
    for column in 0..width {
      invariant every k in 0..tile_height { in_band[k] <= tile_width * column }
      invariant every i in 0..width {
        ours[i] == if i < column { blank_tile } else { before[to + i] }
      }

      invariant sum_of(in_band, tile_height) == grid.row_sum(
        band,
        0,
        column,
        (b, c) => wrong_at(black, black_stride, before, drawn_stride, b, c),
      )

      count_differences(ours[column], theirs[column], edit in_band)
      ours[column] = [0; tile_height]
    }

    add_counts(in_band, edit counts)
    proof band_is_cleared(before, so_far, drawn, drawn_stride, band, width)
  }

  counts
}
