// A rectangle of an image's tiles, stored close together, for drawing what covers only part of it.
import ./grid
import ./mask {
  Extent, Mask, Tile, add_counts, blank_tile, count_differences, sum_of, tile_height, tile_width,
  total_of, unequal_bits, union,
}
import ./raster { Area, Ellipse, TileCount, area_of }

// `tiles` has the area's bands one after another, and may have more to spare.
pub data Canvas { area: Area, tiles: List<Tile> }

// Draws ellipses on a canvas that's just large enough.
pub fn Canvas.of(ellipses: [Ellipse], extent: Extent) -> Canvas {
  area = area_of(ellipses)
  var canvas = Canvas { area, tiles: List.filled(area.bands() * area.columns(), blank_tile) }
  for ellipse in ellipses { canvas.draw(ellipse) }
  canvas.crop(extent)
  canvas
}

pub inline fn Canvas.index_of(self, band: TileCount, column: TileCount) -> Int {
  (Int(band) - @area.top) * @area.columns() + column - @area.left
}

pub inline fn Canvas.tile(self, band: TileCount, column: TileCount) -> Tile {
  @tiles[@index_of(band, column)]
}

// Draws the part of an ellipse that's on the canvas.
pub simd fn Canvas.draw(edit self, ellipse: Ellipse) {
  shared = ellipse.area.within(@area)
  for band in shared.top..shared.bottom {
    for column in shared.left..shared.right {
      @tiles[@index_of(band, column)] = union(@tile(band, column), ellipse.tile(band, column))
    }
  }
}

// Draws what another canvas has in this one's area.
pub simd fn Canvas.add(edit self, other: Canvas) {
  shared = other.area.within(@area)
  if shared.is_empty() { return }
  for column in shared.left..shared.right {
    var from = other.index_of(shared.top, column), to = @index_of(shared.top, column)
    for _ in 0..shared.bands() {
      @tiles[to] = union(@tiles[to], other.tiles[from])
      from += other.area.columns()
      to += @area.columns()
    }
  }
}

// Clears the bits that are beyond an image's right and bottom edges.
pub inline fn Canvas.crop(edit self, extent: Extent) {
  if Int(@area.right) * tile_width > extent.width
      or Int(@area.bottom) * tile_height > extent.height {
    @crop_edges(extent)
  }
}

simd fn Canvas.crop_edges(edit self, extent: Extent) {
  for band in @area.top..@area.bottom { @crop_tile(extent, band, @area.right - 1) }
  for column in @area.left..@area.right { @crop_tile(extent, @area.bottom - 1, column) }
}

inline fn Canvas.crop_tile(edit self, extent: Extent, band: TileCount, column: TileCount) {
  pixels = extent.pixels_of_tile(band, column)
  var tile = @tile(band, column)
  for k in 0..tile_height { tile[k] &= pixels[k] }
  @tiles[@index_of(band, column)] = tile
}

// Counts the pixels that differ from a mask's, and leaves the canvas blank.
pub inline fn Canvas.count_and_clear(edit self, mask: Mask) -> Size {
  black = mask.tiles_from(@area.top, @area.left)
  stride = i32(mask.extent.stride())
  columns = i32(@area.columns())
  var count = 0
  for left in 0..Int(columns) by widest_slab {
    count += count_slab(
      min(columns - left, widest_slab),
      i32(@area.bands()),
      black[left..],
      stride,
      edit @tiles[left..],
      columns,
    )
  }

  count
}

const widest_slab = 12

// Each width gets a loop of its own, with the columns unrolled.
simd fn count_slab(
  width: Int,
  bands: TileCount,
  black: [Tile],
  black_stride: TileCount,
  edit drawn: [Tile],
  drawn_stride: TileCount,
) -> Size {
  total_of(match width {
    1 => count_rows(1, bands, black, black_stride, edit drawn, drawn_stride)
    2 => count_rows(2, bands, black, black_stride, edit drawn, drawn_stride)
    3 => count_rows(3, bands, black, black_stride, edit drawn, drawn_stride)
    4 => count_rows(4, bands, black, black_stride, edit drawn, drawn_stride)
    5 => count_rows(5, bands, black, black_stride, edit drawn, drawn_stride)
    6 => count_rows(6, bands, black, black_stride, edit drawn, drawn_stride)
    7 => count_rows(7, bands, black, black_stride, edit drawn, drawn_stride)
    8 => count_rows(8, bands, black, black_stride, edit drawn, drawn_stride)
    9 => count_rows(9, bands, black, black_stride, edit drawn, drawn_stride)
    10 => count_rows(10, bands, black, black_stride, edit drawn, drawn_stride)
    11 => count_rows(11, bands, black, black_stride, edit drawn, drawn_stride)
    else => count_rows(widest_slab, bands, black, black_stride, edit drawn, drawn_stride)
  })
}

inline fn count_rows(
  width: Size,
  bands: TileCount,
  black: [Tile],
  black_stride: TileCount,
  edit drawn: [Tile],
  drawn_stride: TileCount,
) -> Tile {
  proved require width <= widest_slab
  claim every k in 0..tile_height { result[k] <= tile_width * widest_slab * bands }

  var counts = [u32(0); tile_height]
  for band in 0..Int(bands) {
    invariant every k in 0..tile_height { counts[k] <= tile_width * widest_slab * band }

    (from, to) = (band * black_stride, band * drawn_stride)
    theirs = black[from..from + width]
    edit ours = drawn[to..to + width]

    // Counting each band by itself lets the processor work on several at once.
    var in_band = [u32(0); tile_height]
    for column in 0..width {
      invariant every k in 0..tile_height { in_band[k] <= tile_width * column }

      count_differences(ours[column], theirs[column], edit in_band)
      ours[column] = [0; tile_height]
    }

    add_counts(in_band, edit counts)
  }

  counts
}
