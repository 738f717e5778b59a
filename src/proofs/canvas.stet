// Why drawing on a canvas changes only the tiles that it should, and why counting it by slabs of
// columns reaches each of them once.
part of canvas

proof fn tile_was_written(
  before: Canvas,
  after: Canvas,
  band: TileCount,
  column: TileCount,
  tile: Tile,
) {
  spec at = before.index_of(band, column)

  require before.area.covers(band, column), after.area == before.area
  require 0 <= at < before.tiles.size, after.tiles == before.tiles.with_item_at(at, tile)

  claim after.is_redrawn_where(before, (b, c) => b == band and c == column, (_, _) => tile)
}

proof fn cropping_each_tile(drawn: Canvas, extent: Extent) {
  claim every b in Int(drawn.area.top)..Int(drawn.area.bottom) {
    every c in Int(drawn.area.left)..Int(drawn.area.right) {
      tile = drawn.area.tile_of(drawn.tiles, b, c)
      kept = extent.cropped(b, c, tile)
      extent.cropped(b, c, kept) == kept
        and if (b + 1) * tile_height <= extent.height and (c + 1) * tile_width <= extent.width {
          kept == tile
        }
    }
  } by {
    mask.cropping(extent, b, c, drawn.area.tile_of(drawn.tiles, b, c))
  }
}

// Says that the first columns of the first bands are now blank, and the rest are as they were.
spec fn is_cleared(before: [Tile], after: [Tile], stride: Int, bands: Int, columns: Int) -> Bool {
  stride > 0 and before.size == after.size and every i in 0..after.size {
    after[i] == if i / stride < bands and i % stride < columns { blank_tile } else { before[i] }
  }
}

spec fn wrong_at(
  black: [Tile],
  black_stride: Int,
  drawn: [Tile],
  drawn_stride: Int,
  band: Int,
  column: Int,
) -> Int {
  unequal_bits(
    tile_in(drawn, drawn_stride, band, column),
    tile_in(black, black_stride, band, column),
  )
}

spec fn wrong_in_slab(
  width: Int,
  bands: Int,
  black: [Tile],
  black_stride: Int,
  drawn: [Tile],
  drawn_stride: Int,
) -> Int {
  grid.sum(0, bands, 0, width, (b, c) => wrong_at(black, black_stride, drawn, drawn_stride, b, c))
}

spec fn Canvas.wrong_in_columns(self, mask: Mask, columns: Int) -> Int {
  (left, right) = (@area.left, @area.left + columns)
  grid.sum(@area.top, @area.bottom, left, right, (b, c) => @wrong_in_tile(mask, b, c))
}

proof fn slab_is_cleared(
  first: [Tile],
  before: [Tile],
  after: [Tile],
  stride: Int,
  bands: Int,
  left: Int,
  width: Int,
) {
  require 0 <= left <= before.size, 1 <= width <= stride - left, before.size == after.size
  require is_cleared(first, before, stride, bands, left)
  require after[..left] == before[..left],
    is_cleared(before[left..], after[left..], stride, bands, width)
  claim is_cleared(first, after, stride, bands, left + width)
}

// Says that `black` is a mask's tiles, from the corner of an area on.
spec fn starts_at_corner(black: [Tile], mask: Mask, area: Area) -> Bool {
  mask.tiles_from(area.top, area.left) returns _ and black == mask.tiles_from(area.top, area.left)
}

proof fn slab_adds_up(
  drawn: Canvas,
  now: [Tile],
  mask: Mask,
  black: [Tile],
  left: Int,
  width: Int,
) {
  spec area = drawn.area
  spec start = area.left + left

  require 0 <= left <= min(now.size, black.size), 1 <= width <= area.columns() - left
  require is_cleared(drawn.tiles, now, area.columns(), area.bands(), left)
  require starts_at_corner(black, mask, area)

  claim drawn.wrong_in_columns(mask, left + width)
    == drawn.wrong_in_columns(mask, left) + wrong_in_slab(
      width,
      area.bands(),
      black[left..],
      mask.extent.stride(),
      now[left..],
      area.columns(),
    )

  (theirs, ours) = (black[left..], now[left..])
  (top, stride) = (area.top, mask.extent.stride())
  grid.split_columns(
    top,
    area.bottom,
    area.left,
    start,
    start + width,
    (b, c) => drawn.wrong_in_tile(mask, b, c),
  )
  prove every b in 0..area.bands() {
    every c in 0..width {
      wrong_at(theirs, stride, ours, area.columns(), b, c)
        == drawn.wrong_in_tile(mask, b + top, c + start)
    }
  }
}

pub proof fn has_every_tile(canvas: Canvas) {
  spec area = canvas.area

  require area.is_empty() or canvas.is_tidy()

  claim every b in Int(area.top)..Int(area.bottom) {
    every c in Int(area.left)..Int(area.right) { canvas.tile(i32(b), i32(c)) returns _ }
  }
}
