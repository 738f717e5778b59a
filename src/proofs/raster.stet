// Facts about areas that the canvas and the scorer use.
part of raster

// A sum can leave out the tiles beyond another area, if those count for nothing.
pub proof fn sum_within(area: Area, other: Area, count_at: fn(Int, Int) -> Int) {
  require every b in Int(area.top)..Int(area.bottom) {
    every c in Int(area.left)..Int(area.right) { other.covers(b, c) or count_at(b, c) == 0 }
  }

  claim area.sum(count_at) == area.within(other).sum(count_at)

  inner = area.within(other)
  (top, bottom) = (inner.top, inner.bottom)
  if inner.is_empty() {
    grid.sum_of_zeros(area.top, area.bottom, area.left, area.right, count_at)
    grid.sum_of_zeros(top, bottom, inner.left, inner.right, count_at)
  } else {
    grid.split_rows(area.top, top, area.bottom, area.left, area.right, count_at)
    grid.split_rows(top, bottom, area.bottom, area.left, area.right, count_at)
    grid.split_columns(top, bottom, area.left, inner.left, area.right, count_at)
    grid.split_columns(top, bottom, inner.left, inner.right, area.right, count_at)
    grid.sum_of_zeros(area.top, top, area.left, area.right, count_at)
    grid.sum_of_zeros(bottom, area.bottom, area.left, area.right, count_at)
    grid.sum_of_zeros(top, bottom, area.left, inner.left, count_at)
    grid.sum_of_zeros(top, bottom, inner.right, area.right, count_at)
  }
}

// Writing some tiles of one band in an area's list changes just those tiles of the area.
pub proof fn row_was_written(
  area: Area,
  before: [Tile],
  after: [Tile],
  band: Int,
  left: Int,
  right: Int,
) {
  spec start = (band - area.top) * area.columns() - area.left

  require area.is_stored_in(before), before.size == after.size
  require area.top <= band < area.bottom, area.left <= left <= right <= area.right
  require every i in 0..after.size { start + left <= i < start + right or after[i] == before[i] }

  claim area.is_stored_in(after)
  claim every b in Int(area.top)..Int(area.bottom) {
    every c in Int(area.left)..Int(area.right) {
      (b == band and left <= c < right) or area.tile_of(after, b, c) == area.tile_of(before, b, c)
    }
  }

  mul_monotonic(band - area.top + 1, area.bands(), area.columns())
}
