// Facts about areas that the canvas and the scorer use.
part of raster

// A sum can leave out the tiles beyond another area, if those count for nothing.
pub proof fn sum_within(area: Area, other: Area, count_at: fn(Int, Int) -> Int) {
  require every b in Int(area.top)..Int(area.bottom) {
    every c in Int(area.left)..Int(area.right) { other.covers(b, c) or count_at(b, c) == 0 }
  }

  claim area.sum(count_at) == area.within(other).sum(count_at)

  inner = area.within(other)
  (top, bottom) = (inner.top, inner.bottom)
  if inner.is_empty() {
    grid.sum_of_zeros(top, bottom, inner.left, inner.right, count_at)
  } else {
    grid.split_rows(area.top, top, area.bottom, area.left, area.right, count_at)
    grid.split_rows(top, bottom, area.bottom, area.left, area.right, count_at)
    grid.split_columns(top, bottom, inner.left, inner.right, area.right, count_at)
    grid.sum_of_zeros(bottom, area.bottom, area.left, area.right, count_at)
    grid.sum_of_zeros(top, bottom, area.left, inner.left, count_at)
    grid.sum_of_zeros(top, bottom, inner.right, area.right, count_at)
  }
}
