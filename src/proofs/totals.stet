// Why four corners of a summed-area table give the sum of the tiles between them.
part of totals

spec fn corner(table: [Pixels], stride: Int, band: Int, column: Int) -> Int {
  table.get(band * stride + column) else 0
}

spec fn between(table: [Pixels], stride: Int, top: Int, bottom: Int, left: Int, right: Int) -> Int {
  corner(table, stride, bottom, right)
    - corner(table, stride, bottom, left)
    - corner(table, stride, top, right)
    + corner(table, stride, top, left)
}

spec fn cell(table: [Pixels], stride: Int, band: Int, column: Int) -> Int {
  opaque
  between(table, stride, band, band + 1, column, column + 1)
}

spec fn cell_of(table: [Pixels], whole: Area, band: Int, column: Int) -> Int {
  cell(table, whole.columns() + 1, band - whole.top, column - whole.left)
}

spec fn sum_in(table: [Pixels], whole: Area, part: Area) -> Int {
  part.sum((b, c) => cell_of(table, whole, b, c))
}

// Says that the top and left edges are 0, and so is all that hasn't been written yet.
spec fn is_started(table: [Pixels], stride: Int, written: Int) -> Bool {
  every i in 0..table.size {
    if stride <= 1 or i < stride or i % stride == 0 or i >= written { table[i] == 0 }
  }
}

proof fn left_edge_is_zero(table: [Pixels], stride: Int, written: Int, band: Int) {
  require is_started(table, stride, written), band >= 0
  claim corner(table, stride, band, 0) == 0
}

proof fn corner_was_written(
  before: [Pixels],
  after: [Pixels],
  stride: Int,
  band: Int,
  column: Int,
  in_band: Int,
) {
  spec at = (band + 1) * stride + column + 1

  require 0 <= band, 0 <= column < stride - 1, is_started(before, stride, at)
  require 0 <= at < before.size, after.size == before.size
  require every i in 0..after.size { i == at or after[i] == before[i] }
  require after[at] == corner(before, stride, band, column + 1) + in_band

  claim is_started(after, stride, at + 1)
  claim in_band
    == corner(after, stride, band + 1, column + 1) - corner(after, stride, band, column + 1)
  claim cell(after, stride, band, column)
    == in_band - corner(before, stride, band + 1, column) + corner(before, stride, band, column)
  claim every b in 0..band + 1 {
    every c in 0..stride - 1 {
      if b < band or c < column { cell(after, stride, b, c) == cell(before, stride, b, c) }
    }
  }
}

proof fn corners_give_row(table: [Pixels], whole: Area, band: Int, left: Int, right: Int) {
  spec top = band - whole.top

  require left <= right
  decreases right - left

  claim grid.row_sum(band, left, right, (b, c) => cell_of(table, whole, b, c))
    == between(table, whole.columns() + 1, top, top + 1, left - whole.left, right - whole.left)

  if left < right { corners_give_row(table, whole, band, left, right - 1) }
}

proof fn corners_give_sum(table: [Pixels], whole: Area, part: Area) {
  spec top = whole.top
  spec left = whole.left

  decreases part.bottom

  claim sum_in(table, whole, part)
    == if part.is_empty() {
      0
    } else {
      between(
        table,
        whole.columns() + 1,
        part.top - top,
        part.bottom - top,
        part.left - left,
        part.right - left,
      )
    }

  if not part.is_empty() {
    corners_give_sum(table, whole, Area { ..part, bottom: part.bottom - 1 })
    corners_give_row(table, whole, part.bottom - 1, part.left, part.right)
  }
}

proof fn last_corner_has_all(table: [Pixels], area: Area) {
  spec stride = area.columns() + 1

  require table.size == (area.bands() + 1) * stride, table.size > 0
  require is_started(table, stride, max(area.bands(), 0) * stride + stride)

  claim table[table.size - 1] == sum_in(table, area, area)

  corners_give_sum(table, area, area)
}

pub proof fn sum_outside_is(totals: Totals, area: Area, count_at: fn(Int, Int) -> Int) {
  require totals.holds(count_at)
  claim totals.sum_outside(area)
    == totals.area.sum(count_at) - area.within(totals.area).sum(count_at)

  sum_in_is(totals, totals.area, count_at)
}

proof fn sum_in_is(totals: Totals, part: Area, count_at: fn(Int, Int) -> Int) {
  require totals.holds(count_at), part.within(totals.area) == part
  claim sum_in(totals.before, totals.area, part) == part.sum(count_at)

  grid.sums_agree(
    part.top,
    part.bottom,
    part.left,
    part.right,
    0,
    0,
    (b, c) => cell_of(totals.before, totals.area, b, c),
    count_at,
  )
}
