// Sums over a rectangle of cells, for claims about counts. None of this is compiled.

pub spec fn row_sum(row: Int, left: Int, right: Int, cell: fn(Int, Int) -> Int) -> Int {
  decreases right - left

  if right <= left { 0 } else { row_sum(row, left, right - 1, cell) + cell(row, right - 1) }
}

// Adds up the cells, by row and column, not including `bottom` or `right`.
pub spec fn sum(top: Int, bottom: Int, left: Int, right: Int, cell: fn(Int, Int) -> Int) -> Int {
  decreases bottom - top

  if bottom <= top { return 0 }
  sum(top, bottom - 1, left, right, cell) + row_sum(bottom - 1, left, right, cell)
}

pub proof fn split_rows(
  top: Int,
  middle: Int,
  bottom: Int,
  left: Int,
  right: Int,
  cell: fn(Int, Int) -> Int,
) {
  require top <= middle <= bottom
  decreases bottom - middle
  claim sum(top, bottom, left, right, cell)
    == sum(top, middle, left, right, cell) + sum(middle, bottom, left, right, cell)

  if middle < bottom { split_rows(top, middle, bottom - 1, left, right, cell) }
}

pub proof fn split_columns(
  top: Int,
  bottom: Int,
  left: Int,
  middle: Int,
  right: Int,
  cell: fn(Int, Int) -> Int,
) {
  require left <= middle <= right
  decreases bottom - top
  claim sum(top, bottom, left, right, cell)
    == sum(top, bottom, left, middle, cell) + sum(top, bottom, middle, right, cell)

  if top < bottom { split_columns(top, bottom - 1, left, middle, right, cell) }
}

// Two rectangles with the same cells have the same sum, wherever the second one is.
pub proof fn sums_agree(
  top: Int,
  bottom: Int,
  left: Int,
  right: Int,
  down: Int,
  across: Int,
  f: fn(Int, Int) -> Int,
  g: fn(Int, Int) -> Int,
) {
  require every r in top..bottom {
    every c in left..right { f(r, c) == g(r + down, c + across) }
  }

  decreases bottom - top
  claim sum(top, bottom, left, right, f)
    == sum(top + down, bottom + down, left + across, right + across, g)

  if top < bottom { sums_agree(top, bottom - 1, left, right, down, across, f, g) }
}

// If each cell of one rectangle is the sum of two others' cells, their sums add up too.
pub proof fn sums_add(
  top: Int,
  bottom: Int,
  left: Int,
  right: Int,
  f: fn(Int, Int) -> Int,
  g: fn(Int, Int) -> Int,
  both: fn(Int, Int) -> Int,
) {
  require every r in top..bottom {
    every c in left..right { both(r, c) == f(r, c) + g(r, c) }
  }

  decreases bottom - top
  claim sum(top, bottom, left, right, both)
    == sum(top, bottom, left, right, f) + sum(top, bottom, left, right, g)

  if top < bottom {
    sums_add(top, bottom - 1, left, right, f, g, both)
    rows_add(bottom - 1, left, right, f, g, both)
  }
}

proof fn rows_add(
  row: Int,
  left: Int,
  right: Int,
  f: fn(Int, Int) -> Int,
  g: fn(Int, Int) -> Int,
  both: fn(Int, Int) -> Int,
) {
  require every c in left..right { both(row, c) == f(row, c) + g(row, c) }
  decreases right - left
  claim row_sum(row, left, right, both)
    == row_sum(row, left, right, f) + row_sum(row, left, right, g)

  if left < right { rows_add(row, left, right - 1, f, g, both) }
}

// This also covers a rectangle with no cells.
pub proof fn sum_of_zeros(top: Int, bottom: Int, left: Int, right: Int, cell: fn(Int, Int) -> Int) {
  require every r in top..bottom {
    every c in left..right { cell(r, c) == 0 }
  }

  claim sum(top, bottom, left, right, cell) == 0

  sums_add(top, bottom, left, right, cell, cell, cell)
}

pub proof fn sum_is_not_negative(
  top: Int,
  bottom: Int,
  left: Int,
  right: Int,
  cell: fn(Int, Int) -> Int,
) {
  require every r in top..bottom {
    every c in left..right { cell(r, c) >= 0 }
  }

  decreases bottom - top
  claim sum(top, bottom, left, right, cell) >= 0

  if top < bottom { sum_is_not_negative(top, bottom - 1, left, right, cell) }
}
