// Adds up a count for each tile once, so that any rectangle's total then takes four lookups.
part proofs/totals

import ./grid
import ./raster { Area }

// No image has more pixels than this.
type Pixels = Int where -(1 << 32) <= it <= 1 << 32

// A summed-area table. For each corner of a tile, it adds up the tiles above and to the left.
pub type Totals { pub readonly area: Area, before: List<Pixels>, all: Pixels }
  claim @all == sum_in(@before, @area, @area)

// The count that the table holds for one of its tiles.
pub spec fn Totals.count_at(self, band: Int, column: Int) -> Int {
  opaque
  cell_of(@before, @area, band, column)
}

pub spec fn Totals.holds(self, count_at: fn(Int, Int) -> Int) -> Bool {
  every band in Int(@area.top)..Int(@area.bottom) {
    every column in Int(@area.left)..Int(@area.right) {
      @count_at(band, column) == count_at(band, column)
    }
  }
}

pub spec fn Totals.sum_outside(self, area: Area) -> Int {
  opaque
  sum_in(@before, @area, @area) - sum_in(@before, @area, area.within(@area))
}

pub inline fn Totals.of(area: Area, count_at: fn(Size, Size) -> Int) -> Totals {
  claim result.area == area
  claim every band in Int(area.top)..Int(area.bottom) {
    every column in Int(area.left)..Int(area.right) {
      if count_at(band, column) returns count { result.count_at(band, column) == count }
    }
  }

  stride = area.columns() + 1
  var before = List.filled((area.bands() + 1) * stride, Pixels(0))
  for band in 0..area.bands() {
    invariant every b in Int(area.top)..area.top + band {
      every c in Int(area.left)..Int(area.right) {
        if count_at(b, c) returns count { cell_of(before, area, b, c) == count }
      }
    }

    proof left_edge_is_zero(before, stride, band * stride + stride, band)
    var in_band = 0
    for column in 0..area.columns() {
      invariant is_started(before, stride, (band + 1) * stride + column + 1)
      invariant in_band
        == corner(before, stride, band + 1, column) - corner(before, stride, band, column)
      invariant every b in Int(area.top)..area.top + band + 1 {
        every c in Int(area.left)..Int(area.right) {
          if b < area.top + band or c < area.left + column {
            if count_at(b, c) returns count { cell_of(before, area, b, c) == count }
          }
        }
      }

      spec earlier = before
      in_band += count_at(area.top + band, area.left + column)
      before[(band + 1) * stride + column + 1] = before[band * stride + column + 1] + in_band
      proof corner_was_written(earlier, before, stride, band, column, in_band)
    }
  }

  all = before[before.size - 1]
  proof last_corner_has_all(before, area)
  Totals { area, before, all }
}

pub inline fn Totals.outside(self, area: Area) -> Int {
  claim result == @sum_outside(area)

  shared = area.within(@area)
  proof corners_give_sum(@before, @area, shared)
  if shared.is_empty() { return @all }
  above = (Int(shared.top) - @area.top) * (@area.columns() + 1) - @area.left
  below = (Int(shared.bottom) - @area.top) * (@area.columns() + 1) - @area.left
  @all
    - (@before[below + shared.right] - @before[below + shared.left])
    + (@before[above + shared.right] - @before[above + shared.left])
}
