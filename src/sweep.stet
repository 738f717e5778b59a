// Draws a trial's ellipses several times faster than raster does, and with exactly its pixels.
//
// raster works out the chords afresh for each tile. A sweep does that once for each band, in fixed
// point, and shifts them into a window of tiles that follows the ellipse down the image. It rounds
// differently, so it leaves to raster any band in which a chord ends very near a pixel's center.
import hint
import masks
import ./canvas { Canvas }
import ./mask { Extent, Tile, blank_tile, span, tile_height, tile_width, union }
import ./raster { Area, Chords, Ellipse, Outline, block_height, block_tops, rows_in_block }

pub data Sweep {
  chords: Chords,
  // Nothing is drawn outside this, and it's never outside the image.
  area: Area,
  // The width of the window in tiles, or 0 if the whole ellipse has to be left to raster.
  window: i32,
  // The window's column in the area's top band, and how far it moves in each, in `column_steps`.
  start: i32,
  step: i32,
  // A chord's ends are floats between two powers of two, so their bits are fixed-point numbers.
  // `middle` is the ellipse's center as one of those, and `first_column` is where they count from.
  middle: F32,
  first_column: i32,
}

const column_step_bits = 20
const column_steps = 1 << column_step_bits

// The ends of a chord differ from raster's by less than this many of their last bits. Rounding here
// adds up to 1.75, and in raster to 1.4.
const error_bits = 4

// The largest half width and half height, in pixels, that the fixed-point numbers have room for.
const longest_reach = 8000.0

// It has no branches, so that a loop can plan a sweep in each lane.
pub inline fn Sweep.new(outline: Outline, extent: Extent) -> Sweep {
  chords = Chords.of(outline)
  (across, down) = (F32(outline.xx).sqrt(), F32(outline.yy).sqrt())
  (left, right, has_sure_columns) = cells_reached(chords.x, across, tile_width)
  (top, bottom, has_sure_rows) = cells_reached(chords.y, down, block_height)
  (columns, bands) = (F32(extent.columns()), F32(extent.bands()))
  (left_seen, right_seen) = (within(left, columns), within(right, columns))
  (top_seen, bottom_seen) =
    (within((top * 0.5).floor(), bands), within((bottom * 0.5).ceil(), bands))

  // A band's chords are within `reach` of the middle of its middle row. For an upright ellipse,
  // it's narrower to draw the whole area.
  reach = chords.widest.sqrt() + 7.5 * chords.slant.abs() + 0.25
  slanted = ((2.0 * reach + 31.0) / 32.0).floor() + 1.0
  upright = right_seen - left_seen
  slides = slanted < upright
  first_pixel = chords.x + chords.slant * (16.0 * top_seen + 7.5 - chords.y) - reach + 1.0
  start = if slides { first_pixel / 32.0 - left_seen } else { 0.0 }
  step = if slides { chords.slant * 0.5 } else { 0.0 }

  // Adding a whole pixel makes the numbers round up. Adding the error brings those that are in
  // doubt to just above a whole number.
  unit = power_of_two_above(larger(32.0 * (right - left) + 2.0, 64.0))
  middle = (chords.x - 32.0 * left) + unit.mul_add(1.0 + F32(error_bits) * F32.epsilon(), 1.0)
  is_regular = has_sure_columns
    & has_sure_rows
    & (larger(across, down) < longest_reach)
    & (chords.widest > 1e-6)
    & (down > 1e-3)
  window = if slides { slanted } else { upright }
  Sweep {
    chords,
    area: Area {
      top: whole(top_seen),
      bottom: whole(bottom_seen),
      left: whole(left_seen),
      right: whole(right_seen),
    },
    window: whole(if is_regular { window } else { 0.0 }),
    start: whole(start * F32(column_steps)),
    step: whole(step * F32(column_steps)),
    middle,
    first_column: whole(left),
  }
}

// Returns a range of cells along one axis that has every pixel within `reach` of `center`, even
// after rounding. It also says whether rounding is sure to leave some in the first and last. If
// not, raster may cut off a pixel that a sweep would draw.
inline fn cells_reached(center: F32, reach: F32, cell_size: Size) -> (F32, F32, Bool) {
  scale = 1.0 / F32(cell_size)
  error = (center.abs() + reach + 64.0) * (8.0 * F32.epsilon() * scale)
  (low, high) = ((center - reach + 1.0) * scale, (center + reach) * scale)
  (first, last) = ((low - error).floor(), (high + error).floor())
  (first, last + 1.0, (low + error < first + 1.0) & (high - error > last))
}

inline fn larger(a: F32, b: F32) -> F32 {
  if a > b { a } else { b }
}

inline fn within(value: F32, limit: F32) -> F32 {
  low = larger(value, 0.0)
  if low < limit { low } else { limit }
}

inline fn whole(value: F32) -> i32 { i32(value.to_int_clamped(-(1 << 30), 1 << 30)) }

const fraction_bits = 23

inline fn power_of_two_above(value: F32) -> F32 {
  2.0 * F32.from_bits((value.bits() >> fraction_bits) <<% fraction_bits)
}

// Draws the part that's on the canvas, which has to have all of its area's columns. `outline` is
// only asked for if raster needs it.
pub inline fn Sweep.draw(self, outline: fn() -> Outline, extent: Extent, edit canvas: Canvas) {
  // Each of the usual widths gets a loop of its own, with the tiles unrolled.
  match @window {
    0 => if not @area.is_empty() { canvas.draw(Ellipse(outline(), extent)) }
    1 => @draw_bands(1, edit canvas)
    2 => @draw_bands(2, edit canvas)
    3 => @draw_bands(3, edit canvas)
    4 => @draw_bands(4, edit canvas)
    5 => @draw_bands(5, edit canvas)
    6 => @draw_bands(6, edit canvas)
    else => @draw_bands(Int(@window), edit canvas)
  }
}

inline fn Sweep.draw_bands(self, window: Int, edit canvas: Canvas) {
  exponent = larger(@middle, 1.0).bits() >> fraction_bits
  lowest = F32.from_bits(exponent <<% fraction_bits) + 0.5
  places = Int((150 -% exponent) & 31)
  sure_bits = (u32(1) <<% places) -% u32(2 * error_bits)
  zero = (lowest.bits() >> places) +% u32.wrap(tile_width * (Int(@area.left) - @first_column))

  top = Int(max(@area.top, canvas.area.top))
  last_shift = @area.columns() - window
  var place = @start + @step * (top - @area.top)
  var at = canvas.index_of(top, @area.left)
  var tops = block_tops
  for k in 0..tile_height { tops[k] += F32(top * tile_height) }
  for band in top..Int(min(@area.bottom, canvas.area.bottom)) {
    var starts = blank_tile, ends = blank_tile
    for k in 0..tile_height {
      // `half` has to be raster's to the last bit, as the square root magnifies errors at the tips.
      // In a row with no chord it's NaN, so both ends become `lowest`.
      down = (tops[k] - @chords.y) + rows_in_block[k]
      half = (@chords.widest - @chords.taper * down * down).sqrt()
      middle = @chords.slant.mul_add(down, @middle)
      starts[k] = larger(middle - half, lowest).bits()
      ends[k] = larger(middle + half, lowest).bits()
      tops[k] += F32(tile_height)
    }

    shift = min(max(place >> column_step_bits, 0), last_shift)
    edit tiles = canvas.tiles[at + shift..][..window]
    if masks.bitmask_x16(k => (starts[k] & sure_bits) != 0 and (ends[k] & sure_bits) != 0)
        == 0xffff {
      for k in 0..tile_height {
        starts[k] >>= places
        ends[k] >>= places
      }

      var skip = (zero +% u32.wrap(tile_width * shift)) | 0xffff_0000
      for i in 0..window {
        (starts, ends) = (less(starts, skip), less(ends, skip))
        var tile = tiles[i]
        for k in 0..tile_height { tile[k] |= span(starts[k], ends[k]) }
        tiles[i] = tile
        skip = tile_width
      }
    } else {
      hint.cold_path()
      for i in 0..window {
        tiles[i] = union(tiles[i], @chords.tile(band, @area.left + shift + i))
      }
    }

    place += @step
    at += canvas.area.columns()
  }
}

// Subtracts from both halves of each number, and stops at 0. That's one instruction, where whole
// numbers would take two.
inline fn less(numbers: Tile, amount: u32) -> Tile {
  amounts = halves([amount; tile_height])
  var parts = halves(numbers)
  for k in 0..2 * tile_height { parts[k] = parts[k].saturating_sub(amounts[k]) }
  var result = blank_tile
  for k in 0..tile_height {
    result[k] = u32(parts[2 * k]) | (u32(parts[2 * k + 1]) << 16)
  }

  result
}

inline fn halves(numbers: Tile) -> [u16; 2 * tile_height] {
  var parts = [u16(0); 2 * tile_height]
  for k in 0..2 * tile_height { parts[k] = u16.wrap(numbers[k / 2] >> (16 * (k % 2))) }
  parts
}
