// Draws a trial's ellipses several times faster than raster does, and with exactly its pixels.
//
// raster works out the chords afresh for each tile. A sweep does that once for each band, in fixed
// point, and shifts them into a window of tiles that follows the ellipse down the image. It rounds
// differently, so it leaves to raster any band in which a chord ends very near a pixel's center.
import masks
import ./lanes { Areas, Lane, lanes }
import ./mask { Extent, Tile, blank_tile, span, tile_height, tile_width, union }
import ./raster { Area, Chords, Outline, TileCount, block_height, most_tiles }

pub data Sweep {
  chords: Chords,
  // Nothing is drawn outside this, and it's never outside the image. If it has no columns it has no
  // bands either, so a canvas that has its tiles also has its bands.
  area: Area,
  // How far the area's top row is below the ellipse's center.
  top_down: F32,
  // The width of the window in tiles, or 0 if the whole ellipse has to be left to raster.
  window: TileCount,
  // The window's column in the area's top band, and how far it moves in each, in `column_steps`.
  start: i32,
  step: i32,
  // A chord's ends are floats between two powers of two, so their bits are fixed-point numbers with
  // this many `places`. `middle` is the ellipse's center as one of those. `zero` plus a tile's x is
  // what `less` has to take from a whole part, to count from that tile and drop the exponent.
  middle: F32,
  places: u32,
  zero: u32,
}

const column_step_bits = 18
const column_steps = 1 << column_step_bits

// The ends of a chord differ from raster's by less than this many of their last bits. Rounding here
// adds up to 1.75, and in raster to 1.4.
const error_bits = 4

// The fixed-point numbers have room for an ellipse whose half width and half height add up to this
// many pixels. A larger one is left to raster.
const longest_reach = 8000.0

// `across` and `down` are half of the outline's width and height. This has no branches, so that a
// loop can plan a sweep in each lane.
pub inline fn Sweep.new(chords: Chords, across: F32, down: F32, extent: Extent) -> Sweep {
  (left, right, has_sure_columns) = cells_reached(chords.x, across, tile_width)
  (top, bottom, has_sure_rows) = cells_reached(chords.y, down, block_height)
  (columns, bands) = (F32(extent.columns()), F32(extent.bands()))
  (left_seen, right_seen) = (within(left, columns), within(right, columns))
  (top_seen, bottom_seen) =
    (within((top * 0.5).floor(), bands), within((bottom * 0.5).ceil(), bands))
  top_down = 16.0 * top_seen - chords.y

  // A band's chords are within `reach` of the middle of its middle row. For an upright ellipse,
  // it's narrower to draw the whole area.
  reach = chords.slant.abs().mul_add(7.5, chords.widest.sqrt() + 0.25)
  slanted = reach.mul_add(2.0 / 32.0, 63.0 / 32.0).floor()
  upright = right_seen - left_seen
  window = smaller(slanted, upright)
  first_pixel = chords.slant.mul_add(top_down + 7.5, chords.x + 1.0) - reach

  // Adding a whole pixel makes the numbers round up. Adding the error brings those that are in
  // doubt to just above a whole number.
  unit = power_of_two_above((right - left).mul_add(32.0, 2.0), 64.0)
  middle = left.mul_add(-32.0, chords.x) + unit.mul_add(1.0 + F32(error_bits) * F32.epsilon(), 1.0)
  unit_bits = bits_of(unit)
  places = (exponent_of_one + fraction_bits) -% (unit_bits >> fraction_bits)
  zero = ((unit_bits >> Int(places & 31)) | 0xffff_0000) -% u32.wrap(whole(32.0 * left))

  // A sweep steps from row to row, which only matches raster if no distance has to be rounded.
  has_exact_rows = bottom_seen.mul_add(16.0, -chords.y) < power_of_two_above(chords.y, 0.5)
  is_regular = has_sure_columns
    & has_sure_rows
    & has_exact_rows
    & (across + down < longest_reach)
    & (chords.widest > 1e-6)
    & (down > 1e-3)
  Sweep {
    chords,
    area: Area {
      top: count(top_seen),
      bottom: count(if upright > 0.0 { bottom_seen } else { top_seen }),
      left: count(left_seen),
      right: count(right_seen),
    },
    top_down,
    window: count(if is_regular { window } else { 0.0 }),
    start: whole(first_pixel * F32(column_steps / tile_width)),
    step: whole(chords.slant * F32(column_steps / 2)),
    middle,
    places,
    zero,
  }
}

// Returns a range of cells along one axis that has every pixel within `reach` of `center`, even
// after rounding. It also says whether rounding is sure to leave some in the first and last. If
// not, raster may cut off a pixel that a sweep would draw.
inline fn cells_reached(center: F32, reach: F32, cell_size: Size) -> (F32, F32, Bool) {
  scale = 1.0 / F32(cell_size)
  error = (center.abs() + reach + 64.0) * (8.0 * F32.epsilon() * scale)
  (low, high) = ((center - reach).mul_add(scale, scale), (center + reach).mul_add(scale, 1.0))
  (first, end) = ((low - error).floor(), (high + error).floor())
  (first, end, (low + error < first + 1.0) & (high - error > end))
}

// Each of these is one instruction, and gives `b` if `a` is NaN.
inline fn larger(a: F32, b: F32) -> F32 {
  if a > b { a } else { b }
}

inline fn smaller(a: F32, b: F32) -> F32 {
  if a < b { a } else { b }
}

inline fn within(value: F32, limit: F32) -> F32 { smaller(larger(value, 0.0), limit) }

inline fn whole(value: F32) -> i32 { i32(value.to_int_clamped(-(1 << 30), 1 << 30)) }

inline fn count(value: F32) -> TileCount { i32(value.to_int_clamped(0, most_tiles)) }

const fraction_bits = 23
const exponent_of_one = 127

// `bits` is only free where the compiler can see that a number isn't NaN.
inline fn bits_of(positive: F32) -> u32 { larger(positive, 1.0).bits() }

inline fn power_of_two_above(value: F32, least: F32) -> F32 {
  2.0 * F32.from_bits(larger(value, least).bits() & 0x7f80_0000)
}

// Returns the sweep of just the bands that are in a strip.
pub fn Sweep.within(self, strip: Area) -> Sweep {
  top = strip.top.clamp(@area.top, @area.bottom)
  skipped = Int(top) - @area.top
  bottom = max(min(@area.bottom, strip.bottom), top)
  Sweep {
    ..self,
    area: Area { ..@area, top, bottom },
    top_down: @top_down + F32(skipped * tile_height),
    start: if 0 < @window < @area.columns() { i32(@start + skipped * @step) } else { @start },
  }
}

type Floats = [F32; lanes]

const zeros: Floats = [0.0; lanes]

// One ellipse of each lane's trial.
pub type Sweeps {
  x: Floats = zeros,
  y: Floats = zeros,
  slant: Floats = zeros,
  widest: Floats = zeros,
  taper: Floats = zeros,
  across: Floats = zeros,
  down: Floats = zeros,
  top_down: Floats = zeros,
  middle: Floats = zeros,
  areas: Areas = Areas {},
  window: [TileCount; lanes] = [0; lanes],
  start: [i32; lanes] = [0; lanes],
  step: [i32; lanes] = [0; lanes],
  places: [u32; lanes] = [0; lanes],
  zero: [u32; lanes] = [0; lanes],
}

pub inline fn Sweeps.new() -> Sweeps { Sweeps {} }

pub inline fn Sweeps.at(self, lane: Lane) -> Sweep {
  Sweep {
    chords: Chords {
      x: @x[lane],
      y: @y[lane],
      slant: @slant[lane],
      widest: @widest[lane],
      taper: @taper[lane],
    },
    area: @areas.at(lane),
    top_down: @top_down[lane],
    window: @window[lane],
    start: @start[lane],
    step: @step[lane],
    middle: @middle[lane],
    places: @places[lane],
    zero: @zero[lane],
  }
}

pub inline fn Sweeps.set(edit self, lane: Lane, sweep: Sweep) {
  @set_chords(lane, sweep.chords)
  @areas.set(lane, sweep.area)
  @top_down[lane] = sweep.top_down
  @window[lane] = sweep.window
  @start[lane] = sweep.start
  @step[lane] = sweep.step
  @middle[lane] = sweep.middle
  @places[lane] = sweep.places
  @zero[lane] = sweep.zero
}

inline fn Sweeps.set_chords(edit self, lane: Lane, chords: Chords) {
  @x[lane] = chords.x
  @y[lane] = chords.y
  @slant[lane] = chords.slant
  @widest[lane] = chords.widest
  @taper[lane] = chords.taper
}

// A lane is given its outline, and then has to be planned.
pub inline fn Sweeps.set_outline(edit self, lane: Lane, outline: Outline) {
  @set_chords(lane, Chords.of(outline))
  @across[lane] = F32(outline.xx).sqrt()
  @down[lane] = F32(outline.yy).sqrt()
}

pub inline fn Sweeps.plan(edit self, lane: Lane, extent: Extent) {
  @set(lane, Sweep(@at(lane).chords, @across[lane], @down[lane], extent))
}

// Where the chords of one band start and end.
pub data ChordEnds { starts: Tile, ends: Tile }

// Draws one lane's sweeps into the tiles of an area that has all of theirs. Returns false if it has
// left any to raster. `chord_ends` is only there for its memory, and is left empty.
//
// It finds all of the chords first, so that filling them needn't wait for a square root.
pub simd fn draw(
  all: [Sweeps],
  lane: Lane,
  area: Area,
  edit chord_ends: List<ChordEnds>,
  edit tiles: [Tile],
) -> Bool {
  proved require chord_ends.is_empty()
  claim chord_ends.is_empty()

  for sweeps in all { sweeps.at(lane).find_chord_ends(edit chord_ends) }

  var is_done = true, rest = chord_ends[..]
  for sweeps in all {
    own = rest[..sweeps.at(lane).area.bands()]
    rest = rest[own.size..]

    // Each of the usual widths gets a loop of its own, with the tiles unrolled.
    match sweeps.window[lane] {
      0 => is_done = false
      1 => sweeps.at(lane).fill(1, own, area, edit tiles)
      2 => sweeps.at(lane).fill(2, own, area, edit tiles)
      3 => sweeps.at(lane).fill(3, own, area, edit tiles)
      4 => sweeps.at(lane).fill(4, own, area, edit tiles)
      5 => sweeps.at(lane).fill(5, own, area, edit tiles)
      6 => sweeps.at(lane).fill(6, own, area, edit tiles)
      else => sweeps.at(lane).fill(Int(sweeps.window[lane]), own, area, edit tiles)
    }
  }

  chord_ends.clear()
  is_done
}

// Both ends of a row with no chord. It's far from a whole number however many places it has.
const no_chord = F32.from_bits(0x3fff_ffff)

const rows: [F32; tile_height] = [0, 1, 2, 3, 4, 5, 6, 7, 8, 9, 10, 11, 12, 13, 14, 15]

inline fn Sweep.find_chord_ends(self, edit chord_ends: List<ChordEnds>) {
  var downs = rows
  for k in 0..tile_height { downs[k] += @top_down }
  for _ in 0..@area.bands() {
    var starts = blank_tile, ends = blank_tile
    for k in 0..tile_height {
      // `half` has to be raster's to the last bit, as the square root magnifies errors at the tips.
      // In a row with no chord it's NaN.
      half = (@chords.widest - @chords.taper * downs[k] * downs[k]).sqrt()
      middle = @chords.slant.mul_add(downs[k], @middle)
      starts[k] = larger(middle - half, no_chord).bits()
      ends[k] = larger(middle + half, no_chord).bits()
      downs[k] += F32(tile_height)
    }

    chord_ends.push(ChordEnds { starts, ends })
  }
}

inline fn Sweep.fill(self, window: Int, chord_ends: [ChordEnds], area: Area, edit tiles: [Tile]) {
  // Most windows are as wide as their areas, and never move.
  if @area.columns() == window {
    @fill_bands(window, false, chord_ends, area, edit tiles)
  } else {
    @fill_bands(window, true, chord_ends, area, edit tiles)
  }
}

inline fn Sweep.fill_bands(
  self,
  window: Int,
  slides: Bool,
  chord_ends: [ChordEnds],
  area: Area,
  edit tiles: [Tile],
) {
  places = Int(@places & 31)
  sure_bits = (u32(1) << places) -% u32(2 * error_bits)
  (first, last) = (Int(@area.left), @area.right - window)
  var place = Int(@start), at = (Int(@area.top) - area.top) * area.columns() - area.left
  for band, chords in chord_ends {
    var starts = chords.starts, ends = chords.ends
    column = if slides { min(max(place >> column_step_bits, first), last) } else { first }
    edit row = tiles[at + column..at + column + window]
    if masks.bitmask_x16(k => (starts[k] & sure_bits) != 0 and (ends[k] & sure_bits) != 0)
        == 0xffff {
      for k in 0..tile_height {
        starts[k] >>= places
        ends[k] >>= places
      }

      var skip = u32.wrap(@zero + tile_width * column)
      for i in 0..window {
        (starts, ends) = (less(starts, skip), less(ends, skip))
        var tile = row[i]
        for k in 0..tile_height { tile[k] |= span(starts[k], ends[k]) }
        row[i] = tile
        skip = tile_width
      }
    } else {
      // An end is too near a pixel's center to be sure of.
      for i in 0..window {
        row[i] = union(row[i], @chords.tile(@area.top + band, column + i))
      }
    }

    place += @step
    at += area.columns()
  }
}

// Subtracts from both halves of each number, and stops at 0. That's one instruction, where whole
// numbers would take two.
inline fn less(numbers: Tile, amount: u32) -> Tile {
  amounts = halves([amount; tile_height])
  var parts = halves(numbers)
  for k in 0..2 * tile_height { parts[k] = parts[k].saturating_sub(amounts[k]) }
  var result = blank_tile
  for k in 0..tile_height {
    result[k] = u32(parts[2 * k]) | (u32(parts[2 * k + 1]) << 16)
  }

  result
}

inline fn halves(numbers: Tile) -> [u16; 2 * tile_height] {
  var parts = [u16(0); 2 * tile_height]
  for k in 0..2 * tile_height { parts[k] = u16.wrap(numbers[k / 2] >> (16 * (k % 2))) }
  parts
}
