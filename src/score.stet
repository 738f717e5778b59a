// Counts the pixels in which a trial differs from the silhouettes, a word at a time.
//
// A search moves some parts while the rest stay still. Those are drawn once, as a backdrop. A trial
// is then drawn a tile at a time and compared while it's still in registers, and only where it is.
import ./mask { Mask, Tile, blank_tile, tile_height, total_of }
import ./raster { Area, Ellipse, area_of, draw_tile }
import ./rig { Views }

// Returns the number of pixels that differ, across all cameras.
pub fn mismatches(silhouettes: [Mask], drawn: [Mask]) -> Size {
  require silhouettes.size == drawn.size

  var total = 0
  for i, silhouette in silhouettes { total += silhouette.differences(drawn[i]) }
  total
}

// `open` has the pixels that the backdrop leaves white, which are all that a trial can change.
// `missed` has those of them that are black in the silhouette.
type Cell { open: Tile, missed: Tile }

// One camera's silhouette and backdrop.
type Target {
  columns: Size,
  cells: List<Cell>,
  // A summed-area table. For each corner of a tile, it counts the missed pixels above and left.
  missed_before: List<Int>,
}

simd fn Target.new(silhouette: Mask, backdrop: Mask) -> Target {
  require silhouette.extent == backdrop.extent

  extent = silhouette.extent
  columns = extent.columns()
  var cells = List<Cell>(), missed_before = List.filled(columns + 1, 0)
  cells.reserve(extent.bands() * columns)
  for band in 0..extent.bands() {
    var missed_in_band = 0
    missed_before.push(0)
    for column in 0..columns {
      (black, covered) = (silhouette.tile(band, column), backdrop.tile(band, column))
      var cell = Cell { open: extent.pixels_of_tile(band, column), missed: black }
      for k in 0..tile_height {
        cell.open[k] &= ~covered[k]
        cell.missed[k] &= ~covered[k]
        missed_in_band += cell.missed[k].count_ones()
      }

      cells.push(cell)
      missed_before.push(missed_before[band * (columns + 1) + column + 1] + missed_in_band)
    }
  }

  Target { columns, cells, missed_before }
}

fn Target.missed_in(self, area: Area) -> Int {
  if area.is_empty() { return 0 }
  above = @missed_before[Int(area.top) * (@columns + 1)..]
  below = @missed_before[Int(area.bottom) * (@columns + 1)..]
  below[area.right] - below[area.left] - above[area.right] + above[area.left]
}

// Counts the open pixels that are wrong in one band of an area, once the ellipses are drawn.
inline fn Target.wrong_in_band(self, ellipses: [Ellipse], area: Area, band: Int) -> Size {
  var counts = blank_tile
  for column in Int(area.left)..Int(area.right) {
    drawn = draw_tile(ellipses, band, column)
    cell = @cells[band * @columns + column]

    // These can't wrap, as a row has under 65,536 pixels. A guard would keep them out of vectors.
    for k in 0..tile_height {
      counts[k] +%= u32(((drawn[k] & cell.open[k]) ^ cell.missed[k]).count_ones())
    }
  }

  total_of(counts)
}

// Adds the trial's wrong pixels to a count, and stops early if that reaches the limit.
simd fn Target.count_up_to(self, ellipses: [Ellipse], start: Int, limit: Int) -> Int {
  claim min(result, limit) == min(start + @wrong_in_area(ellipses), limit)

  area = area_of(ellipses)
  var count = start
  for band in Int(area.top)..Int(area.bottom) {
    invariant count == start + @wrong_in_bands(ellipses, area, area.top, band)

    if count >= limit {
      proof range_list_join(area.top, band, area.bottom)
      break
    }

    count += @wrong_in_band(ellipses, area, band)
  }

  count
}

spec fn Target.wrong_in_area(self, ellipses: [Ellipse]) -> Int {
  area = area_of(ellipses)
  @wrong_in_bands(ellipses, area, area.top, area.bottom)
}

spec fn Target.wrong_in_bands(self, ellipses: [Ellipse], area: Area, from: Int, to: Int) -> Int {
  claim result >= 0

  range_list(from, to).sum(band => @band_for_proofs(ellipses, area, band) else 0)
}

// A proof reads a call that panics as none, so it needn't show that the vector code never does.
fn Target.band_for_proofs(self, ellipses: [Ellipse], area: Area, band: Int) -> Size? {
  @wrong_in_band(ellipses, area, band)
}

pub type Scorer { targets: List<Target>, backdrop_score: Size }

pub fn Scorer.new(silhouettes: [Mask], backdrop: [Mask]) -> Scorer {
  Scorer {
    targets: List.filled_by(silhouettes.size, i => Target(silhouettes[i], backdrop[i])),
    backdrop_score: mismatches(silhouettes, backdrop),
  }
}

// Returns the score of the backdrop with a trial drawn over it, or none unless that's below
// `limit`.
//
// The count starts with every mismatch that the trial can't mend, in all of the cameras. From there
// it only grows, so a trial can be abandoned as soon as it reaches the limit.
pub fn Scorer.score_below(self, views: Views, limit: Int) -> Int? {
  require views.size == @targets.size

  // The limit never changes a score, and never hides one that's below it.
  claim if result is some(score) { score == @full_count(views) and score < limit }
  claim if result is none { @full_count(views) >= limit }

  var count = @beyond_mending(views)
  for i, target in @targets {
    invariant min(count, limit) == min(@beyond_mending(views) + @wrong_in_cameras(views, i), limit)

    count = target.count_up_to(views[i], count, limit)
  }

  if count < limit { count } else { none }
}

// Counts the backdrop's mismatches, less the missed pixels in the tiles where the trial is.
fn Scorer.beyond_mending(self, views: Views) -> Int {
  var count: Int = @backdrop_score
  for i, target in @targets { count -= target.missed_in(area_of(views[i])) }
  count
}

// What the count comes to when no band of any camera is skipped.
pub spec fn Scorer.full_count(self, views: Views) -> Int {
  @beyond_mending(views) + @wrong_in_cameras(views, @targets.size)
}

spec fn Scorer.wrong_in_cameras(self, views: Views, cameras: Int) -> Int {
  range_list(0, cameras).sum(i => if i < min(@targets.size, views.size) {
    @targets[i].wrong_in_area(views[i])
  } else {
    0
  })
}
