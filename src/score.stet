// Counts the pixels in which a trial differs from the silhouettes, a word at a time.
//
// A search moves some parts while the rest stay still. Those are drawn once, as a backdrop. A trial
// is then drawn and compared only where it is, and tables give the mismatches everywhere else.
import ./batch { Lane, View }
import ./canvas { Canvas }
import ./mask { Mask, Tile, blank_tile, tile_height, total_of }
import ./raster { Area, Ellipse, area_of, nowhere }

// Returns the number of pixels that differ, across all cameras.
pub fn mismatches(silhouettes: [Mask], drawn: [Mask]) -> Size {
  require silhouettes.size == drawn.size

  var total = 0
  for i, silhouette in silhouettes { total += silhouette.differences(drawn[i]) }
  total
}

inline fn count_differences(a: Tile, b: Tile, edit counts: Tile) {
  for k in 0..tile_height { counts[k] +%= u32((a[k] ^ b[k]).count_ones()) }
}

inline fn differences(a: Tile, b: Tile) -> Size {
  var counts = blank_tile
  count_differences(a, b, edit counts)
  total_of(counts)
}

// A summed-area table. For each corner of a tile, it adds up the tiles above and to the left.
type Totals { area: Area, before: List<Int> }

inline fn Totals.of(area: Area, count_at: fn(Size, Size) -> Int) -> Totals {
  stride = area.columns() + 1
  var before = List.filled((area.bands() + 1) * stride, 0)
  for band in 0..area.bands() {
    var in_band = 0
    for column in 0..area.columns() {
      in_band += count_at(area.top + band, area.left + column)
      before[(band + 1) * stride + column + 1] = before[band * stride + column + 1] + in_band
    }
  }

  Totals { area, before }
}

inline fn Totals.outside(self, area: Area) -> Int {
  all = @before[@before.size - 1]
  shared = area.within(@area)
  if shared.is_empty() { return all }
  above = (shared.top - @area.top) * (@area.columns() + 1) - @area.left
  below = (shared.bottom - @area.top) * (@area.columns() + 1) - @area.left
  all
    - (@before[below + shared.right] - @before[below + shared.left])
    + (@before[above + shared.right] - @before[above + shared.left])
}

// What one camera's trials are compared with, apart from its silhouette.
type Target {
  black: Totals,
  backdrop: Canvas,
  // How many mismatches the backdrop adds to those of a blank image. It's usually negative.
  backdrop_change: Totals,
}

simd fn Target.new(silhouette: Mask) -> Target {
  whole = Area {
    top: 0,
    bottom: i32(silhouette.extent.bands()),
    left: 0,
    right: i32(silhouette.extent.columns()),
  }

  Target {
    black: Totals.of(
      whole,
      (band, column) => differences(silhouette.tile(band, column), blank_tile),
    ),
    backdrop: Canvas { area: nowhere, tiles: [] },
    backdrop_change: Totals.of(nowhere, (_, _) => 0),
  }
}

simd fn Target.set_backdrop(edit self, silhouette: Mask, ellipses: [Ellipse]) {
  area = area_of(ellipses)
  @backdrop.area = area
  @backdrop.tiles.clear()
  @backdrop.tiles.grow_to(area.bands() * area.columns(), blank_tile)
  for ellipse in ellipses { @backdrop.draw(ellipse) }
  @backdrop.crop(silhouette.extent)
  @backdrop_change = Totals.of(area, (band, column) => {
    black = silhouette.tile(band, column)
    differences(black, @backdrop.tile(band, column)) - differences(black, blank_tile)
  })
}

// Counts the backdrop's mismatches outside an area, which a trial that's inside it can't mend.
inline fn Target.wrong_outside(self, area: Area) -> Int {
  @black.outside(area) + @backdrop_change.outside(area)
}

// A larger trial is drawn a strip at a time, so that the canvas stays in the nearest cache.
const canvas_tiles = 320

// Draws a trial over the backdrop, and counts the pixels in a strip that differ from the
// silhouette.
inline fn Target.wrong_in_strip(
  self,
  silhouette: Mask,
  view: View,
  lane: Lane,
  strip: Area,
  edit canvas: Canvas,
) -> Size {
  canvas.area = strip
  canvas.copy_from(@backdrop)
  for i in 0..view.ellipse_count() {
    view.sweep(i, lane).draw(() => view.outline(i, lane), silhouette.extent, edit canvas)
  }

  canvas.crop(silhouette.extent)

  var counts = blank_tile
  columns = strip.columns()
  for band in 0..strip.bands() {
    black = silhouette.band(strip.top + band)[strip.left..][..columns]
    edit drawn = canvas.tiles[band * columns..][..columns]
    for column in 0..columns {
      count_differences(drawn[column], black[column], edit counts)
      drawn[column] = blank_tile
    }
  }

  total_of(counts)
}

pub type Scorer { silhouettes: [Mask], targets: List<Target>, canvas: Canvas }

pub fn Scorer.new(silhouettes: [Mask]) -> Scorer {
  widest = silhouettes.map(silhouette => silhouette.extent.columns()).max() else 0
  Scorer {
    silhouettes,
    targets: silhouettes.map(silhouette => Target(silhouette)),
    canvas: Canvas { area: nowhere, tiles: List.filled(max(canvas_tiles, widest), blank_tile) },
  }
}

// Sets the ellipses that each camera sees behind every trial.
pub fn Scorer.set_backdrop(edit self, views: [List<Ellipse>]) {
  require views.size == @targets.size

  for i, edit target in @targets { target.set_backdrop(@silhouettes[i], views[i]) }
}

// Returns the score of the backdrop with a trial drawn over it, or none unless that's below
// `limit`.
//
// The count starts with every mismatch that the trial can't mend, in all of the cameras. From there
// it only grows, so a trial can be abandoned as soon as it reaches the limit.
pub simd fn Scorer.score_below(edit self, views: [View], lane: Lane, limit: Int) -> Int? {
  require views.size == @targets.size

  var count = 0
  for i, target in @targets { count += target.wrong_outside(views[i].area(lane)) }
  for i, target in @targets {
    var rest = views[i].area(lane)
    while not rest.is_empty() {
      if count >= limit { return none }
      var strip = copy rest
      if rest.bands() * rest.columns() > @canvas.tiles.size {
        strip.bottom = rest.top + i32(@canvas.tiles.size / rest.columns())
      }

      count += target.wrong_in_strip(@silhouettes[i], views[i], lane, strip, edit @canvas)
      rest.top = strip.bottom
    }
  }

  if count < limit { count } else { none }
}
