// Counts the pixels in which a trial differs from the silhouettes, a word at a time.
//
// A search moves some parts while the rest stay still. Those are drawn once, as a backdrop. A trial
// is then drawn and compared only where it is, and tables give the mismatches everywhere else.
part proofs/score

import ./batch { Pen, View }
import ./canvas { Canvas }
import ./grid
import ./lanes { Lane }
import ./mask { Mask, Tile, blank_tile, count_differences, total_of, unequal_bits }
import ./raster { Area, Ellipse, TileCount, nowhere }
import ./totals { Totals }

inline fn differences(a: Tile, b: Tile) -> Size {
  claim result == unequal_bits(a, b)

  var counts = blank_tile
  count_differences(a, b, edit counts)
  total_of(counts)
}

// What one camera's trials are compared with, apart from its silhouette.
type Target {
  black: Totals,
  has_backdrop: Bool = false,
  backdrop: Canvas,
  // How many mismatches the backdrop adds to those of a blank image. It's usually negative.
  backdrop_change: Totals,
}

spec fn black_in(silhouette: Mask, band: Int, column: Int) -> Int {
  unequal_bits(blank_tile, silhouette.tile_at(band, column))
}

// Says that the tables are right for this silhouette and the backdrop.
spec fn Target.is_for(self, silhouette: Mask) -> Bool {
  opaque
  @black.area == Area.whole(silhouette.extent)
    and @black.holds((b, c) => black_in(silhouette, b, c))
    and @backdrop.area.is_in(silhouette.extent)
    and @has_backdrop == not @backdrop.area.is_empty()
    and @backdrop_change.area == @backdrop.area
    and @backdrop_change.holds(
      (b, c) => @backdrop.wrong_in_tile(silhouette, b, c) - black_in(silhouette, b, c)
    )
}

simd fn Target.new(silhouette: Mask) -> Target {
  claim result.is_for(silhouette)

  Target {
    black: Totals.of(
      Area.whole(silhouette.extent),
      (band, column) => differences(blank_tile, silhouette.tile(band, column)),
    ),
    backdrop: Canvas { area: nowhere, tiles: [] },
    backdrop_change: Totals.of(nowhere, (_, _) => 0),
  }
}

simd fn Target.set_backdrop(edit self, silhouette: Mask, ellipses: [Ellipse]) {
  claim if (old self).is_for(silhouette) { @is_for(silhouette) }

  @backdrop = Canvas.of(ellipses, silhouette.extent)
  @has_backdrop = not @backdrop.area.is_empty()
  proof canvas.has_every_tile(@backdrop)
  @backdrop_change = Totals.of(@backdrop.area, (band, column) => {
    black = silhouette.tile(band, column)
    differences(@backdrop.tile(i32(band), i32(column)), black) - differences(blank_tile, black)
  })
}

spec fn Target.wrong_in(self, silhouette: Mask, area: Area) -> Int {
  area.sum((b, c) => @backdrop.wrong_in_tile(silhouette, b, c))
}

// Counts the backdrop's mismatches outside an area, which a trial that's inside it can't mend.
inline fn Target.wrong_outside(self, area: Area) -> Int {
  claim every silhouette: Mask {
    if @is_for(silhouette) {
      result == @wrong_in(silhouette, @black.area) - @wrong_in(silhouette, area.within(@black.area))
    }
  } by {
    tables_count_the_backdrop(self, silhouette, area)
  }

  @black.outside(area) + if @has_backdrop { @backdrop_change.outside(area) } else { 0 }
}

// A larger trial is drawn a strip at a time, so that the canvas stays in the nearest cache.
const canvas_tiles = 320

pub type Scorer { silhouettes: [Mask], targets: List<Target>, pen: Pen, canvas: Canvas }
  claim @targets.size == @silhouettes.size
  claim every i, target in @targets { target.is_for(@silhouettes[i]) }
  // The canvas is blank between trials.
  claim @canvas.area == nowhere and @canvas.is_blank()

pub fn Scorer.new(silhouettes: [Mask]) -> Scorer {
  widest = silhouettes.map(silhouette => silhouette.extent.columns()).max() else 0
  Scorer {
    silhouettes,
    targets: silhouettes.map(silhouette => Target(silhouette)),
    pen: Pen(),
    canvas: Canvas { area: nowhere, tiles: List.filled(max(canvas_tiles, widest), blank_tile) },
  }
}

// Sets the ellipses that each camera sees behind every trial.
pub fn Scorer.set_backdrop(edit self, views: [List<Ellipse>]) {
  require views.size == @targets.size

  for i, edit target in @targets { target.set_backdrop(@silhouettes[i], views[i]) }
}

// Returns the score of the backdrop with a trial drawn over it, or none unless that's below
// `limit`.
//
// The count starts with every mismatch that the trial can't mend, in all of the cameras. From there
// it only grows, so a trial can be abandoned as soon as it reaches the limit.
pub simd fn Scorer.score_below(edit self, views: [View], lane: Lane, limit: Int) -> Int? {
  // Abandoning never changes a score, and never hides one that's below the limit.
  claim same as Scorer.count_to_the_end

  // No trial leaves anything behind for the next one.
  claim identical(self, old self)

  var count = @wrong_outside(views, lane), next = Place {}
  spec var strips = 0
  while next.camera < views.size {
    invariant count == Scorer.count_to_the_end.after(strips).count
    invariant next == Scorer.count_to_the_end.after(strips).next
    invariant identical(self, old self)
    invariant identical(self, Scorer.count_to_the_end.after(strips).self)

    if count >= limit {
      prove every later in strips..Scorer.count_to_the_end.passes() + 1 {
        Scorer.count_to_the_end.after(later).count >= limit
      }

      return none
    }

    count += @wrong_in_strip(views, lane, edit next)
    spec strips += 1
  }

  if count < limit { count } else { none }
}

// This is what --no-abandon runs.
pub simd fn Scorer.count_to_the_end(edit self, views: [View], lane: Lane, limit: Int) -> Int? {
  var count = @wrong_outside(views, lane), next = Place {}
  while next.camera < views.size { count += @wrong_in_strip(views, lane, edit next) }
  if count < limit { count } else { none }
}

fn Scorer.wrong_outside(self, views: [View], lane: Lane) -> Int {
  var count = 0
  for i, target in @targets { count += target.wrong_outside(views[i].area(lane)) }
  count
}

// Where the next strip starts: in which camera, and no higher than which band.
data Place { camera: Size = 0, band: TileCount = 0 }

// Draws the next strip of a trial over the backdrop, and counts the pixels that differ from the
// silhouette.
simd fn Scorer.wrong_in_strip(edit self, views: [View], lane: Lane, edit next: Place) -> Size {
  claim identical(self, old self)

  camera = next.camera
  view = views[camera]
  silhouette = @silhouettes[camera]
  var strip = view.area(lane)
  strip.top = max(strip.top, next.band)
  if strip.bands() * strip.columns() <= @canvas.tiles.size or strip.is_empty() {
    next = Place { camera: next.camera + 1 }
  } else {
    strip.bottom = strip.top + i32(@canvas.tiles.size / strip.columns())
    next.band = strip.bottom
  }

  if strip.is_empty() { return 0 }
  @canvas.area = strip
  if @targets[camera].has_backdrop { @canvas.add(@targets[camera].backdrop) }
  view.draw(lane, silhouette.extent, edit @pen, edit @canvas)
  @canvas.crop(silhouette.extent)
  count = @canvas.count_and_clear(silhouette)
  @canvas.area = nowhere
  count
}
