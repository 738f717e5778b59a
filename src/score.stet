// Counts the pixels in which a trial differs from the silhouettes, a word at a time.
//
// A search moves some parts while the rest stay still. Those are drawn once, as a backdrop. A trial
// is then drawn and compared only where it is, and tables give the mismatches everywhere else.
part proofs/score

import ./batch { Pen, View }
import ./canvas { Canvas }
import ./grid
import ./lanes { Lane }
import ./mask { Extent, Mask, Tile, blank_tile, count_differences, total_of, unequal_bits }
import ./raster { Area, Ellipse, TileCount, drawn_by, nowhere }
import ./totals { Totals }

inline fn differences(a: Tile, b: Tile) -> Size {
  claim result == unequal_bits(a, b)

  var counts = blank_tile
  count_differences(a, b, edit counts)
  total_of(counts)
}

// What one camera's trials are compared with, apart from its silhouette.
type Target {
  black: Totals,
  has_backdrop: Bool = false,
  backdrop: Canvas,
  // How many mismatches the backdrop adds to those of a blank image. It's usually negative.
  backdrop_change: Totals,
}

spec fn black_in(silhouette: Mask, band: Int, column: Int) -> Int {
  unequal_bits(blank_tile, silhouette.tile_at(band, column))
}

// Says that the tables are right for this silhouette and the backdrop.
spec fn Target.is_for(self, silhouette: Mask) -> Bool {
  opaque
  @black.area == Area.whole(silhouette.extent)
    and @black.holds((b, c) => black_in(silhouette, b, c))
    and @backdrop.area.is_in(silhouette.extent)
    and @has_backdrop == not @backdrop.area.is_empty()
    and @backdrop_change.area == @backdrop.area
    and @backdrop_change.holds(
      (b, c) => @backdrop.wrong_in_tile(silhouette, b, c) - black_in(silhouette, b, c)
    )
}

simd fn Target.new(silhouette: Mask) -> Target {
  claim result.is_for(silhouette)

  Target {
    black: Totals.of(
      Area.whole(silhouette.extent),
      (band, column) => differences(blank_tile, silhouette.tile(band, column)),
    ),
    backdrop: Canvas { area: nowhere, tiles: [] },
    backdrop_change: Totals.of(nowhere, (_, _) => 0),
  }
}

simd fn Target.set_backdrop(edit self, silhouette: Mask, ellipses: [Ellipse]) {
  claim if (old self).is_for(silhouette) { @is_for(silhouette) }
  claim @backdrop.is_of(ellipses, silhouette.extent)

  @backdrop = Canvas.of(ellipses, silhouette.extent)
  @has_backdrop = not @backdrop.area.is_empty()
  proof canvas.has_every_tile(@backdrop)
  @backdrop_change = Totals.of(@backdrop.area, (band, column) => {
    black = silhouette.tile(band, column)
    differences(@backdrop.tile(i32(band), i32(column)), black) - differences(blank_tile, black)
  })
}

spec fn Target.wrong_in(self, silhouette: Mask, area: Area) -> Int {
  area.sum((b, c) => @backdrop.wrong_in_tile(silhouette, b, c))
}

// Counts the backdrop's mismatches outside an area, which a trial that's inside it can't mend.
inline fn Target.wrong_outside(self, area: Area) -> Int {
  claim every silhouette: Mask {
    if @is_for(silhouette) {
      result == @wrong_in(silhouette, @black.area) - @wrong_in(silhouette, area.within(@black.area))
    }
  } by {
    tables_count_the_backdrop(self, silhouette, area)
  }

  @black.outside(area) + if @has_backdrop { @backdrop_change.outside(area) } else { 0 }
}

inline fn Target.draw(
  self,
  view: View,
  lane: Lane,
  extent: Extent,
  edit pen: Pen,
  edit canvas: Canvas,
) {
  claim canvas.area == old canvas.area and canvas.tiles.size == old canvas.tiles.size
  claim if (old canvas).is_tidy() { canvas.is_tidy() }

  if @has_backdrop { canvas.add(@backdrop) }
  view.draw(lane, extent, edit pen, edit canvas)
}

// A larger trial is drawn a strip at a time, so that the canvas stays in the nearest cache.
const canvas_tiles = 320

pub type Scorer {
  pub readonly silhouettes: [Mask],
  targets: List<Target>,
  pen: Pen,
  canvas: Canvas,
}
  claim @targets.size == @silhouettes.size
  claim every i, target in @targets { target.is_for(@silhouettes[i]) }
  // The canvas is blank between trials.
  claim @canvas.area == nowhere and @canvas.is_blank()

pub fn Scorer.new(silhouettes: [Mask]) -> Scorer {
  widest = silhouettes.map(silhouette => silhouette.extent.columns()).max() else 0
  Scorer {
    silhouettes,
    targets: silhouettes.map(silhouette => Target(silhouette)),
    pen: Pen(),
    canvas: Canvas { area: nowhere, tiles: List.filled(max(canvas_tiles, widest), blank_tile) },
  }
}

// Sets the ellipses that each camera sees behind every trial.
pub fn Scorer.set_backdrop(edit self, views: [List<Ellipse>]) {
  require views.size == @targets.size
  claim every i, target in @targets { target.backdrop.is_of(views[i], @silhouettes[i].extent) }

  for i, edit target in @targets { target.set_backdrop(@silhouettes[i], views[i]) }
}

// One tile of a camera's image of a trial. Inside the trial's area, that's what the fast drawing
// puts over the backdrop on a blank canvas. Everywhere else, it's the backdrop.
spec fn Scorer.trial_tile(
  self,
  view: View,
  lane: Lane,
  camera: Int,
  band: Int,
  column: Int,
) -> Tile {
  opaque
  if not (0 <= camera < min(@targets.size, @silhouettes.size)) { return blank_tile }
  if not view.area(lane).covers(band, column) {
    return @targets[camera].backdrop.tile_at(band, column)
  }

  drawn =
    @drawn_strip(view, lane, camera, @strip_with(view.area(lane), band)) else return blank_tile
  @silhouettes[camera].extent.cropped(band, column, drawn.tile_at(band, column))
}

// Only claims and tests call this. It's optional because a proof reads a call that panics as none.
fn Scorer.drawn_strip(self, view: View, lane: Lane, camera: Size, strip: Area) -> Canvas? {
  var pen = copy @pen, drawn = Canvas { area: strip, tiles: @canvas.tiles }
  @targets[camera].draw(view, lane, @silhouettes[camera].extent, edit pen, edit drawn)
  drawn
}

// A trial's score: the bits that differ from the silhouettes, in every tile of every camera.
pub spec fn Scorer.full_count(self, views: [View], lane: Lane) -> Int {
  opaque
  @wrong_in_cameras(views, lane, views.size)
}

// Says that the fast drawing of a trial has just the pixels of these masks.
pub spec fn Scorer.draws(self, views: [View], lane: Lane, drawn: [Mask]) -> Bool {
  opaque
  views.size == @silhouettes.size and drawn.size == views.size and every camera, image in drawn {
    image.extent == @silhouettes[camera].extent and every band in 0..image.extent.bands() {
      every column in 0..image.extent.columns() {
        image.tile_at(band, column) == @trial_tile(views[camera], lane, camera, band, column)
      }
    }
  }
}

// A trial's score is the exact number of pixels in which its drawing and the silhouettes differ.
pub proof fn full_count_is_exact(scorer: Scorer, views: [View], lane: Lane, drawn: [Mask]) {
  require scorer.draws(views, lane, drawn)
  claim scorer.full_count(views, lane)
    == mask.mismatches_across(scorer.silhouettes, drawn, scorer.silhouettes.size)

  cameras_count_pixels(scorer, views, lane, drawn, views.size)
}

// Says that a trial got its full count if that's below the limit, and was dropped if not.
pub spec fn is_verdict(verdict: Int?, full_count: Int, limit: Int) -> Bool {
  if verdict is some(score) { score == full_count and score < limit } else { full_count >= limit }
}

// Returns the score of the backdrop with a trial drawn over it, or none unless that's below
// `limit`.
//
// The count starts with every mismatch that the trial can't mend, in all of the cameras. From there
// it only grows, so a trial can be abandoned as soon as it reaches the limit.
pub simd fn Scorer.score_below(edit self, views: [View], lane: Lane, limit: Int) -> Int? {
  // Abandoning never changes a score, and never hides one that's below the limit.
  claim is_verdict(result, (old self).full_count(views, lane), limit)
  claim same as Scorer.count_to_the_end

  // No trial leaves anything behind for the next one.
  claim identical(self, old self)

  var count = @wrong_outside(views, lane), next = StripStart {}
  spec var strips = 0
  while next.camera < views.size {
    invariant count == Scorer.count_to_the_end.after(strips).count
    invariant next == Scorer.count_to_the_end.after(strips).next
    invariant identical(self, old self) and (old self).has_counted(views, lane, next, count)
    invariant identical(self, Scorer.count_to_the_end.after(strips).self)

    if count >= limit {
      prove every later in strips..Scorer.count_to_the_end.passes() + 1 {
        Scorer.count_to_the_end.after(later).count >= limit
      }

      return none
    }

    count += @wrong_in_strip(views, lane, edit next)
    spec strips += 1
  }

  if count < limit { count } else { none }
}

// This is what --no-abandon runs.
pub simd fn Scorer.count_to_the_end(edit self, views: [View], lane: Lane, limit: Int) -> Int? {
  claim is_verdict(result, (old self).full_count(views, lane), limit)
  claim identical(self, old self)

  var count = @wrong_outside(views, lane), next = StripStart {}
  while next.camera < views.size {
    invariant identical(self, old self) and (old self).has_counted(views, lane, next, count)

    count += @wrong_in_strip(views, lane, edit next)
  }

  if count < limit { count } else { none }
}

fn Scorer.wrong_outside(self, views: [View], lane: Lane) -> Int {
  require views.size == @targets.size
  claim result + @uncounted(views, lane, StripStart {}) == @full_count(views, lane)

  var count = 0
  for i, target in @targets {
    invariant count + @wrong_inside(views, lane, 0) - @wrong_inside(views, lane, i)
      == @wrong_in_cameras(views, lane, i)

    proof trial_changes_only_its_area(self, views[i], lane, i)
    count += target.wrong_outside(views[i].area(lane))
  }

  count
}

// Where the next strip starts: in which camera, and no higher than which band.
data StripStart { camera: Size = 0, band: TileCount = 0 }

// Draws the next strip of a trial over the backdrop, and counts the pixels that differ from the
// silhouette.
simd fn Scorer.wrong_in_strip(edit self, views: [View], lane: Lane, edit next: StripStart) -> Size {
  spec scorer = old self
  claim identical(self, scorer)
  claim if scorer.starts_a_strip(views, lane, old next) {
    scorer.starts_a_strip(views, lane, next)
      and result == scorer.uncounted(views, lane, old next) - scorer.uncounted(views, lane, next)
  }

  camera = next.camera
  view = views[camera]
  silhouette = @silhouettes[camera]
  var strip = view.area(lane)
  strip.top = max(strip.top, next.band)
  if strip.bands() * strip.columns() <= @canvas.tiles.size or strip.is_empty() {
    next = StripStart { camera: next.camera + 1 }
  } else {
    strip.bottom = strip.top + i32(@canvas.tiles.size / strip.columns())
    next.band = strip.bottom
  }

  prove strip == scorer.strip_from(view.area(lane), (old next).band)
  prove scorer.uncounted(views, lane, next)
    == scorer.wrong_in(view, lane, camera, view.area(lane).below(strip.bottom))
      + scorer.wrong_inside(views, lane, camera + 1)
  if strip.is_empty() { return 0 }
  @canvas.area = strip
  prove strip.bands() * strip.columns() <= @canvas.tiles.size
  prove @canvas.is_tidy()
  @targets[camera].draw(view, lane, silhouette.extent, edit @pen, edit @canvas)
  prove scorer.drawn_strip(view, lane, camera, strip) is some(drawn) and identical(@canvas, drawn)
  prove @canvas.is_tidy()
  @canvas.crop(silhouette.extent)
  prove @canvas.is_tidy()
  proof if scorer.starts_a_strip(views, lane, old next) {
    strip_is_counted(scorer, view, lane, camera, (old next).band, @canvas)
  }

  count = @canvas.count_and_clear(silhouette)
  @canvas.area = nowhere
  count
}
