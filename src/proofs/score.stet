// Why the tables and the strips together count each tile of each image once.
part of score

spec fn Target.change_in(self, silhouette: Mask, band: Int, column: Int) -> Int {
  @backdrop.wrong_in_tile(silhouette, band, column) - black_in(silhouette, band, column)
}

proof fn backdrop_changes_blank(target: Target, silhouette: Mask, area: Area) {
  claim target.wrong_in(silhouette, area)
    == area.sum((b, c) => black_in(silhouette, b, c))
      + area.within(target.backdrop.area).sum((b, c) => target.change_in(silhouette, b, c))

  raster.sum_within(area, target.backdrop.area, (b, c) => target.change_in(silhouette, b, c))
  grid.sums_add(
    area.top,
    area.bottom,
    area.left,
    area.right,
    (b, c) => black_in(silhouette, b, c),
    (b, c) => target.change_in(silhouette, b, c),
    (b, c) => target.backdrop.wrong_in_tile(silhouette, b, c),
  )
}

proof fn tables_count_the_backdrop(target: Target, silhouette: Mask, area: Area) {
  spec whole = target.black.area

  require target.is_for(silhouette)

  claim target.black.sum_outside(area) + target.backdrop_change.sum_outside(area)
    == target.wrong_in(silhouette, whole) - target.wrong_in(silhouette, area.within(whole))
  claim target.has_backdrop or target.backdrop_change.sum_outside(area) == 0

  totals.sum_outside_is(target.black, area, (b, c) => black_in(silhouette, b, c))
  totals.sum_outside_is(target.backdrop_change, area, (b, c) => target.change_in(silhouette, b, c))
  backdrop_changes_blank(target, silhouette, whole)
}

// As many of an area's bands as fit on the canvas, from this one down.
spec fn Scorer.strip_from(self, area: Area, band: Int) -> Area {
  rest = area.below(band)
  if rest.is_empty() { return rest }
  Area {
    ..rest,
    bottom: i32(min(rest.top + @canvas.tiles.size / rest.columns(), Int(rest.bottom))),
  }
}

// The strip in which a band is drawn.
spec fn Scorer.strip_with(self, area: Area, band: Int) -> Area {
  decreases band - area.top

  if band > area.top and band < @strip_with(area, band - 1).bottom {
    @strip_with(area, band - 1)
  } else {
    @strip_from(area, band)
  }
}

spec fn Scorer.starts_strip_of(self, area: Area, band: Int) -> Bool {
  @strip_with(area, max(band, Int(area.top))) == @strip_from(area, band)
}

spec fn Scorer.starts_a_strip(self, views: [View], lane: Lane, next: StripStart) -> Bool {
  next.camera >= views.size or @starts_strip_of(views[next.camera].area(lane), next.band)
}

spec fn Scorer.wrong_in_tile(
  self,
  view: View,
  lane: Lane,
  camera: Int,
  band: Int,
  column: Int,
) -> Int {
  opaque

  claim result >= 0

  silhouette = @silhouettes.get(camera) else return 0
  unequal_bits(@trial_tile(view, lane, camera, band, column), silhouette.tile_at(band, column))
}

// Counts a trial's mismatches in the part of an area that's in the image.
spec fn Scorer.wrong_in(self, view: View, lane: Lane, camera: Int, area: Area) -> Int {
  claim result >= 0

  silhouette = @silhouettes.get(camera) else return 0
  seen = area.within(Area.whole(silhouette.extent))
  grid.sum_is_not_negative(
    seen.top,
    seen.bottom,
    seen.left,
    seen.right,
    (b, c) => @wrong_in_tile(view, lane, camera, b, c),
  )
  seen.sum((b, c) => @wrong_in_tile(view, lane, camera, b, c))
}

spec fn Scorer.wrong_in_cameras(self, views: [View], lane: Lane, cameras: Int) -> Int {
  decreases cameras

  if not (0 < cameras <= min(views.size, @silhouettes.size)) { return 0 }
  last = cameras - 1
  @wrong_in_cameras(views, lane, last)
    + @wrong_in(views[last], lane, last, Area.whole(@silhouettes[last].extent))
}

// Counts the mismatches in a trial's own areas, from this camera on.
spec fn Scorer.wrong_inside(self, views: [View], lane: Lane, camera: Int) -> Int {
  decreases views.size - camera
  claim result >= 0

  view = views.get(camera) else return 0
  @wrong_in(view, lane, camera, view.area(lane)) + @wrong_inside(views, lane, camera + 1)
}

spec fn Scorer.uncounted(self, views: [View], lane: Lane, next: StripStart) -> Int {
  claim result >= 0

  view = views.get(next.camera) else return 0
  @wrong_in(view, lane, next.camera, view.area(lane).below(next.band))
    + @wrong_inside(views, lane, next.camera + 1)
}

spec fn Scorer.has_counted(self, views: [View], lane: Lane, next: StripStart, count: Int) -> Bool {
  @starts_a_strip(views, lane, next)
    and count + @uncounted(views, lane, next) == @full_count(views, lane)
}

proof fn bands_share_a_strip(scorer: Scorer, area: Area, from: Int, band: Int) {
  spec strip = scorer.strip_from(area, from)

  require scorer.starts_strip_of(area, from),
    strip.top <= band <= strip.bottom,
    not strip.is_empty()
  decreases band

  claim if band < strip.bottom {
    scorer.strip_with(area, band) == strip
  } else {
    scorer.starts_strip_of(area, band)
  }

  if band > strip.top { bands_share_a_strip(scorer, area, from, band - 1) }
}

proof fn strip_is_counted(
  scorer: Scorer,
  view: View,
  lane: Lane,
  camera: Int,
  from: Int,
  cropped: Canvas,
) {
  spec area = view.area(lane)
  spec strip = cropped.area
  spec silhouette = scorer.silhouettes[camera]

  require 0 <= camera < scorer.silhouettes.size, scorer.starts_strip_of(area, from)
  require strip == scorer.strip_from(area, from),
    not strip.is_empty(),
    strip.is_in(silhouette.extent)
  require scorer.drawn_strip(view, lane, camera, strip) is some(drawn)
    and every b in Int(strip.top)..Int(strip.bottom) {
      every c in Int(strip.left)..Int(strip.right) {
        cropped.tile_at(b, c) == silhouette.extent.cropped(b, c, drawn.tile_at(b, c))
      }
    }

  claim scorer.starts_strip_of(area, strip.bottom)
  claim cropped.mismatches(silhouette)
    == scorer.wrong_in(view, lane, camera, area.below(from))
      - scorer.wrong_in(view, lane, camera, area.below(strip.bottom))

  bands_share_a_strip(scorer, area, from, strip.bottom)
  black = silhouette
  prove every b in Int(strip.top)..Int(strip.bottom) {
    every c in Int(strip.left)..Int(strip.right) {
      cropped.wrong_in_tile(black, b, c) == scorer.wrong_in_tile(view, lane, camera, b, c)
    }
  } by {
    bands_share_a_strip(scorer, area, from, b)
  }

  grid.sums_agree(
    strip.top,
    strip.bottom,
    strip.left,
    strip.right,
    0,
    0,
    (b, c) => cropped.wrong_in_tile(black, b, c),
    (b, c) => scorer.wrong_in_tile(view, lane, camera, b, c),
  )
}

spec fn Scorer.change_in(self, view: View, lane: Lane, camera: Int, band: Int, column: Int) -> Int {
  if not (0 <= camera < min(@targets.size, @silhouettes.size)) { return 0 }
  @wrong_in_tile(view, lane, camera, band, column)
    - @targets[camera].backdrop.wrong_in_tile(@silhouettes[camera], band, column)
}

proof fn trial_changes_backdrop(scorer: Scorer, view: View, lane: Lane, camera: Int, area: Area) {
  require 0 <= camera < scorer.silhouettes.size
  claim area.sum((b, c) => scorer.wrong_in_tile(view, lane, camera, b, c))
    == scorer.targets[camera].wrong_in(scorer.silhouettes[camera], area)
      + area.sum((b, c) => scorer.change_in(view, lane, camera, b, c))

  (backdrop, silhouette) = (scorer.targets[camera].backdrop, scorer.silhouettes[camera])
  grid.sums_add(
    area.top,
    area.bottom,
    area.left,
    area.right,
    (b, c) => backdrop.wrong_in_tile(silhouette, b, c),
    (b, c) => scorer.change_in(view, lane, camera, b, c),
    (b, c) => scorer.wrong_in_tile(view, lane, camera, b, c),
  )
}

proof fn trial_changes_only_its_area(scorer: Scorer, view: View, lane: Lane, camera: Int) {
  spec silhouette = scorer.silhouettes[camera]
  spec whole = Area.whole(silhouette.extent)
  spec seen = view.area(lane).within(whole)

  require 0 <= camera < scorer.silhouettes.size

  claim scorer.targets[camera].black.area == whole
  claim scorer.wrong_in(view, lane, camera, whole)
      - scorer.wrong_in(view, lane, camera, view.area(lane))
    == scorer.targets[camera].wrong_in(silhouette, whole)
      - scorer.targets[camera].wrong_in(silhouette, seen)

  trial_changes_backdrop(scorer, view, lane, camera, whole)
  raster.sum_within(whole, view.area(lane), (b, c) => scorer.change_in(view, lane, camera, b, c))
}

proof fn cameras_count_pixels(
  scorer: Scorer,
  views: [View],
  lane: Lane,
  drawn: [Mask],
  cameras: Int,
) {
  require scorer.draws(views, lane, drawn), 0 <= cameras <= views.size
  decreases cameras
  claim scorer.wrong_in_cameras(views, lane, cameras)
    == mask.mismatches_across(scorer.silhouettes, drawn, cameras)

  if cameras > 0 {
    last = cameras - 1
    (view, silhouette, image) = (views[last], scorer.silhouettes[last], drawn[last])
    cameras_count_pixels(scorer, views, lane, drawn, last)
    mask.tiles_count_pixels(silhouette, image)
    grid.sums_agree(
      0,
      image.extent.bands(),
      0,
      image.extent.columns(),
      0,
      0,
      (b, c) => scorer.wrong_in_tile(view, lane, last, b, c),
      (b, c) => silhouette.wrong_in_tile(image, b, c),
    )
  }
}
