import random { Rng }
import ./batch { Batch, ellipse_count }
import ./evidence { score_of }
import ./lanes { lanes }
import ./plain { plain_score }
import ./pose { Axis, Part, Pose }
import ./rig { Rig }
import ./samples { any_pose, fly_json, hovering, rig_of, speckled, tuned_score, with_images }

test "a score is exact, and is withheld just when it isn't below the limit" (
  seed: u32,
  is_moving: [Bool; 3],
  period: u8,
) {
  var rng = random.new(seed)

  // The fly may be partly or wholly outside an image.
  rig = rig_of(fly_json().replace("[-1.2, 1.2]", "[-4, 4]"))
  silhouettes = speckled(rig.draw(any_pose(rig, edit rng)), Int(period) + 1, edit rng)
  trial = any_pose(rig, edit rng)
  exact = plain_score(silhouettes, rig.draw(trial))
  expect tuned_score(silhouettes, rig.draw(trial)) == exact

  var scorer = Scorer(silhouettes)
  scorer.set_backdrop(rig.ellipses(trial, Part.all.filter(part => not is_moving[Int(part)])))
  var batch = Batch(rig, trial, Part.all.filter(part => is_moving[Int(part)]))
  batch.project(rig)
  for limit in [Int.max_value(), exact + 1] {
    expect scorer.score_below(batch.views, 0, limit) == exact
  }

  for limit in [exact, exact / 2, 0] { expect scorer.score_below(batch.views, 0, limit) is none }
}

test "the true pose scores 0" {
  rig = samples.fly()
  silhouettes = rig.draw(hovering())
  var scorer = Scorer(silhouettes)
  scorer.set_backdrop(rig.ellipses(hovering(), [:body]))
  var batch = Batch(rig, hovering(), [:left_wing, :right_wing])
  batch.project(rig)
  expect scorer.score_below(batch.views, 0, 1) == 0
}

test "a trial that's too large for the canvas is counted in strips" (seed: u32, moving: Part) {
  var rng = random.new(seed)
  rig = rig_of(with_images(fly_json(), 700, 650, 230.0))
  silhouettes = rig.draw(any_pose(rig, edit rng))
  trial = any_pose(rig, edit rng)
  exact = tuned_score(silhouettes, rig.draw(trial))
  var scorer = Scorer(silhouettes)
  scorer.set_backdrop(
    rig.ellipses(trial, Part.all.filter(part => moving is not :body and part != moving))
  )
  var batch = Batch(rig, trial, Part.all.filter(part => moving is :body or part == moving))
  batch.project(rig)

  // A trial that's abandoned partway mustn't leave anything on the canvas.
  expect scorer.score_below(batch.views, 7, rng.below(exact + 1)) is none
  expect scorer.score_below(batch.views, 7, exact + 1) == exact
}

// The wings pass beside a narrow image, in rows that nothing on the canvas reaches.
test "a score is exact when some ellipses are beside the image" (seed: u32, width: u8) {
  var rng = random.new(seed)
  rig = rig_of(with_images(fly_json(), width / 4 + 1, 561, 80.0))
  silhouettes = rig.draw(hovering())
  trial = any_pose(rig, edit rng)
  var scorer = Scorer(silhouettes), batch = Batch(rig, trial, Part.all)
  batch.project(rig)
  expect scorer.score_below(batch.views, 0, Int.max_value())
    == tuned_score(silhouettes, rig.draw(trial))
}

// Puts a trial's strips together, as Scorer.trial_tile does for the claims.
fn Scorer.image(self, view: View, lane: Lane, camera: Size) -> Mask {
  area = view.area(lane)
  height = @canvas.tiles.size / max(area.columns(), 1)
  strips = List.filled_by(if area.is_empty() { 0 } else { area.bands().ceil_div(height) }, i => {
    top = area.top + i * height
    strip = Area { ..area, top: i32(top), bottom: i32(min(top + height, Int(area.bottom))) }
    @drawn_strip(view, lane, camera, strip) else panic("it's only none in a proof")
  })

  Mask.of_tiles(@silhouettes[camera].extent, (band, column) => {
    drawn = if area.has(band, column) {
      strips[(band - area.top) / height]
    } else {
      @targets[camera].backdrop
    }

    if drawn.area.has(band, column) { drawn.tile(i32(band), i32(column)) } else { blank_tile }
  })
}

// Scores another pose in each lane. It also tests `Scorer.draws`, which the proofs take as given.
fn expect_exact_trials(rig: Rig, moving: Part, edit rng: Rng) -> Batch {
  silhouettes = rig.draw(any_pose(rig, edit rng))
  start = any_pose(rig, edit rng)
  parts = Part.all.filter(part => moving is :body or part == moving)
  var scorer = Scorer(silhouettes), batch = Batch(rig, start, parts), trials = [start; lanes]
  scorer.set_backdrop(rig.ellipses(start, Part.all.filter(part => not parts.has(part))))
  for lane in 0..lanes {
    other = any_pose(rig, edit rng)
    for axis in Axis.all {
      if parts.has(axis.part) { trials[lane].values[Int(axis)] = other.value(axis) }
    }

    batch.set(lane, trials[lane])
  }

  batch.project(rig)
  for lane in 0..lanes {
    for camera, drawn in rig.draw(trials[lane]) {
      expect scorer.image(batch.views[camera], lane, camera).differences(drawn) == 0
    }

    exact = score_of(rig, silhouettes, trials[lane])
    expect scorer.score_below(batch.views, lane, rng.below(exact + 1)) is none
    expect scorer.score_below(batch.views, lane, exact + 1) == exact
  }

  batch
}

// The cameras are telecentric, so that no size of insect gets behind one.
fn filmed(json: Str, width: Int, height: Int, pixels_per_mm: F64) -> Rig {
  resized = with_images(json, width, height, pixels_per_mm)
  rig_of(resized.replace(`"up"`, `"telecentric": true, "up"`))
}

// One ellipsoid of each wing is a spar that crosses the image, beside ellipses of the usual size.
// The first image fits on the canvas, and the others take strips of several bands or of one.
test "a score is exact when ellipses are so large that they're left to raster" {
  var rng = random.new(1)
  (width, height) = each((100, 91), (500, 400), (17_000, 40))
  json = fly_json().replace("[0.2, 1.2, 0.02]", "[0.2, {each(450, 5000)}, 0.1]")
  batch = expect_exact_trials(
    filmed(json, width, height, 14.0),
    each(Part.body, Part.left_wing),
    edit rng,
  )
  reaches = batch.views.flat_map(view => List.filled_by(lanes, lane => {
    spar = view.outline(ellipse_count(view) - 2, lane)
    spar.xx.sqrt() + spar.yy.sqrt()
  }))

  expect reaches.any(reach => reach > 8000.0)
}

test "a score is exact at any magnification" (seed: u32, moving: Part) {
  var rng = random.new(seed)

  // The whole fly may be within a pixel, or each of its ellipses may be left to raster. The wings
  // are hinged in the middle of each image, and the body is moved aside to show them.
  json = fly_json()
    .replace("[-1.2, 1.2]", ["[0, 0]", "[-0.01, 0.01]", "[-3, 3]"][rng.below(3)])
    .replace("[0.05, 0.33, 0.28]", "[0, 0, 0]")
    .replace(`[0, 0, 0], "radii"`, `[0, 0, -0.45], "radii"`)
  rig = filmed(json, 1 + rng.below(600), 1 + rng.below(400), 10.0.pow(6.0 * rng.float() - 1.0))
  _ = expect_exact_trials(rig, moving, edit rng)
}
