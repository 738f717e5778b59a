import random
import ./batch { Batch }
import ./plain { mismatches }
import ./pose { Part }
import ./samples { any_pose, fly_json, hovering, plain_score, rig_of, speckled }

test "a score is exact, and is withheld just when it isn't below the limit" (
  seed: u32,
  is_moving: [Bool; 3],
  period: u8,
) {
  var rng = random.new(seed)

  // The fly may be partly or wholly outside an image.
  rig = rig_of(fly_json().replace("[-1.2, 1.2]", "[-4, 4]"))
  silhouettes = speckled(rig.draw(any_pose(rig, edit rng)), Int(period) + 1, edit rng)
  trial = any_pose(rig, edit rng)
  exact = plain_score(silhouettes, rig.draw(trial))
  expect mismatches(silhouettes, rig.draw(trial)) == exact

  var scorer = Scorer(silhouettes)
  scorer.set_backdrop(rig.ellipses(trial, Part.all.filter(part => not is_moving[Int(part)])))
  var batch = Batch(rig, trial, Part.all.filter(part => is_moving[Int(part)]))
  batch.project(rig)
  for limit in [Int.max_value(), exact + 1] {
    expect scorer.score_below(batch.views, 0, limit) == exact
  }

  for limit in [exact, exact / 2, 0] { expect scorer.score_below(batch.views, 0, limit) is none }
}

test "the true pose scores 0" {
  rig = samples.fly()
  silhouettes = rig.draw(hovering())
  var scorer = Scorer(silhouettes)
  scorer.set_backdrop(rig.ellipses(hovering(), [:body]))
  var batch = Batch(rig, hovering(), [:left_wing, :right_wing])
  batch.project(rig)
  expect scorer.score_below(batch.views, 0, 1) == 0
}

test "a trial that's too large for the canvas is counted in strips" (seed: u32, moving: Part) {
  var rng = random.new(seed)
  rig = rig_of(
    fly_json()
      .replace(`100, "height": 91, "pixels_per_mm": 14`, `700, "height": 650, "pixels_per_mm": 230`)
  )
  silhouettes = rig.draw(any_pose(rig, edit rng))
  trial = any_pose(rig, edit rng)
  exact = mismatches(silhouettes, rig.draw(trial))
  var scorer = Scorer(silhouettes)
  scorer.set_backdrop(
    rig.ellipses(trial, Part.all.filter(part => moving is not :body and part != moving))
  )
  var batch = Batch(rig, trial, Part.all.filter(part => moving is :body or part == moving))
  batch.project(rig)

  // A trial that's abandoned partway mustn't leave anything on the canvas.
  expect scorer.score_below(batch.views, 7, rng.below(exact + 1)) is none
  expect scorer.score_below(batch.views, 7, exact + 1) == exact
}

// The wings pass beside a narrow image, in rows that nothing on the canvas reaches.
test "a score is exact when some ellipses are beside the image" (seed: u32, width: u8) {
  var rng = random.new(seed)
  rig = rig_of(
    fly_json().replace(
      `100, "height": 91, "pixels_per_mm": 14`,
      "{width / 4 + 1}" + `, "height": 561, "pixels_per_mm": 80`,
    )
  )
  silhouettes = rig.draw(hovering())
  trial = any_pose(rig, edit rng)
  var scorer = Scorer(silhouettes), batch = Batch(rig, trial, Part.all)
  batch.project(rig)
  expect scorer.score_below(batch.views, 0, Int.max_value())
    == mismatches(silhouettes, rig.draw(trial))
}
