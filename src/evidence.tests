import random
import ./plain { plain_score }
import ./samples { any_pose, beetle_json, fly, fly_json, hovering, left_wing_folded, rig_of }

test "a hidden wing is unknown even when it's where it really is" {
  rig = rig_of(beetle_json())
  truth = left_wing_folded()
  expect shown_parts(rig, rig.draw(truth), truth, 1) == truth.without(:left_wing)
}

test "a wing that isn't in the silhouettes is unknown wherever it's put, if the rest is larger" (
  seed: u32,
  guesses_left: Bool,
) {
  var rng = random.new(seed)
  rig = rig_of(each(fly_json(), beetle_json()))
  wing = if guesses_left { Part.left_wing } else { Part.right_wing }

  // Each ellipsoid of the real insect is its own size, and up to 19% larger than the model's.
  var real = copy rig
  for edit piece in real.insect.body { piece.linear *= 1.0 + 0.19 * rng.float() }
  for edit piece in real.insect.wing { piece.linear *= 1.0 + 0.19 * rng.float() }
  guess = any_pose(rig, edit rng)
  expect not shown_parts(rig, real.draw(guess.without(wing)), guess, 1).has(wing)
}

test "a wing is known from exactly the least number of pixels" {
  rig = fly()
  silhouettes = rig.draw(hovering())
  wing = each(Part.left_wing, Part.right_wing)
  alone = Pose { ..hovering(), is_known: [true, wing is :left_wing, wing is :right_wing] }
  pixels = plain_score(rig.draw(alone), rig.draw(alone, [:body]))
  expect pixels_explained(rig, silhouettes, alone, wing) == pixels

  // Only those beyond the body's rim count toward it.
  rimmed = Rig { ..rig, insect: rig.insect.swollen(1.2) }.draw(alone, [:body])
  var either = rig.draw(alone, [wing])
  for i, body in rimmed {
    either[i] =
      Mask.of_pixels(body.extent, (x, y) => body.is_black(x, y) or either[i].is_black(x, y))
  }

  least = plain_score(either, rimmed)
  expect shown_parts(rig, silhouettes, alone, least).has(wing)
  expect not shown_parts(rig, silhouettes, alone, least + 1).has(wing)
}

test "of two wings in the same place, one is kept" {
  rig = rig_of(fly_json().replace("[0.05, 0.33, 0.28]", "[0.05, 0, 0.28]"))
  clapped = samples.pose_of([0.0, 0.0, 0.0, 30.0, 45.0, 0.0, -90.0, 9.0, 90.0, -90.0, 9.0, 90.0])
  expect shown_parts(rig, rig.draw(clapped), clapped, 27).is_known == [true, false, true]
}

test "of two poses with different wings, one has to lead by the least number of pixels" {
  rig = fly()
  (left, right) = (hovering().without(:right_wing), hovering().without(:left_wing))
  silhouettes = rig.draw(left)
  lead = plain_score(silhouettes, rig.draw(right))
  (first, second) = each((left, right), (right, left))
  expect better_of(rig, silhouettes, first, second, lead) == left
  expect better_of(rig, silhouettes, first, second, lead + 1) == left.without(:left_wing)
}

expect usual_min_pixels(fly()) == 27

test "a score is that of the whole drawing" {
  rig = fly()
  silhouettes = rig.draw(hovering())
  other = samples.pose_of([0.0; 12])
  expect score_of(rig, silhouettes, other) == plain_score(silhouettes, rig.draw(other))
}
