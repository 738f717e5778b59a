import random
import ./plain { plain_score }
import ./pose { Axis, Pose }
import ./samples {
  beetle_json, black_count, fly, fly_json, hovering, left_wing_folded, rig_of, speckled,
  with_images,
}
import ./insect

const brief = Settings { attempts: 2, min_pixels: 27 }

fn expect_near(found: Pose, truth: Pose, degrees: F64) {
  for axis in Axis.all {
    expect found.has(axis.part)
    expect found.units(axis).is_near(truth.units(axis), if axis.is_angle { degrees } else { 0.02 })
  }
}

test "it recovers a pose through specks, and its score is exact" {
  set_time_limit(120s)
  rig = fly()
  var rng = random.new(1)
  silhouettes = speckled(rig.draw(hovering()), 50, edit rng)
  found = fit(rig, silhouettes, brief)
  expect_near(found.pose, hovering(), 2.0)
  expect found.score == plain_score(silhouettes, rig.draw(found.pose))
}

test "it finds a body whose origin is far from the middle of its silhouettes" {
  set_time_limit(120s)
  rig = fly()
  truth = samples.pose_of([
    -0.132, -0.251, -1.149, 174.163, 13.966, 26.655, -86.384, -37.757, 28.073, -68.621, -33.744,
    55.9,
  ])
  found = fit(rig, rig.draw(truth), Settings { ..brief, attempts: 8 })
  expect (insect.body_frame(found.pose).at - insect.body_frame(truth).at).length() < 0.02
  expect Part.all.all(part => found.pose.has(part))
}

test "a tethered body stays where the rig pins it" {
  set_time_limit(120s)
  rig = rig_of(fly_json().replace("[-1.2, 1.2]", "[0, 0]").replace("[-180, 180]", "[30, 30]"))
  truth = samples.pose_of([0.0, 0.0, 0.0, 30.0, 45.0, 5.0, 25.0, 10.0, 50.0, -15.0, -5.0, 120.0])
  found = fit(rig, rig.draw(truth), brief)
  expect found.pose.values[..4] == [0, 0, 0, 30_000]
  expect_near(found.pose, truth, 2.0)
}

test "a wing that's hidden in every view is unknown, and the other is still found" {
  set_time_limit(120s)
  rig = rig_of(beetle_json())
  truth = left_wing_folded()

  // The real body may be larger than its model, which leaves a rim for a wing to explain.
  real = rig_of(beetle_json().replace("1.7, 1.1, 1.2", each("1.7, 1.1, 1.2", "1.73, 1.13, 1.22")))
  expect real.draw(truth) == real.draw(truth.without(:left_wing))
  var rng = random.new(1)
  silhouettes = speckled(real.draw(truth), each(30, 1_000_000), edit rng)
  found = fit(rig, silhouettes, brief)
  expect found.pose.is_known == [true, false, true]
  expect found.score == plain_score(silhouettes, rig.draw(found.pose))
  for axis in Part.right_wing.axes() {
    expect found.pose.units(axis).is_near(truth.units(axis), 4.0)
  }
}

test "a hidden wing isn't laid along the rim of a body that's 4% larger than its model" {
  set_time_limit(120s)
  rig = rig_of(beetle_json())
  real = rig_of(beetle_json().replace("1.7, 1.1, 1.2", "1.768, 1.144, 1.248"))
  truth = samples.pose_of([
    0.092, 0.296, 0.27, -15.067, 2.238, -24.336, -88.0, -38.0, 90.0, 53.719, 23.768, 140.63,
  ])
  expect real.draw(truth) == real.draw(truth.without(:left_wing))
  expect fit(rig, real.draw(truth), brief).pose.is_known == [true, false, true]
}

test "nothing is known of a frame with no insect" {
  set_time_limit(120s)
  rig = fly()
  var rng = random.new(1)
  silhouettes = speckled(rig.draw(hovering().without(:body)), each(30, 1_000_000), edit rng)
  found = fit(rig, silhouettes, brief)
  expect not Part.all.any(part => found.pose.has(part))
  expect found.score == silhouettes.sum(silhouette => black_count(silhouette))
}

type Ruin = all_white | all_black | swapped
type CameraIndex = Int where 0 <= it < 3

test "nothing is known of a frame, whichever of its masks are ruined and however" (
  seed: u32,
  first: (CameraIndex, Ruin),
  others: [(CameraIndex, Ruin)?; 2],
) {
  set_time_limit(120s)
  rig = fly()
  var rng = random.new(seed)
  filmed = speckled(rig.draw(samples.any_pose(rig, edit rng)), 500, edit rng)
  var silhouettes = copy filmed
  for (i, ruin) in [first] + others.filter_map(other => other) {
    silhouettes[i] = Mask.of_pixels(filmed[i].extent, (x, y) => match ruin {
      :all_white => false
      :all_black => true
      :swapped => not filmed[i].is_black(x, y)
    })
  }

  found = fit(rig, silhouettes, Settings { ..brief, attempts: 1 })
  expect not Part.all.any(part => found.pose.has(part))
  expect found.left_pixels == 0 and found.right_pixels == 0
  expect found.score == silhouettes.sum(silhouette => black_count(silhouette))
}

// A search with both wings rolls this body by 80 degrees, and gives the right wing to the left.
test "a hidden wing isn't given the other wing's pixels" {
  set_time_limit(120s)
  rig = rig_of(with_images(beetle_json(), 320, 320, 40.0))
  truth = samples.pose_of([
    0.294, -1.095, -0.94, -43.488, 5.76, -39.819, -88.0, -38.0, 90.0, -65.82, -5.466, 60.331,
  ])
  found = fit(rig, rig.draw(truth), Settings { ..brief, attempts: 8, min_pixels: 220 })
  expect found.pose.is_known == [true, false, true]
  for axis in Part.right_wing.axes() {
    expect found.pose.units(axis).is_near(truth.units(axis), 0.5)
  }
}

// Rolled by 72 degrees, this body puts its left wing where the right one is, and scores as well.
test "a hidden wing isn't given the other wing's pixels on a near tie" {
  set_time_limit(120s)
  rig = rig_of(beetle_json())
  real = rig_of(beetle_json().replace("1.7, 1.1, 1.2", "1.768, 1.144, 1.248"))
  truth = samples.pose_of([
    -0.202, 0.711, -0.493, -92.288, 79.838, 39.162, -88.0, -38.0, 90.0, 49.168, 7.437, 57.256,
  ])
  expect real.draw(truth) == real.draw(truth.without(:left_wing))
  found = fit(rig, real.draw(truth), brief)
  expect found.pose.has(:body) and not found.pose.has(:left_wing)
}

test "rounding leaves the search alone" {
  set_time_limit(120s)
  rig = fly()
  silhouettes = rig.draw(hovering())
  settings = Settings { ..brief, attempts: 1 }
  rounding = Settings { ..settings, angle_places: each(0..3) }
  exact = fit(rig, silhouettes, settings)
  expect fit(rig, silhouettes, rounding)
    == answer_for(rig, silhouettes, exact.pose, exact.trials, rounding)
}
