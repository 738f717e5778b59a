import random
import ./samples { fly, fly_json, hovering, plain_score, rig_of, speckled }

const brief = Settings { attempts: 2, abandons_early: true }

fn expect_near(found: Pose, truth: Pose, degrees: F64) {
  for axis in Axis.all {
    expect found.has(axis.part)
    expect found.units(axis).is_near(truth.units(axis), if axis.is_angle { degrees } else { 0.02 })
  }
}

test "it recovers a pose through specks, and its score is exact" {
  set_time_limit(120s)
  rig = fly()
  var rng = random.new(1)
  silhouettes = speckled(rig.draw(hovering()), 50, edit rng)
  found = fit(rig, silhouettes, brief)
  expect_near(found.pose, hovering(), 2.0)
  expect found.score == plain_score(silhouettes, rig.draw(found.pose))
}

test "a tethered body stays where the rig pins it" {
  set_time_limit(120s)
  rig = rig_of(fly_json().replace("[-1.2, 1.2]", "[0, 0]").replace("[-180, 180]", "[30, 30]"))
  truth = samples.pose_of([0.0, 0.0, 0.0, 30.0, 45.0, 5.0, 25.0, 10.0, 50.0, -15.0, -5.0, 120.0])
  found = fit(rig, rig.draw(truth), brief)
  expect found.pose.values[..4] == [0, 0, 0, 30_000]
  expect_near(found.pose, truth, 2.0)
}
