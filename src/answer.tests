import random
import ./plain { plain_score }
import ./pose { Axis, DecimalPlaces }
import ./samples { black_count, fly, rig_of, speckled }

const brief = Settings { attempts: 2, min_pixels: 27 }

test "what's counted is the rounded pose" (seed: u32, angle_places: DecimalPlaces) {
  set_time_limit(120s)
  rig = fly()
  var rng = random.new(seed)
  truth = samples.any_pose(rig, edit rng)
  silhouettes = speckled(rig.draw(truth), 500, edit rng)
  exact = answer_for(rig, silhouettes, truth, 9, brief)
  found = answer_for(rig, silhouettes, truth, 9, Settings { ..brief, angle_places })
  expect found.trials == exact.trials
  for axis in Axis.all.filter(axis => found.pose.has(axis.part)) {
    expect exact.pose.has(axis.part)
    places = if axis.is_angle { angle_places } else { 3 }
    expect pose.Thousandths.units(exact.pose.value(axis)).round(places, :half_up)?.units
      == found.pose.value(axis)
  }

  expect found.score == plain_score(silhouettes, rig.draw(found.pose))
  for (wing, pixels) in [
    (Part.left_wing, found.left_pixels),
    (Part.right_wing, found.right_pixels),
  ] {
    expect found.score + pixels == plain_score(silhouettes, rig.draw(found.pose.without(wing)))
  }
}

// Reports a pose as `fit` would if the search had found it, in silhouettes that it matches exactly.
fn as_reported(rig: Rig, truth: Pose, settings: Settings) -> Fit {
  answer_for(rig, rig.draw(truth), truth, 9, settings)
}

// A ball with wings like needles, 100 mm out. Half a degree moves each by more than its width.
const needles = `{"cameras": [`
  + `{"name": "top", "width": 900, "height": 16, "pixels_per_mm": 4, "position": [0, 0, 500], `
  + `"looks_at": [0, 0, 0], "up": [1, 0, 0], "telecentric": true}], `
  + `"body": [{"center": [0, 0, 0], "radii": [1, 1, 1]}], `
  + `"wing": {"hinge": [0, 1, 0], "stroke_plane": 0, `
  + `"shape": [{"center": [0, 100, 0], "radii": [0.3, 9, 0.02]}]}, `
  + `"limits": {"x": [0, 0], "y": [0, 0], "z": [0, 0], "yaw": [-3, 3], "pitch": [0, 0], `
  + `"roll": [0, 0], "stroke": [-3, 3], "elevation": [0, 0], "wing_pitch": [0, 0]}}`

const whole_degrees = Settings { attempts: 1, min_pixels: 10, angle_places: 0 }

test "a wing that rounding moves off its pixels is unknown" {
  rig = rig_of(needles)
  truth = samples.pose_of([0.0, 0.0, 0.0, 0.0, 0.0, 0.0, 0.4, 0.0, 0.0, 1.0, 0.0, 0.0])
  expect as_reported(rig, truth, Settings { ..whole_degrees, angle_places: 1 }).pose == truth
  found = as_reported(rig, truth, whole_degrees)
  expect found.pose.is_known == [true, false, true] and found.left_pixels == 0
  expect found.score == plain_score(rig.draw(truth), rig.draw(truth.without(:left_wing)))
}

test "a wing that rounding hides behind the body is unknown" {
  rig = rig_of(
    needles.replace(
      `"radii": [1, 1, 1]}`,
      `"radii": [1, 1, 1]}, {"center": [0, 101, 0], "radii": [0.5, 11, 1]}`,
    )
  )
  truth = samples.pose_of([0.0, 0.0, 0.0, 0.0, 0.0, 0.0, 0.4, 0.0, 0.0, 1.0, 0.0, 0.0])
  rounded = rig.limits.round_angles(truth, 0)
  expect rig.draw(rounded) == rig.draw(rounded.without(:left_wing))
  expect pixels_shown(rig, rig.draw(truth), truth, :left_wing) >= whole_degrees.min_pixels
  expect as_reported(rig, truth, whole_degrees).pose.is_known == [true, false, true]
}

fn turned_by(yaw: F64) -> Pose {
  samples.pose_of([0.0, 0.0, 0.0, yaw, 0.0, 0.0, 0.0, 0.0, 0.0, 0.0, 0.0, 0.0])
    .without(:left_wing)
    .without(:right_wing)
}

const tail_camera = `{"name": "tail", "width": 80, "height": 16, "pixels_per_mm": 4, `
  + `"position": [0, -100, 500], "looks_at": [0, -100, 0], "up": [1, 0, 0], "telecentric": true}`

// The first camera sees the whole of a long body, and the second just its far end.
const with_tail_camera = needles
  .replace(`true}]`, `true}, ` + tail_camera + `]`)
  .replace(`[1, 1, 1]}`, `[2, 20, 1]}, {"center": [0, -100, 0], "radii": [0.3, 9, 1]}`)

test "a rounded pose that a camera contradicts is a poor fit" {
  // A twin of the first camera keeps the body in view.
  var rig = rig_of(with_tail_camera)
  rig.cameras.push(rig.cameras[0])
  truth = turned_by(0.4)
  expect as_reported(rig, truth, Settings { ..whole_degrees, angle_places: 1 }).pose == truth
  found = as_reported(rig, truth, whole_degrees)
  expect found.flaw is some(:poor_in_camera(1)) and not found.pose.has(:body)
  expect found.score == rig.draw(truth).sum(silhouette => black_count(silhouette))
  kept = as_reported(rig, truth, Settings { ..whole_degrees, keeps_poor_fits: true })
  expect kept.flaw is none and kept.pose.has(:body) and kept.pose.value(:yaw) == 0

  // Nor does a poor fit get numbers because its rounded pose would match.
  matched = rig.draw(kept.pose)
  expect answer_for(rig, matched, truth, 9, whole_degrees).flaw == Flaw.poor_in_camera(1)
}

// This has a speck of a tail, 100 mm out. It's in the image while the yaw is from -0.57 to 1.72.
const long_tailed = needles
  .replace(`[1, 1, 1]}`, `[1, 1, 1]}, {"center": [0, -100, 0], "radii": [0.1, 0.1, 0.1]}`)
  .replace(`"telecentric"`, `"shift": [0, 4], "telecentric"`)

test "a frame is out of view if its pose is, either before or after rounding" {
  rig = rig_of(long_tailed)
  (yaw, exact, rounded) = each((0.4, true, true), (1.6, true, false), (2.4, false, false))
  for (angle_places, has_numbers) in [(3, exact), (0, rounded)] {
    settings = Settings { ..whole_degrees, angle_places: DecimalPlaces(angle_places) }
    found = as_reported(rig, turned_by(yaw), settings)
    expect found.pose.has(:body) == has_numbers
    expect found.flaw == if has_numbers { none } else { Flaw.out_of_view }
    expect found.score == plain_score(rig.draw(turned_by(yaw)), rig.draw(found.pose))
    expect as_reported(rig, turned_by(yaw), Settings { ..settings, keeps_poor_fits: true }).pose
      .has(:body)
  }
}

test "rounding doesn't bring a frame into view" {
  rig = rig_of(long_tailed.replace("[0, 4]", "[0, 0]"))
  expect rig.is_out_of_view(turned_by(1.4)) and not rig.is_out_of_view(turned_by(1.0))
  expect as_reported(rig, turned_by(1.4), whole_degrees).flaw is some(:out_of_view)
}

test "a frame that's out of view is named as a poor fit if its rounded pose is one" {
  rig = rig_of(with_tail_camera)
  truth = turned_by(0.4)
  expect as_reported(rig, truth, Settings { ..whole_degrees, angle_places: 1 }).flaw
    is some(:out_of_view)
  expect as_reported(rig, truth, whole_degrees).flaw is some(:poor_in_camera(1))
}
