import random
import ./samples { any_pose, fly, fly_json, hovering, rig_of, speckled, with_images }
import ./rig_file

// Returns the downward shifts that are guessed for the front and side cameras.
fn guessed(real: Str, seed: Int) -> (F64, F64) {
  var rng = random.new(seed)
  rig = rig_of(with_images(real, 100, 140, 14.0).replace("[-1.2, 1.2]", "[-0.3, 0.3]"))
  frames = List.filled_by(9, _ => rig.draw(any_pose(rig, edit rng)))
  model = with_images(fly_json(), 100, 140, 14.0)
  leeway = Leeway { file: rig_file.parse(model), max_shift: 20 }
  new = leeway.adjusted(recenter(leeway, frames.map(silhouettes => silhouettes[..])))
  (new.cameras[0].shift[1], new.cameras[1].shift[1])
}

// The wings pull a silhouette's middle about, so even a true rig gets a guess that isn't quite 0.
test "two cameras that both see height share the difference between them" {
  seed = each(1, 2, 3)
  (front, side) = guessed(fly_json(), seed)
  knocked = guessed(fly_json().replace(`"front"`, `"front", "shift": [0, -12]`), seed)
  expect knocked.0.is_near(front - 6.0, 0.2) and knocked.1.is_near(side + 6.0, 0.2)
  expect max(front.abs(), side.abs()) < fly().insect.reach() * 14.0 / 10.0
}

test "a frame doesn't look sound if one of its masks is blank, black or swapped" {
  var rng = random.new(1)
  var silhouettes = speckled(fly().draw(hovering()), 100, edit rng)
  expect looks_sound(fly(), silhouettes)
  top = silhouettes[2]
  silhouettes[2] = each(
    Mask.blank(top.extent),
    Mask.of_pixels(top.extent, (_, _) => true),
    Mask.of_pixels(top.extent, (x, y) => not top.is_black(x, y)),
  )
  expect not looks_sound(fly(), silhouettes)
}
