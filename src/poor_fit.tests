import random
import ./mask { Extent }
import ./samples { fly, hovering }

// These sides fall on, before and after the edges of tiles.
type SmallSide = Int where 1 <= it <= 70
type Eighths = Int where 0 <= it <= 8

test "a contradiction is what counting one pixel at a time says it is" (
  seed: u32,
  width: SmallSide,
  height: SmallSide,
  black: Eighths,
  wrong: [Eighths; 2],
) {
  var rng = random.new(seed)
  drawn = Mask.of_pixels(Extent { width, height }, (_, _) => rng.below(8) < black)
  var pixels = [0, 0], flipped = [0, 0]
  silhouette = Mask.of_pixels(drawn.extent, (x, y) => {
    color = Int(drawn.is_black(x, y))
    is_flipped = rng.below(8) < wrong[color]
    pixels[color] += 1
    flipped[color] += Int(is_flipped)
    drawn.is_black(x, y) != is_flipped
  })

  for least in [1, flipped[0], flipped[0] + 1, flipped[1], flipped[1] + 1].filter(n => n >= 1) {
    expect is_contradicted(silhouette, drawn, least)
      == [0, 1].any(color => flipped[color] > pixels[color] / 2 and flipped[color] >= least)
  }
}

test "the first camera that contradicts a pose is named, unless the pose is all unknown" {
  rig = fly()
  is_black = [each(false, true), each(false, true), each(false, true)]
  var silhouettes = rig.draw(hovering())
  for i, edit silhouette in silhouettes {
    if is_black[i] {
      silhouette = Mask.of_pixels(silhouette.extent, (_, _) => true)
    }
  }

  expect contradicting_camera(rig, silhouettes, hovering(), 27) == is_black.find(true)
  expect contradicting_camera(rig, silhouettes, hovering().without(:body), 27) is none
}

test "a camera that the insect is out of view of doesn't contradict it" {
  blank = Mask.blank(Extent { width: 20, height: 8 })
  expect not is_contradicted(blank, blank, 1)
}
