import gzip
import random
import ./samples { any_pose, fly_json, rig_of, speckled }

// Returns the inks of a small PNG file's rows. test/pictures.py checks the rest of the format.
fn inks_of(file: [u8]) -> List<List<Ink>> {
  width = file.load_be32(16)
  at = file.find_bytes("IDAT") else panic("it has pixels")
  rows = gzip.decompress(file[at + 4..at + 4 + file.load_be32(at - 4)], format: :zlib)
  rows.chunks(Int(width) + 1).map(row => row[1..].map(index => Ink.all[Int(index)]))
}

test "it marks exactly the pixels that the score counts" (seed: u32, is_known: [Bool; 3]) {
  var rng = random.new(seed)
  rig = rig_of(
    fly_json().replace(`"side", "width": 100, "height": 91`, `"side", "width": 64, "height": 70`)
  )
  silhouettes = speckled(rig.draw(any_pose(rig, edit rng)), 500, edit rng)
  fitted = Pose { ..any_pose(rig, edit rng), is_known }
  inks = inks_of(picture(rig, silhouettes, fitted))
  expect inks.size == 91 and inks[0].size == 268
  expect inks[0][100] == :margin and inks[70][102] == :margin

  for camera, drawn in rig.draw(fitted) {
    for y in 0..drawn.extent.height {
      for x in 0..drawn.extent.width {
        ink = inks[y][[0, 102, 168][camera] + x]
        is_black = silhouettes[camera].is_black(x, y)
        expect (ink is :unexplained) == (is_black and not drawn.is_black(x, y))
        expect (ink is :surplus) == (drawn.is_black(x, y) and not is_black)
      }
    }
  }
}

test "every pixel has the ink of the first part that's drawn there" (
  seed: u32,
  is_known: [Bool; 3],
) {
  var rng = random.new(seed)

  // The fly may cross an image's edges.
  rig = rig_of(fly_json().replace("[-1.2, 1.2]", "[-4, 4]"))
  silhouettes = speckled(rig.draw(any_pose(rig, edit rng)), 20, edit rng)
  fitted = Pose { ..any_pose(rig, edit rng), is_known }
  by_part = Part.all.map(part => rig.draw(fitted, [part]))
  for y, row in inks_of(picture(rig, silhouettes, fitted)) {
    expect row == List.filled_by(304, at => {
      (camera, x) = (at / 102, at % 102)
      if x >= 100 { return Ink.margin }
      ink_for(
        silhouettes[camera].is_black(x, y),
        Part.all.first_where(part => by_part[Int(part)][camera].is_black(x, y)),
      )
    })
  }
}
