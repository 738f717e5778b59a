// Shows what a pose leaves unexplained, with the cameras' views side by side.
import ./mask { Mask, tile_width }
import ./png { Rgb }
import ./pose { Part, Pose }
import ./rig { Rig }

// Only the pixels that the score counts are bright.
table Ink     | color: Rgb {
  blank       | [255, 255, 255]
  unexplained | [230, 20, 20]
  surplus     | [20, 80, 255]
  body        | [150, 150, 150]
  left_wing   | [190, 220, 195]
  right_wing  | [235, 220, 175]
  margin      | [60, 60, 60]
}

table ink_for(is_black: Bool, drawn: Part?) -> Ink {
  false | none              => :blank
  true  | none              => :unexplained
  false | _                 => :surplus
  true  | some(:body)       => :body
  true  | some(:left_wing)  => :left_wing
  true  | some(:right_wing) => :right_wing
}

// A pixel is marked just when the pose and the silhouette differ there.
claim every is_black: Bool, drawn: Part? {
  (ink_for(is_black, drawn) is :unexplained | :surplus) == (is_black != (drawn is not none))
}

const gap = 2

// Returns a PNG file.
pub fn picture(rig: Rig, silhouettes: [Mask], pose: Pose) -> List<u8> {
  by_part = Part.all.map(part => rig.draw(pose, [part]))
  width = silhouettes.sum(silhouette => silhouette.extent.width + gap) - gap
  height =
    silhouettes.map(silhouette => silhouette.extent.height).max() else panic("a rig has a camera")
  png.encode(u32(width), u32(height), Ink.all.map(ink => ink.color), (y, edit row) => {
    row.fill(u8(Int(Ink.margin)))
    var left = 0
    for camera, silhouette in silhouettes {
      if y < silhouette.extent.height {
        paint_row(silhouette, by_part, camera, y, edit row[left..left + silhouette.extent.width])
      }

      left += silhouette.extent.width + gap
    }
  })
}

fn paint_row(silhouette: Mask, by_part: [List<Mask>], camera: Size, y: Size, edit row: [u8]) {
  row.fill(u8(Int(Ink.blank)))
  for column in 0..silhouette.extent.columns() {
    // Most words have nothing to paint.
    if silhouette.word(y, column) == 0
        and by_part.all(masks => masks[camera].word(y, column) == 0) {
      continue
    }

    for x in column * tile_width..min((column + 1) * tile_width, row.size) {
      drawn = Part.all.first_where(part => by_part[Int(part)][camera].is_black(x, y))
      row[x] = u8(Int(ink_for(silhouette.is_black(x, y), drawn)))
    }
  }
}
