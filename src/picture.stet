// Shows what a pose leaves unexplained, with the cameras' views side by side.
import ./canvas { Canvas }
import ./deflate { Stream }
import ./mask { Mask, tile_height, tile_width }
import ./png { Rgb }
import ./pose { Part, Pose }
import ./rig { Rig }

// Only the pixels that the score counts are bright.
table Ink     | color: Rgb {
  blank       | [255, 255, 255]
  unexplained | [230, 20, 20]
  surplus     | [20, 80, 255]
  body        | [150, 150, 150]
  left_wing   | [190, 220, 195]
  right_wing  | [235, 220, 175]
  margin      | [60, 60, 60]
}

table ink_for(is_black: Bool, drawn: Part?) -> Ink {
  false | none              => :blank
  true  | none              => :unexplained
  false | _                 => :surplus
  true  | some(:body)       => :body
  true  | some(:left_wing)  => :left_wing
  true  | some(:right_wing) => :right_wing
}

// A pixel is marked just when the pose and the silhouette differ there.
claim every is_black: Bool, drawn: Part? {
  (ink_for(is_black, drawn) is :unexplained | :surplus) == (is_black != (drawn is not none))
}

const gap = 2

// Returns a PNG file.
pub fn picture(rig: Rig, silhouettes: [Mask], pose: Pose) -> List<u8> {
  ellipses = Part.all.map(part => rig.ellipses(pose, [part]))
  by_camera = List.filled_by(
    silhouettes.size,
    i => ellipses.map(views => Canvas.of(views[i], silhouettes[i].extent)),
  )
  width = silhouettes.sum(silhouette => silhouette.extent.width + gap) - gap
  height =
    silhouettes.map(silhouette => silhouette.extent.height).max() else panic("a rig has a camera")
  png.encode(u32(width), u32(height), Ink.all.map(ink => ink.color), (y, edit row) => {
    for camera, silhouette in silhouettes {
      if camera > 0 { paint(:margin, gap, edit row) }
      if y < silhouette.extent.height {
        paint_row(silhouette, by_camera[camera], y, edit row)
      } else {
        paint(:margin, silhouette.extent.width, edit row)
      }
    }
  })
}

inline fn paint(ink: Ink, length: Size, edit row: Stream) { row.add(u8(Int(ink)), length) }

fn paint_row(silhouette: Mask, parts: [Canvas], y: Size, edit row: Stream) {
  (band, k) = (i32(y / tile_height), y % tile_height)
  area = parts[0].area.with(parts[1].area).with(parts[2].area)
  var painted = 0
  for column, tile in silhouette.band(Int(band)) {
    // Most words have nothing to paint.
    black = tile[k]
    if black == 0 and not area.has(band, column) { continue }

    // A run starts at the word's first pixel, and wherever the silhouette or a part starts or ends.
    var words = [u32(0); 3], starts = 1 | (black ^ (black <<% 1))
    for i, part in parts {
      if part.area.has(band, column) { words[i] = part.tile(band, i32(column))[k] }
      starts |= words[i] ^ (words[i] <<% 1)
    }

    left = column * tile_width
    paint(:blank, left - painted, edit row)
    painted = min(left + tile_width, silhouette.extent.width)
    while starts != 0 {
      x = starts.trailing_zeros()
      starts &= starts - 1  // This clears the lowest bit that's set.
      drawn = Part.all.first_where(part => (words[Int(part)] >> x) & 1 == 1)
      paint(
        ink_for((black >> x) & 1 == 1, drawn),
        min(starts.trailing_zeros(), painted - left) - x,
        edit row,
      )
    }
  }

  paint(:blank, silhouette.extent.width - painted, edit row)
}
