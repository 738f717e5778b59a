// Finds roughly where the insect is, to give the search a place to start.
import vectors { vec3 }
import extra/space { Mat3 }
import ./camera { Camera }
import ./insect { Point }
import ./mask { Mask, blank_tile, tile_height, tile_width }

// Returns the point whose images are nearest to the middles of the silhouettes. Along any direction
// that the cameras leave open, it stays at `fallback`.
pub fn locate(cameras: [Camera], silhouettes: [Mask], fallback: Point) -> Point {
  require cameras.size == silhouettes.size

  // Each coordinate of a middle puts the point on a plane. These are the least-squares equations
  // for the step from the fallback to those planes, with a slight pull toward no step at all.
  var matrix = Mat3.from_scale(vec3(1e-6, 1e-6, 1e-6)), pull = vec3(0.0, 0.0, 0.0)
  for i, camera in cameras {
    (x, y) = middle_of(silhouettes[i]) else continue
    rows = camera.to_image.linear.transpose()
    seen = camera.to_image.transform_point(fallback)
    for (normal, gap) in [
      (rows.x - rows.z * x, x * seen.z - seen.x),
      (rows.y - rows.z * y, y * seen.z - seen.y),
    ] {
      unit = normal / normal.length()
      matrix += Mat3 { x: unit * unit.x, y: unit * unit.y, z: unit * unit.z }
      pull += unit * (gap / normal.length())
    }
  }

  inverse = matrix.inverse() else panic("the slight pull leaves no direction open")
  fallback + inverse.apply(pull)
}

// Returns the median place of the pixels that are black along with their neighbors to the right and
// below. Specks have no such pixels, and a median isn't drawn far by a smaller blot.
pub fn middle_of(mask: Mask) -> (F64, F64)? {
  var by_x = List.filled(mask.extent.width, 0), by_y = List.filled(mask.extent.height, 0)
  for band in 0..mask.extent.bands() {
    tiles = mask.band(band)
    for column in 0..tiles.size by 2 {
      if tiles[column..].first_items(2).all(tile => tile == blank_tile) { continue }
      for y in band * tile_height..min((band + 1) * tile_height, mask.extent.height - 1) {
        pairs = two_words(mask, y, column) & two_words(mask, y + 1, column)
        var solid = pairs & (pairs >> 1)
        by_y[y] += solid.count_ones()
        while solid != 0 {
          by_x[column * tile_width + solid.trailing_zeros()] += 1
          solid &= solid - 1  // This clears the lowest bit that's set.
        }
      }
    }
  }

  // Four such pixels meet at the first one's bottom right corner.
  (F64(try median(by_x)) + 1.0, F64(try median(by_y)) + 1.0)
}

inline fn two_words(mask: Mask, y: Size, column: Size) -> u64 {
  second = if column + 1 < mask.extent.columns() { mask.word(y, column + 1) } else { 0 }
  u64(mask.word(y, column)) | (u64(second) << tile_width)
}

fn median(counts: [Int]) -> Int? {
  total = counts.sum()
  var so_far = 0
  for place, count in counts {
    so_far += count
    if 2 * so_far > total { return place }
  }

  none
}
