// Slow, plain versions of the tuned code, which has to give exactly their answers.
import ./mask { Extent, Mask }
import ./raster { Outline }

pub fn draw(outline: Outline, extent: Extent) -> Mask {
  Mask.of_pixels(extent, (x, y) => is_black(outline, x, y))
}

// A pixel is black if the outline reaches its block of 64 by 8, and it's within its row's chord.
pub fn is_black(outline: Outline, column: Int, row: Int) -> Bool {
  (x, y) = (outline.x - 0.5, outline.y - 0.5)
  (left, top) = (column / 64 * 64, row / 8 * 8)
  if not reaches(x, outline.xx.sqrt(), left, left + 63) { return false }
  if not reaches(y, outline.yy.sqrt(), top, top + 7) { return false }

  slant = outline.xy / outline.yy
  widest = outline.xx - slant * outline.xy
  down = (F32(top) - F32(y)) + F32(row - top)
  squared = F32(widest) - F32(widest / outline.yy) * down * down
  middle = (F32(x) - F32(left)) + F32(slant) * down
  squared > 0.0 and middle - squared.sqrt() <= F32(column - left) < middle + squared.sqrt()
}

fn reaches(center: F64, reach: F64, first: Int, last: Int) -> Bool {
  center - reach <= F64(last) and center + reach >= F64(first)
}

// The score in the spec's words: it looks at every pixel of every camera, one at a time.
pub fn plain_score(silhouettes: [Mask], drawn: [Mask]) -> Int {
  var count = 0
  for i, silhouette in silhouettes {
    for y in 0..silhouette.extent.height {
      for x in 0..silhouette.extent.width {
        if silhouette.is_black(x, y) != drawn[i].is_black(x, y) { count += 1 }
      }
    }
  }

  count
}
