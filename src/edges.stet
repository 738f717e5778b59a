// Matches points on a pose's outlines with the nearest edges of the silhouettes. A score only says
// how wrong a drawing is, but these say which way each outline should move, and how far.
import math { tau }
import vectors { Vec2, vec2 }
import ./mask { Mask }
import ./pose { Part, Pose }
import ./raster { Outline }
import ./rig { Rig }

type ImagePoint = Vec2<F64>

// Where one camera's silhouette ends, going outward from a point on one of its outlines.
pub data Edge { camera: Size, ellipse: Size, outward: ImagePoint, place: ImagePoint }

// Returns how many pixels the outline falls short of the edge, which is negative if it's beyond it.
pub fn Edge.gap(self, views: [List<Outline>]) -> F64 {
  outline = views[@camera][@ellipse]
  (x, y) = (@outward.x, @outward.y)
  squared = outline.xx * x * x + 2.0 * outline.xy * x * y + outline.yy * y * y
  (@place - vec2(outline.x, outline.y)).dot(@outward) - max(squared, 0.0).sqrt()
}

const points_per_outline = 64

// An edge is looked for within this share of the insect's reach, in steps of a quarter of a pixel.
const farthest = 0.1
const step = 0.25

// A point has no edge if another ellipse covers it, or if none is near.
pub fn find(rig: Rig, silhouettes: [Mask], pose: Pose) -> List<Edge> {
  var found = List<Edge>()
  for camera, outlines in rig.outlines(pose, Part.all) {
    pixels = farthest * rig.insect.reach() * rig.cameras[camera].pixels_per_mm
    for ellipse, outline in outlines {
      for k in 0..points_per_outline {
        (point, outward) = point_on(outline, tau * F64(k) / F64(points_per_outline)) else continue
        if outlines.any(other => covers(other, point + outward)) { continue }
        place = nearest_edge(silhouettes[camera], point, outward, pixels) else continue
        found.push(Edge { camera, ellipse, outward, place })
      }
    }
  }

  found
}

// Returns a point and its outward direction, by stretching and shearing a circle onto the outline.
fn point_on(outline: Outline, angle: F64) -> (ImagePoint, ImagePoint)? {
  width = outline.xx.sqrt()
  shear = outline.xy / width
  height = max(outline.yy - shear * shear, 0.0).sqrt()
  (c, s) = (angle.cos(), angle.sin())
  point = vec2(outline.x + width * c, outline.y + shear * c + height * s)
  (point, try vec2(height * c - shear * s, width * s).normalize())
}

fn covers(outline: Outline, point: ImagePoint) -> Bool {
  (x, y) = (point.x - outline.x, point.y - outline.y)
  outline.yy * x * x - 2.0 * outline.xy * x * y + outline.xx * y * y
    < outline.xx * outline.yy - outline.xy * outline.xy
}

// Walks outward from black, or inward from white, until the color changes.
fn nearest_edge(
  silhouette: Mask,
  from: ImagePoint,
  outward: ImagePoint,
  pixels: F64,
) -> ImagePoint? {
  starts_black = try is_black(silhouette, from)
  way = if starts_black { outward } else { -outward }
  var distance = step
  while distance <= pixels {
    here = try is_black(silhouette, from + way * distance)
    if here != starts_black { return from + way * (distance - step / 2.0) }
    distance += step
  }

  none
}

// This is none outside the image.
fn is_black(silhouette: Mask, place: ImagePoint) -> Bool? {
  x = try place.x.floor().to_int(0, silhouette.extent.width - 1)
  y = try place.y.floor().to_int(0, silhouette.extent.height - 1)
  silhouette.is_black(x, y)
}
