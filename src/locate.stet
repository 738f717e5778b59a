// Finds roughly where the insect is, to give the search a place to start.
import vectors { vec3 }
import extra/space { Mat3 }
import ./camera { Camera }
import ./insect { Point, body_frame }
import ./mask { Mask, Side, blank_tile, tile_height, tile_width }
import ./pose { Axis, Pose, steps_per_unit }
import ./rig { Rig }

// A place in a camera's image, which stands for all of the points in the lab that are seen there.
pub data Ray { camera: read Camera, x: F64, y: F64 }

// The middle of what a camera takes for the insect, and its area in square millimeters.
pub data Spot { middle: Ray, area: F64 }

fn middles_of(spots: [Spot]) -> List<Ray> { spots.map(spot => spot.middle) }

// Returns a spot for each camera that sees anything solid.
pub fn find_spots(rig: Rig, silhouettes: [Mask]) -> List<Spot> {
  require rig.cameras.size == silhouettes.size

  var spots = List<Spot>()
  for i, camera in rig.cameras {
    if spot_in(camera, silhouettes[i], rig.insect.reach()) is some(spot) { spots.push(spot) }
  }

  spots
}

// A camera that the insect has left may still see dust. So this returns the spots that are within
// its reach of where two of them put it, and picks the two that give the most area. If no two
// agree, it returns them all.
pub fn agreeing(rig: Rig, spots: [Spot]) -> List<Spot> {
  (reach, fallback) = (rig.insect.reach(), body_frame(rig.limits.middle()).at)
  var best: List<Spot> = spots, most = 0.0
  for i, first in spots {
    for second in spots[i + 1..] {
      place = locate([first.middle, second.middle], fallback)
      near =
        spots.filter(spot => spot.middle.steps_from(place).all(step => step.length.abs() <= reach))
      area = near.sum(spot => spot.area)
      if near.size >= 2 and area > most { (best, most) = (near, area) }
    }
  }

  best
}

// Returns a pose with just a body, as near to the spots as the limits allow. Its angles are in the
// middle of their ranges.
pub fn starting_pose(rig: Rig, spots: [Spot]) -> Pose {
  claim rig.limits.allow(result)

  var start = rig.limits.middle().including(:body)
  place = locate(middles_of(spots), body_frame(start).at) * F64(steps_per_unit)
  for (axis, value) in [(Axis.x, place.x), (Axis.y, place.y), (Axis.z, place.z)] {
    range = rig.limits.range(axis)
    start.values[Int(axis)] = value.to_int_clamped(range.low, range.high)
  }

  start
}

// Returns the point that's nearest to the rays. Along any direction that they leave
// open, it stays at `fallback`.
pub fn locate(rays: [Ray], fallback: Point) -> Point {
  // These are the least-squares equations for the step from the fallback, with a slight pull toward
  // no step at all.
  var matrix = Mat3.from_scale(vec3(1e-6, 1e-6, 1e-6)), pull = vec3(0.0, 0.0, 0.0)
  for ray in rays {
    for step in ray.steps_from(fallback) {
      unit = step.direction
      matrix += Mat3 { x: unit * unit.x, y: unit * unit.y, z: unit * unit.z }
      pull += unit * step.length
    }
  }

  inverse = matrix.inverse() else panic("the slight pull leaves no direction open")
  fallback + inverse.apply(pull)
}

data Step { direction: Point, length: F64 }

// Each of a ray's coordinates puts the insect on a plane. This returns the shortest way to each.
fn Ray.steps_from(self, place: Point) -> List<Step> {
  rows = @camera.to_image.linear.transpose()
  seen = @camera.to_image.transform_point(place)
  [(rows.x - rows.z * @x, @x * seen.z - seen.x), (rows.y - rows.z * @y, @y * seen.z - seen.y)].map(
    ((normal, gap)) => Step { direction: normal / normal.length(), length: gap / normal.length() }
  )
}

// The pixels in some bands of a mask, from `left` up to `right`. It may pass the mask's edges.
data Window { top: Int, bottom: Int, left: Int, right: Int }

// Finds the median place of the solid pixels around where they're densest. Dust may have more of
// them than the insect does, but it's spread out. A mask that's mostly black has no such place.
fn spot_in(camera: Camera, mask: Mask, reach: F64) -> Spot? {
  extent = mask.extent
  window = if is_mostly_black(mask) {
    Window { top: 0, bottom: extent.bands(), left: 0, right: extent.width }
  } else {
    side = (reach * camera.pixels_per_mm).ceil().to_int_clamped(1, 65_535)
    (try densest_window(mask, Side(side))).tripled()
  }

  var by_x = List.filled(extent.width, 0), by_y = List.filled(extent.height, 0)
  for band in max(window.top, 0)..min(window.bottom, extent.bands()) {
    each_solid_pixel(mask, band, (x, y) => {
      if window.left <= x < window.right {
        by_x[x] += 1
        by_y[y] += 1
      }
    })
  }

  // A solid pixel meets its three neighbors at its bottom right corner.
  (x, y) = (F64(try median(by_x)) + 1.0, F64(try median(by_y)) + 1.0)
  Spot { middle: Ray { camera, x, y }, area: F64(by_x.sum()) / camera.pixels_per_mm.powi(2) }
}

pub fn is_mostly_black(mask: Mask) -> Bool {
  2 * mask.black_count() > mask.extent.width * mask.extent.height
}

fn Window.tripled(self) -> Window {
  (height, width) = (@bottom - @top, @right - @left)
  Window {
    top: @top - height,
    bottom: @bottom + height,
    left: @left - width,
    right: @right + width,
  }
}

// Returns the window with the most solid pixels, of those that are `side` wide and have just enough
// bands to be as high. It's none if no pixel is solid.
fn densest_window(mask: Mask, side: Side) -> Window? {
  bands = side.ceil_div(tile_height)
  var by_x = List.filled(mask.extent.width, 0), densest: Window? = none, most = 0
  for band in 0..mask.extent.bands() {
    if band >= bands {
      each_solid_pixel(mask, band - bands, (x, _) => { by_x[x] -= 1 })
    }

    if mask.band(band).all(tile => tile == blank_tile) { continue }
    each_solid_pixel(mask, band, (x, _) => { by_x[x] += 1 })
    var count = 0
    for x, entering in by_x {
      count += entering - if x >= side { by_x[x - side] } else { 0 }
      if count > most {
        most = count
        densest = Window {
          top: band + 1 - bands,
          bottom: band + 1,
          left: x + 1 - side,
          right: x + 1,
        }
      }
    }
  }

  densest
}

// A pixel is solid if it's black along with its neighbors to the right and below. Noise has few.
fn each_solid_pixel(mask: Mask, band: Size, visit: fn(Size, Size)) {
  tiles = mask.band(band)
  for column in 0..tiles.size by 2 {
    if tiles[column..].first_items(2).all(tile => tile == blank_tile) { continue }
    for y in band * tile_height..min((band + 1) * tile_height, mask.extent.height - 1) {
      pairs = two_words(mask, y, column) & two_words(mask, y + 1, column)
      var solid = pairs & (pairs >> 1)
      while solid != 0 {
        visit(column * tile_width + solid.trailing_zeros(), y)
        solid &= solid - 1  // This clears the lowest bit that's set.
      }
    }
  }
}

inline fn two_words(mask: Mask, y: Size, column: Size) -> u64 {
  second = if column + 1 < mask.extent.columns() { mask.word(y, column + 1) } else { 0 }
  u64(mask.word(y, column)) | (u64(second) << tile_width)
}

fn median(counts: [Int]) -> Int? {
  total = counts.sum()
  var so_far = 0
  for place, count in counts {
    so_far += count
    if 2 * so_far > total { return place }
  }

  none
}
