// A rectangle of an image's tiles, stored close together, for drawing what covers only part of it.
import hint
import ./mask { Extent, Tile, tile_height, tile_width, union }
import ./raster { Area, Ellipse }

// `tiles` has the area's bands one after another, and may have more to spare.
pub data Canvas { area: Area, tiles: List<Tile> }

pub inline fn Canvas.index_of(self, band: Int, column: Int) -> Int {
  (band - @area.top) * @area.columns() + column - @area.left
}

pub inline fn Canvas.tile(self, band: Int, column: Int) -> Tile { @tiles[@index_of(band, column)] }

// Draws the part of an ellipse that's on the canvas.
pub simd fn Canvas.draw(edit self, ellipse: Ellipse) {
  hint.no_inline()
  shared = ellipse.area.within(@area)
  for band in Int(shared.top)..Int(shared.bottom) {
    for column in Int(shared.left)..Int(shared.right) {
      @tiles[@index_of(band, column)] = union(@tile(band, column), ellipse.tile(band, column))
    }
  }
}

// Replaces the tiles that another canvas also has.
pub inline fn Canvas.copy_from(edit self, other: Canvas) {
  shared = other.area.within(@area)
  if shared.is_empty() { return }
  columns = shared.columns()
  for band in Int(shared.top)..Int(shared.bottom) {
    from = other.tiles[other.index_of(band, shared.left)..][..columns]
    at = @index_of(band, shared.left)
    edit to = @tiles[at..][..columns]
    for column in 0..columns { to[column] = from[column] }
  }
}

// Clears the bits that are beyond an image's right and bottom edges.
pub inline fn Canvas.crop(edit self, extent: Extent) {
  if @area.right * tile_width > extent.width {
    for band in Int(@area.top)..Int(@area.bottom) { @crop_tile(extent, band, @area.right - 1) }
  }

  if @area.bottom * tile_height > extent.height {
    for column in Int(@area.left)..Int(@area.right) { @crop_tile(extent, @area.bottom - 1, column) }
  }
}

inline fn Canvas.crop_tile(edit self, extent: Extent, band: Int, column: Int) {
  pixels = extent.pixels_of_tile(band, column)
  var tile = @tile(band, column)
  for k in 0..tile_height { tile[k] &= pixels[k] }
  @tiles[@index_of(band, column)] = tile
}
