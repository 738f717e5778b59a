// Trials are projected side by side, with one in each lane of a vector. A type with a plural name,
// such as Areas, has a record for every lane, and stores them field by field.
import ./raster { Area, TileCount }

pub const lanes = 8

pub type Lane = Int where 0 <= it < lanes

pub type Areas { pub sides: [[TileCount; lanes]; 4] = [[0; lanes]; 4] }

pub inline fn Areas.at(self, lane: Lane) -> Area {
  Area {
    top: @sides[0][lane],
    bottom: @sides[1][lane],
    left: @sides[2][lane],
    right: @sides[3][lane],
  }
}

pub inline fn Areas.set(edit self, lane: Lane, area: Area) {
  @sides[0][lane] = area.top
  @sides[1][lane] = area.bottom
  @sides[2][lane] = area.left
  @sides[3][lane] = area.right
}
