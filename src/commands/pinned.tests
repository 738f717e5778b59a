// A rig that's so small that its masks can be written out, and its pixels counted by hand.
import server/scenarios { CommandResult, write_file }
import ../main { with_tool }
import ../mask { Extent }
import ../pose_table
import ../samples { with_limits }

pub const side_camera = `{"name": "side", "width": 20, "height": 8, "pixels_per_mm": 2, `
  + `"position": [0, -50, 0], "looks_at": [0, 0, 0], "up": [0, 0, 1], "telecentric": true}`

// A ball with two wings, pinned in one pose.
pub const pinned_rig = `{"cameras": [`
  + `{"name": "top", "width": 20, "height": 8, "pixels_per_mm": 2, "position": [0, 0, 50], `
  + `"looks_at": [0, 0, 0], "up": [1, 0, 0], "telecentric": true}, `
  + side_camera
  + `], `
  + `"body": [{"center": [0, 0, 0], "radii": [1, 1, 1]}], `
  + `"wing": {"hinge": [0, 1, 0], "stroke_plane": 0, `
  + `"shape": [{"center": [0, 2, 0], "radii": [1, 1.9, 0.02]}]}, `
  + `"limits": {"x": [0, 0], "y": [0, 0], "z": [0, 0], "yaw": [0, 0], "pitch": [0, 0], `
  + `"roll": [0, 0], "stroke": [0, 0], "elevation": [0, 0], "wing_pitch": [0, 0]}}`

const narrow = Extent { width: 20, height: 8 }

// The same in larger images, which leave room for it to be shifted or scaled.
pub const wide_rig = pinned_rig.replace(`"width": 20, "height": 8`, `"width": 26, "height": 10`)
pub const wide = Extent { width: 26, height: 10 }

// Returns a PBM file that's white except for these rows, which are centered and then moved.
pub fn view(rows: [Str], extent: Extent = narrow, right: Int = 0, down: Int = 0) -> Text {
  (width, height) = (extent.width, extent.height)
  above = (height - rows.size) / 2 + down
  below = height - rows.size - above
  middle = rows
    .map(row => row.pad_start(width / 2 + right + row.size / 2, '0').pad_end(width, '0'))
    .join("\n")
  "P1 {width} {height} {"0".repeat(width * above)}{middle}{"0".repeat(width * below)}"
}

pub const full = "1".repeat(20)
pub const ball = ["0110", "1111", "1111", "0110"]
pub const winged_ball = ["01111110011001111110", full, full, "01111110011001111110"]

pub const white = view([])
pub const black = view([full, full, full, full, full, full, full, full])
pub const from_top = view(winged_ball)
pub const from_side = view(ball)

// The pinned ball has a tail, whose center is half a pixel below the top camera's image.
pub const tailed_rig = with_limits(
  pinned_rig.replace(`[1, 1, 1]}`, `[1, 1, 1]}, {"center": [-1.5, 0, 0], "radii": [1, 0.8, 0.8]}`),
  [("x", -0.75, -0.75)],
)

pub const tailed_top =
  view(["", "", "", "", "01111110111101111110", full, "01111110111101111110", "0110"])

pub const tailed_side = view([
  "00000101110000000000", "00001111110000000000", "00001111110000000000", "00000101110000000000",
])

pub const tailed_row = "0,-0.750," + "0.000,".repeat(11) + "20,20"

// Runs a scene with a rig and some frames, each of which is its top and side views. They're
// numbered from `first`.
pub fn with_frames(rig: Str, frames: [(Str, Str)], scene: fn(), first: Int = 1) {
  with_tool(() => {
    write_file("rig.json", rig)
    for i, views in frames { write_views("{first + i}", views.0, views.1) }
    scene()
  })
}

pub fn write_views(frame: Str, top: Str, side: Str) {
  write_file("masks/top/{frame}.pbm", top)
  write_file("masks/side/{frame}.pbm", side)
}

// The table of passes in schedule.stet settles how many poses a fit tries, even if they're all the
// same one. There are 8 attempts of 4,251, and one round of polishing, of 4,320, that gains
// nothing.
pub const usual_trials = 38_328

// If just one wing shows, the other then gets 8 attempts of 3,365, and two rounds of polishing, of
// 4,320 and 3,840.
pub const lone_wing_trials = usual_trials + 35_080

// These are a report's cells from `score` to `right_pixels`.
pub fn known(score: Int) -> Text { "{score}," + "0.000,".repeat(12) + "28,28" }

pub fn unknown(score: Int) -> Text { "{score}," + "unknown,".repeat(12) + "0,0" }

// Returns what `fit` prints for frames that are numbered from 1. A poor fit is a frame and a
// camera.
pub fn pinned_report(rows: [Text], poor_fits: [(Int, Str)]) -> CommandResult {
  var stdout = pose_table.report_header(), stderr = ""
  for i, row in rows { stdout += "{i + 1},{row},{usual_trials}\n" }
  for (frame, name) in poor_fits {
    stderr += "wingpose: frame {frame} is a poor fit in camera {name}\n"
  }

  CommandResult { stdout, stderr }
}
