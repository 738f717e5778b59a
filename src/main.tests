// Runs the real main on a simulated machine. The tests of each command are in commands/, and share
// these helpers.
import csv
import server/scenarios { CommandResult, read_file_bytes, run_command, write_file }
import ./commands/pinned { from_side, from_top, pinned_rig, with_frames }
import ./samples { fly, fly_json, hovering }

pub const columns = "frame,x,y,z,yaw,pitch,roll,left_stroke,left_elevation,left_pitch,"
  + "right_stroke,right_elevation,right_pitch"

pub const poses = columns + "\n9,0.2,-0.1,0.1,30,45,5,25,10,50,-15,-5,120\n"

pub fn with_tool(scene: fn()) {
  rig = fly_json()
  scenarios.run(main, autostart: false, files: [("rig.json", rig), ("poses.csv", poses)], scene)
}

pub fn refused(exit_code: u8, message: Str) -> CommandResult {
  CommandResult { exit_code, stderr: "wingpose: {message}\n" }
}

pub fn write_frame(frame: Str, silhouettes: [Mask]) {
  for i, name in ["front", "side", "top"] {
    write_file("masks/{name}/{frame}.pbm", pbm.encode(silhouettes[i]))
  }
}

// Returns the cells of each row of the report, after its header.
pub fn fitted(options: Str) -> List<List<Text>> {
  run = run_command("fit rig.json masks --attempts 1 {options}".trim())
  expect run.exit_code == 0 and run.stderr == ""
  copy csv.rows(run.stdout, ',')[1..]
}

test "a table may have just the frames that fit would find" (name: Text) {
  frame = each("", ".", " ", "9.") + name
  row = Fit { pose: hovering(), score: 0, left_pixels: 0, right_pixels: 0, trials: 0 }
  text = pose_table.report_header() + pose_table.report_row(frame, row)
  frames = pose_table.decode(text, fly().limits).map(drawn => drawn.frame) catch _ { [] }
  is_found = not frame.has('/') and not frame.has(0) and frame_of("{frame}.pbm") == frame
  expect frames == if is_found { [frame] } else { [] }
}

test "an input that can be read is never called unreadable, whatever is in it" (
  noise: List<u8>,
  keeps_start: Bool,
) with scenarios {
  set_time_limit(120s)
  (file, command) = each(
    ("rig.json", "draw rig.json poses.csv --out again"),
    ("poses.csv", "draw rig.json poses.csv --out again"),
    ("masks/top/1.pbm", "fit rig.json masks --attempts 1"),
  )
  with_frames(pinned_rig, [(from_top, from_side)], () => {
    write_file("poses.csv", columns + "\n1,0,0,0,0,0,0,0,0,0,0,0,0\n")
    good = read_file_bytes(file) else panic("it was written")
    write_file(file, if keeps_start { good + noise } else { noise })
    run = run_command(command)
    expect run.exit_code == 0
      or (run.exit_code == 1 and run.stderr.starts_with("wingpose: {file}: "))
  })
}
