// These tests run the real main on a simulated machine.
import server/scenarios { CommandResult, read_file_bytes, run_command, write_file }
import ./samples { fly, fly_json, hovering }

const columns = "frame,x,y,z,yaw,pitch,roll,left_stroke,left_elevation,left_pitch,"
  + "right_stroke,right_elevation,right_pitch"

const poses = columns + "\n9,0.2,-0.1,0.1,30,45,5,25,10,50,-15,-5,120\n"

fn with_tool(scene: fn()) {
  rig = fly_json()
  scenarios.run(main, autostart: false, files: [("rig.json", rig), ("poses.csv", poses)], scene)
}

fn refused(exit_code: u8, message: Str) -> CommandResult {
  CommandResult { exit_code, stderr: "wingpose: {message}\n" }
}

test "draw saves a mask for each camera" with scenarios {
  with_tool(() => {
    expect run_command("draw rig.json poses.csv --out masks") == CommandResult {}
    for i, mask in fly().draw(hovering()) {
      expect read_file_bytes("masks/{fly().cameras[i].name}/9.pbm") == pbm.encode(mask)
    }
  })
}

test "a bad rig or table is named" with scenarios {
  with_tool(() => {
    expect run_command("draw none.json poses.csv --out masks")
      == refused(2, "none.json: no such file or folder")
    write_file("far.csv", poses.replace("0.2", "2"))
    expect run_command("draw rig.json far.csv --out masks")
      == refused(1, "far.csv: line 2: x is outside the rig's limits")
    write_file("rig.json", fly_json().replace("top", "side"))
    expect run_command("draw rig.json poses.csv --out masks")
      == refused(1, "rig.json: two cameras are named side")
  })
}
