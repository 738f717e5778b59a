// Runs `draw`.
import server/scenarios { CommandResult, read_file_bytes, run_command, write_file }
import ../main { columns, poses, refused, with_tool }
import ../pbm
import ../samples { fly, fly_json, hovering }
import ./pinned { pinned_rig, with_frames }

test "draw saves a mask for each camera" with scenarios {
  with_tool(() => {
    expect run_command("draw rig.json poses.csv --out masks") == CommandResult {}
    for i, mask in fly().draw(hovering()) {
      expect read_file_bytes("masks/{fly().cameras[i].name}/9.pbm") == pbm.encode(mask)
    }
  })
}

test "a bad rig or table is named" with scenarios {
  with_tool(() => {
    expect run_command("draw none.json poses.csv --out masks")
      == refused(2, "none.json: no such file or folder")
    write_file("far.csv", poses.replace("0.2", "2"))
    expect run_command("draw rig.json far.csv --out masks")
      == refused(1, "far.csv: line 2: x is outside the rig's limits")
    write_file("rig.json", fly_json().replace("top", "side"))
    expect run_command("draw rig.json poses.csv --out masks")
      == refused(1, "rig.json: two cameras are named side")
  })
}

test "draw writes no masks if any pose is outside the limits" with scenarios {
  with_frames(pinned_rig, [], () => {
    write_file(
      "poses.csv",
      columns + "\n1,0,0,0,0,0,0,0,0,0,0,0,0\n2,0,0,0,0,0,0,0.001,0,0,0,0,0\n",
    )
    expect run_command("draw rig.json poses.csv --out masks")
      == refused(1, "poses.csv: line 3: left_stroke is outside the rig's limits")
    expect ["top", "side"].all(camera => read_file_bytes("masks/{camera}/1.pbm") is none)
  })
}

test "draw refuses a frame that fit would pass over" with scenarios {
  with_tool(() => {
    write_file("poses.csv", poses.replace("\n9,", "\n.5,"))
    expect run_command("draw rig.json poses.csv --out masks").exit_code == 1
  })
}

test "an empty file isn't a table of poses" with scenarios {
  with_tool(() => {
    write_file("poses.csv", "")
    expect run_command("draw rig.json poses.csv --out masks")
      == refused(1, "poses.csv: there's no column named frame")
  })
}

test "a table that isn't UTF-8 is a bad table" with scenarios {
  with_frames(pinned_rig, [], () => {
    write_file("poses.csv", columns + "\n1,0,0,0,0,0,0,0,0,0,0,0,0\n")
    expect run_command("draw rig.json poses.csv --out masks") == CommandResult {}
    expect run_command("draw rig.json masks/top/1.pbm --out again")
      == refused(1, "masks/top/1.pbm: it isn't UTF-8 text")

    // This frame is named "é", in Latin-1.
    write_file("poses.csv", concat(["{columns}\n", [0xe9], ",0,0,0,0,0,0,0,0,0,0,0,0\n"]))
    expect run_command("draw rig.json poses.csv --out again")
      == refused(1, "poses.csv: it isn't UTF-8 text")
  })
}
