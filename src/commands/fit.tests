// Runs `fit`, for what it reports and what it refuses.
import csv
import random
import server/scenarios { CommandResult, read_file_bytes, run_command, write_file }
import ../main { columns, fitted, refused, with_tool, write_frame }
import ../pbm
import ../plain { plain_score }
import ../pose_table
import ../samples {
  any_pose, beetle_json, fly, hovering, left_wing_folded, rig_of, speckled, with_fields,
}
import ./pinned {
  from_side, from_top, known, lone_wing_trials, pinned_report, pinned_rig, unknown, usual_trials,
  view, white, wide, wide_rig, with_frames, write_views,
}

test "a printed score is that of the printed pose, with or without abandoning" (seed: u32)
    with scenarios {
  set_time_limit(120s)
  var rng = random.new(seed)
  rig = fly()
  silhouettes = speckled(rig.draw(any_pose(rig, edit rng)), 40, edit rng)
  with_tool(() => {
    write_frame("1", silhouettes)
    run = run_command("fit rig.json masks --attempts 1")
    expect run_command("fit rig.json masks --attempts 1 --no-abandon") == run

    // Reading it back also refuses any value that's outside the limits.
    printed = pose_table.decode(run.stdout, rig.limits)[0].pose
    expect csv.rows(run.stdout, ',')[1][1] == "{plain_score(silhouettes, rig.draw(printed))}"
  })
}

test "a hidden wing is printed as unknown" with scenarios {
  set_time_limit(120s)
  with_tool(() => {
    write_file("rig.json", beetle_json())
    write_frame("1", rig_of(beetle_json()).draw(left_wing_folded()))
    expect fitted("")[0][2..14].map(cell => cell == "unknown")
      == List.filled_by(12, i => 6 <= i < 9)
    expect fitted("--min-pixels 2000")[0][2..14].map(cell => cell == "unknown")
      == List.filled_by(12, i => i >= 6)
  })
}

test "fit and draw honor a rig's scales and shifts" with scenarios {
  set_time_limit(120s)
  (tips, wings) = ("001100111111001100", "1".repeat(18))
  top = view(["1111", tips, wings, wings, tips, "1111"], wide, right: 2, down: -1)
  side = view(["01110", "11111", "11111", "11111", "11111", "01110"], wide, right: -3)
  shifted = wide_rig
    .replace(`"up": [1, 0, 0]`, `"up": [1, 0, 0], "shift": [2, -1]`)
    .replace(`"up": [0, 0, 1]`, `"up": [0, 0, 1], "shift": [-3.5, 0.25]`)
  with_frames(with_fields(shifted, `"body_scale": 1.5, "wing_scale": 0.8`), [(top, side)], () => {
    expect run_command("fit rig.json masks")
      == pinned_report(["0," + "0.000,".repeat(12) + "16,16"], [])
    write_file("poses.csv", columns + "\n1,0,0,0,0,0,0,0,0,0,0,0,0\n")
    expect run_command("draw rig.json poses.csv --out again") == CommandResult {}
    expect read_file_bytes("again/top/1.pbm") == pbm.encode(pbm.decode(top))
    expect read_file_bytes("again/side/1.pbm") == pbm.encode(pbm.decode(side))

    write_file("rig.json", with_fields(wide_rig, `"wing_scale": 0`))
    expect run_command("fit rig.json masks")
      == refused(1, `rig.json: "wing_scale": must be from 0.1 to 10`)
  })
}

test "frames come in order, and don't affect each other" with scenarios {
  set_time_limit(120s)
  with_tool(() => {
    write_frame("10", fly().draw(hovering()))
    alone = fitted("")
    write_frame("9", fly().draw(hovering().without(:body)))
    write_frame("11", fly().draw(hovering()))
    write_file("masks/top/notes.txt", "")
    write_file("masks/top/._9.pbm", "")
    rows = fitted("")
    expect rows.map(row => row[0]) == ["9", "10", "11"]
    expect rows[0][1] == "0" and rows[0][2..14].all(cell => cell == "unknown")
    expect rows[1] == alone[0] and rows[2][1..] == alone[0][1..]
  })
}

test "frames are in order of length and then name, and other files are passed over" with scenarios {
  set_time_limit(120s)
  left_only = view([
    "01111110011000000000", "11111111111100000000", "11111111111100000000", "01111110011000000000",
  ])
  with_frames(pinned_rig, [], () => {
    write_views("9", from_top, from_side)
    write_views("b", white, white)
    write_views("10", left_only, from_side)
    write_file("masks/top/._9.pbm", "junk")
    write_file("masks/side/notes.txt", "junk")
    stdout = pose_table.report_header()
      + "9,{known(0)},{usual_trials}\n"
      + "b,{unknown(0)},{usual_trials}\n"
      + "10,0,{"0.000,".repeat(9)}unknown,unknown,unknown,28,0,{lone_wing_trials}\n"
    expect run_command("fit rig.json masks") == CommandResult { stdout }
  })
}

test "a frame that a camera lacks is refused before any is fitted" with scenarios {
  with_tool(() => {
    expect run_command("fit rig.json masks") == refused(2, "masks/front: no such file or folder")
    for name in ["front", "side", "top"] { write_file("masks/{name}/1.png", "") }
    expect run_command("fit rig.json masks")
      == refused(1, "masks: the cameras' folders have no .pbm files")
    write_frame("1", fly().draw(hovering()))
    write_file("masks/side/2.pbm", "")
    expect run_command("fit rig.json masks")
      == refused(1, "masks: camera front has no mask for frame 2")
  })
}

test "no row is printed if a later frame lacks a mask" with scenarios {
  with_frames(pinned_rig, [(from_top, from_side)], () => {
    write_file("masks/top/2.pbm", from_top)
    expect run_command("fit rig.json masks")
      == refused(1, "masks: camera side has no mask for frame 2")
  })
}

test "a bad mask ends the report at its frame" with scenarios {
  set_time_limit(120s)
  (bytes, reason) = each(
    ("P4 100 91 ", "it ends before its last pixel"),
    ("P1 2 1 01", "it's 2 by 1, but its camera is 100 by 91"),
  )
  with_tool(() => {
    write_frame("1", fly().draw(hovering()))
    stdout = run_command("fit rig.json masks --attempts 1").stdout
    for frame in ["2", "3"] { write_frame(frame, fly().draw(hovering())) }
    write_file("masks/top/2.pbm", bytes)
    expect run_command("fit rig.json masks --attempts 1")
      == CommandResult { ..refused(1, "masks/top/2.pbm: {reason}"), stdout }
  })
}

test "a mask that lacks its last rows ends the report, and the row before it stands"
    with scenarios {
  set_time_limit(120s)
  cut_short = from_side[..from_side.size - 2 * 20]
  frames: List<(Str, Str)> = [(from_top, from_side), (from_top, cut_short), (from_top, from_side)]
  with_frames(pinned_rig, frames, () => {
    expect run_command("fit rig.json masks") == CommandResult {
      ..refused(1, "masks/side/2.pbm: it ends before its last pixel"),
      stdout: pinned_report([known(0)], []).stdout,
    }
  })
}

test "an option that's out of range is refused" with scenarios {
  option = each("--attempts", "--min-pixels")
  with_tool(() => {
    expect run_command("fit rig.json masks {option} 0").exit_code == 2
  })
}
