// Runs `fit` on frames that are poor fits, or out of view.
import server/scenarios { CommandResult, read_file_bytes, run_command, write_file }
import ../main { refused, with_tool, write_frame }
import ../mask { Mask }
import ../pbm
import ../picture { picture }
import ../samples { black_count, fly, hovering, pose_of, rig_of }
import ./pinned {
  black, from_side, from_top, full, known, pinned_report, pinned_rig, side_camera, tailed_rig,
  tailed_row, tailed_side, tailed_top, unknown, view, white, with_frames,
}

test "a frame with a ruined mask gets no angles" with scenarios {
  set_time_limit(120s)
  var silhouettes = fly().draw(hovering())
  extent = silhouettes[2].extent
  silhouettes[2] = each(Mask.blank(extent), Mask.of_pixels(extent, (_, _) => true))
  with_tool(() => {
    write_frame("1", silhouettes)
    run = run_command("fit rig.json masks --attempts 1 --pictures pictures")
    expect read_file_bytes("pictures/1.png")
      == picture(fly(), silhouettes, hovering().without(:body))
    expect run.stdout.contains("\n1,{unknown(silhouettes.sum(image => black_count(image)))},")
    expect run.exit_code == 0 and run.stderr == "wingpose: frame 1 is a poor fit in camera top\n"
  })
}

test "a poor fit names its first camera, and an empty frame isn't one" with scenarios {
  set_time_limit(120s)
  with_frames(pinned_rig, [(from_top, from_side), (black, black), (white, white)], () => {
    expect run_command("fit rig.json masks")
      == pinned_report([known(0), unknown(320), unknown(0)], [(2, "top")])
  })
}

test "one camera is enough to make a poor fit" with scenarios {
  set_time_limit(120s)
  with_frames(pinned_rig, [(from_top, white), (from_top, black)], () => {
    expect run_command("fit rig.json masks")
      == pinned_report([unknown(68), unknown(228)], [(1, "side"), (2, "side")])
  })
}

test "poor fits can be kept, with their pictures" with scenarios {
  set_time_limit(120s)
  with_frames(pinned_rig, [(from_top, white), (from_top, black)], () => {
    expect run_command("fit rig.json masks --keep-poor-fits --pictures pictures")
      == pinned_report([known(12), known(148)], [])
    silhouettes = [pbm.decode(from_top), pbm.decode(white)]
    expect read_file_bytes("pictures/1.png")
      == picture(rig_of(pinned_rig), silhouettes, pose_of([0.0; 12]))
  })
}

test "exactly half of a pose's black pixels may be wrong" with scenarios {
  set_time_limit(120s)
  (half, more) = (view(["", "", "1111", "0110"]), view(["", "", "0111", "0110"]))
  with_frames(pinned_rig, [(from_top, half), (from_top, more)], () => {
    expect run_command("fit rig.json masks")
      == pinned_report([known(6), unknown(73)], [(2, "side")])
  })
}

test "exactly half of a pose's white pixels may be wrong" with scenarios {
  set_time_limit(120s)
  half = view([full, full, full, full, "1111", "0110", "", ""])
  more = view([full, full, full, full, "10000000111100000000", "0110", "", ""])
  with_frames(pinned_rig, [(from_top, half), (from_top, more)], () => {
    expect run_command("fit rig.json masks")
      == pinned_report([known(74), unknown(155)], [(2, "side")])
  })
}

test "a contradiction takes exactly the least number of pixels" with scenarios {
  set_time_limit(120s)
  (eight, nine) = (view(["", "", "0011", "0110"]), view(["", "", "0001", "0110"]))
  with_frames(pinned_rig, [(from_top, eight), (from_top, nine)], () => {
    expect run_command("fit rig.json masks --min-pixels 9")
      == pinned_report([known(8), unknown(71)], [(2, "side")])
  })
}

test "only the poor fits that are in the report are named, if a bad mask ends it" with scenarios {
  set_time_limit(120s)
  with_frames(pinned_rig, [(from_top, white), (from_top, "P1 20 8"), (black, black)], () => {
    run = run_command("fit rig.json masks")
    first = pinned_report([unknown(68)], [(1, "side")])
    damaged = refused(1, "masks/side/2.pbm: it ends before its last pixel")
    expect run == CommandResult { ..first, exit_code: 1, stderr: first.stderr + damaged.stderr }
  })
}

test "a frame is out of view if only one camera sees the body, and an empty one isn't"
    with scenarios {
  set_time_limit(120s)
  with_frames(tailed_rig, [(tailed_top, tailed_side), (white, white)], () => {
    expect run_command("fit rig.json masks") == CommandResult {
      ..pinned_report([unknown(74), unknown(0)], []),
      stderr: "wingpose: frame 1 is out of view\n",
    }

    expect run_command("fit rig.json masks --keep-poor-fits")
      == pinned_report([tailed_row, unknown(0)], [])
  })
}

test "two of three cameras are enough to see the body" with scenarios {
  set_time_limit(120s)
  front = `{"name": "front", "width": 20, "height": 8, "pixels_per_mm": 2, `
    + `"position": [50, 0, 0], "looks_at": [0, 0, 0], "up": [0, 0, 1], "telecentric": true}`
  with_frames(tailed_rig.replace("true}]", "true}, {front}]"), [(tailed_top, tailed_side)], () => {
    write_file("masks/front/1.pbm", from_side)
    expect run_command("fit rig.json masks") == pinned_report([tailed_row], [])
  })
}

test "a rig's only camera is enough to see the body" with scenarios {
  set_time_limit(120s)
  with_frames(pinned_rig.replace(", " + side_camera, ""), [(from_top, from_side)], () => {
    expect run_command("fit rig.json masks") == pinned_report([known(0)], [])
  })
}

test "a poor fit that's also out of view is only named as a poor fit" with scenarios {
  set_time_limit(120s)
  with_frames(tailed_rig, [(tailed_top, white)], () => {
    expect run_command("fit rig.json masks") == pinned_report([unknown(54)], [(1, "side")])
  })
}
