// Runs `fit` with --angle-decimals.
import csv
import server/scenarios { CommandResult, run_command, write_file }
import ../main { fitted, refused }
import ../pbm
import ../pose_table
import ../samples { pose_of, rig_of, with_limits }
import ./pinned {
  from_side, from_top, lone_wing_trials, pinned_report, pinned_rig, unknown, usual_trials, view,
  white, with_frames,
}

// The pinned rig, a little forward, with its yaw and its strokes set free.
const swinging_rig = pinned_rig
  .replace(`"x": [0, 0]`, `"x": [0.125, 0.125]`)
  .replace(`"yaw": [0, 0]`, `"yaw": [-3, 3]`)
  .replace(`"stroke": [0, 0]`, `"stroke": [-30, 30]`)

const swung_top = view([
  "00000000000000000000", "00000000000000000000", "01111110111100000000", "11111111111111110000",
  "01111110111111111100", "00011000011011111110", "00000000000001111110", "00000000000000011110",
])

const swung_side = view([
  "00000000011100000000", "00000000111100000000", "00000000111100000000", "00000000011100000000",
])

test "angles are rounded, and positions aren't" with scenarios {
  set_time_limit(120s)
  (option, angles) = each(
    (" --angle-decimals 0", "0,0,0,2,0,0,-27,0,0"),
    (" --angle-decimals 1", "-0.3,0.0,0.0,1.7,0.0,0.0,-26.8,0.0,0.0"),
    (" --angle-decimals 3", "-0.274,0.000,0.000,1.677,0.000,0.000,-26.810,0.000,0.000"),
    ("", "-0.274,0.000,0.000,1.677,0.000,0.000,-26.810,0.000,0.000"),
  )
  with_frames(swinging_rig, [(swung_top, swung_side)], () => {
    expect run_command("fit rig.json masks{option}")
      == pinned_report(["0,0.125,0.000,0.000,{angles},22,27"], [])
  })
}

test "an angle's half is rounded away from zero" with scenarios {
  set_time_limit(120s)
  top = view([
    "00000000000000011100", "01111110111101111111", "11111111111111111111", "11111111111101111110",
    "00111100011000000000", "00000000000000000000",
  ])
  with_frames(swinging_rig, [(top, swung_side)], () => {
    expect run_command("fit rig.json masks --angle-decimals 2") == pinned_report(
      ["0,0.125,0.000,0.000,-2.19,0.00,0.00,-4.40,0.00,0.00,10.09,0.00,0.00,26,24"],
      [],
    )
  })
}

test "rounding works with unknown wings, empty frames and poor fits" with scenarios {
  set_time_limit(120s)
  one_wing = view([
    "00111000000000000000", "11111110011000000000", "01111111111100000000", "00111111111100000000",
    "00000000011000000000", "00000000000000000000",
  ])
  two_wings = view([
    "00111000000000011100", "11111110011001111111", "01111111111111111110", "00111111111111111100",
    "00000000011000000000", "00000000000000000000",
  ])
  side = view([
    "00000000011000000000", "00000000111100000000", "00000000111110000000", "00000000011000000000",
  ])
  (option, body, wing) = each(
    ("0", "0.000,0.000,0.000,0,0,0", "10,-5,0"),
    ("1 --keep-poor-fits --no-abandon", "0.000,0.000,0.000,0.0,0.0,0.0", "10.0,-5.0,0.0"),
  )
  rig = pinned_rig.replace(`[0, 0], "elevation": [0, 0]`, `[10, 10], "elevation": [-5, -5]`)
  frames: List<(Str, Str)> = [
    (one_wing, side),
    (white, white),
    (two_wings, white),
    (two_wings, side),
  ]
  with_frames(rig, frames, () => {
    (third, stderr) = if option == "0" {
      (unknown(58), "wingpose: frame 3 is a poor fit in camera side\n")
    } else {
      ("13,{body},{wing},{wing},23,23", "")
    }

    stdout = pose_table.report_header()
      + "1,0,{body},{wing},unknown,unknown,unknown,24,0,{lone_wing_trials}\n"
      + "2,{unknown(0)},{usual_trials}\n"
      + "3,{third},{usual_trials}\n"
      + "4,0,{body},{wing},{wing},23,23,{usual_trials}\n"
    expect run_command("fit rig.json masks --angle-decimals {option}")
      == CommandResult { stdout, stderr }
  })
}

test "a rounded angle stays within its limits, so draw accepts the report" with scenarios {
  set_time_limit(120s)
  with_frames(swinging_rig.replace("[-30, 30]", "[-22.9, 30]"), [(swung_top, swung_side)], () => {
    expect fitted("")[0][11] == "-22.824"
    run = run_command("fit rig.json masks --attempts 1 --angle-decimals 0")
    expect csv.rows(run.stdout, ',')[1][11] == "-22"
    write_file("poses.csv", run.stdout)
    expect run_command("draw rig.json poses.csv --out again") == CommandResult {}
  })
}

test "an angle at its limit is rounded the other way, and scored there" with scenarios {
  set_time_limit(120s)
  rig = with_limits(
    pinned_rig.replace(
      `20, "height": 8, "pixels_per_mm": 2`,
      `64, "height": 24, "pixels_per_mm": 6`,
    ),
    [("stroke", 0.0, 10.6)],
  )

  // Both wings are swung forward by 14 degrees, which is beyond the limit.
  filmed = rig_of(rig).draw(pose_of([0.0, 0.0, 0.0, 0.0, 0.0, 0.0, 14.0, 0.0, 0.0, 14.0, 0.0, 0.0]))
  with_frames(rig, [], () => {
    write_file("masks/top/1.pbm", pbm.encode(filmed[0]))
    write_file("masks/side/1.pbm", pbm.encode(filmed[1]))
    expect run_command("fit rig.json masks --angle-decimals 0")
      == pinned_report(["84,0.000,0.000,0.000,0,0,0,10,0,0,10,0,0,171,171"], [])
  })
}

test "too few decimals for any angle within the limits are refused" with scenarios {
  set_time_limit(120s)
  (pitches, tenths) = each(("[0.5, 0.5]", "0.5"), ("[-0.199, -0.001]", "-0.1"))
  rig = pinned_rig.replace(`"pitch": [0, 0]`, `"pitch": ` + pitches)
  with_frames(rig, [(from_top, from_side)], () => {
    expect run_command("fit rig.json masks --angle-decimals 0")
      == refused(2, "--angle-decimals 0 is too few for the rig's limits on pitch")
    expect fitted("--angle-decimals 1")[0][6] == tenths
  })
}

test "only fit takes a number of decimals, and only from 0 to 3" with scenarios {
  command = each(
    "fit rig.json masks --angle-decimals 4",
    "fit rig.json masks --angle-decimals -1",
    "fit rig.json masks --angle-decimals 1.5",
    "fit rig.json masks --angle-decimals",
    "draw rig.json poses.csv --out again --angle-decimals 1",
    "calibrate rig.json masks --out new.json --angle-decimals 1",
  )
  with_frames(pinned_rig, [(from_top, from_side)], () => {
    run = run_command(command)
    expect run.exit_code == 2 and run.stdout == "" and run.stderr.contains("--angle-decimals")
    expect run_command("fit --help").stdout.contains("--angle-decimals N")
  })
}
