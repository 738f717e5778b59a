// Runs `calibrate`.
import server/scenarios { CommandResult, read_file, run_command, write_file }
import ../main { refused, with_tool, write_frame }
import ../mask { Mask }
import ../pbm
import ../rig_file { RigFile }
import ../samples {
  beetle_json, black_count, fly_json, moth_json, pose_of, rig_of, with_fields, with_images,
  with_limits,
}
import ./pinned {
  ball, pinned_rig, tailed_rig, tailed_side, tailed_top, view, wide, wide_rig, winged_ball,
  with_frames,
}

const wide_top = view(winged_ball, wide)
const wide_side = view(ball, wide)
const wide_white = view([], wide)
const wide_black = "P1 26 10 " + "1".repeat(260)

const calibrating = "calibrate rig.json masks --out new.json"

fn compared(rows: [Str]) -> CommandResult {
  CommandResult { stdout: "frame,before,after\n{rows.join("\n")}\n" }
}

fn saved_rig(file: Str) -> RigFile { rig_file.parse(read_file(file) else panic("it was saved")) }

test "calibrate reads only its sample, and keeps a rig that it can't better" with scenarios {
  set_time_limit(120s)

  // The frames from 7 to 13 have 0 to 6 specks, and the top view of frame 8 is damaged.
  sides = List.filled_by(7, i => {
    last_row = "1".repeat(max(i - 3, 0)).pad_end(23, '0') + "1".repeat(min(i, 3)).pad_start(3, '0')
    wide_side[..wide_side.size - 26] + last_row
  })

  frames =
    List.filled_by(7, i => (if i == 1 { "P1 26 10 000" } else { wide_top[..] }, sides[i][..]))
  with_frames(wide_rig, frames, first: 7, scene: () => {
    expect run_command("{calibrating} --frames 3") == compared(["7,0,0", "9,2,2", "11,4,4"])
    expect saved_rig("new.json") == saved_rig("rig.json")
  })
}

test "calibrate finds knocked cameras, and may replace its own rig" with scenarios {
  set_time_limit(120s)
  (top, side) = (view(winged_ball, wide, right: 2), view(ball, wide, down: -1))
  with_frames(wide_rig, [(top, side)], () => {
    write_file("new.json", "an older file")
    expect run_command(calibrating) == compared(["1,40,0"])
    expect run_command("fit new.json masks").stdout.contains("\n1,0,")
    found = read_file("new.json")
    expect run_command("calibrate new.json masks --out new.json") == compared(["1,0,0"])
    expect read_file("new.json") == found
  })
}

test "calibrate finds cameras that are so far off that every frame is a poor fit" with scenarios {
  set_time_limit(120s)
  top = view(winged_ball, wide, right: 3, down: -3)
  side = view(ball, wide, right: -10, down: 3)
  with_frames(wide_rig, [(wide_white, wide_white), (top, side), (wide_black, side)], () => {
    expect run_command("{calibrating} --attempts 1") == compared(["1,0,0", "2,80,0", "3,272,272"])

    // The side view is 10 pixels off.
    expect run_command("{calibrating} --attempts 1 --max-shift 5")
      == refused(1, "masks: no frame shows an insect")
  })
}

test "an empty frame and a poor fit don't spoil a calibration" with scenarios {
  set_time_limit(120s)
  (tips, span) = ("0111111001111001111110", "1111111101111011111111")
  (top, side) = (view([tips, span, span, tips], wide), view(List.filled(4, "1111"), wide))
  with_frames(wide_rig, [(wide_white, wide_white), (top, side), (wide_black, side)], () => {
    expect run_command("{calibrating} --max-shift 0") == compared(["1,0,0", "2,24,0", "3,276,276"])
    expect saved_rig("new.json").cameras == saved_rig("rig.json").cameras
  })
}

test "a resting insect's size is corrected, and its wings still fit once it flies" with scenarios {
  set_time_limit(120s)
  model = with_limits(with_images(beetle_json(), 48, 42, 6.0), [
    ("x", 0.0, 0.0),
    ("y", 0.0, 0.0),
    ("z", 0.0, 0.0),
    ("yaw", 25.0, 25.0),
    ("pitch", 5.0, 5.0),
    ("roll", 0.0, 0.0),
    ("stroke", -88.0, 90.0),
    ("elevation", -38.0, -38.0),
    ("wing_pitch", 90.0, 90.0),
  ])
  real = rig_of(with_fields(model, `"body_scale": 1.25`))
  flying = pose_of([0.0, 0.0, 0.0, 25.0, 5.0, 0.0, 0.0, -38.0, 90.0, 10.0, -38.0, 90.0])
  with_tool(() => {
    write_file("rig.json", model)
    write_frame("1", real.draw(flying, [:body]))
    expect run_command("{calibrating} --max-shift 0") == compared(["1,328,0"])
    new = saved_rig("new.json")
    expect new.wing_scale == 1.0 and new.wing.hinge == [0.05, 0.33, 0.28]

    write_frame("1", real.draw(flying))
    expect run_command("calibrate new.json masks --out again.json --max-shift 0")
      == compared(["1,0,0"])
  })
}

test "a camera whose masks are all blank keeps its shift" with scenarios {
  set_time_limit(120s)
  small = with_images(fly_json(), 24, 24, 4.0).replace(`"top", "width": 24`, `"top", "width": 72`)
  model = with_limits(small, [
    ("x", 5.5, 5.5),
    ("y", 0.0, 0.0),
    ("z", 0.0, 0.0),
    ("yaw", 27.0, 27.0),
    ("pitch", 45.0, 45.0),
    ("roll", 4.0, 4.0),
    ("stroke", -40.0, -40.0),
    ("elevation", 3.5, 3.5),
    ("wing_pitch", 137.0, 137.0),
  ])
  filmed = rig_of(with_fields(model, `"body_scale": 1.04, "wing_scale": 1.04`))
    .draw(pose_of([5.5, 0.0, 0.0, 27.0, 45.0, 4.0, -40.0, 3.5, 137.0, -40.0, 3.5, 137.0]))
  expect black_count(filmed[1]) == 0
  with_tool(() => {
    write_file("rig.json", model)
    write_frame("1", filmed)
    expect run_command(calibrating) == compared(["1,12,0"])
    expect saved_rig("new.json").cameras[1].shift == [0.0, 0.0]
  })
}

test "a calibration that fails leaves its file alone, and prints nothing" with scenarios {
  set_time_limit(120s)
  (first, second, message) = each(
    ((wide_white, wide_white), wide_white, "masks: no frame shows an insect"),
    ((wide_top, wide_black), wide_black, "masks: no frame shows an insect"),
    (
      (wide_top, wide_side),
      "P1 2 2 00 00",
      "masks/side/2.pbm: it's 2 by 2, but its camera is 26 by 10",
    ),
  )
  with_frames(wide_rig, [(first.0, first.1), (first.0, second)], () => {
    write_file("new.json", "an older file")
    expect run_command(calibrating) == refused(1, message)
    expect read_file("new.json") == "an older file"
  })
}

test "calibrate finds no insect in a sample that's out of view" with scenarios {
  set_time_limit(120s)
  with_frames(tailed_rig.replace("[-0.75, -0.75]", "[-1, -1]"), [(tailed_top, tailed_side)], () => {
    expect run_command("{calibrating} --max-shift 0 --attempts 1")
      == refused(1, "masks: no frame shows an insect")
  })
}

test "calibrate prints nothing if it can't save" with scenarios {
  set_time_limit(120s)
  with_frames(wide_rig, [(wide_top, wide_side)], () => {
    expect run_command("calibrate rig.json masks --out nowhere/new.json --attempts 1")
      == refused(2, "nowhere/new.json: no such file or folder")
  })
}

test "calibrate refuses a frame that a camera lacks, even outside the sample" with scenarios {
  with_frames(wide_rig, [(wide_top, wide_side)], () => {
    write_file("masks/top/2.pbm", wide_top)
    expect run_command("{calibrating} --frames 1")
      == refused(1, "masks: camera side has no mask for frame 2")
  })
}

test "calibrate refuses an option that's out of range" with scenarios {
  option = each("--frames 0", "--max-shift -1", "--max-shift 1.5", "--attempts 0", "--min-pixels 0")
  with_frames(wide_rig, [(wide_top, wide_side)], () => {
    expect run_command("{calibrating} {option}").exit_code == 2
  })
}

// The next two tests are about `fit`'s search. They run `calibrate` because its `before` is `fit`'s
// score, with no angles or `trials` beside it. So any search that finds the best score passes.
test "a moth's body is found between its broad wings" with scenarios {
  set_time_limit(120s)
  moth = with_limits(with_images(moth_json(), 28, 28, 4.0), [
    ("stroke", -5.0, -5.0),
    ("elevation", -1.0, -1.0),
    ("wing_pitch", 41.8, 41.8),
  ])
  truth = pose_of([0.0, 0.0, 0.0, 29.5, 45.0, 4.0, -5.0, -1.0, 41.8, -5.0, -1.0, 41.8])
  with_tool(() => {
    write_file("rig.json", moth)
    write_frame("1", rig_of(moth).draw(truth))
    expect run_command("{calibrating} --max-shift 0") == compared(["1,0,0"])
  })
}

test "an insect is found though most of a mask's black is dust" with scenarios {
  set_time_limit(120s)
  arena = with_limits(
    pinned_rig.replace(
      `20, "height": 8, "pixels_per_mm": 2`,
      `96, "height": 96, "pixels_per_mm": 4`,
    ),
    [("x", -8.0, 8.0), ("y", -8.0, 8.0), ("z", -8.0, 8.0)],
  )
  clean = rig_of(arena).draw(pose_of([7.0, 7.0, 7.0, 0.0, 0.0, 0.0, 0.0, 0.0, 0.0, 0.0, 0.0, 0.0]))

  // There are 77 specks of 3 by 3.
  top = Mask.of_pixels(
    clean[0].extent,
    (x, y) => clean[0].is_black(x, y)
      or (x >= 12 and y >= 44 and 4 <= x % 8 < 7 and 4 <= y % 8 < 7),
  )
  with_tool(() => {
    write_file("rig.json", arena)
    write_file("masks/top/1.pbm", pbm.encode(top))
    write_file("masks/side/1.pbm", pbm.encode(clean[1]))
    expect run_command("{calibrating} --max-shift 0") == compared(["1,693,693"])
  })
}
