// The wingpose command. This is the only module that touches files.
import cli
import cores
import io
import system
import ./camera { Camera }
import ./evidence { MinPixels }
import ./fit { Attempts, Fit, Settings }
import ./mask { Mask }
import ./pbm
import ./picture { picture }
import ./pose_table
import ./rig { Rig }
import ./rig_file

// Recovers an insect's wing angles from its silhouettes.
data Options { command: Command }

type Command =
  | fit(rig: cli.File, masks: cli.File, FitOptions)    // print the best pose found for each frame
  | draw(rig: cli.File, poses: cli.File, DrawOptions)  // draw the silhouettes of a table of poses

data FitOptions {
  pictures: cli.File?,  // save FRAME.png in this folder, to show what each pose leaves unexplained
  attempts: Attempts = 8,  // how many times to start each frame's search afresh
  min_pixels: MinPixels?,  // a wing that explains fewer pixels is unknown (default: a tenth of it)
  keep_poor_fits: Bool,  // report a pose even if a camera contradicts it, to help set up a rig
  no_abandon: Bool,  // count every trial to the end, which is slower and gives the same answers
}

data DrawOptions {
  out: cli.File,  // the folder for the masks, which are saved as CAMERA/FRAME.pbm
}

Options is cli.Cli { command as "COMMAND" }

FitOptions is cli.Cli {
  pictures as "--pictures FOLDER", attempts as "--attempts N", min_pixels as "--min-pixels N"
}

DrawOptions is cli.Cli { out as "--out MASKS" }

// An input was read, but isn't what it should be.
data BadInput { message: Text }

fn bad_input(file: Path, reason: Str) -> BadInput { BadInput { message: "{file}: {reason}" } }

fn read_rig(file: Path) -> Rig {
  text = io.read(file)
  rig_file.decode(text) catch e { fail bad_input(file, e.reason) }
}

// Returns the frames' names, shortest first, so that 9 comes before 10.
fn list_frames(rig: Rig, masks: Path) -> List<Text> {
  by_camera = rig.cameras.map(
    camera => Set.of(io.list_names("{masks}/{camera.name}").filter_map(name => frame_of(name)))
  )
  var all = Set<Text>()
  for frames in by_camera { all.add_all(frames) }
  if all.is_empty() {
    fail bad_input(masks, "the cameras' folders have no .pbm files")
  }

  ordered = all.keys().sorted_by(frame => (frame.size, frame[..]))
  for i, camera in rig.cameras {
    if ordered.first_where(frame => not by_camera[i].has(frame)) is some(frame) {
      fail bad_input(masks, "camera {camera.name} has no mask for frame {frame}")
    }
  }

  ordered
}

fn frame_of(file_name: Str) -> Text? {
  frame = try file_name.strip_suffix(".pbm")
  if pose_table.is_frame_name(frame) { frame } else { none }
}

fn mask_file(masks: Path, camera: Camera, frame: Str) -> Path {
  "{masks}/{camera.name}/{frame}.pbm"
}

fn read_mask(file: Path, camera: Camera) -> Mask {
  bytes = io.read(file)
  mask = pbm.decode(bytes) catch damage { fail bad_input(file, damage.message) }
  if mask.extent != camera.extent {
    fail bad_input(file, "it's {mask.extent}, but its camera is {camera.extent}")
  }

  mask
}

fn fit_frame(
  rig: Rig,
  masks: Path,
  pictures: Path?,
  frame: Str,
  settings: Settings,
  abandons_early: Bool,
) -> Fit {
  // A frame is only fitted if each camera has a mask of its own size.
  claim before fit.fit(_, fitted, _, _) {
    fitted.size == rig.cameras.size
      and every i, camera in rig.cameras { fitted[i].extent == camera.extent }
  }

  // Nor is it fitted after a mask turned out to be missing or damaged.
  claim before fit.fit(_, _, _, _) { io.read never failed and pbm.decode never failed }

  silhouettes = rig.cameras.map(camera => read_mask(mask_file(masks, camera, frame), camera))
  found = fit.fit(rig, silhouettes, settings, abandons_early)
  if pictures is some(folder) {
    io.save("{folder}/{frame}.png", picture(rig, silhouettes, found.pose), durable: false)
  }

  found
}

fn print_fit(rig: Rig, frame: Str, found: Fit) {
  io.write_stdout(pose_table.report_row(frame, found))
  if found.poor_in_camera is some(i) {
    tell("frame {frame} is a poor fit in camera {rig.cameras[i].name}")
  }
}

// Fits frames on all cores, and prints each one's row as soon as those before it are done.
fn fit_frames(rig: Rig, masks: Path, options: FitOptions) {
  settings = Settings {
    ..Settings.of(rig, options.attempts, options.min_pixels),
    keeps_poor_fits: options.keep_poor_fits,
  }

  frames = list_frames(rig, masks)
  pictures = options.pictures?.path()
  if pictures is some(folder) { io.make_folders(folder, durable: false) }
  io.write_stdout(pose_table.report_header())
  cores.fold(
    frames,
    :in_order,
    (),
    frame => (copy frame, fit_frame(rig, masks, pictures, frame, settings, not options.no_abandon)),
    (edit _, take fitted) => print_fit(rig, fitted.0, fitted.1),
  )
}

fn draw(rig: Rig, poses: Path, out: Path) {
  text = io.read(poses).into_text() else fail bad_input(poses, "it isn't UTF-8 text")
  rows = pose_table.decode(text, rig.limits) catch e { fail bad_input(poses, e.reason) }
  for camera in rig.cameras { io.make_folders("{out}/{camera.name}", durable: false) }
  for row in rows {
    for i, mask in rig.draw(row.pose) {
      io.save(mask_file(out, rig.cameras[i], row.frame), pbm.encode(mask), durable: false)
    }
  }
}

fn run(command: Command) {
  match command {
    :fit(rig, masks, options) => fit_frames(read_rig(rig.path()), masks.path(), options)
    :draw(rig, poses, options) => draw(read_rig(rig.path()), poses.path(), options.out.path())
  }
}

fn tell(message: Str) { Log.line("wingpose: {system.unquoted_line(message)}") }

fn report(exit_code: u8, message: Str) -> u8 {
  tell(message)
  exit_code
}

fn main() -> u8 {
  options = cli.read<Options>("wingpose") catch e { return cli.report(e) }
  run(options.command) catch e {
    return match e {
      BadInput(bad) => report(1, bad.message)
      io.Error(error) => report(2, error.unquoted())
    }
  }

  0
}
