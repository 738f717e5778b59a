// The wingpose command. This is the only module that touches files.
import cli
import cores
import io
import system
import ./answer { Fit }
import ./calibrate { Fitting, SampleSize, sample_of }
import ./camera { Camera }
import ./evidence { MinPixels }
import ./fit
import ./leeway { Leeway, MaxShift }
import ./mask { Mask }
import ./pbm
import ./picture { picture }
import ./pose { Axis, DecimalPlaces, all_places }
import ./pose_table
import ./rig { Rig }
import ./rig_file { RigFile }
import ./settings { Attempts, Settings }

// Recovers an insect's wing angles from its silhouettes.
data Options { command: Command }

type Command =
  | fit(rig: cli.File, masks: cli.File, FitOptions)  // print the best pose found for each frame
  | draw(rig: cli.File, poses: cli.File, DrawOptions)  // draw the silhouettes of a table of poses
  | calibrate(rig: cli.File, masks: cli.File, CalibrateOptions)  // adjust a rig to suit the masks

const usual_attempts = 8

data FitOptions {
  pictures: cli.File?,  // save FRAME.png in this folder, to show what each pose leaves unexplained
  attempts: Attempts = usual_attempts,  // how many times to start each frame's search afresh
  min_pixels: MinPixels?,  // a wing that explains fewer pixels is unknown (default: a tenth of it)
  // round angles to N places, and score the rounded pose
  angle_decimals: DecimalPlaces = all_places,
  keep_poor_fits: Bool,  // report a pose even if it's a poor fit or out of view, to set up a rig
  no_abandon: Bool,      // count every trial to the end, which is slower and gives the same answers
}

data DrawOptions {
  out: cli.File,  // the folder for the masks, which are saved as CAMERA/FRAME.pbm
}

data CalibrateOptions {
  out: cli.File,                        // the file for the new rig, which may be RIG itself
  frames: SampleSize = 16,              // how many frames to use, spread evenly over the footage
  max_shift: MaxShift = 20,             // how far a camera's shift may change, each way
  attempts: Attempts = usual_attempts,  // as for fit
  min_pixels: MinPixels?,               // as for fit
}

Options is cli.Cli { command as "COMMAND" }

FitOptions is cli.Cli {
  pictures as "--pictures FOLDER",
  attempts as "--attempts N",
  min_pixels as "--min-pixels N",
  angle_decimals as "--angle-decimals N"
}

DrawOptions is cli.Cli { out as "--out MASKS" }

CalibrateOptions is cli.Cli {
  out as "--out NEW",
  frames as "--frames N",
  max_shift as "--max-shift PIXELS",
  attempts as "--attempts N",
  min_pixels as "--min-pixels N"
}

// An input was read, but isn't what it should be.
data BadInput { message: Text }

fn bad_input(file: Path, reason: Str) -> BadInput { BadInput { message: "{file}: {reason}" } }

// An option doesn't suit the rig.
data WrongOption { message: Text }

// Returns the rig as it's written, and as it's drawn.
fn read_rig(file: Path) -> (RigFile, Rig) {
  text = io.read(file)
  written = rig_file.parse(text) catch e { fail bad_input(file, e.reason) }
  rig = written.rig() catch e { fail bad_input(file, e.reason) }
  (written, rig)
}

// Returns the frames' names, shortest first, so that 9 comes before 10.
fn list_frames(rig: Rig, masks: Path) -> List<Text> {
  by_camera = rig.cameras.map(
    camera => Set.of(io.list_names("{masks}/{camera.name}").filter_map(name => frame_of(name)))
  )
  var all = Set<Text>()
  for frames in by_camera { all.add_all(frames) }
  if all.is_empty() {
    fail bad_input(masks, "the cameras' folders have no .pbm files")
  }

  ordered = all.keys().sorted_by(frame => (frame.size, frame[..]))
  for i, camera in rig.cameras {
    if ordered.first_where(frame => not by_camera[i].has(frame)) is some(frame) {
      fail bad_input(masks, "camera {camera.name} has no mask for frame {frame}")
    }
  }

  ordered
}

fn frame_of(file_name: Str) -> Text? {
  frame = try file_name.strip_suffix(".pbm")
  if pose_table.is_frame_name(frame) { frame } else { none }
}

fn mask_file(masks: Path, camera: Camera, frame: Str) -> Path {
  "{masks}/{camera.name}/{frame}.pbm"
}

fn read_mask(file: Path, camera: Camera) -> Mask {
  bytes = io.read(file)
  mask = pbm.decode(bytes) catch damage { fail bad_input(file, damage.message) }
  if mask.extent != camera.extent {
    fail bad_input(file, "it's {mask.extent}, but its camera is {camera.extent}")
  }

  mask
}

fn read_frame(rig: Rig, masks: Path, frame: Str) -> List<Mask> {
  rig.cameras.map(camera => read_mask(mask_file(masks, camera, frame), camera))
}

fn fit_frame(
  rig: Rig,
  masks: Path,
  pictures: Path?,
  frame: Str,
  settings: Settings,
  abandons_early: Bool,
) -> Fit {
  // A frame is only fitted if each camera has a mask of its own size.
  claim before fit.fit(_, fitted, _, _) {
    fitted.size == rig.cameras.size
      and every i, camera in rig.cameras { fitted[i].extent == camera.extent }
  }

  // Nor is it fitted after a mask turned out to be missing or damaged.
  claim before fit.fit(_, _, _, _) { io.read never failed and pbm.decode never failed }

  silhouettes = read_frame(rig, masks, frame)
  found = fit.fit(rig, silhouettes, settings, abandons_early)
  if pictures is some(folder) {
    io.save("{folder}/{frame}.png", picture(rig, silhouettes, found.pose), durable: false)
  }

  found
}

fn print_fit(rig: Rig, frame: Str, found: Fit, angle_places: DecimalPlaces) {
  io.write_stdout(pose_table.report_row(frame, found, angle_places))
  match found.flaw {
    some(:poor_in_camera(i)) => tell("frame {frame} is a poor fit in camera {rig.cameras[i].name}")
    some(:out_of_view) => tell("frame {frame} is out of view")
    none => {}
  }
}

// Fits frames on all cores, and prints each one's row as soon as those before it are done.
fn fit_frames(rig: Rig, masks: Path, options: FitOptions) {
  angle_places = options.angle_decimals
  for axis in Axis.all {
    if axis.is_angle and not rig.limits.range(axis).can_round_to(angle_places) {
      fail WrongOption {
        message: "--angle-decimals {angle_places} is too few for the rig's limits on {axis.name}",
      }
    }
  }

  settings = Settings {
    ..Settings.of(rig, options.attempts, options.min_pixels),
    keeps_poor_fits: options.keep_poor_fits,
    angle_places,
  }

  frames = list_frames(rig, masks)
  pictures = options.pictures?.path()
  if pictures is some(folder) { io.make_folders(folder, durable: false) }
  io.write_stdout(pose_table.report_header())
  cores.fold(
    frames,
    :in_order,
    (),
    frame => (copy frame, fit_frame(rig, masks, pictures, frame, settings, not options.no_abandon)),
    (edit _, take fitted) => print_fit(rig, fitted.0, fitted.1, angle_places),
  )
}

fn draw(rig: Rig, poses: Path, out: Path) {
  text = io.read(poses).into_text() else fail bad_input(poses, "it isn't UTF-8 text")
  rows = pose_table.decode(text, rig.limits) catch e { fail bad_input(poses, e.reason) }
  for camera in rig.cameras { io.make_folders("{out}/{camera.name}", durable: false) }
  for row in rows {
    for i, mask in rig.draw(row.pose) {
      io.save(mask_file(out, rig.cameras[i], row.frame), pbm.encode(mask), durable: false)
    }
  }
}

fn calibrate_rig(file: Path, masks: Path, options: CalibrateOptions) {
  // Nothing is saved or printed until the end, or after a mask turned out to be missing or damaged.
  claim never uses Stdout except [save_and_print]
  claim never uses files except [read_rig, list_frames, read_frame, save_and_print]
  claim before save_and_print(_, _, _) { io.read never failed and pbm.decode never failed }

  // What's saved is the very rig that the scores after are for.
  claim before save_and_print(_, contents, _) {
    last calibrate.calibrate returned calibration
      and rig_file.parse(contents) returns new
      and identical(new, calibration.after.file)
  }

  (written, rig) = read_rig(file)
  frames = sample_of(list_frames(rig, masks), options.frames)
  sample = frames.map(frame => read_frame(rig, masks, frame))
  leeway = Leeway { file: written, max_shift: options.max_shift }
  fitting = Fitting { attempts: options.attempts, min_pixels: options.min_pixels }
  found = calibrate.calibrate(leeway, sample.map(silhouettes => silhouettes[..]), fitting)
  if not found.after.fits.any(fitted => fitted.pose.has(:body)) {
    fail bad_input(masks, "no frame shows an insect")
  }

  table = pose_table.comparison(frames, found.before.fits, found.after.fits)
  save_and_print(options.out.path(), found.after.file.text(), table)
}

// Does both or neither. Printing can't be undone, so it comes last.
fn save_and_print(file: Path, contents: Str, output: Str) {
  claim before io.write_stdout(_) { io.save returned _ }

  kind = io.stat(file)?.kind
  replaced = if kind is some(:file) { some(io.read(file)) } else { none }
  io.save(file, contents)
  io.write_stdout(output) catch e {
    if replaced is some(bytes) { io.save(file, bytes) }
    if kind is none { io.remove(file) }
    fail e
  }
}

fn run(command: Command) {
  match command {
    :fit(rig, masks, options) => fit_frames(read_rig(rig.path()).1, masks.path(), options)
    :draw(rig, poses, options) => draw(read_rig(rig.path()).1, poses.path(), options.out.path())
    :calibrate(rig, masks, options) => calibrate_rig(rig.path(), masks.path(), options)
  }
}

fn tell(message: Str) { Log.line("wingpose: {system.unquoted_line(message)}") }

fn complain(exit_code: u8, message: Str) -> u8 {
  tell(message)
  exit_code
}

fn main() -> u8 {
  options = cli.read<Options>("wingpose") catch e { return cli.report(e) }
  run(options.command) catch e {
    return match e {
      BadInput(bad) => complain(1, bad.message)
      WrongOption(wrong) => complain(2, wrong.message)
      io.Error(error) => complain(2, error.unquoted())
    }
  }

  0
}
