// The wingpose command. This is the only module that touches files.
import cli
import io
import system
import ./pbm
import ./pose_table
import ./rig { Rig }
import ./rig_file

// Recovers an insect's wing angles from its silhouettes.
data Options { command: Command }

type Command =
  | draw(rig: cli.File, poses: cli.File, DrawOptions)  // draw the silhouettes of a table of poses

data DrawOptions {
  out: cli.File,  // the folder for the masks, which are saved as CAMERA/FRAME.pbm
}

Options is cli.Cli { command as "COMMAND" }
DrawOptions is cli.Cli { out as "--out MASKS" }

// An input was read, but isn't what it should be.
data BadInput { message: Text }

fn bad_input(file: Path, reason: Str) -> BadInput { BadInput { message: "{file}: {reason}" } }

fn read_rig(file: Path) -> Rig {
  text = io.read(file)
  rig_file.decode(text) catch e { fail bad_input(file, e.reason) }
}

fn draw(rig: Rig, poses: Path, out: Path) {
  text = io.read_text(poses)
  rows = pose_table.decode(text, rig.limits) catch e { fail bad_input(poses, e.reason) }
  for camera in rig.cameras { io.make_folders("{out}/{camera.name}", durable: false) }
  for row in rows {
    for i, mask in rig.draw(row.pose) {
      io.save("{out}/{rig.cameras[i].name}/{row.frame}.pbm", pbm.encode(mask), durable: false)
    }
  }
}

fn run(command: Command) {
  match command {
    :draw(rig, poses, options) => draw(read_rig(rig.path()), poses.path(), options.out.path())
  }
}

fn report(exit_code: u8, message: Str) -> u8 {
  io.report(exit_code, "wingpose: {system.unquoted_line(message)}")
}

fn main() -> u8 {
  options = cli.read<Options>("wingpose") catch e { return cli.report(e) }
  run(options.command) catch e {
    return match e {
      BadInput(bad) => report(1, bad.message)
      io.Error(error) => report(2, error.unquoted())
    }
  }

  0
}
