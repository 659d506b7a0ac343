// The command: reads a setup file, prints its report, and saves its map.
import cli
import io
import system
import ./exposure { Camera, Iso, Shutter }
import ./f_stop { Spelling, FStop }
import ./grid { Resolution }
import ./light_map
import ./report
import ./setup
import ./solve
import ./target

// Plans studio lighting: meters the marked points of a setup file, and maps the light.
data Options {
  setup: cli.File,
  iso: Iso = 100,  // the camera's ISO
  shutter: Shutter = exposure.usual_shutter,  // the shutter speed, in seconds
  target: FStop?,  // also print the power settings that give this f-stop at the first point
  solve: Bool,  // find the powers that best meet the points' wants, and use those
  camera_labels: Bool,  // write f-stops as a camera does: f/6.3 for f/5.6+1/3
  map: cli.File?,  // save a false-color map of the plane, as a PPM
  size: Resolution = 800,  // the map's pixels along the plane's longer side
} where not solve or target is none, "--solve and --target can't be used together"

Options is cli.Cli {
  setup as "SETUP"
  shutter as "--shutter SECONDS"
  target as "--target F-STOP"
  map as "--map FILE"
}

// The ways that a run can fail. Each one holds the message for the user.
type Failure = bad_setup(Text) | bad_option(Text) | read_failed(Text) | write_failed(Text)

spec fn is_chosen(camera: Camera, options: Options) -> Bool {
  camera.iso == options.iso and identical(camera.shutter, options.shutter)
}

// Whether a file has nothing to lose but a picture: it's empty, or it begins as a PPM does.
spec fn is_expendable(contents: [u8]) -> Bool {
  contents.is_empty()
    or (contents.size >= 3
      and contents[0] == 'P'
      and contents[1] is '3' | '6'
      and contents[2] is ' ' | '\t'..='\r')
}

fn run(options: Options) {
  // The report, the power settings and the map are all for the camera that the options describe.
  claim before report.text(_, used, _) { is_chosen(used, options) }
  claim before target.advice(stop, _, used, _) {
    is_chosen(used, options) and stop == options.target
  }

  claim before light_map.draw(_, used, size) { is_chosen(used, options) and size == options.size }
  claim before solve.solved(_, used) { is_chosen(used, options) and options.solve }
  claim before solve.misses_table(_, used, _) { is_chosen(used, options) }

  // With --solve, they're all for the powers that it found.
  claim before report.text(shown, _, _) {
    if options.solve {
      any solve.solved(_, _) returned found { identical(shown, found) }
    }
  }

  claim before light_map.draw(shown, _, _) {
    if options.solve {
      any solve.solved(_, _) returned found { identical(shown, found) }
    }
  }

  claim before solve.misses_table(shown, _, _) {
    any solve.solved(_, _) returned found { identical(shown, found) }
  }

  // --camera-labels alone chooses the spelling.
  claim before report.text(_, _, used) { (used is :camera) == options.camera_labels }
  claim before target.advice(_, _, _, used) { (used is :camera) == options.camera_labels }
  claim before solve.misses_table(_, _, used) { (used is :camera) == options.camera_labels }

  // The one file that's written is the map, once it has been found not to be the setup file.
  claim never uses files except [files.read, io.save]
  claim before io.save(path, _, _) { io.is_same_file(path, options.setup.path()) returned false }

  // If a file was there, it has been read, and it held nothing but a PPM.
  claim before io.save(path, _, _) {
    any io.stat(looked_at) returned found {
      looked_at == path
        and if found?.kind is :file {
          every contents: List<u8> {
            if io.holds(path.display(), contents) { is_expendable(contents) }
          }
        }
    }
  }

  bytes = io.read(options.setup.path()) catch e { fail Failure.read_failed("{e}") }
  written = setup.parse(bytes) catch e { fail Failure.bad_setup("{options.setup.text()}: {e}") }
  camera = Camera { iso: options.iso, shutter: options.shutter }
  setup = if options.solve {
    solve.solved(written, camera) catch e { fail Failure.bad_setup(e.message()) }
  } else {
    written
  }

  spelling: Spelling = if options.camera_labels { :camera } else { :standard }
  var text = report.text(setup, camera, spelling)
  if options.solve { text.add("\n{solve.misses_table(setup, camera, spelling)}") }
  if options.target is some(wanted) {
    advice = target.advice(wanted, setup, camera, spelling) catch e {
      fail Failure.bad_setup(e.message)
    }

    text.add("\n{advice}")
  }

  if options.map is some(file) {
    is_setup = io.is_same_file(file.path(), options.setup.path()) catch e {
      fail Failure.write_failed("{e}")
    }

    if is_setup {
      fail Failure.bad_option("--map would overwrite the setup file")
    }

    // Drawing can take seconds, so the file is looked at afterward, just before it's replaced.
    ppm = light_map.draw(setup, camera, options.size).ppm()
    is_allowed = may_replace(file.path()) catch e {
      fail Failure.read_failed("--map won't replace a file that it can't read: {e}")
    }

    if not is_allowed {
      fail Failure.bad_option("--map would overwrite {file.text()}, which isn't a PPM")
    }

    io.save(file.path(), ppm) catch e { fail Failure.write_failed("{e}") }
  }

  io.with_stdout(add => add(text)) catch e {
    fail Failure.write_failed("the report is incomplete: {e}")
  }
}

// Only a regular file is read, since `io.save` replaces nothing else, and a device could wait.
fn may_replace(path: Path) -> Bool {
  if io.stat(path)?.kind is not :file { return true }

  var start = [u8(0); 3]
  size = io.open(path).read_at(0, edit start)
  size == 0 or (size == 3 and start is ['P', '3' | '6', ' ' | '\t'..='\r'])
}

// Prints the message on standard error, with any control characters escaped, and returns the code.
fn report_error(exit_code: u8, message: Str) -> u8 {
  io.report(exit_code, "lightplan: {system.unquoted_line(message)}")
}

fn main() -> u8 {
  claim never uses files except [run]

  options = cli.read<Options>("lightplan") catch e { return cli.report(e) }
  run(options) catch failure {
    return match failure {
      :bad_setup(message) => report_error(1, message)
      :bad_option(message) | :read_failed(message) => report_error(2, message)
      :write_failed(message) => report_error(3, message)
    }
  }

  0
}
