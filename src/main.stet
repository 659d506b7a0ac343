// The command: reads a setup file, prints its report, and saves its map.
import cli
import io
import system
import ./exposure { Camera, Iso, Shutter }
import ./f_stop { Spelling, FStop }
import ./grid { Resolution }
import ./light_map
import ./map_file
import ./report
import ./setup { Setup }
import ./solve
import ./target

// Plans studio lighting: meters the marked points of a setup file, and maps the light.
data Options {
  setup: cli.File,
  iso: Iso = 100,  // the camera's ISO
  shutter: Shutter = exposure.usual_shutter,  // the shutter speed, in seconds
  target: FStop?,  // also print the power settings that give this f-stop at the first point
  solve: Bool,  // find the powers that best meet the points' wants, and use those
  camera_labels: Bool,  // write f-stops as a camera does: f/6.3 for f/5.6+1/3
  map: cli.File?,  // save a false-color map of the plane, as a PPM
  size: Resolution = 800,  // the map's pixels along the plane's longer side
} where not solve or target is none, "--solve and --target can't be used together"

Options is cli.Cli {
  setup as "SETUP"
  shutter as "--shutter SECONDS"
  target as "--target F-STOP"
  map as "--map FILE"
}

fn Options.camera(self) -> Camera { Camera { iso: @iso, shutter: @shutter } }

// The ways that a run can fail. Each one holds the message for the user.
type Failure =
  | bad_setup(Text)  // It has a mistake, or it can't give what the options ask for.
  | unreadable_setup(Text)
  | map_refused(Text)  // The map's file may hold something that mustn't be lost.
  | write_failed(Text)

spec fn is_chosen(camera: Camera, options: Options) -> Bool {
  camera.iso == options.iso and identical(camera.shutter, options.shutter)
}

spec fn was_solved(shown: Setup) -> Bool {
  any solve.solved(_, _) returned found { identical(shown, found) }
}

// The claims are here, and not on the steps, so that they cover every call that a run makes.
fn run(options: Options) {
  // The report, the power settings and the map are all for the camera that the options describe.
  claim before report.text(_, used, _) { is_chosen(used, options) }
  claim before target.advice(stop, _, used, _) {
    is_chosen(used, options) and stop == options.target
  }

  claim before light_map.draw(_, used, size) { is_chosen(used, options) and size == options.size }
  claim before solve.solved(_, used) { is_chosen(used, options) and options.solve }
  claim before solve.misses_table(_, used, _) { is_chosen(used, options) }

  // With --solve, they're all for the powers that it found.
  claim before report.text(shown, _, _) {
    if options.solve { was_solved(shown) }
  }

  claim before light_map.draw(shown, _, _) {
    if options.solve { was_solved(shown) }
  }

  claim before solve.misses_table(shown, _, _) { was_solved(shown) }

  // --camera-labels alone chooses the spelling.
  claim before report.text(_, _, used) { (used is :camera) == options.camera_labels }
  claim before target.advice(_, _, _, used) { (used is :camera) == options.camera_labels }
  claim before solve.misses_table(_, _, used) { (used is :camera) == options.camera_labels }

  // The one file that's written is the map, and never over the setup file or anything but a PPM.
  claim never uses files except [files.read, io.save]
  claim before io.save(path, _, _) { io.is_same_file(path, options.setup.path()) returned false }
  claim before io.save(path, _, _) { map_file.was_found_expendable(path) }

  written = read_setup(options.setup)
  setup = if options.solve { solve_setup(written, options.camera()) } else { written }
  text = whole_report(setup, options)
  if options.map is some(file) { save_map(file, setup, options) }
  print_report(text)
}

fn read_setup(file: cli.File) -> Setup {
  bytes = io.read(file.path()) catch e { fail Failure.unreadable_setup("{e}") }
  setup.parse(bytes) catch e { fail Failure.bad_setup("{file.text()}: {e}") }
}

fn solve_setup(written: Setup, camera: Camera) -> Setup {
  solve.solved(written, camera) catch e { fail Failure.bad_setup(e.message()) }
}

// Returns the report, with the table that --solve or --target adds.
fn whole_report(setup: Setup, options: Options) -> Text {
  camera = options.camera()
  spelling: Spelling = if options.camera_labels { :camera } else { :standard }
  var text = report.text(setup, camera, spelling)
  if options.solve { text.add("\n{solve.misses_table(setup, camera, spelling)}") }
  if options.target is some(wanted) {
    advice = target.advice(wanted, setup, camera, spelling) catch e {
      fail Failure.bad_setup(e.message)
    }

    text.add("\n{advice}")
  }

  text
}

fn save_map(file: cli.File, setup: Setup, options: Options) {
  {
    // `save` would refuse this too, but only after the drawing, which can take seconds.
    map_file.refuse_setup(file, options.setup)
    map_file.save(file, light_map.draw(setup, options.camera(), options.size).ppm(), options.setup)
  } catch e {
    match e {
      map_file.Refusal(refusal) => fail Failure.map_refused(refusal.message())
      io.Error(error) => fail Failure.write_failed("{error}")
    }
  }
}

fn print_report(text: Str) {
  io.with_stdout(add => add(text)) catch e {
    fail Failure.write_failed("the report is incomplete: {e}")
  }
}

// Prints the message on standard error, with any control characters escaped, and returns the code.
fn report_error(exit_code: u8, message: Str) -> u8 {
  io.report(exit_code, "lightplan: {system.unquoted_line(message)}")
}

fn main() -> u8 {
  claim never uses files except [run]

  options = cli.read<Options>("lightplan") catch e { return cli.report(e) }
  run(options) catch failure {
    return match failure {
      :bad_setup(message) => report_error(1, message)
      :unreadable_setup(message) | :map_refused(message) => report_error(2, message)
      :write_failed(message) => report_error(3, message)
    }
  }

  0
}
