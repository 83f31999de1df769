// The command line, the files and the exit codes.
import cli
import io
import system
import ./decimals { Decimals }
import ./destination { Destination }
import ./drawing { Outline }
import ./layout { Layout }
import ./points_file
import ./split { Tolerance }
import ./wall { Cone, Degrees, Distance, Height, Placement, Wall }

// Nothing is written unless the whole drawing was accepted.
claim before io.save_or_print(_, _) { lay_out returned _ }

// Nor is it written to a place that wasn't first found to hold nothing that must be kept.
claim before io.save_or_print(out, _) {
  last Destination.check_contents(checked) returned _ and identical(checked, Destination.of(out))
}

// There's no other way to change a file, or to print anything but the help.
claim never uses files except [files.read, io.save_or_print]
claim never uses Stdout except [io.save_or_print, cli.read, cli.report]

// What's traced is the drawing that was accepted.
claim before Layout.trace(placed, _, _) {
  last lay_out returned accepted and identical(accepted, placed)
}

// The drawing's own faults come first. Then rounding gets its share of the tolerance, and what's
// written is split for the rest.
claim before decimals.tolerance_for_splitting(_, _) { lay_out returned _ }
claim before points_file.write(_, _, _, _) { last decimals.tolerance_for_splitting returned _ }

claim before Layout.trace(_, tolerance, _) {
  every decimals.tolerance_for_splitting returned left { left == tolerance }
}

// Rolls flat outlines onto a conical wall, and writes their points in three dimensions as CSV.
// FILE, or standard input, has a line `outline NAME` for each outline, and then a line `X Y` for
// each of its corners. All lengths are in one unit, such as millimeters. For --level, a line
// `baseline Y` begins a row, and a line `join NAME` puts an outline in an earlier one's letter.
data Options {
  file: cli.File?,
  base_radius: Distance,   // the wall's radius at its base
  top_radius: Distance,    // its radius at the top, or 0 if it comes to a point
  height: Height,          // its height, straight up
  at_height: Distance,     // the height at which the drawing's origin lands
  azimuth: Degrees = 0.0,  // how far around the origin lands, from the x axis toward y
  rotate: Degrees = 0.0,   // turn the drawing counterclockwise about its origin
  inside: Bool,            // letter the inside of the wall
  level: Bool,             // stand each letter upright on a level line
  tolerance: Tolerance,    // the largest chord error to allow
  decimals: Decimals = 6,  // write each number with this many decimals, from 0 to 6
  out: cli.File?,          // write here instead of standard output
}

Options is cli.Cli {
  file as "FILE",
  base_radius as "--base-radius LENGTH",
  top_radius as "--top-radius LENGTH",
  height as "--height LENGTH",
  at_height as "--at-height LENGTH",
  azimuth as "--azimuth DEGREES",
  rotate as "--rotate DEGREES",
  tolerance as "--tolerance LENGTH",
  decimals as "--decimals N",
  out as "-o --out FILE"
}

const full_turn_warning =
  "warning: the drawing goes more than once around the wall, and may overlap itself"

// An option or the file of outlines is wrong.
data BadInput { message: Text }

fn place_wall(options: Options) -> Wall {
  if options.level and options.rotate != 0.0 {
    fail BadInput { message: "with --level, --rotate has to be 0" }
  }

  cone = Cone {
    base_radius: options.base_radius,
    top_radius: options.top_radius,
    height: options.height,
  }

  placement = Placement {
    height: options.at_height,
    azimuth: options.azimuth,
    rotation: options.rotate,
    is_inside: options.inside,
  }

  Wall(cone, placement) catch mistake { fail BadInput { message: mistake.message } }
}

fn read_outlines(file: Path?) -> List<Outline> {
  bytes = io.reader_or_stdin(file).read_all() catch e { fail BadInput { message: "{e}" } }
  drawing.parse(bytes) catch e {
    fail BadInput { message: "line {e.line}: {e.problem.message}" }
  }
}

fn lay_out(placed_wall: Wall, outlines: [Outline], is_level: Bool) -> Layout {
  claim if succeeds {
    if is_level {
      last Layout.level returned accepted and identical(accepted, result)
    } else {
      last Layout.new returned accepted and identical(accepted, result)
    }
  }

  if is_level { Layout.level(placed_wall, outlines) } else { Layout(placed_wall, outlines) }
}

fn run(options: Options) {
  // The points are made as the options say, and go where they say.
  claim before decimals.tolerance_for_splitting(tolerance, places) {
    tolerance == options.tolerance and places == options.decimals
  }

  claim before decimals.fixed(_, places) { places == options.decimals }
  claim before Destination.write(to, _, _, _) { identical(to, Destination.of(options.out?.path())) }
  claim if succeeds { points_file.write returned _ and Layout.trace returned _ }

  placed_wall = place_wall(options)
  outlines = read_outlines(options.file?.path())

  out = Destination.of(options.out?.path())
  out.compare_with_input(options.file?.path())
  out.check_contents()

  placed = lay_out(placed_wall, outlines, options.level)
  tolerance = decimals.tolerance_for_splitting(options.tolerance, options.decimals)
  if placed.goes_past_a_full_turn() { print_message(full_turn_warning) }
  out.write(placed, tolerance, options.decimals)
}

fn print_message(message: Str) { Log.line("wall-letters: {system.unquoted_line(message)}") }

fn report(exit_code: u8, messages: [Text]) -> u8 {
  for message in messages { print_message(message) }
  exit_code
}

fn main() -> u8 {
  options = cli.read<Options>("wall-letters") catch e { return cli.report(e) }
  run(options) catch e {
    return match e {
      layout.Refusal(refusal) => report(1, refusal.messages())
      BadInput(mistake) => report(2, [mistake.message])
      decimals.TooFew(too_few) => report(2, [too_few.message()])
      destination.Refusal(refusal) => report(2, [refusal.message()])
      destination.WriteFailed(failure) => report(3, [failure.message()])
    }
  }

  0
}
