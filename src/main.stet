// The command line, the files and the exit codes.
import cli
import io
import system
import ./decimals { Decimals }
import ./drawing { Outline }
import ./layout { Layout }
import ./points_file
import ./recognition
import ./split { Tolerance }
import ./wall { Cone, Degrees, Distance, Height, Placement, Wall }

// Nothing is written unless the whole drawing was accepted.
claim before io.save_or_print(_, _) { lay_out returned _ }

// Nor is it written to a place that wasn't first found to hold nothing that must be kept.
claim before io.save_or_print(out, _) {
  last would_overwrite_work(checked) returned false and identical(checked, out)
}

// There's no other way to change a file, or to print anything but the help.
claim never uses files except [files.read, io.save_or_print]
claim never uses Stdout except [io.save_or_print, cli.read, cli.report]

// Rolls flat outlines onto a conical wall, and writes their points in three dimensions as CSV.
// FILE, or standard input, has a line `outline NAME` for each outline, and then a line `X Y` for
// each of its corners. All lengths are in one unit, such as millimeters. For --level, a line
// `baseline Y` begins a row, and a line `join NAME` puts an outline in an earlier one's letter.
data Options {
  file: cli.File?,
  base_radius: Distance,   // the wall's radius at its base
  top_radius: Distance,    // its radius at the top, or 0 if it comes to a point
  height: Height,          // its height, straight up
  at_height: Distance,     // the height at which the drawing's origin lands
  azimuth: Degrees = 0.0,  // how far around the origin lands, from the x axis toward y
  rotate: Degrees = 0.0,   // turn the drawing counterclockwise about its origin
  inside: Bool,            // letter the inside of the wall
  level: Bool,             // stand each letter upright on a level line
  tolerance: Tolerance,    // the largest chord error to allow
  decimals: Decimals = 6,  // write each number with this many decimals, from 0 to 6
  out: cli.File?,          // write here instead of standard output
}

Options is cli.Cli {
  file as "FILE",
  base_radius as "--base-radius LENGTH",
  top_radius as "--top-radius LENGTH",
  height as "--height LENGTH",
  at_height as "--at-height LENGTH",
  azimuth as "--azimuth DEGREES",
  rotate as "--rotate DEGREES",
  tolerance as "--tolerance LENGTH",
  decimals as "--decimals N",
  out as "-o --out FILE"
}

// These are written where they stand and never replaced, even if the shell has sent them to a file.
const standard_streams: List<Text> = [
  "/dev/stdout", "/dev/fd/1", "/proc/self/fd/1", "/dev/stderr", "/dev/fd/2", "/proc/self/fd/2",
]

type Failure = bad_input(Text) | write_failed(Text)

fn place_wall(options: Options) -> Wall {
  if options.level and options.rotate != 0.0 {
    fail Failure.bad_input("with --level, --rotate has to be 0")
  }

  cone = Cone {
    base_radius: options.base_radius,
    top_radius: options.top_radius,
    height: options.height,
  }

  placement = Placement {
    height: options.at_height,
    azimuth: options.azimuth,
    rotation: options.rotate,
    is_inside: options.inside,
  }

  Wall(cone, placement) catch mistake { fail Failure.bad_input(mistake.message) }
}

fn read_outlines(file: Path?) -> List<Outline> {
  bytes = io.reader_or_stdin(file).read_all() catch e { fail Failure.bad_input("{e}") }
  drawing.parse(bytes) catch e { fail Failure.bad_input("line {e.line}: {e.problem.message}") }
}

fn refuse_to_overwrite(file: Path, out: Path) {
  is_same = io.is_same_file(file, out) catch e { fail Failure.bad_input("{e}") }
  if is_same {
    fail Failure.bad_input("the points would overwrite \"{out}\", which is the file of outlines")
  }
}

// A drawing that comes through standard input has no name to compare, and after a pipe there's no
// telling which file it came from. So this goes by what's in the file that the points would go to.
fn must_be_kept(out: Path?) -> Bool {
  // An ordinary file after -o is kept unless it's empty or holds earlier points.
  claim every contents: List<u8> {
    if succeeds and out is some(file) and is_ordinary_file_with(file, contents) {
      result == not (contents.size == 0 or points_file.is_earlier_points(contents))
    }
  }

  claim if succeeds and out is some(file) { io.stat(file) returned _ }
  claim never uses files except [files.read]

  path: Path = out else "/dev/stdout"

  // Reading a pipe or a terminal could wait forever.
  if io.stat(path)?.kind != :file { return false }
  var reader = io.reader(path)
  if is_standard_stream(path) { return recognition.is_drawing(edit reader) }
  not points_file.is_empty_or_points(edit reader)
}

fn is_standard_stream(path: Path) -> Bool { standard_streams.has(path.display()) }

// Returns none if the points go to a standard stream.
fn replaced_file(out: Path?) -> Path? {
  path = try out
  if is_standard_stream(path) { none } else { path }
}

// Looking through many points takes a while, so this starts again if the file changes meanwhile.
fn must_now_be_kept(out: Path?) -> Bool {
  file = replaced_file(out) else return must_be_kept(out)
  var seen = io.stat(file)
  loop {
    answer: Bool? = must_be_kept(out) catch e {
      if io.stat(file) == seen { fail e }
      none
    }

    now = io.stat(file)
    if answer is some(is_work) and (is_work or now == seen) { return is_work }

    // A file that has just been emptied or moved away is about to be written, as by a copy.
    if (seen?.size else 0) > 0 and (now?.size else 0) == 0 { return true }
    seen = now
  }
}

fn would_overwrite_work(out: Path?) -> Bool {
  // A file is only replaced once it's been looked at. Standard output is also written if we're
  // denied a look at it, but not if the disk fails.
  claim if succeeds and not result {
    (last must_be_kept(checked) returned false and identical(checked, out))
      or (out is none and must_be_kept(out) failed io.Error { reason: :denied, .. })
  }

  must_now_be_kept(out) catch e {
    // Standard output may have been opened for us by another user, as under sudo.
    if out is none and e.reason is :denied { return false }
    fail Failure.write_failed("couldn't write the points: {e}")
  }
}

fn refuse_to_overwrite_work(out: Path?) {
  if not would_overwrite_work(out) { return }
  work = if replaced_file(out) is some(file) {
    "\"{file}\", which doesn't hold earlier points"
  } else {
    "a file of outlines"
  }

  fail Failure.bad_input("the points would overwrite {work}")
}

fn lay_out(placed_wall: Wall, outlines: [Outline], is_level: Bool) -> Layout {
  claim if succeeds {
    if is_level {
      last Layout.level returned accepted and identical(accepted, result)
    } else {
      last Layout.new returned accepted and identical(accepted, result)
    }
  }

  if is_level { Layout.level(placed_wall, outlines) } else { Layout(placed_wall, outlines) }
}

fn run(options: Options) {
  // What's traced is the drawing that was accepted.
  claim before Layout.trace(placed, _, _) {
    last lay_out returned accepted and identical(accepted, placed)
  }

  // Rounding gets its share of the user's tolerance, and what's written is split for the rest.
  // The drawing's own faults come first.
  claim before points_file.tolerance_for_splitting(tolerance, places) {
    tolerance == options.tolerance and places == options.decimals and lay_out returned _
  }

  claim before points_file.write(_, _, _, _) {
    last points_file.tolerance_for_splitting returned some(_)
  }

  claim before Layout.trace(_, tolerance, _) {
    every points_file.tolerance_for_splitting returned left { left == tolerance }
  }

  claim if succeeds { points_file.write returned _ and Layout.trace returned _ }

  claim before decimals.fixed(_, places) { places == options.decimals }

  placed_wall = place_wall(options)
  outlines = read_outlines(options.file?.path())
  if options.file is some(file) and options.out is some(out) {
    refuse_to_overwrite(file.path(), out.path())
  }

  destination = options.out?.path()
  refuse_to_overwrite_work(destination)

  placed = lay_out(placed_wall, outlines, options.level)
  left = points_file.tolerance_for_splitting(options.tolerance, options.decimals) else {
    needed = points_file.least_tolerance(options.decimals).without_exponent()
    fail Failure.bad_input(
      "--decimals {options.decimals} needs a --tolerance of at least {needed}; raise one of them"
    )
  }

  if placed.goes_past_a_full_turn() {
    print_message(
      "warning: the drawing goes more than once around the wall, and may overlap itself"
    )
  }

  io.save_or_print(destination, add => {
    // The points take a file's place only if it was looked at after the last of them was made.
    claim if succeeds and destination is some(file) and not is_standard_stream(file) {
      after points_file.write returned _ {
        last would_overwrite_work(checked) returned false and identical(checked, destination)
      }
    }

    points_file.write(placed, left, options.decimals, add)

    // That may have taken a while. Failing here leaves the file as it now stands.
    if replaced_file(destination) is not none { refuse_to_overwrite_work(destination) }
  }) catch io.Error(e) {
    fail Failure.write_failed("couldn't write the points: {e}")
  }
}

fn print_message(message: Str) { Log.line("wall-letters: {system.unquoted_line(message)}") }

fn main() -> u8 {
  options = cli.read<Options>("wall-letters") catch e { return cli.report(e) }
  run(options) catch e {
    match e {
      layout.Rejected(rejected) => {
        for rejection in rejected.rejections { print_message(rejection.message()) }
        return 1
      }
      layout.NoGap(_) => {
        print_message(
          "the drawing leaves no gap around the apex, so it would be torn; try mapping it in parts"
        )
        return 1
      }
      layout.LettersWithoutGap(torn) => {
        for name in torn.names {
          print_message("letter \"{name}\" leaves no gap around the apex, so it would be torn")
        }

        return 1
      }
      layout.Collision(collision) => {
        for name in collision.names {
          print_message("letter \"{name}\" would collide with another on the wall")
        }

        return 1
      }
      Failure(:bad_input(message)) => {
        print_message(message)
        return 2
      }
      Failure(:write_failed(message)) => {
        print_message(message)
        return 3
      }
    }
  }

  0
}

// What the claims mean.

spec fn is_ordinary_file_with(path: Path, contents: [u8]) -> Bool {
  not is_standard_stream(path)
    and (any io.stat(looked_at) returned some(stat) { looked_at == path and stat.kind == :file })
    and io.holds(path.display(), contents)
}
