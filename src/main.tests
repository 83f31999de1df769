// These tests run the real main on a simulated machine. This file has the command line and the file
// of outlines, and the helpers that the tests of other subjects share. Those tests are in command/.
import server/scenarios { CommandResult, read_file, run_command }

// The origin is 250 from the apex, where the radius is 150.
pub const pointed = "--base-radius 300 --top-radius 0 --height 400 --at-height 200"

// The apex is at (0, 500), and the fan reaches 144 degrees to each side of the origin.
pub const roof = "--base-radius 400 --top-radius 0 --height 300 --at-height 0"

pub const tower = "--base-radius 1200 --top-radius 600 --height 2000 --at-height 800"
pub const bowl = "--base-radius 600 --top-radius 1200 --height 800 --at-height 400"

pub const stroke = "outline I\n0 0\n0 50\n"
pub const stroke_points = """
  outline,x,y,z,distance,flat_x,flat_y
  I,150.000000,0.000000,200.000000,0.000000,0.000000,0.000000
  I,120.000000,0.000000,240.000000,50.000000,0.000000,50.000000
  I,150.000000,0.000000,200.000000,100.000000,0.000000,0.000000

  """

pub const header = "outline,x,y,z,distance,flat_x,flat_y"
pub const old_points = "{header}\nold,1,2,3,0,0,0\n"

pub const ring =
  "outline a\n-200 400\n200 400\noutline b\n200 400\n0 700\noutline c\n0 700\n-200 400\n"

pub const no_gap =
  "the drawing leaves no gap around the apex, so it would be torn; try mapping it in parts"

pub const laps_the_wall =
  "wall-letters: warning: the drawing goes more than once around the wall, and may overlap itself\n"

pub fn with_tool(scene: fn()) {
  scenarios.run(main, autostart: false, files: [("in", stroke), ("old", old_points)], scene)
}

pub fn refusal(exit_code: u8, message: Str) -> CommandResult {
  CommandResult { exit_code, stderr: "wall-letters: {message}\n" }
}

pub fn refusal_to_overwrite(name: Str) -> CommandResult {
  refusal(2, "the points would overwrite \"{name}\", which doesn't hold earlier points")
}

pub fn rows_of(name: Str, run: CommandResult) -> List<Text> {
  run.stdout.lines().filter(row => row.starts_with("{name},")).map(row => "{row}")
}

test "points come from a file or standard input, and go to a file or standard output"
    with scenarios {
  with_tool(() => {
    expect run_command("{pointed} --tolerance 0.1 in") == CommandResult { stdout: stroke_points }
    expect run_command("{pointed} --tolerance 0.1 -o out", input: stroke) == CommandResult {}
    expect read_file("out") == stroke_points
  })
}

test "a name is quoted if it has to be" with scenarios {
  with_tool(() => {
    run = run_command("{pointed} --tolerance 1", input: "outline É, \"big\"\n0 0\n0 50")
    expect run.stdout.lines()[1].starts_with("\"É, \"\"big\"\"\",150.000000,")
  })
}

test "the last of an option that's given twice counts" with scenarios {
  input = "outline A\n0 0\n100 0\n"
  with_tool(() => {
    fine = run_command("{pointed} --tolerance 1", input: input)
    expect run_command("{pointed} --tolerance 999 --tolerance 1", input: input) == fine
    expect run_command("{pointed} --tolerance 1 --tolerance 999", input: input) != fine
  })
}

test "input that can't be used is refused with 2" with scenarios {
  with_tool(() => {
    expect run_command("{pointed} --tolerance 1 x") == refusal(2, "\"x\": no such file or folder")
    expect run_command("{pointed} --tolerance 1", input: "\n1 2")
      == refusal(2, "line 2: a corner has to come after a line `outline NAME`")
    expect run_command("{pointed} --tolerance 1 --at-height 401 in")
      == refusal(2, "the placement is above the top of the wall")
    expect run_command("{pointed} --tolerance 1 in -o ./in")
      == refusal(2, "the points would overwrite \"./in\", which is the file of outlines")
    expect read_file("in") == stroke
    for option in [
      "--tolerance 0", "--tolerance nan", "--height 0", "--top-radius -1", "--top-radius 300",
      "--rotate 361",
    ] {
      run = run_command("{pointed} --tolerance 1 {option} in")
      expect run.exit_code == 2 and run.stdout == ""
    }
  })
}

test "an outline after a comment that ends with a bare CR is written, by itself" with scenarios {
  input = "outline a\n0 0\n0 50\n# next\routline b\r\n100 0\n100 50\n"
    + "# second row\routline bar\r0 -100\r60 -100\r"
  stdout = """
    outline,x,y,z,distance,flat_x,flat_y
    a,960.000000,0.000000,800.000000,0.000000,0.000000,0.000000
    a,945.632606,0.000000,847.891314,50.000000,0.000000,50.000000
    a,960.000000,0.000000,800.000000,100.000000,0.000000,0.000000
    b,955.227098,99.834259,798.566835,0.000000,100.000000,0.000000
    b,940.787354,99.829190,846.436384,50.000000,100.000000,50.000000
    b,955.227098,99.834259,798.566835,100.000000,100.000000,0.000000
    bar,988.734789,0.000000,704.217371,0.000000,0.000000,-100.000000
    bar,987.065237,59.966227,703.716352,60.000000,60.000000,-100.000000
    bar,988.734789,0.000000,704.217371,120.000000,0.000000,-100.000000

    """
  with_tool(() => {
    expect run_command("{tower} --tolerance 50", input: input) == CommandResult { stdout }
  })
}

test "a baseline just after its outline's name is a mistake" with scenarios {
  input = "outline a\nbaseline -400\n-600 -400\n-600 -200\n"
  with_tool(() => {
    expect run_command("{tower} --tolerance 50 {each("--level", "")}", input: input)
      == refusal(2, "line 2: `baseline` goes before `outline`, not among an outline's corners")
  })
}

test "without --level, baselines and joins are checked and otherwise ignored" with scenarios {
  dot = "outline dot\n90 60\n90 70\n"
  with_tool(() => {
    plain = run_command("{pointed} --tolerance 1", input: stroke + dot)
    expect plain.exit_code == 0
    expect run_command("{pointed} --tolerance 1", input: "baseline 900\n{stroke}{dot}join I")
      == plain
    expect run_command("{pointed} --tolerance 1", input: "{stroke}join dot\n{dot}")
      == refusal(2, "line 4: a line `join NAME` has to name an earlier outline")
    expect run_command("{pointed} --tolerance 1", input: "baseline low\n{stroke}")
      == refusal(2, "line 1: expected `baseline Y`, where Y is one number")
  })
}
