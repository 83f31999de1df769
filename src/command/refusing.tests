// Drawings that can't go on the wall without --level.
import server/scenarios { CommandResult, read_file, run_command }
import ../main { no_gap, old_points, pointed, refusal, ring, roof, stroke, with_tool }
import ../sample_walls { roof_stroke }

test "every rejected outline is named, and nothing is written" with scenarios {
  input = "{stroke}outline O\n-50 200\n50 200\n0 300\noutline T\n-50 250\n50 250\n"
  stderr = """
    wall-letters: outline "O" encloses the apex
    wall-letters: outline "T" touches or crosses the apex, on its segment from (-50, 250) to (50, 250)

    """
  with_tool(() => {
    expect run_command("{pointed} --tolerance 1", input: input)
      == CommandResult { exit_code: 1, stderr }
    expect run_command("{pointed} --tolerance 1 -o old", input: input)
      == CommandResult { exit_code: 1, stderr }
    expect read_file("old") == old_points
  })
}

test "a segment that crosses the apex is rejected, though its corners are well clear"
    with scenarios {
  input = "{stroke}outline crossbar\n-100 250\n100 250\n"
  reason = "touches or crosses the apex, on its segment from (-100, 250) to (100, 250)"
  with_tool(() => {
    expect run_command("{pointed} --tolerance 200", input: input)
      == refusal(1, "outline \"crossbar\" {reason}")
  })
}

test "a segment that passes the top is rejected, though its corners are on the wall"
    with scenarios {
  options = "--base-radius 450 --top-radius 150 --height 400 --at-height 200 --tolerance 200"
  with_tool(() => {
    expect run_command(options, input: "outline bar\n-200 260.5\n200 260.5\n")
      == refusal(1, "outline \"bar\" runs 10.5 past the top of the wall")
  })
}

test "an outline may be a millionth past the base, but not two" with scenarios {
  options = "--base-radius 300 --top-radius 0 --height 400 --at-height 280 --tolerance 1"
  stdout = """
    outline,x,y,z,distance,flat_x,flat_y
    a,300.000001,0.000000,-0.000001,0.000000,0.000000,-350.000001
    a,84.000000,0.000000,288.000000,360.000001,0.000000,10.000000
    a,300.000001,0.000000,-0.000001,720.000002,0.000000,-350.000001

    """
  with_tool(() => {
    expect run_command(options, input: "outline a\n0 -350.000001\n0 10\n")
      == CommandResult { stdout }
    expect run_command(options, input: "outline a\n0 -350.000002\n0 10\n")
      == refusal(1, "outline \"a\" runs 0.000002 past the base of the wall")
  })
}

test "strokes that join in a ring are refused" with scenarios {
  with_tool(() => {
    run = run_command("{roof} --tolerance 50", input: ring)
    expect run == refusal(1, no_gap)
    expect run_command("{roof} --tolerance 999 -o old", input: ring) == run
      and read_file("old") == old_points
    expect run_command("{roof} --tolerance 999 -o new", input: ring) == run
      and read_file("new") is none
  })
}

test "staggered rows that would part a letter from its hole are refused" with scenarios {
  rows =
    roof_stroke("front", -70, 70) + roof_stroke("right", 60, 175) + roof_stroke("left", -175, -60)
  letter = roof_stroke("letter", 168, 190) + roof_stroke("hole", 182, 186)
  with_tool(() => {
    expect run_command("{roof} --tolerance 999", input: rows + letter) == refusal(1, no_gap)
  })
}

test "if an outline is rejected, nothing is said of a gap" with scenarios {
  with_tool(() => {
    expect run_command("{roof} --tolerance 999", input: "{ring}outline low\n0 0\n0 -10\n")
      == refusal(1, "outline \"low\" runs 10 past the base of the wall")
  })
}
