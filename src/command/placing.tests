// Where a drawing lands without --level, and which way it goes around the apex.
import vectors { Vec3, vec3 }
import server/scenarios { CommandResult, run_command }
import ../main { laps_the_wall, no_gap, pointed, refusal, roof, rows_of, tower, with_tool }
import ../sample_walls { roof_stroke }

type OnFan = Int where -141 <= it <= 141
type Logos = List<OnFan> where 1 <= it.size <= 5

fn expect_each_lands_as_by_itself(outlines: [Text]) {
  together = run_command("{roof} --tolerance 999", input: outlines.join(""))
  expect together.exit_code == 0
  for i, outline in outlines {
    expect rows_of("{i}", together)
      == rows_of("{i}", run_command("{roof} --tolerance 999", input: outline))
  }

  expect not together.stderr.contains("outline")  // No warning names one.
}

fn position_in(row: Str) -> Vec3<F64> {
  numbers = row.split(',').filter_map(cell => cell.to_float())
  vec3(numbers[1], numbers[2], numbers[3])  // The first is the outline's name.
}

type Sweep = Int where 1 <= it <= 170
type Sweeps = List<Sweep> where 2 <= it.size <= 12

// From (0, 0) to (250, 0) is 45 degrees of the fan, and so 75 around the wall.
test "the placement's options move the lettering" with scenarios {
  with_tool(() => {
    for (options, end) in [
      ("", "54.903811,204.903811,117.157288"),
      ("--inside", "54.903811,-204.903811,117.157288"),
      ("--azimuth -75", "212.132034,0.000000,117.157288"),
      ("--rotate 180", "54.903811,-204.903811,117.157288"),
    ] {
      run = run_command("{pointed} --tolerance 999 {options}", input: "outline A\n0 0\n250 0")
      expect run.stdout.lines()[2] == "A,{end},250.000000,250.000000,0.000000"
    }
  })
}

test "the placement's options combine, and a byte-order mark and repeated corners are dropped"
    with scenarios {
  input = "\u{feff}outline A\n0 0\n200 0\n200 0\n100 300\n0 0\n"
  stdout = """
    outline,x,y,z,distance,flat_x,flat_y
    A,678.822510,678.822510,800.000000,0.000000,0.000000,0.000000
    A,769.921185,526.263552,891.352637,200.000000,200.000000,0.000000
    A,569.585594,659.170545,1096.106912,516.227766,100.000000,300.000000
    A,678.822510,678.822510,800.000000,832.455532,0.000000,0.000000

    """
  with_tool(() => {
    expect run_command("{tower} --tolerance 200 --azimuth 45 --rotate 30 --inside", input: input)
      == CommandResult { stdout }
  })
}

test "the most nearly upright wall is accepted" with scenarios {
  upright = "--base-radius 1000 --top-radius 999.999 --height 1000 --at-height 500"
  input = "outline I\n0 0\n0 50\n"
  stdout = """
    outline,x,y,z,distance,flat_x,flat_y
    I,999.999500,0.000000,500.000000,0.000000,0.000000,0.000000
    I,999.999450,0.000000,550.000000,50.000000,0.000000,50.000000
    I,999.999500,0.000000,500.000000,100.000000,0.000000,0.000000

    """
  with_tool(() => {
    expect run_command("{upright} --tolerance 0.1", input: input) == CommandResult { stdout }
  })
}

test "a drawing that laps the wall is written, with a warning" with scenarios {
  with_tool(() => {
    run = run_command(
      "--base-radius 50 --top-radius 40 --height 400 --at-height 200 --tolerance 1",
      input: "outline A\n0 0\n300 0",
    )
    expect run.exit_code == 0 and run.stdout.lines().size > 20
    expect run.stderr == laps_the_wall
  })
}

test "a segment that laps the wall ends on its second lap" with scenarios {
  options = "--base-radius 50 --top-radius 40 --height 400 --at-height 200 --tolerance 200"
  stdout = """
    outline,x,y,z,distance,flat_x,flat_y
    belt,45.000000,0.000000,200.000000,0.000000,0.000000,0.000000
    belt,43.264098,14.471789,175.186644,300.000000,300.000000,0.000000
    belt,45.000000,0.000000,200.000000,600.000000,0.000000,0.000000

    """
  with_tool(() => {
    expect run_command(options, input: "outline belt\n0 0\n300 0\n")
      == CommandResult { stdout, stderr: laps_the_wall }
  })
}

test "a logo isn't moved by one in front and one on the other side" with scenarios {
  front = "outline front\n-50 200\n50 200\n"
  right = "outline right\n250 700\n200 750\n"
  left = "outline left\n-250 650\n-200 750\n"
  with_tool(() => {
    without_left = run_command("{roof} --tolerance 999", input: front + right)
    run = run_command("{roof} --tolerance 999", input: front + right + left)
    expect run.exit_code == 0 and run.stderr == "" and without_left.stderr == ""
    expect rows_of("right", run) == rows_of("right", without_left)
  })
}

test "one logo doesn't move another" with scenarios {
  input = "outline left\n-300 460\n-300 470\noutline right\n180 740\n210 780\n"
  stdout = """
    outline,x,y,z,distance,flat_x,flat_y
    left,-54.493604,-235.911948,118.407049,0.000000,-300.000000,460.000000
    left,-63.896124,-232.579632,119.102239,10.000000,-300.000000,470.000000
    left,-54.493604,-235.911948,118.407049,20.000000,-300.000000,460.000000
    right,-239.956781,4.554500,120.000000,0.000000,180.000000,740.000000
    right,-279.949577,5.313583,90.000000,50.000000,210.000000,780.000000
    right,-239.956781,4.554500,120.000000,100.000000,180.000000,740.000000

    """
  with_tool(() => {
    expect run_command("{roof} --tolerance 50", input: input) == CommandResult { stdout }
  })
}

test "a word behind the apex stays together if the short way wouldn't fit" with scenarios {
  input = "outline A\n-40 700\n-20 700\noutline B\n10 700\n30 700\n"
  stdout = """
    outline,x,y,z,distance,flat_x,flat_y
    A,-140.063960,83.702372,177.623532,0.000000,-40.000000,700.000000
    A,-126.949049,98.691129,179.401493,20.000000,-20.000000,700.000000
    A,-140.063960,83.702372,177.623532,40.000000,-40.000000,700.000000
    B,-105.988198,120.127024,179.850094,0.000000,10.000000,700.000000
    B,-91.258098,133.596256,178.657510,20.000000,30.000000,700.000000
    B,-105.988198,120.127024,179.850094,40.000000,10.000000,700.000000

    """
  with_tool(() => {
    expect run_command("{roof} --tolerance 50", input: input) == CommandResult { stdout }
  })
}

test "on a nearly flat roof, a space straight behind the apex is narrowed" with scenarios {
  flat_roof = "--base-radius 240 --top-radius 0 --height 70 --at-height 0"
  input = "outline A\n-60 450\n-40 450\noutline B\n30 450\n50 450\n"
  stdout = """
    outline,x,y,z,distance,flat_x,flat_y
    A,-197.471971,-34.446782,11.534284,0.000000,-60.000000,450.000000
    A,-195.256004,-14.616875,12.890981,20.000000,-40.000000,450.000000
    A,-197.471971,-34.446782,11.534284,40.000000,-60.000000,450.000000
    B,-194.091165,4.696758,13.373504,0.000000,30.000000,450.000000
    B,-196.382475,24.534131,12.276521,20.000000,50.000000,450.000000
    B,-194.091165,4.696758,13.373504,40.000000,30.000000,450.000000

    """
  with_tool(() => {
    expect run_command("{flat_roof} --tolerance 50", input: input) == CommandResult { stdout }
  })
}

test "within the fan, an outline lands where it does by itself" (logos: Logos) with scenarios {
  outlines = List.filled_by(logos.size, i => roof_stroke("{i}", logos[i] - 3, logos[i] + 3))
  with_tool(() => expect_each_lands_as_by_itself(outlines))
}

test "that holds right up to the fan's edges, however the corners round" with scenarios {
  reach = each(0.01, 1.0, 50.0, 100.0, 200.0, 300.0, 400.0, 499.0)
  outlines = [roof_stroke("0", -144, -140, reach), roof_stroke("1", 140, 144, reach)]
  with_tool(() => expect_each_lands_as_by_itself(outlines))
}

test "one outline is accepted however narrow its opening" with scenarios {
  huge = "--base-radius 800000 --top-radius 0 --height 600000 --at-height 600000 --tolerance 1e6"
  back = ["-300000 300000", "-300000 -300000", "300000 -300000"]
  input = "outline C\n300000 299999.999999\n{back.join("\n")}\n"
    + "299999.999999 299999.999998\n{back.reversed().join("\n")}"
  with_tool(() => {
    run = run_command(huge, input: input)
    expect run.exit_code == 0 and rows_of("C", run).size == 9
    expect run.stderr == laps_the_wall
  })
}

test "outlines that meet in the drawing meet on the wall, or nothing is written" (
  start: OnFan,
  sweeps: Sweeps,
) with scenarios {
  // Each begins where the one before ends, and they stop once they've made a ring.
  var ends = List.filled_by(sweeps.size + 1, i => start + min(sweeps[..i].sum(), 360))
  ends.dedup()
  outlines = List.filled_by(ends.size - 1, i => roof_stroke("{i}", ends[i], ends[i + 1]))
  with_tool(() => {
    run = run_command("{roof} --tolerance 999", input: outlines.join(""))
    if ends.last() == start + 360 {
      expect run == refusal(1, no_gap)
      return
    }

    expect run.exit_code == 0
    for i in 1..outlines.size {
      gap = position_in(rows_of("{i - 1}", run)[1]) - position_in(rows_of("{i}", run)[0])
      expect gap.length() < 2e-6
    }
  })
}
