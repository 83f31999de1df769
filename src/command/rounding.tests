// The option --decimals: how numbers are written, and the room that rounding needs.
import server/scenarios { CommandResult, read_file, run_command }
import ../decimals { Decimals }
import ../main {
  header, no_gap, old_points, pointed, refusal, refusal_to_overwrite, ring, roof, rows_of, stroke,
  tower, with_tool,
}

fn too_few_decimals(decimals: Int) -> CommandResult {
  needed = ["1", "0.1", "0.01", "0.001", "0.0001", "0.00002"][decimals]
  refusal(2, "--decimals {decimals} needs a --tolerance of at least {needed}; raise one of them")
}

// Unsplit, this bar's chord is 4.98 from its curve, and 5.10 once its ends are rounded to whole
// numbers.
const bar = "outline bar\n-100 0\n100 0\n"

const hotel: [u8] = embed "../../examples/hotel.txt"

type Share = Int where 500 <= it <= 1500

test "six decimals are the default" with scenarios {
  input = "outline I\n0 0\n30 40\n"
  stdout = """
    outline,x,y,z,distance,flat_x,flat_y
    I,400.000000,0.000000,0.000000,0.000000,0.000000,0.000000
    I,367.560493,29.988069,23.413666,50.000000,30.000000,40.000000
    I,400.000000,0.000000,0.000000,100.000000,0.000000,0.000000

    """
  with_tool(() => {
    expect run_command("{roof} --tolerance 50 {each("", "--decimals 6")}", input: input)
      == CommandResult { stdout }
  })
}

test "every number has the decimals that were asked for" with scenarios {
  input = "outline bar\n-100 0\n100 0\n"
  stdout = """
    outline,x,y,z,distance,flat_x,flat_y
    bar,955.227,-99.834,798.567,0.000,-100.000,0.000
    bar,960.000,0.000,800.000,100.000,0.000,0.000
    bar,955.227,99.834,798.567,200.000,100.000,0.000
    bar,960.000,0.000,800.000,300.000,0.000,0.000
    bar,955.227,-99.834,798.567,400.000,-100.000,0.000

    """
  with_tool(() => {
    expect run_command("{tower} --tolerance 4 --decimals 3", input: input)
      == CommandResult { stdout }
  })
}

test "with no decimals there's no point, and no negative zero" with scenarios {
  input = "outline I\n-0.4 10\n-2.5 60.5\n100 30\n"
  stdout = """
    outline,x,y,z,distance,flat_x,flat_y
    I,392,0,6,0,0,10
    I,352,-2,36,51,-3,61
    I,371,100,12,157,100,30
    I,392,0,6,260,0,10

    """
  with_tool(() => {
    expect run_command("{roof} --tolerance 200 --decimals 0", input: input)
      == CommandResult { stdout }
  })
}

test "a half goes away from zero" with scenarios {
  input = "outline tick\n1.005 9.995\n-1.005 20.125\n-0.004 30.005\n"
  stdout = """
    outline,x,y,z,distance,flat_x,flat_y
    tick,392.00,1.01,6.00,0.00,1.01,10.00
    tick,383.90,-1.01,12.07,10.33,-1.01,20.13
    tick,376.00,0.00,18.00,20.26,0.00,30.01
    tick,392.00,1.01,6.00,40.29,1.01,10.00

    """
  with_tool(() => {
    expect run_command("{roof} --tolerance 50 --decimals 2", input: input)
      == CommandResult { stdout }
  })
}

test "level letters are rounded too, but not their names" with scenarios {
  input = "outline No. 1.2345\n-600 0\n-400 0\n-500 300\noutline A, right\n400 0\n600 0\n500 300\n"
  stdout = """
    outline,x,y,z,distance,flat_x,flat_y
    No. 1.2345,778.9,-561.9,798.6,0.0,-600.0,0.0
    No. 1.2345,878.2,-388.7,798.6,200.0,-400.0,0.0
    No. 1.2345,757.9,-434.8,1087.3,516.2,-500.0,300.0
    No. 1.2345,778.9,-561.9,798.6,832.5,-600.0,0.0
    "A, right",878.2,388.7,798.6,0.0,400.0,0.0
    "A, right",778.9,561.9,798.6,200.0,600.0,0.0
    "A, right",757.9,434.8,1087.3,516.2,500.0,300.0
    "A, right",878.2,388.7,798.6,832.5,400.0,0.0

    """
  with_tool(() => {
    expect run_command("{tower} --tolerance 200 --level --decimals 1", input: input)
      == CommandResult { stdout }
  })
}

test "the help gives --decimals" with scenarios {
  with_tool(() => { expect run_command("--help").stdout.contains("--decimals N") })
}

test "decimals other than 0 to 6 are refused with 2" with scenarios {
  decimals = each("7", "-1", "2.5", "3.0", "two", "", "99999999999999999999")
  out = each("", "-o old")
  with_tool(() => {
    run = run_command("{roof} --tolerance 50 --decimals={decimals} {out}", input: stroke)
    expect run.exit_code == 2 and run.stdout == "" and run.stderr.contains("--decimals")
    expect read_file("old") == old_points
  })
}

test "fewer decimals don't round an outline back onto the wall" with scenarios {
  with_tool(() => {
    expect run_command("{roof} --tolerance 50 --decimals 0", input: "outline I\n0 -0.3\n0 50\n")
      == refusal(1, "outline \"I\" runs 0.3 past the base of the wall")
  })
}

test "a segment is split more finely if rounding could take its chord past the tolerance"
    with scenarios {
  with_tool(() => {
    expect rows_of("bar", run_command("{tower} --tolerance 5.05", input: bar)).size == 3
    expect rows_of("bar", run_command("{tower} --tolerance 5.05 --decimals 3", input: bar)).size
      == 3
    expect rows_of("bar", run_command("{tower} --tolerance 5.05 --decimals 0", input: bar)).size
      == 5
  })
}

test "points that would be rounded past the tolerance are refused with 2" with scenarios {
  (tolerance, decimals) = each(("0.1", 0), ("0.01", 1), ("0.0001", 3), ("0.00001", 5))
  options = "{tower} --tolerance {tolerance} --decimals {decimals} {each("", "--level")}"
  with_tool(() => {
    expect run_command(options, input: bar) == too_few_decimals(decimals)
    expect run_command("{options} -o old", input: bar) == too_few_decimals(decimals)
    expect read_file("old") == old_points
  })
}

test "a fine tolerance is refused even if these points would keep it" with scenarios {
  stdout = "{header}\nI,150,0,200,0,0,0\nI,120,0,240,50,0,50\nI,150,0,200,100,0,0\n"

  // This one's end is 0.25 further up the slope.
  longer = "outline I\n0 0\n0 50.25\n"
  with_tool(() => {
    expect run_command("{pointed} --tolerance 1 --decimals 0 in") == CommandResult { stdout }
    expect run_command("{pointed} --tolerance 0.0001 --decimals 0 in") == too_few_decimals(0)
    expect run_command("{pointed} --tolerance {each("0.249", "0.251")} --decimals 0", input: longer)
      == too_few_decimals(0)
  })
}

test "whole numbers are refused at every tolerance under 1" with scenarios {
  tolerance = each("0.76", "0.78", "0.79", "0.866", "0.86606", "0.99")
  with_tool(() => {
    for input in [hotel, stroke.bytes] {
      run = run_command("{tower} --tolerance {tolerance} --decimals 0", input: input)
      expect run == too_few_decimals(0)
    }
  })
}

test "raising the tolerance never gets a sign refused, and the table says where refusals end" (
  corner: (i8, i8),
  decimals: Decimals,
  thousandths: [Share; 4],
  is_level: Bool,
) with scenarios {
  needed = [1.0, 0.1, 0.01, 0.001, 0.0001, 0.00002, 0.00001][decimals]
  near = thousandths.map(share => needed * F64(share) / 1000.0)
  tolerances = (near + [F64.from_bits(needed.bits() - 1), needed, 1e-5, 1e6]).sorted()
  input = "outline A\n0 0\n{F64(corner.0) / 7.0} {F64(corner.1) / 7.0}\n0 50\n"
  options = "{tower} --decimals {decimals} {if is_level { "--level" } else { "" }}"
  with_tool(() => {
    for tolerance in tolerances.filter(tolerance => tolerance >= 1e-5) {
      run = run_command("{options} --tolerance {tolerance}", input: input)
      if tolerance >= needed {
        expect run.exit_code == 0 and rows_of("A", run).size >= 3
      } else {
        expect run == too_few_decimals(decimals)
      }
    }
  })
}

test "a drawing's own faults, and a file that's kept, are reported ahead of too few decimals"
    with scenarios {
  with_tool(() => {
    expect run_command("{roof} --tolerance 0.1 --decimals 0", input: ring) == refusal(1, no_gap)
    expect run_command("{roof} --tolerance 0.1 --decimals 0 -o in", input: stroke)
      == refusal_to_overwrite("in")
  })
}
