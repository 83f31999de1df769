// Level lettering: where letters land, and when a sign is refused.
import server/scenarios { CommandResult, read_file, run_command }
import ../main { bowl, laps_the_wall, old_points, refusal, ring, roof, stroke, tower, with_tool }

fn run_level(options: Str, input: Str) -> CommandResult {
  run_command("{options} --tolerance 200 --level", input: input)
}

const second_ring =
  "outline d\n800 400\n1200 400\noutline e\n1200 400\n1000 700\n" + "outline f\n1000 700\n800 400\n"

fn collision_of(names: [Str]) -> CommandResult {
  lines =
    names.map(name => "wall-letters: letter \"{name}\" would collide with another on the wall\n")
  CommandResult { exit_code: 1, stderr: lines.join("") }
}

test "level letters stand upright on a level line" with scenarios {
  input = """
    outline left
    -200 0
    -200 50
    outline middle
    0 0
    0 50
    outline right
    900 0
    900 50

    """
  stdout = """
    outline,x,y,z,distance,flat_x,flat_y
    left,351.033025,-191.770215,0.000000,0.000000,-200.000000,0.000000
    left,315.929722,-172.593194,30.000000,50.000000,-200.000000,50.000000
    left,351.033025,-191.770215,0.000000,100.000000,-200.000000,0.000000
    middle,400.000000,0.000000,0.000000,0.000000,0.000000,0.000000
    middle,360.000000,0.000000,30.000000,50.000000,0.000000,50.000000
    middle,400.000000,0.000000,0.000000,100.000000,0.000000,0.000000
    right,-251.269449,311.229279,0.000000,0.000000,900.000000,0.000000
    right,-226.142504,280.106351,30.000000,50.000000,900.000000,50.000000
    right,-251.269449,311.229279,0.000000,100.000000,900.000000,0.000000

    """
  with_tool(() => { expect run_level(roof, input) == CommandResult { stdout } })
}

test "a level letter keeps its hole and its strokes, in the file's order" with scenarios {
  input = """
    outline D hole
    420 60
    480 150
    420 240
    outline L stem
    -600 0
    -600 300
    outline D
    400 0
    600 150
    400 300
    outline L foot
    -600 0
    -400 0

    """
  stdout = """
    outline,x,y,z,distance,flat_x,flat_y
    D hole,854.819151,398.255484,856.535507,0.000000,420.000000,60.000000
    D hole,805.099344,438.804832,943.613908,108.166538,480.000000,150.000000
    D hole,809.793052,372.437526,1028.890035,216.333077,420.000000,240.000000
    D hole,854.819151,398.255484,856.535507,396.333077,420.000000,60.000000
    L stem,778.890740,-561.920727,798.566835,0.000000,-600.000000,0.000000
    L stem,703.726338,-518.761737,1085.773404,300.000000,-600.000000,300.000000
    L stem,778.890740,-561.920727,798.566835,600.000000,-600.000000,0.000000
    D,878.246422,388.727294,798.566835,0.000000,400.000000,0.000000
    D,741.317478,540.347751,942.173439,250.000000,600.000000,150.000000
    D,803.047912,345.627761,1085.773404,500.000000,400.000000,300.000000
    D,878.246422,388.727294,798.566835,800.000000,400.000000,0.000000
    L foot,778.890740,-561.920727,798.566835,0.000000,-600.000000,0.000000
    L foot,878.246422,-388.727294,798.566835,200.000000,-400.000000,0.000000
    L foot,778.890740,-561.920727,798.566835,400.000000,-600.000000,0.000000

    """
  with_tool(() => { expect run_level(tower, input) == CommandResult { stdout } })
}

test "rows and a joined dot are set level inside a wall that widens" with scenarios {
  input = """
    baseline 150
    outline i
    200 150
    220 250
    baseline -100
    outline l
    200 -100
    220 50
    outline i dot
    join i
    224 270
    228 290

    """
  stdout = """
    outline,x,y,z,distance,flat_x,flat_y
    i,198.649847,969.901437,520.047514,0.000000,200.000000,150.000000
    i,231.064257,1024.266698,600.008229,101.980390,220.000000,250.000000
    i,198.649847,969.901437,520.047514,203.960781,200.000000,150.000000
    l,198.120923,816.323526,320.028571,0.000000,200.000000,-100.000000
    l,239.766174,898.581205,440.025806,151.327460,220.000000,50.000000
    l,198.120923,816.323526,320.028571,302.654919,200.000000,-100.000000
    i dot,237.540773,1035.110806,616.022599,0.000000,224.000000,270.000000
    i dot,244.015253,1045.946039,632.043798,20.396078,228.000000,290.000000
    i dot,237.540773,1035.110806,616.022599,40.792156,224.000000,270.000000

    """
  with_tool(() => {
    expect run_level("{bowl} --azimuth 90 --inside", input) == CommandResult { stdout }
  })
}

test "a kerned pair whose outlines stay apart is accepted" with scenarios {
  input = "outline A\n0 0\n200 0\n100 300\noutline V\n120 300\n220 0\n320 300\n"
  stdout = """
    outline,x,y,z,distance,flat_x,flat_y
    A,960.429949,0.029862,798.566835,0.000000,0.000000,0.000000
    A,939.668738,198.616087,798.566835,200.000000,200.000000,0.000000
    A,869.059275,90.855862,1087.347886,516.227766,100.000000,300.000000
    A,960.429949,0.029862,798.566835,832.455532,0.000000,0.000000
    V,868.516835,100.114959,1085.773404,0.000000,120.000000,300.000000
    V,934.901797,218.079414,800.000000,316.227766,220.000000,0.000000
    V,823.174497,294.496598,1085.773404,632.455532,320.000000,300.000000
    V,868.516835,100.114959,1085.773404,832.455532,120.000000,300.000000

    """
  with_tool(() => { expect run_level(tower, input) == CommandResult { stdout } })
}

test "an underline that touches the letters makes one letter of them" with scenarios {
  input = "outline I\n-300 0\n-300 200\noutline J\n300 0\n300 200\n"
    + "outline underline\n-300 0\n300 0\n"
  stdout = """
    outline,x,y,z,distance,flat_x,flat_y
    I,917.428175,-295.561730,787.124527,0.000000,-300.000000,0.000000
    I,857.307670,-294.984603,977.873528,200.000000,-300.000000,200.000000
    I,917.428175,-295.561730,787.124527,400.000000,-300.000000,0.000000
    J,917.428175,295.561730,787.124527,0.000000,300.000000,0.000000
    J,857.307670,294.984603,977.873528,200.000000,300.000000,200.000000
    J,917.428175,295.561730,787.124527,400.000000,300.000000,0.000000
    underline,917.428175,-295.561730,787.124527,0.000000,-300.000000,0.000000
    underline,917.428175,295.561730,787.124527,600.000000,300.000000,0.000000
    underline,917.428175,-295.561730,787.124527,1200.000000,-300.000000,0.000000

    """
  with_tool(() => {
    expect run_command("{tower} --tolerance 400 --level", input: input) == CommandResult { stdout }
  })
}

test "a baseline carries on into a drawing that's appended to the file" with scenarios {
  first = "baseline -400\noutline a\n-600 -400\n-600 -200\n"
  second = "# The second drawing begins here.\noutline b\n600 0\n600 200\n"
  stdout = """
    outline,x,y,z,distance,flat_x,flat_y
    a,911.790442,-569.326247,416.869486,0.000000,-600.000000,-400.000000
    a,863.043300,-538.888302,608.434743,200.000000,-600.000000,-200.000000
    a,911.790442,-569.326247,416.869486,400.000000,-600.000000,-400.000000
    b,814.296159,508.450358,800.000000,0.000000,600.000000,0.000000
    b,765.549017,478.012413,991.565257,200.000000,600.000000,200.000000
    b,814.296159,508.450358,800.000000,400.000000,600.000000,0.000000

    """
  with_tool(() => {
    expect run_level(tower, first + second) == CommandResult { stdout }
  })
}

// The rim is 2513.27 around.
test "separate letters may ring the wall, with a warning past a full turn" with scenarios {
  staggered = List.filled_by(10, i => {
    y = 100 + 100 * (i % 2)
    "outline {i}\n{250 * i - 150} {y}\n{250 * i + 150} {y}\n"
  })

  with_tool(() => {
    short = run_level(roof, "{stroke}outline J\n2513 0\n2513 50")
    expect short.exit_code == 0 and short.stderr == ""
    for input in ["{stroke}outline J\n2514 0\n2514 50", staggered.join("")] {
      run = run_level(roof, input)
      expect run.exit_code == 0 and run.stderr == laps_the_wall
    }
  })
}

test "level lettering can't be rotated" with scenarios {
  with_tool(() => {
    expect run_level("{roof} --rotate {each("1e-9", "-90", "360")}", stroke)
      == refusal(2, "with --level, --rotate has to be 0")
    expect run_level("{tower} --rotate 5", stroke)
      == refusal(2, "with --level, --rotate has to be 0")
    expect run_level("{roof} --rotate {each("0", "-0")}", stroke).exit_code == 0
  })
}

test "an outline is judged where its letter stands" with scenarios {
  with_tool(() => {
    expect run_level(roof, "outline logo\n250 450\n350 450\n300 560\n")
      == refusal(1, "outline \"logo\" encloses the apex")
    expect run_level(roof, "baseline 500\noutline I\n0 100\n0 150\n")
      == refusal(1, "outline \"I\" is in a letter whose baseline is at the apex")
  })
}

test "a baseline may be a millionth past the top, but not two" with scenarios {
  options =
    "--base-radius 2048.2 --top-radius 2018.2 --height 40 --at-height 20 --tolerance 1 --level"
  stdout = """
    outline,x,y,z,distance,flat_x,flat_y
    a,2033.200000,0.000000,20.000000,0.000000,0.000000,0.000000
    a,2021.200000,0.000000,36.000000,20.000000,0.000000,20.000000
    a,2033.200000,0.000000,20.000000,40.000000,0.000000,0.000000

    """
  with_tool(() => {
    expect run_command(options, input: "baseline 25.000001\noutline a\n0 0\n0 20\n")
      == CommandResult { stdout }
    expect run_command(options, input: "baseline 25.000002\noutline a\n0 0\n0 20\n")
      == refusal(1, "outline \"a\" is in a letter whose baseline is past the top of the wall")
  })
}

test "every outline of a level sign that's rejected is named, and nothing is said of a gap"
    with scenarios {
  input = "{second_ring}baseline -1\noutline i\n0 400\n0 600\n"
    + "baseline 0\noutline j\n50 -10\n50 50\noutline dot\njoin i\n0 10\n0 20\n"
  stderr = """
    wall-letters: outline "i" is in a letter whose baseline is past the base of the wall
    wall-letters: outline "j" runs 10 past the base of the wall
    wall-letters: outline "dot" is in a letter whose baseline is past the base of the wall

    """
  with_tool(() => {
    expect run_level("{roof} -o old", input) == CommandResult { exit_code: 1, stderr }
    expect read_file("old") == old_points
  })
}

test "every letter that leaves no gap is refused, and nothing is said of their collision"
    with scenarios {
  stderr = """
    wall-letters: letter "a" leaves no gap around the apex, so it would be torn
    wall-letters: letter "d" leaves no gap around the apex, so it would be torn

    """
  with_tool(() => {
    expect run_level(roof, ring + second_ring) == CommandResult { exit_code: 1, stderr }
  })
}

test "letters that lean together are named by their first outlines, and no others are"
    with scenarios {
  kerned = "outline A\n0 0\n200 0\n100 300\noutline V\n105 300\n205 0\n305 300\n"
  others = "outline V hole\n205 100\n205 200\noutline I\n400 0\n400 300\n"
  with_tool(() => {
    expect run_level(tower, kerned) == collision_of(["A", "V"])
    expect run_level("{tower} -o old", others + kerned) == collision_of(["V hole", "A"])
    expect read_file("old") == old_points
  })
}

test "a row that meets itself around the back is refused" with scenarios {
  input = "outline first\n-1300 20\n-1200 20\n-1250 100\noutline last\n1210 30\n1310 30\n1260 110\n"
  with_tool(() => {
    expect run_level(roof, input) == collision_of(["first", "last"])
  })
}
