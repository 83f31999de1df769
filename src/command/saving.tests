// Saving the points while the disk fails, or another program changes the file.
import io
import sim
import server/scenarios {
  CommandResult, check_all_or_nothing, check_concurrent, read_file, remove_file, run_command,
  start_command, write_file,
}
import ../main {
  old_points, pointed, refusal, refusal_to_overwrite, stroke, stroke_points, tower, with_tool,
}

// The points go to a hidden file until they're whole. Returns its size, if it's there.
fn draft_size() -> Int? {
  io.list(".").first_where(entry => entry.name.starts_with("."))?.stat.size
}

data Outcome { run: CommandResult, file: Text?, has_draft: Bool }

// A run during which the file was changed. `meddled` is what the file held just after that.
data Trial { was_saving: Bool, meddled: Text?, outcome: Outcome }

// Runs the command once for each of its file operations, with `before` in the file "out", and calls
// `meddle` just ahead of that operation. The last is the one that writes the finished points.
fn meddle_at_each_operation(before: Text?, meddle: concurrent fn()) -> List<Trial> {
  var trials = List<Trial>()
  for operation in 1..=50 {
    write_file("out", before else "")
    if before is none { remove_file("out") }
    (run, seen) = sim.pause_at_file_operation(
      operation,
      1m,
      () => run_command("{pointed} --tolerance 1 in -o out"),
      _ => {
        meddle()
        (read_file("out"), draft_size())
      },
    )

    (meddled, saved) = seen else break
    if saved is some(size) and size > 0 { return trials }
    outcome = Outcome { run, file: read_file("out"), has_draft: draft_size() is not none }
    trials.push(Trial { was_saving: saved is not none, meddled, outcome })
  }

  panic("the command never saved its points")
}

// What another program may do to the file. An editor saves a new file under the old name.
type Meddling = copy_drawing | save_drawing | add_note | copy_points

fn Meddling.apply(self, name: Str) {
  match self {
    :copy_drawing => write_file(name, stroke)
    :save_drawing => {
      if read_file(name) is not none { remove_file(name) }
      write_file(name, stroke)
    }
    :add_note => write_file(name, "{read_file(name) else ""}Drill the I.\n")
    :copy_points => write_file(name, old_points)
  }
}

test "output that can't be written ends the tool with 3" with scenarios {
  with_tool(() => {
    expect run_command("{pointed} --tolerance 1 in -o nowhere/out")
      == refusal(3, "couldn't write the points: \"nowhere/out\": no such file or folder")
  })
}

test "a reader that goes away ends the tool with 141" with scenarios {
  with_tool(() => {
    process = start_command("{pointed} --tolerance 1 in")
    process.close_output()
    expect process.wait_for_exit(1m) == 141
  })
}

test "whatever fails, the output is the old file or the whole new one" with scenarios {
  with_tool(() => check_all_or_nothing("{pointed} --tolerance 1 in -o old"))
}

test "two runs that save to one file leave the whole sign of one of them" with scenarios {
  with_tool(() => {
    check_concurrent("{pointed} --tolerance 1 in -o old", "{tower} --tolerance 1 in -o old")
  })
}

test "a drawing that's copied to the name after -o during a run is kept" with scenarios {
  with_tool(() => {
    trials = meddle_at_each_operation(old_points, () => write_file("out", stroke))
    first = trials.first_where(trial => trial.was_saving) else panic("it never began to save")
    expect first.outcome.run == refusal_to_overwrite("out") and first.outcome.file == stroke
  })
}

test "whenever the file changes before the points are saved, it's judged as it then stands"
    with scenarios {
  // The longest takes more than one read.
  before = each(none, "", old_points, old_points.repeat(200))
  meddling = each(Meddling.all)
  with_tool(() => {
    trials = meddle_at_each_operation(before, () => meddling.apply("out"))
    meddled = trials[trials.size - 1].meddled
    expected = if meddling is :copy_points {
      Outcome { run: CommandResult {}, file: stroke_points, has_draft: false }
    } else {
      Outcome { run: refusal_to_overwrite("out"), file: meddled, has_draft: false }
    }

    // The last of these operations writes the finished points, and the brief moment begins there.
    for trial in trials[..trials.size - 1] { expect trial.outcome == expected }
  })
}

// A copy empties the file first, and may not write to it until after the command has looked again.
test "a file that's emptied during the last look is kept" with scenarios {
  with_tool(() => {
    trials = meddle_at_each_operation(old_points, () => write_file("out", ""))
    runs = trials.filter(trial => trial.was_saving).map(trial => trial.outcome.run)

    // The first of these operations begins the look, and the last writes the finished points.
    expect runs.size > 2 and runs[0] == CommandResult {}
    for run in runs[1..runs.size - 1] { expect run == refusal_to_overwrite("out") }
  })
}
