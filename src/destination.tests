// What counts as a drawing behind a standard stream. test/run.sh tries real streams.
import system { FakeDisk }
import ./text_files { TextFile }

with Fs, Disk, FileInfo, FileControl = FakeDisk.new()

const stroke = "outline I\n0 0\n0 50\n"

fn is_taken_for_drawing(contents: [u8]) -> Bool {
  io.save("file", contents)
  leads_to_drawing("file")
}

test "a drawing is recognized after a byte-order mark, or comments that are long or damaged" {
  long_comment = "#{"-".repeat(70_000)}\n"
  start = each("", "\u{feff}", "# A sign\r\n\r\n  ", "# One\rout\rcomment\n", long_comment)
  expect is_taken_for_drawing(start + stroke)
  expect is_taken_for_drawing(concat(["# Caf", [u8(0xe9)], "\n", stroke]))
}

test "a drawing is told from other text, whatever its encoding, comments and first name" (
  file: TextFile,
  name: Text,
) {
  expect is_taken_for_drawing(file.ending_with(["outline {name}", "0 0", "0 50"]))
  expect not is_taken_for_drawing(file.ending_with(["outlines to do", "H"]))
}

test "a drawing may begin with its baseline" (file: TextFile) {
  expect is_taken_for_drawing(file.ending_with(["baseline 20", "outline I", "0 0", "0 50"]))
  for line in ["baselines to do", "butline I", "oaseline 20"] {
    expect not is_taken_for_drawing(file.ending_with([line]))
  }
}
