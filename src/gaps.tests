const compass = [(1, 0), (1, 1), (0, 1), (-1, 1), (-1, 0), (-1, -1), (0, -1), (1, -1)]

fn bearing(eighths: Int) -> Bearing {
  (x, y) = compass[eighths.floor_mod(8)]
  Bearing { turns: eighths.floor_div(8), toward: Offset { x, y } }
}

type Eighths = Int where 0 <= it < 8

test "a gap is found just if there is one, and ends where a sweep begins" (
  arcs: [(i8, Eighths); 3],
) {
  sweeps = arcs.map(((from, width)) => Sweep { low: bearing(from), high: bearing(from + width) })
  ends = arcs
    .filter(((end, _)) => arcs.all(((from, width)) => (Int(end) - 1 - from).floor_mod(8) >= width))
    .map(((end, _)) => bearing(end).toward)
  match find(sweeps) {
    some(end) => expect ends.has(end)
    none => expect ends.is_empty()
  }
}
