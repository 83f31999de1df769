fn outline(points: [(Int, Int)]) -> List<Offset> { points.map(((x, y)) => Offset { x, y }) }

test "an outline touches the apex at a corner, or between corners that are far from it" {
  expect judge(outline([(0, 0), (900, 0), (0, 900)])) == :touches(0)
  expect judge(outline([(900, 900), (-300, 600), (100, -200)])) == :touches(1)
  expect judge(outline([(-900, 0), (0, 900), (900, 0)])) == :touches(2)
}

test "two millionths from the apex is touching, and three is clear" {
  expect judge(outline([(-900, 2), (900, 2), (0, 900)])) == :touches(0)
  expect judge(outline([(-900, 3), (900, 3), (0, 900)])) is :clear
}

test "an outline encloses the apex whichever way it goes, and however many times" {
  square = outline([(-90, -90), (90, -90), (90, 90), (-90, 90)])
  expect judge(square) == :encloses
  expect judge(square.reversed()) == :encloses
  expect judge(square + square) == :encloses
}

test "a ring that's drawn as one outline encloses the apex, though it doesn't wind around it" {
  outer = outline([(90, 0), (0, 90), (-90, 0), (0, -90), (90, 0)])
  inner = outline([(50, 0), (0, -50), (-50, 0), (0, 50), (50, 0)])
  expect judge(outer + inner) == :encloses
}

test "a C around the apex is clear, however narrow its opening" {
  far = 1_000_000_000_000
  outer = outline([(far, 1), (0, far), (-far, 0), (0, -far), (far, -1)])
  inner = outline([(far / 2, -1), (0, -far / 2), (-far / 2, 0), (0, far / 2), (far / 2, 1)])
  expect judge(outer + inner) is :clear
}

// Each of these openings is far narrower than a float can tell from none.
test "a C is clear until its ends are in line with the apex" {
  far = 300_000_000_000
  back = outline([(-far, far), (-far, -far), (far, -far)])
  for (end, verdict) in [
    (Offset { x: far - 1, y: far - 2 }, Verdict.clear),
    (Offset { x: 2 * far, y: 2 * far - 2 }, Verdict.encloses),
    (Offset { x: far + 1, y: far }, Verdict.encloses),
  ] {
    corners = outline([(far, far - 1)]) + back + [end] + back.reversed()
    expect judge(corners) == verdict
  }
}

test "a stroke that points at the apex is clear" {
  expect judge(outline([(10, 0), (max_offset, 0)])) is :clear
}

test "a triangle is rejected exactly when the apex is in it or on it" (points: [(i8, i8); 3]) {
  // At this scale, a side that misses the apex also misses its margin.
  corners = outline(points.map(((x, y)) => (Int(x) * 10_000, Int(y) * 10_000)))
  var sides = List<Int>(), is_on_a_side = false
  for i in 0..3 {
    a = corners[i]
    b = corners[(i + 1) % 3]
    side = a.x * b.y - a.y * b.x
    sides.push(side)
    if side == 0 and a.x * b.x + a.y * b.y <= 0 { is_on_a_side = true }
  }

  verdict = judge(corners)
  expect (verdict is :touches(_)) == is_on_a_side
  expect (verdict is :encloses) == (sides.all(side => side > 0) or sides.all(side => side < 0))
}
