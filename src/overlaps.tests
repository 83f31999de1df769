import vectors { vec2 }

type Small = Int where 0 <= it <= 12

test "each pair that overlaps or touches is found once, and no other" (
  ends: List<[(Small, Small); 2]>,
) {
  all = ends.map(pair => Bounds.of(pair.map(((x, y)) => vec2(F64(x), F64(y)))))
  var found = List<(Int, Int)>(), expected = List<(Int, Int)>()
  each_pair(all, (i, j) => found.push((min(i, j), max(i, j))))
  for i, a in all {
    for j in i + 1..all.size {
      shared = a.high.min(all[j].high) - a.low.max(all[j].low)
      if shared.x >= 0.0 and shared.y >= 0.0 { expected.push((i, j)) }
    }
  }

  expect found.sorted() == expected
}
