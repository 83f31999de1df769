// Why two edges share a point just if neither keeps the other off.
part of letters

spec fn side(edge: Edge, point: Corner) -> Int {
  (edge.to.x - edge.from.x) * (point.y - edge.from.y)
    - (edge.to.y - edge.from.y) * (point.x - edge.from.x)
}

proof fn is_not_kept_off(a: Edge, b: Edge, w: Weights) {
  require is_shared(a, b, w)
  claim not a.keeps_off(b)

  prove w.r * side(a, b.from) + w.s * side(a, b.to) == 0
}

proof fn share_a_point(a: Edge, b: Edge) {
  require not a.keeps_off(b), not b.keeps_off(a)
  claim any w: Weights { is_shared(a, b, w) }

  if side(a, b.to) > side(a, b.from) {
    prove is_shared(a, b, Weights {
      p: -side(b, a.to),
      q: side(b, a.from),
      r: side(a, b.to),
      s: -side(a, b.from),
    })
  } else if side(a, b.to) < side(a, b.from) {
    prove is_shared(a, b, Weights {
      p: side(b, a.to),
      q: -side(b, a.from),
      r: -side(a, b.to),
      s: side(a, b.from),
    })
  } else {
    // They're on one line, so an end of one is on the other.
    prove side(a, b.from) == 0
      and side(a, b.to) == 0
      and side(b, a.from) == 0
      and side(b, a.to) == 0
    end_is_on_other(a, b)
    if is_on(a, b.from) {
      weighs_to(a, b.from)
      prove is_shared(a, b, Weights {
        p: weight(a, b.from),
        q: steps(a.from, b.from),
        r: weight(a, b.from) + steps(a.from, b.from),
        s: 0,
      })
    } else if is_on(a, b.to) {
      weighs_to(a, b.to)
      prove is_shared(a, b, Weights {
        p: weight(a, b.to),
        q: steps(a.from, b.to),
        r: 0,
        s: weight(a, b.to) + steps(a.from, b.to),
      })
    } else {
      weighs_to(b, a.from)
      prove is_shared(a, b, Weights {
        p: weight(b, a.from) + steps(b.from, a.from),
        q: 0,
        r: weight(b, a.from),
        s: steps(b.from, a.from),
      })
    }
  }
}

spec fn is_on(edge: Edge, point: Corner) -> Bool {
  side(edge, point) == 0
    and min(edge.from.x, edge.to.x) <= point.x <= max(edge.from.x, edge.to.x)
    and min(edge.from.y, edge.to.y) <= point.y <= max(edge.from.y, edge.to.y)
}

spec fn steps(a: Corner, b: Corner) -> Int { (a.x - b.x).abs() + (a.y - b.y).abs() }

// This is the weight of the edge's start at a point on it.
spec fn weight(edge: Edge, point: Corner) -> Int {
  if edge.from == edge.to { 1 } else { steps(point, edge.to) }
}

proof fn weighs_to(edge: Edge, point: Corner) {
  require is_on(edge, point)
  claim weight(edge, point) * (point.x - edge.from.x)
    == steps(edge.from, point) * (edge.to.x - point.x)
  claim weight(edge, point) * (point.y - edge.from.y)
    == steps(edge.from, point) * (edge.to.y - point.y)
}

proof fn end_is_on_other(a: Edge, b: Edge) {
  require not a.keeps_off(b), not b.keeps_off(a)
  require side(a, b.from) == 0, side(a, b.to) == 0, side(b, a.from) == 0, side(b, a.to) == 0
  claim is_on(a, b.from) or is_on(a, b.to) or is_on(b, a.from)
}
