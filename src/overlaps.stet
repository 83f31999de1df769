// Which of many rectangles overlap, found without trying every pair.
import vectors { Vec2 }
import ./tree { Run, Tree }

pub data Bounds { low: Vec2<F64>, high: Vec2<F64> }

pub fn Bounds.of(points: [Vec2<F64>]) -> Bounds {
  require points.size > 0

  var bounds = Bounds { low: points[0], high: points[0] }
  for point in points {
    bounds = bounds.including(Bounds { low: point, high: point })
  }

  bounds
}

pub fn Bounds.shifted(self, by: Vec2<F64>) -> Bounds { Bounds { low: @low + by, high: @high + by } }

fn Bounds.including(self, other: Bounds) -> Bounds {
  Bounds { low: @low.min(other.low), high: @high.max(other.high) }
}

fn Bounds.meets(self, other: Bounds) -> Bool {
  @low.x <= other.high.x
    and other.low.x <= @high.x
    and @low.y <= other.high.y
    and other.low.y <= @high.y
}

// Passes `visit` the indexes of each two rectangles that overlap or touch, once and in either
// order.
pub fn each_pair(all: [Bounds], visit: fn(Size, Size)) {
  if all.is_empty() { return }
  var order: List<Size> = List.filled_by(all.size, i => i)
  arrange(edit order, all)
  covers = Tree(order.map(i => all[i]), (a, b) => a.including(b))
  pairs_within(covers, covers.root(), (i, j) => visit(order[i], order[j]))
}

// Puts neighbors together, by halving the rectangles across the way in which they're most spread.
fn arrange(edit order: [Size], all: [Bounds]) {
  if order.size <= 2 { return }
  spread = Bounds.of(order.map(i => all[i].low + all[i].high))
  axis = (spread.high - spread.low).dominant_axis()
  order.sort_by(i => (all[i].low + all[i].high).component(axis))
  middle = order.size / 2
  arrange(edit order[..middle], all)
  arrange(edit order[middle..], all)
}

fn pairs_within(covers: Tree<Bounds>, run: Run, visit: fn(Size, Size)) {
  if run.size() == 1 { return }
  (first, second) = run.halves()
  pairs_within(covers, first, visit)
  pairs_within(covers, second, visit)
  pairs_between(covers, first, second, visit)
}

fn pairs_between(covers: Tree<Bounds>, a: Run, b: Run, visit: fn(Size, Size)) {
  if not covers.cover(a).meets(covers.cover(b)) { return }
  (longer, shorter) = if a.size() >= b.size() { (a, b) } else { (b, a) }
  if longer.size() == 1 {
    visit(a.from, b.from)
  } else {
    (first, second) = longer.halves()
    pairs_between(covers, first, shorter, visit)
    pairs_between(covers, second, shorter, visit)
  }
}
