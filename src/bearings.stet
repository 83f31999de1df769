// Directions from the apex, compared exactly. Like an angle, a bearing counts on past a whole turn.
import ./apex { Offset, cross }

// The direction of `toward`, after this many whole turns counterclockwise from the x axis.
pub data Bearing { turns: Int, toward: Offset }

// The bearings through which a pointer from the apex moves as it follows an outline.
pub data Sweep { low: Bearing, high: Bearing }

pub fn Bearing.turned(self, turns: Int) -> Bearing { Bearing { ..self, turns: @turns + turns } }

pub fn Sweep.turned(self, turns: Int) -> Sweep {
  Sweep { low: @low.turned(turns), high: @high.turned(turns) }
}

pub fn Bearing.is_before(self, other: Bearing) -> Bool {
  proved require @is_proper() and other.is_proper()
  claim every ray: Direction {
    if ray.is_proper() {
      if result {
        place(self, ray) <= place(other, ray)
      } else {
        place(self, ray) >= place(other, ray)
      }
    }
  } by {
    if ray.is_proper() {
      order_is_transitive(Direction.of(@toward), Direction.of(other.toward), ray)
    }
  }

  if @turns != other.turns { @turns < other.turns } else { precedes(@toward, other.toward) }
}

// Returns the bearing of `next` that's less than half a turn from this one.
pub fn Bearing.swung_to(self, next: Offset) -> Bearing {
  claim result.toward == next and is_swing(self, result)

  swing = cross(@toward, next)
  if swing > 0 and precedes(next, @toward) { return Bearing { turns: @turns + 1, toward: next } }
  if swing < 0 and precedes(@toward, next) { return Bearing { turns: @turns - 1, toward: next } }
  Bearing { turns: @turns, toward: next }
}

// Whether a pointer that goes from `low` to `high` points in every direction on the way.
pub fn spans_a_turn(low: Bearing, high: Bearing) -> Bool {
  proved require low.is_proper() and high.is_proper()
  proved require every ray: Direction {
    if ray.is_proper() { place(low, ray) <= place(high, ray) }
  }

  claim result == not any ray: Direction { ray.is_proper() and is_open(low, high, ray) }

  spec start = Direction.of(low.toward)
  spec end = Direction.of(high.toward)
  spec gap = just_after(end, start)
  is_short = high.is_before(low.turned(1))

  // Short of a whole turn, a ray just past the high end is open.
  prove if is_short { is_open(low, high, gap) }
  not is_short
}

// Whether `a` comes first on the way around from the x axis.
pub fn precedes(a: Offset, b: Offset) -> Bool {
  claim result == (order(Direction.of(a), Direction.of(b)) < 0)

  if is_in_second_half(a) != is_in_second_half(b) { is_in_second_half(b) } else { cross(a, b) > 0 }
}

fn is_in_second_half(a: Offset) -> Bool { a.y < 0 or (a.y == 0 and a.x < 0) }

// What the claims mean.

// Its numbers have no limit, so it can point into a gap of any width.
pub spec data Direction { x: Int, y: Int }

pub spec fn Direction.of(offset: Offset) -> Direction { Direction { x: offset.x, y: offset.y } }

pub spec fn Direction.is_proper(self) -> Bool { @x != 0 or @y != 0 }

pub spec fn Bearing.is_proper(self) -> Bool { Direction.of(@toward).is_proper() }

pub spec fn Sweep.is_proper(self) -> Bool {
  @low.is_proper() and @high.is_proper() and every ray: Direction {
    if ray.is_proper() { place(@low, ray) <= place(@high, ray) }
  }
}

pub spec fn Sweep.misses(self, ray: Direction) -> Bool { is_open(@low, @high, ray) }

// This is positive if `b` is to the left of `a`.
pub spec fn side(a: Direction, b: Direction) -> Int { a.x * b.y - a.y * b.x }

spec fn half(a: Direction) -> Int {
  if a.y > 0 or (a.y == 0 and a.x >= 0) { 0 } else { 1 }
}

// This is -1, 0 or 1, as the angle of `a` is less than, equal to or greater than that of `b`.
pub spec fn order(a: Direction, b: Direction) -> Int {
  if half(a) != half(b) { half(a) - half(b) } else { -side(a, b).sign() }
}

// Where a bearing is among a ray's repeats, one for each turn. It's even on one, and odd between
// two.
pub spec fn place(bearing: Bearing, ray: Direction) -> Int {
  2 * bearing.turns + order(Direction.of(bearing.toward), ray)
}

// A pointer can go from one bearing to the other without meeting the ray.
pub spec fn is_open(from: Bearing, to: Bearing, ray: Direction) -> Bool {
  place(from, ray) == place(to, ray) and place(from, ray) % 2 != 0
}

// The count of turns changes just if the short way from one to the other crosses the x axis.
pub spec fn is_swing(from: Bearing, to: Bearing) -> Bool {
  a = Direction.of(from.toward)
  b = Direction.of(to.toward)
  turns = to.turns - from.turns
  if side(a, b).sign() == order(a, b) { turns == order(a, b) } else { turns == 0 }
}

pub spec fn is_under_half_turn(a: Direction, b: Direction) -> Bool {
  a.is_proper() and b.is_proper() and (side(a, b) != 0 or order(a, b) == 0)
}

// The ray is on the short way around from `a` to `b`, or at one of them.
pub spec fn is_between(a: Direction, b: Direction, ray: Direction) -> Bool {
  if side(a, b) > 0 { return side(a, ray) >= 0 and side(ray, b) >= 0 }
  if side(a, b) < 0 { return side(a, ray) <= 0 and side(ray, b) <= 0 }
  order(a, ray) == 0
}

// Returns a direction that comes after `a` and before `b`, going counterclockwise.
spec fn just_after(a: Direction, b: Direction) -> Direction {
  if side(a, b) > 0 {
    Direction { x: a.x + b.x, y: a.y + b.y }
  } else {
    Direction { x: -a.y, y: a.x }
  }
}

// Returns a ray that a pointer passes between the two, and that's on neither.
pub spec fn ray_between(from: Bearing, to: Bearing) -> Direction {
  claim if from.is_proper() and to.is_proper() and from.is_before(to) {
    result.is_proper()
      and place(from, result) + 2 <= place(to, result)
      and place(to, result) % 2 != 0
  }

  just_after(Direction.of(from.toward), Direction.of(to.toward))
}

pub proof fn order_is_transitive(a: Direction, b: Direction, c: Direction) {
  require a.is_proper(), b.is_proper(), c.is_proper()
  claim if order(a, b) <= 0 { order(a, c) <= order(b, c) }
  claim if order(a, b) >= 0 { order(a, c) >= order(b, c) }

  prove side(a, b) * c.y + side(b, c) * a.y + side(c, a) * b.y == 0
}

pub proof fn passes_rays_between(from: Bearing, to: Bearing, ray: Direction) {
  require is_under_half_turn(Direction.of(from.toward), Direction.of(to.toward))
  require is_swing(from, to), ray.is_proper()
  claim is_open(from, to, ray)
    == not is_between(Direction.of(from.toward), Direction.of(to.toward), ray)

  a = Direction.of(from.toward)
  b = Direction.of(to.toward)
  prove side(a, b) * ray.y + side(b, ray) * a.y + side(ray, a) * b.y == 0
  order_is_transitive(a, b, ray)
  order_is_transitive(a, ray, b)
  order_is_transitive(b, ray, a)
}
