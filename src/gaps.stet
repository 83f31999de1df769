// Whether outlines together leave an empty wedge about the apex. It's decided exactly, since
// rounding could open a gap between outlines that meet, or close one that's narrow.
import ./apex { Offset }
import ./bearings { Bearing, Direction, Sweep, order, place, precedes }

// Returns the direction in which some empty wedge ends, going counterclockwise.
pub fn find(sweeps: [Sweep]) -> Offset? {
  proved require every sweep in sweeps { sweep.is_proper() }
  claim (result is not none) == any ray: Direction { is_free(sweeps, ray) }

  if sweeps.is_empty() {
    prove is_free(sweeps, Direction { x: 1, y: 0 })
    return Offset { x: 1, y: 0 }
  }

  first_turn = sweeps.map(sweep => sweep.turned(-sweep.low.turns))
  find_in_order(in_order(first_turn))
}

fn in_order(take sweeps: List<Sweep>) -> List<Sweep> {
  proved require every sweep in sweeps { sweep.is_proper() and sweep.low.turns == 0 }
  claim every sweep in result { sweep.is_proper() and sweep.low.turns == 0 }
  claim result.size == (old sweeps).size and is_in_order(result)
  claim every ray: Direction { is_free(result, ray) == is_free(old sweeps, ray) } by {
    permutation_all(result, old sweeps, sweep => sweep.misses(ray))
  }

  proof can_be_sorted(sweeps)
  sweeps.sort_with((a, b) => precedes(a.low.toward, b.low.toward))
  sweeps
}

fn find_in_order(sweeps: [Sweep]) -> Offset? {
  require sweeps.size > 0
  proved require every sweep in sweeps { sweep.is_proper() and sweep.low.turns == 0 }
  proved require is_in_order(sweeps)
  claim (result is not none) == any ray: Direction { is_free(sweeps, ray) }

  // Whatever reaches furthest also covers the start of the turn, from the turn before.
  end = furthest(sweeps)
  var covered = end.turned(-1)
  for i, sweep in sweeps {
    invariant every ray: Direction {
      if ray.is_proper() {
        place(end, ray) - 2 <= place(covered, ray)
          and every j in 0..i { place(sweeps[j].high, ray) <= place(covered, ray) }
      }
    }

    invariant every ray: Direction {
      if is_free(sweeps, ray) { place(covered, ray) == place(end, ray) - 2 }
    }

    if covered.is_before(sweep.low) {
      // The earlier sweeps end before this ray, and the rest begin after it.
      spec ray = bearings.ray_between(covered, sweep.low)
      prove every j in 0..sweeps.size { sweeps[j].misses(ray) } by {
        bearings.order_is_transitive(start_of(sweep), start_of(sweeps[j]), ray)
      }

      // This is the free ray that the claim asks for.
      prove is_free(sweeps, ray)
      return sweep.low.toward
    }

    if covered.is_before(sweep.high) { covered = sweep.high }
  }

  none
}

fn furthest(sweeps: [Sweep]) -> Bearing {
  require sweeps.size > 0
  proved require every sweep in sweeps { sweep.is_proper() }
  claim any sweep in sweeps { sweep.high == result }
  claim every ray: Direction {
    if ray.is_proper() {
      every sweep in sweeps { place(sweep.high, ray) <= place(result, ray) }
    }
  }

  var end = sweeps[0].high
  for sweep in sweeps {
    if end.is_before(sweep.high) { end = sweep.high }
  }

  end
}

// What the claims mean.

pub spec fn is_free(sweeps: [Sweep], ray: Direction) -> Bool {
  ray.is_proper() and every sweep in sweeps { sweep.misses(ray) }
}

spec fn start_of(sweep: Sweep) -> Direction { Direction.of(sweep.low.toward) }

spec fn starts_before(a: Sweep, b: Sweep) -> Bool { order(start_of(a), start_of(b)) < 0 }

spec fn is_in_order(sweeps: [Sweep]) -> Bool { sweeps.sorted((a, b) => starts_before(a, b)) }

proof fn can_be_sorted(sweeps: [Sweep]) {
  require every sweep in sweeps { sweep.low.is_proper() }
  claim is_strict_weak_order(sweeps, (a, b) => starts_before(a, b))

  prove every a in sweeps {
    every b in sweeps {
      every c in sweeps {
        not starts_before(a, c) or starts_before(a, b) or starts_before(b, c)
      }
    }
  } by {
    bearings.order_is_transitive(start_of(b), start_of(a), start_of(c))
  }
}
