// Which outlines make up each letter, and where its foot is. Floats only choose which segments to
// look at. Whether they meet is decided by tests on whole numbers, which don't round.
import graph { UnionFind }
import vectors { Vec2, vec2 }
import ./closed_path { next_corner }
import ./contour { Capsule, Contour, Motion }
import ./drawing { Corner, Outline, millionths_per_unit }
import ./overlaps { Bounds }

part proofs/letters

// This is far more than floats can round a coordinate by.
const search_reach = 1e-7

pub data Letter {
  members: List<Size>,  // its outlines, by their places in the file, in order
  foot: Vec2<F64>,
} where members.size > 0

pub data Lettering {
  letters: List<Letter>,  // in the order of their first outlines
  letter_of: List<Size>,  // for each outline
}

pub fn Lettering.new(outlines: [Outline]) -> Lettering {
  // Every outline is in a letter, along with each that it joins.
  claim result.letter_of.size == outlines.size
  claim every letter in result.letter_of { letter < result.letters.size }
  claim keeps_joins(outlines, result.letter_of)

  // A letter lists no outline that's in another.
  claim every at, letter in result.letters {
    every i in letter.members { i < outlines.size and result.letter_of[i] == at }
  }

  var groups = List<List<Size>>(), letter_of = List<Size>()
  firsts = first_of_each_letter(outlines)
  for i, first in firsts {
    invariant every j in 0..i {
      letter_of[j] < groups.size and firsts[j] <= j and letter_of[j] == letter_of[firsts[j]]
    }

    invariant every at, members in groups {
      every j in members { j < i and letter_of[j] == at }
    }

    if first == i {
      letter_of.push(groups.size)
      groups.push([i])
    } else {
      letter_of.push(letter_of[first])
      groups[letter_of[first]].push(i)
    }
  }

  letters = groups.map(members => Letter { members, foot: foot_of(outlines, members) })
  Lettering { letters, letter_of }
}

// Returns, for each outline, the foot of the letter that it's in.
pub fn Lettering.feet(self) -> List<Vec2<F64>> { @letter_of.map(letter => @letters[letter].foot) }

fn foot_of(outlines: [Outline], members: [Size]) -> Vec2<F64> {
  first = outlines[members[0]]
  var least = first.corners[0].x, greatest = least
  for i in members {
    for corner in outlines[i].corners {
      least = min(least, corner.x)
      greatest = max(greatest, corner.x)
    }
  }

  vec2(F64(least + greatest) / 2.0 / millionths_per_unit, F64(first.baseline) / millionths_per_unit)
}

// Returns, for each outline, the first outline of the letter that it's in.
fn first_of_each_letter(outlines: [Outline]) -> List<Size> {
  claim result.size == outlines.size and keeps_joins(outlines, result)

  var links = links_by_place(outlines)
  for i, outline in outlines {
    for at, earlier in outline.joins {
      invariant every j in 0..i { is_linked_to(links, j, outlines[j].joins) }

      // The joins of this outline that have been made so far stay made too.
      invariant is_linked_to(links, i, outline.joins[..at])

      _ = links.union(i, earlier)
    }
  }

  links.labels(outlines.size)
}

fn links_by_place(outlines: [Outline]) -> UnionFind {
  contours = outlines.map(outline => Contour(points_of(outline)))
  var links = UnionFind()
  overlaps.each_pair(outlines.map(outline => Bounds.of(points_of(outline))), (i, j) => {
    if links.find(i) == links.find(j) { return }

    // An outline that doesn't meet another is all on one side of it, so one corner decides.
    is_linked = is_inside(outlines[i].corners[0], outlines[j], contours[j])
      or is_inside(outlines[j].corners[0], outlines[i], contours[i])
      or contours[i].any_near(contours[j], Motion {}, search_reach, (a, b) => {
        edge_of(outlines[i], a).meets(edge_of(outlines[j], b))
      })

    if is_linked { _ = links.union(i, j) }
  })

  links
}

fn points_of(outline: Outline) -> List<Vec2<F64>> { outline.corners.map(corner => corner.point()) }

// This goes by the even-odd rule. A point that's on the outline may get either answer.
fn is_inside(point: Corner, outline: Outline, shape: Contour) -> Bool {
  far_right = Corner { x: drawing.max_coordinate, y: point.y }.point() + vec2(1.0, 0.0)
  ray = Capsule { start: point.point(), end: far_right, radius: search_reach }
  shape.count_near(ray, i => edge_of(outline, i).passes_right_of(point)) % 2 == 1
}

data Edge { from: Corner, to: Corner }

fn edge_of(outline: Outline, i: Size) -> Edge {
  Edge { from: outline.corners[i], to: outline.corners[next_corner(i, outline.corners.size)] }
}

// An end that's level with the point counts as below it, so that a corner isn't counted twice.
fn Edge.passes_right_of(self, point: Corner) -> Bool {
  (@from.y <= point.y < @to.y and @side_of(point) > 0)
    or (@to.y <= point.y < @from.y and @side_of(point) < 0)
}

fn Edge.meets(self, other: Edge) -> Bool {
  claim result == any w: Weights { is_shared(self, other, w) }

  is_met = not @keeps_off(other) and not other.keeps_off(self)
  proof if is_met { share_a_point(self, other) }
  prove every w: Weights {
    if is_shared(self, other, w) { is_met }
  } by {
    if is_shared(self, other, w) {
      is_not_kept_off(self, other, w)
      is_not_kept_off(other, self, Weights { p: w.r, q: w.s, r: w.p, s: w.q })
    }
  }

  is_met
}

// Whether the other is wholly to one side of this edge's line, or to its right, or above it.
fn Edge.keeps_off(self, other: Edge) -> Bool {
  (@side_of(other.from) > 0 and @side_of(other.to) > 0)
    or (@side_of(other.from) < 0 and @side_of(other.to) < 0)
    or max(@from.x, @to.x) < min(other.from.x, other.to.x)
    or max(@from.y, @to.y) < min(other.from.y, other.to.y)
}

// This is positive if the point is to the left of the edge.
fn Edge.side_of(self, point: Corner) -> i128 {
  i128(@to.x - @from.x) * i128(point.y - @from.y) - i128(@to.y - @from.y) * i128(point.x - @from.x)
}

// What the claims mean.

// These weigh the ends of one edge by p and q, and those of another by r and s.
spec data Weights { p: Int, q: Int, r: Int, s: Int }

// The weights name a point of each edge, and it's the same point.
spec fn is_shared(a: Edge, b: Edge, w: Weights) -> Bool {
  w.p >= 0
    and w.q >= 0
    and w.r >= 0
    and w.s >= 0
    and w.p + w.q > 0
    and w.p + w.q == w.r + w.s
    and w.p * a.from.x + w.q * a.to.x == w.r * b.from.x + w.s * b.to.x
    and w.p * a.from.y + w.q * a.to.y == w.r * b.from.y + w.s * b.to.y
}

spec fn keeps_joins(outlines: [Outline], labels: [Size]) -> Bool {
  every i, outline in outlines {
    every earlier in outline.joins {
      if earlier < i { labels[i] == labels[earlier] }
    }
  }
}

spec fn is_linked_to(links: UnionFind, outline: Int, others: [Size]) -> Bool {
  every other in others {
    links.smallest_in_set(other) == links.smallest_in_set(outline)
  }
}
