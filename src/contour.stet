// A closed outline, arranged so that the segments near something can be found quickly. Its parts
// are covered by capsules, which unlike rectangles stay snug when they slant or are turned.
import vectors { Vec2, vec2 }
import ./closed_path { next_corner }
import ./tree { Run, Tree }

// All the points within `radius` of a segment.
pub data Capsule { start: Vec2<F64>, end: Vec2<F64>, radius: F64 = 0.0 }

// A turn about the origin, as its cosine and sine, and then a shift.
pub data Motion { turn: Vec2<F64> = vec2(1.0, 0.0), shift: Vec2<F64> = vec2(0.0, 0.0) }

pub fn Motion.apply(self, point: Vec2<F64>) -> Vec2<F64> { point.rotate(@turn) + @shift }

pub type Contour { covers: Tree<Capsule> }

// Segment i begins at corner i.
pub fn Contour.new(corners: [Vec2<F64>]) -> Contour {
  require corners.size > 0

  segments = List.filled_by(corners.size, i => {
    Capsule { start: corners[i], end: corners[next_corner(i, corners.size)] }
  })

  Contour { covers: Tree(segments, cover_both) }
}

// Whether `counts` holds for a segment of this contour and one of the other that come within
// `reach`, once the other is moved. The reach has to be well above the rounding of floats.
pub fn Contour.any_near(
  self,
  other: Contour,
  motion: Motion,
  reach: F64,
  counts: fn(Size, Size) -> Bool,
) -> Bool {
  @any_near_in(@covers.root(), other, other.covers.root(), motion, reach, counts)
}

fn Contour.any_near_in(
  self,
  run: Run,
  other: Contour,
  other_run: Run,
  motion: Motion,
  reach: F64,
  counts: fn(Size, Size) -> Bool,
) -> Bool {
  cover = @covers.cover(run)
  other_cover = other.covers.cover(other_run).moved(motion)
  if not cover.is_near(other_cover, reach) { return false }
  if run.size() == 1 and other_run.size() == 1 { return counts(run.from, other_run.from) }

  // Halving the thicker one tells us more.
  if other_run.size() == 1 or (run.size() > 1 and cover.radius >= other_cover.radius) {
    (first, second) = run.halves()
    @any_near_in(first, other, other_run, motion, reach, counts)
      or @any_near_in(second, other, other_run, motion, reach, counts)
  } else {
    (first, second) = other_run.halves()
    @any_near_in(run, other, first, motion, reach, counts)
      or @any_near_in(run, other, second, motion, reach, counts)
  }
}

// Counts the segments that meet the probe, and for which `counts` holds.
pub fn Contour.count_near(self, probe: Capsule, counts: fn(Size) -> Bool) -> Int {
  @count_near_in(@covers.root(), probe, counts)
}

fn Contour.count_near_in(self, run: Run, probe: Capsule, counts: fn(Size) -> Bool) -> Int {
  if not @covers.cover(run).is_near(probe, 0.0) { return 0 }
  if run.size() == 1 {
    return if counts(run.from) { 1 } else { 0 }
  }

  (first, second) = run.halves()
  @count_near_in(first, probe, counts) + @count_near_in(second, probe, counts)
}

// It lies between the two ends that are furthest apart, so that it follows a zigzag's strokes.
fn cover_both(a: Capsule, b: Capsule) -> Capsule {
  var spine = a
  for (start, end) in [
    (a.start, b.start),
    (a.start, b.end),
    (a.end, b.start),
    (a.end, b.end),
    (b.start, b.end),
  ] {
    if (end - start).length_squared() > (spine.end - spine.start).length_squared() {
      spine = Capsule { start, end }
    }
  }

  Capsule { ..spine, radius: max(spine.radius_to_cover(a), spine.radius_to_cover(b)) }
}

fn Capsule.radius_to_cover(self, other: Capsule) -> F64 {
  max(@distance_to(other.start), @distance_to(other.end)) + other.radius
}

fn Capsule.moved(self, motion: Motion) -> Capsule {
  Capsule { start: motion.apply(@start), end: motion.apply(@end), radius: @radius }
}

fn Capsule.is_near(self, other: Capsule, reach: F64) -> Bool {
  limit = @radius + other.radius + reach

  // Only a clear crossing counts, since rounding can make two segments of one line seem to cross.
  // In any other, an end of one is near the other.
  (@separates(other, limit / 2.0) and other.separates(self, limit / 2.0))
    or @distance_to(other.start) <= limit
    or @distance_to(other.end) <= limit
    or other.distance_to(@start) <= limit
    or other.distance_to(@end) <= limit
}

// Whether the other's ends are on opposite sides of this one's line, each by more than `margin`.
fn Capsule.separates(self, other: Capsule, margin: F64) -> Bool {
  along = @end - @start
  start_side = along.cross(other.start - @start)
  end_side = along.cross(other.end - @start)
  least = margin * along.length()
  min(start_side, end_side) < -least and max(start_side, end_side) > least
}

// This measures from the capsule's segment, whatever its radius.
fn Capsule.distance_to(self, point: Vec2<F64>) -> F64 {
  along = @end - @start
  share = ((point - @start).dot(along) / along.length_squared()).clamp(0.0, 1.0)
  (point - @start - along * share).length()
}
