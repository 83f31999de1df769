// Where to split a segment so that its chords stay within the tolerance.
//
// A straight line of the fan that passes the apex at a distance d becomes a curve on the wall. At a
// distance s from the apex, its curvature is tightness * d^2 / s^3. A piece of length L whose
// curvature is at most k stays within k * L^2 / 8 of its chord, and any piece stays within L / 2.
import vectors { Vec2 }
import ./closed_path { next_corner }
import ./drawing { Outline }
import ./wall { Wall }

part proofs/split

pub type Tolerance = F64 where 1e-5 <= it <= 1e6, "has to be from 0.00001 to 1000000"

// This much of the tolerance is kept back for rounding the corners that are read, and the points
// that are written, to millionths. Those move a point by at most 0.71 and 0.87 of a millionth.
const rounding_allowance = 2e-6

// A segment is divided into equal ticks of about this length, and is only split between them.
const tick = 1e-6

pub type Segment {
  start: Vec2<F64>,
  direction: Vec2<F64>,
  pub readonly length: F64,
  pub readonly ticks: Size,
  closest_at: F64,  // how far along its line the apex is nearest
  miss: F64,        // the distance from its line to the apex
  tightness: F64,
}
  where 0.0 < length <= 3e6
    and 1 <= ticks <= 1 << 48
    and length <= 2e-6 * F64(ticks)
    and closest_at.abs() <= 2e12
    and 0.0 <= miss <= 2e12
    and 0.0 <= tightness <= 2e6

pub fn Segment.new(start: Vec2<F64>, end: Vec2<F64>, apex: Vec2<F64>, tightness: F64) -> Segment {
  length = (end - start).length()
  direction = (end - start) / length
  Segment {
    start,
    direction,
    length,
    ticks: (length / tick).round().to_int(1, 1 << 48)
      else panic("the corners differ and are in range"),
    closest_at: direction.dot(apex - start),
    miss: direction.cross(apex - start).abs(),
    tightness,
  }
}

// Returns the segment that begins at corner i, in the fan.
pub fn segment_of(wall: Wall, outline: Outline, i: Size) -> Segment {
  require i < outline.corners.size

  start = wall.to_fan(outline.corners[i].point())
  end = wall.to_fan(outline.corners[next_corner(i, outline.corners.size)].point())
  Segment(start, end, wall.apex(), wall.tightness())
}

// Returns the distance from the start to the given tick.
pub fn Segment.distance(self, at: Size) -> F64 { @length * (F64(at) / F64(@ticks)) }

pub fn Segment.point(self, distance: F64) -> Vec2<F64> { @start + @direction * distance }

pub fn Segment.nearest_to_apex(self) -> Vec2<F64> { @point(@closest_at.clamp(0.0, @length)) }

// Whether the curve between two ticks is sure to stay within the tolerance of its chord.
fn Segment.fits(self, from: Size, to: Size, tolerance: Tolerance) -> Bool {
  proved require from < to <= @ticks
  claim if result { @is_within(from, to, tolerance) }

  // One tick is far shorter than any tolerance.
  claim if to == from + 1 { result }

  start = @distance(from)
  end = @distance(to)
  length = end - start
  allowed = tolerance - rounding_allowance
  proof if to == from + 1 { tick_is_short(@length, F64(from), F64(to), F64(@ticks)) }
  if length / 2.0 <= allowed { return true }

  // The curvature is greatest where the piece is nearest to the apex.
  from_closest = max(max(start - @closest_at, @closest_at - end), 0.0)
  nearest = (@miss * @miss + from_closest * from_closest).sqrt()
  cube = nearest * nearest * nearest
  is_gentle = @tightness * @miss * @miss * length * length <= 8.0 * allowed * cube
  proof if is_gentle { nearest_point_decides(self, from, to, tolerance) }
  is_gentle
}

// Returns the tick at which the piece that begins at `from` ends. The piece is the longest equal
// share of what's left that fits, so that there's no sliver at the end.
pub fn Segment.next_stop(self, from: Size, tolerance: Tolerance) -> Size {
  require from < @ticks
  claim terminates
  claim from < result <= @ticks

  // Every piece is within the tolerance.
  claim @is_within(from, result, tolerance)

  // A segment isn't split without need.
  claim if @fits(from, @ticks, tolerance) { result == @ticks }

  left = @ticks - from
  var too_few = 0, enough = 1
  while enough < left and not @fits(from, from + left / enough, tolerance) {
    too_few = enough
    enough = min(2 * enough, left)
  }

  while enough - too_few > 1 {
    shares = (too_few + enough) / 2
    if @fits(from, from + left / shares, tolerance) { enough = shares } else { too_few = shares }
  }

  from + left / enough
}

// What the claims mean.

// The piece between two ticks is so short, or bends so little at every point of it, that it stays
// within the tolerance of its chord, with 1.6 millionths to spare for rounding. An outline that's
// accepted has no point within a millionth of the apex.
pub spec fn Segment.is_within(self, from: Size, to: Size, tolerance: F64) -> Bool {
  start = @distance(from)
  end = @distance(to)
  length = end - start
  length / 2.0 <= tolerance - 1.6e-6 or every along: F64 {
    if start <= along <= end and @to_apex(along) >= 1e-6 {
      @curvature(along) * length * length / 8.0 <= tolerance - 1.6e-6
    }
  }
}

spec fn Segment.to_apex(self, along: F64) -> F64 {
  (@miss * @miss + (along - @closest_at) * (along - @closest_at)).sqrt()
}

spec fn Segment.curvature(self, along: F64) -> F64 {
  s = @to_apex(along)
  @tightness * @miss * @miss / (s * s * s)
}
