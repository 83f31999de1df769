// Where to split a segment so that its chords stay within the tolerance.
//
// A straight line of the fan that passes the apex at a distance d becomes a curve on the wall. At a
// distance s from the apex, its curvature is tightness * d^2 / s^3. A piece of length L whose
// curvature is at most k stays within k * L^2 / 8 of its chord, and any piece stays within L / 2.
import vectors { Vec2 }

pub type Tolerance = F64 where 1e-5 <= it <= 1e6, "has to be from 0.00001 to 1000000"

// This much of the tolerance is kept back for rounding the corners that are read, and the points
// that are written, to millionths. Those move a point by at most 0.71 and 0.87 of a millionth.
const rounding_allowance = 2e-6

// A segment is divided into equal ticks of about this length, and is only split between them.
const tick = 1e-6

pub type Segment {
  start: Vec2<F64>,
  direction: Vec2<F64>,
  pub readonly length: F64,
  pub readonly ticks: Size,
  foot: F64,  // how far along its line the apex is nearest
  miss: F64,  // the distance from its line to the apex
  tightness: F64,
}

pub fn Segment.new(start: Vec2<F64>, end: Vec2<F64>, apex: Vec2<F64>, tightness: F64) -> Segment {
  length = (end - start).length()
  direction = (end - start) / length
  Segment {
    start,
    direction,
    length,
    ticks: (length / tick).round().to_int(1, 1 << 48)
      else panic("the corners differ and are in range"),
    foot: direction.dot(apex - start),
    miss: direction.cross(apex - start).abs(),
    tightness,
  }
}

// Returns the distance from the start to the given tick.
pub fn Segment.distance(self, at: Size) -> F64 { @length * (F64(at) / F64(@ticks)) }

pub fn Segment.point(self, distance: F64) -> Vec2<F64> { @start + @direction * distance }

pub fn Segment.nearest_to_apex(self) -> Vec2<F64> { @point(@foot.clamp(0.0, @length)) }

// Returns the most by which the curve between two ticks can stray from its chord.
fn Segment.error_bound(self, from: Size, to: Size) -> F64 {
  start = @distance(from)
  end = @distance(to)
  length = end - start

  // The curvature is greatest where the piece is nearest to the apex.
  from_foot = max(max(start - @foot, @foot - end), 0.0)
  nearest = (@miss * @miss + from_foot * from_foot).sqrt()
  curvature = @tightness * @miss * @miss / (nearest * nearest * nearest)
  min(curvature * length * length / 8.0, length / 2.0)
}

fn Segment.fits(self, from: Size, to: Size, tolerance: Tolerance) -> Bool {
  @error_bound(from, to) <= tolerance - rounding_allowance
}

// Returns the tick at which the piece that begins at `from` ends. The piece is the longest equal
// share of what's left that fits, so that there's no sliver at the end.
pub fn Segment.next_stop(self, from: Size, tolerance: Tolerance) -> Size {
  require from < @ticks
  claim terminates
  claim from < result <= @ticks

  // One tick is far shorter than any tolerance.
  claim result == from + 1 or @error_bound(from, result) <= tolerance - 2e-6
  claim if @error_bound(from, @ticks) <= tolerance - 2e-6 { result == @ticks }

  left = @ticks - from
  var too_few = 0, enough = 1
  while enough < left and not @fits(from, from + left / enough, tolerance) {
    too_few = enough
    enough = min(2 * enough, left)
  }

  while enough - too_few > 1 {
    shares = (too_few + enough) / 2
    if @fits(from, from + left / shares, tolerance) { enough = shares } else { too_few = shares }
  }

  from + left / enough
}
