import vectors { vec2 }
import ./sites { Site, distance_to_chord }
import ./wall { Cone, Placement }

// Returns the distance from the start to each end of each piece.
fn Segment.stops(self, tolerance: Tolerance) -> List<F64> {
  var stops: List<F64> = [0.0], at: Size = 0
  while at < @ticks {
    at = @next_stop(at, tolerance)
    stops.push(@distance(at))
  }

  stops
}

// Measures each piece's chord error at points along the true curve.
fn chord_errors(placed: Wall, start: Vec2<F64>, end: Vec2<F64>, tolerance: Tolerance) -> List<F64> {
  segment = Segment(start, end, placed.apex(), placed.tightness())
  angle = placed.angle(start.mix(end, 0.5))
  stops = segment.stops(tolerance)
  List.filled_by(stops.size - 1, i => {
    curve = List.filled_by(17, step => {
      distance = stops[i] + (stops[i + 1] - stops[i]) * F64(step) / 16.0
      placed.roll(start.mix(end, distance / segment.length), angle)
    })

    var worst = 0.0
    for point in curve {
      worst = max(worst, distance_to_chord(point, curve[0], curve[16]))
    }

    worst
  })
}

const apex = vec2(0.0, 0.0)

test "a segment that points at the apex stays straight, and isn't split" {
  expect Segment(vec2(3.0, 4.0), vec2(300.0, 400.0), apex, 5.0).stops(1e-5) == [0.0, 495.0]
}

test "the pieces are shortest where the segment passes the apex" {
  stops = Segment(vec2(-400.0, 50.0), vec2(400.0, 50.0), apex, 1.0).stops(0.01)
  middle = stops.partition_point(stop => stop < 400.0)
  shortest = stops[middle] - stops[middle - 1]
  expect stops[1] > 10.0 * shortest and 800.0 - stops[stops.size - 2] > 10.0 * shortest
}

test "the bound is tight, so points aren't wasted" {
  chimney = Wall(
    Cone { base_radius: 500.0, top_radius: 400.0, height: 1000.0 },
    Placement { height: 500.0 },
  )
  errors = chord_errors(chimney, vec2(-900.0, 0.0), vec2(900.0, 0.0), 0.01)
  expect errors.size > 100 and errors.all(error => 0.009 < error <= 0.01)
}

test "a segment that winds many times around a spire's tip stays within the tolerance" {
  spire =
    Wall(Cone { base_radius: 10.0, top_radius: 0.0, height: 900.0 }, Placement { height: 900.0 })
  miss = each(3e-6, 0.01, 1.0, 100.0)
  tolerance = each(0.001, 0.5)
  errors = chord_errors(spire, vec2(-300.0, -miss), vec2(500.0, -miss), tolerance)
  expect errors.all(error => error <= tolerance)
}

test "the longest and shortest segments are split on the most extreme walls" {
  (base_radius, top_radius, height) = each(
    (1e6, 0.0, 1e-6),
    (1e6, 999_999.0, 1e6),
    (0.0, 1e6, 1e6),
    (0.0, 1.0, 1e6),
    (1e-12, 0.0, 1e-6),
  )
  placed = Wall(Cone { base_radius, top_radius, height }, Placement { height: each(0.0, height) })
  start = vec2(-1e6, 999_999.0)
  end = each(vec2(1e6, -1e6), start + vec2(0.0, 1e-6))
  errors = chord_errors(placed, start, end, 1e4)
  expect errors.all(error => error <= 1e4)
}

table Fineness | tolerance: F64 {
  coarse       | 50.0
  medium       | 0.5
  fine         | 0.01
}

test "no chord strays further than the tolerance" (site: Site, ends: [i8; 4], fineness: Fineness) {
  placed = site.wall()

  // The fractions keep the two ends apart, and the segment off the apex.
  start = vec2(F64(ends[0]) + 0.137, F64(ends[1]) + 0.2913)
  end = vec2(F64(ends[2]) + 0.61, F64(ends[3]) + 0.4771)
  errors = chord_errors(placed, start, end, fineness.tolerance)
  expect errors.all(error => error <= fineness.tolerance)
}
