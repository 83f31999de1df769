import vectors { Vec3 }
import ./sites { distance_to_chord }

type Scribble = List<(i8, i8)> where 2 <= it.size <= 40

fn corners_of(scribble: [(i8, i8)]) -> List<Vec2<F64>> {
  List.filled_by(scribble.size, i => vec2(F64(scribble[i].0) + F64(i) / 64.0, F64(scribble[i].1)))
}

fn segment_at(corners: [Vec2<F64>], i: Size) -> [Vec2<F64>; 2] {
  [corners[i], corners[(i + 1) % corners.size]]
}

fn plain_distance(a: [Vec2<F64>; 2], b: [Vec2<F64>; 2]) -> F64 {
  var nearest = F64.infinity(), crosses = true
  for (one, other) in [(a, b), (b, a)] {
    sides = other.map(end => (one[1] - one[0]).cross(end - one[0]))
    crosses = crosses and sides[0] * sides[1] < 0.0
    for end in other {
      flat = [end, one[0], one[1]].map(point => Vec3.of(point, 0.0))
      nearest = min(nearest, distance_to_chord(flat[0], flat[1], flat[2]))
    }
  }

  if crosses { 0.0 } else { nearest }
}

const reach = 0.7654321

test "the segments that are near are those that trying every pair finds" (
  first: Scribble,
  second: Scribble,
  angle: i8,
  shift: i8,
) {
  motion = Motion { turn: vec2(F64(angle).cos(), F64(angle).sin()), shift: vec2(F64(shift), 3.0) }
  corners = corners_of(first)
  moved = corners_of(second).map(corner => corner.rotate(motion.turn) + motion.shift)
  var found = List<(Int, Int)>(), expected = List<(Int, Int)>()
  for i in 0..first.size {
    for j in 0..second.size {
      if plain_distance(segment_at(corners, i), segment_at(moved, j)) <= reach {
        expected.push((i, j))
      }
    }
  }

  contour = Contour(corners)
  other = Contour(corners_of(second))
  _ = contour.any_near(other, motion, reach, (i, j) => {
    found.push((i, j))
    false
  })

  expect found.sorted() == expected
  expect contour.any_near(other, motion, reach, (i, _) => i == 1)
    == expected.any(pair => pair.0 == 1)

  probe = Capsule { start: moved[0], end: moved[1], radius: reach }
  expect contour.count_near(probe, i => i > 0) == expected.count(((i, j)) => i > 0 and j == 0)
}

test "segments that are apart on one line aren't near, however the floats round" {
  angle = F64(each(0..200))
  way = vec2(angle.cos(), angle.sin())
  near = Contour([way * 100.1, way * 230.3])
  expect not near.any_near(Contour([way * 231.7, way * 977.9]), Motion {}, 1e-6, (_, _) => true)
}
