fn members_in(file: Str) -> List<List<Size>> {
  Lettering(drawing.parse(file)).letters.map(letter => letter.members)
}

fn square(name: Str, low: Int, high: Int) -> Text {
  "outline {name}\n{low} {low}\n{high} {low}\n{high} {high}\n{low} {high}\n"
}

test "holes, touches and joins chain, in any order" {
  file = square("hole", 2, 3)
    + square("apart", 50, 60)
    + square("corner", 10, 20)
    + square("outer", 0, 10)
    + square("dot", 30, 40)
    + "join corner"
  expect members_in(file) == [[0, 2, 3, 4], [1]]
}

test "a border makes one letter of all that's inside it" {
  expect members_in(square("a", 1, 2) + square("b", 3, 4) + square("border", 0, 9)) == [[0, 1, 2]]
}

test "the middle of a star that crosses itself is outside it" {
  star = "outline star\n0 100\n59 -81\n-95 31\n95 31\n-59 -81\n"
  expect members_in(star + square("middle", -5, 5) + "outline tip\n0 50\n0 60") == [[0, 2], [1]]
}

test "a miss that's too fine for floats is still a miss" {
  long = "outline long\n-1000000 -1000000\n1000000 999999.999998\n"
  expect members_in("{long}outline on\n0 -0.000001\n0 5") == [[0, 1]]
  expect members_in("{long}outline above\n0.000001 0\n0 5") == [[0], [1]]
  expect members_in("{long}outline through\n-0.000001 -0.000002\n0 5") == [[0, 1]]
}

test "a foot is midway across the whole letter, on the baseline of its first outline" {
  file = "baseline 7\n{square("i", 0, 10)}baseline 9\noutline dot\njoin i\n5 20\n30.000001 20"
  expect Lettering(drawing.parse(file)).letters.map(letter => letter.foot)
    == [vec2(15.0000005, 7.0)]
}

// On so small a grid, outlines often touch, share lines and have corners level with each other.
type Step = Int where 0 <= it <= 5
type Steps = List<(Step, Step)> where it.size <= 6
data Doodle { at: (Step, Step), corners: Steps, join: u8? }
type Doodles = List<Doodle> where 1 <= it.size <= 6

fn area(a: Corner, b: Corner, c: Corner) -> Int {
  a.x * (b.y - c.y) + b.x * (c.y - a.y) + c.x * (a.y - b.y)
}

fn sides_of(outline: Outline) -> List<(Corner, Corner)> {
  corners = outline.corners
  List.filled_by(corners.size, i => (corners[i], corners[(i + 1) % corners.size]))
}

fn cross_properly(a: Corner, b: Corner, c: Corner, d: Corner) -> Bool {
  area(a, b, c).sign() * area(a, b, d).sign() < 0
    and area(c, d, a).sign() * area(c, d, b).sign() < 0
}

fn reaches(one: Outline, other: Outline) -> Bool {
  // The way from any point of the grid to this one meets no other.
  outside = Corner { x: 100_000_007, y: 37_000_001 }
  sides = sides_of(other)
  sides_of(one).any(((a, b)) => {
    sides.count(((c, d)) => cross_properly(a, outside, c, d)) % 2 == 1 or sides.any(((c, d)) => {
      is_between = (a.x - c.x) * (a.x - d.x) + (a.y - c.y) * (a.y - d.y) <= 0
      cross_properly(a, b, c, d) or (area(c, d, a) == 0 and is_between)
    })
  })
}

test "outlines are grouped as a plain model says" (doodles: Doodles) {
  var file = ""
  for i, doodle in doodles {
    (x, y) = doodle.at
    file += "outline {i}\n{x + 2} {y + 2}\n{x + 2} {y + 3}\n"
    for (right, up) in doodle.corners { file += "{x + right} {y + up}\n" }
    if doodle.join is some(earlier) and earlier < i { file += "join {earlier}\n" }
  }

  outlines = drawing.parse(file)
  var first = List.filled_by(outlines.size, i => i)
  for _ in outlines {
    for i, one in outlines {
      for j, other in outlines {
        if one.joins.has(j) or reaches(one, other) {
          first[i] = min(first[i], first[j])
          first[j] = first[i]
        }
      }
    }
  }

  lettering = Lettering(outlines)
  for i, letter in lettering.letter_of {
    expect lettering.letters[letter].members[0] == first[i]
    expect lettering.letters[letter].members.has(i)
  }

  expect lettering.letters.sum(letter => letter.members.size) == outlines.size
}
