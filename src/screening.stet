// Which outlines can't go on the wall, and why.
import ./apex { Component, Offset, following, max_offset }
import ./drawing { Corner, Outline, millionths }
import ./split { Segment }
import ./wall { Wall }

// An outline that ends right at the wall's edge may be this far past it after rounding.
const edge_allowance = 1e-6

pub type Objection =
  | touches_apex(from: Corner, to: Corner)
  | encloses_apex
  | past_top(F64)
  | past_base(F64)

pub data Rejection { name: Text, objection: Objection }

pub fn rejections(wall: Wall, outlines: [Outline]) -> List<Rejection> {
  // Each outline that isn't clear of the apex is named.
  claim every outline in outlines {
    apex.judge(offsets(wall, outline)) is :clear
      or result.any(rejection => rejection.name == outline.name)
  }

  var found = List<Rejection>()
  for outline in outlines {
    if objection_to(wall, outline) is some(objection) {
      found.push(Rejection { name: outline.name, objection })
    }
  }

  found
}

// The apex comes first, so that it's reported even where the wall stops short of it.
fn objection_to(wall: Wall, outline: Outline) -> Objection? {
  claim if result is none { apex.judge(offsets(wall, outline)) is :clear }

  corners = outline.corners
  match apex.judge(offsets(wall, outline)) {
    :touches(i) => :touches_apex(corners[i], corners[following(i, corners.size)])
    :encloses => :encloses_apex
    :clear => overhang(wall, outline)
  }
}

fn offsets(wall: Wall, outline: Outline) -> List<Offset> {
  tip = wall.apex_in_drawing()
  x = in_millionths(tip.x)
  y = in_millionths(tip.y)
  outline.corners.map(corner => Offset { x: corner.x - x, y: corner.y - y })
}

fn in_millionths(coordinate: F64) -> Component {
  limit = max_offset - drawing.max_coordinate
  (coordinate * millionths).round().to_int(-limit, limit)
    else panic("a cone's apex is within about 1e12 of its wall")
}

// A segment is furthest from the apex at a corner, but may be nearest to it anywhere.
fn overhang(wall: Wall, outline: Outline) -> Objection? {
  var past_top = 0.0, past_base = 0.0
  for i in 0..outline.corners.size {
    segment = segment_of(wall, outline, i)
    for point in [segment.point(0.0), segment.nearest_to_apex()] {
      past_top = max(past_top, wall.past_top(point))
      past_base = max(past_base, wall.past_base(point))
    }
  }

  if past_top > edge_allowance { return :past_top(past_top) }
  if past_base > edge_allowance { return :past_base(past_base) }
  none
}

// Returns the segment that begins at corner i, in the fan.
pub fn segment_of(wall: Wall, outline: Outline, i: Size) -> Segment {
  require i < outline.corners.size

  start = wall.to_fan(outline.corners[i].point())
  end = wall.to_fan(outline.corners[following(i, outline.corners.size)].point())
  Segment(start, end, wall.apex(), wall.tightness())
}

pub fn Rejection.message(self) -> Text {
  reason = match @objection {
    :touches_apex(from, to) => "touches or crosses the apex, on its segment from {from} to {to}"
    :encloses_apex => "encloses the apex"
    :past_top(distance) => "runs {distance.round_to(6).without_exponent()} past the top of the wall"
    :past_base(distance) =>
      "runs {distance.round_to(6).without_exponent()} past the base of the wall"
  }

  "outline \"{@name}\" {reason}"
}
