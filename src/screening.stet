// Which outlines can't go on the wall, and why.
import vectors { Vec2 }
import ./apex { Component, Offset, max_offset }
import ./bearings { Direction }
import ./closed_path { next_corner }
import ./drawing { Corner, Outline, millionths_per_unit }
import ./gaps
import ./split { Segment, segment_of }
import ./wall { BaselineFault, Wall, edge_allowance }

pub type Objection =
  | baseline(BaselineFault)
  | touches_apex(from: Corner, to: Corner)
  | encloses_apex
  | past_top(F64)
  | past_base(F64)

pub data Rejection { name: Text, objection: Objection }

// Each outline is judged where it stands. For each, `feet` has its letter's foot, or none if it
// isn't set level.
pub fn rejections(wall: Wall, outlines: [Outline], feet: [Vec2<F64>?]) -> List<Rejection> {
  require feet.size == outlines.size

  // Each outline that's at fault is named, and no other, and the reason that's given is true.
  claim every i, outline in outlines {
    can_stand(wall, outline, feet[i]) or result.any(rejection => rejection.name == outline.name)
  }

  claim every rejection in result {
    any i, outline in outlines {
      outline.name == rejection.name
        and is_at_fault_there(wall, outline, feet[i], rejection.objection)
    }
  }

  claim result.is_empty() == every i, outline in outlines { can_stand(wall, outline, feet[i]) }

  judged = List.filled_by(outlines.size, i => {
    objection = try objection_at(wall, outlines[i], feet[i])
    some(Rejection { name: outlines[i].name, objection })
  })

  judged.filter_map(rejection => rejection)
}

fn objection_at(wall: Wall, outline: Outline, foot: Vec2<F64>?) -> Objection? {
  claim (result is none) == can_stand(wall, outline, foot)
  claim if result is some(objection) { is_at_fault_there(wall, outline, foot, objection) }

  origin = foot else return objection_to(wall, outline)
  if wall.baseline_fault(origin.y) is some(fault) { return :baseline(fault) }
  objection_to(wall.at_foot(origin), outline)
}

// The apex comes first, so that it's reported even where the wall stops short of it.
fn objection_to(wall: Wall, outline: Outline) -> Objection? {
  claim (result is none) == is_acceptable(wall, outline)
  claim if result is some(objection) { is_at_fault(wall, outline, objection) }

  corners = outline.corners
  match apex.judge(offsets(wall, outline)) {
    :touches(i) => :touches_apex(corners[i], corners[next_corner(i, corners.size)])
    :encloses => :encloses_apex
    :clear => overhang(wall, outline)
  }
}

// Returns the direction from the apex in which some empty wedge ends, going counterclockwise.
pub fn find_gap(wall: Wall, outlines: [Outline]) -> Offset? {
  proved require every outline in outlines { is_acceptable(wall, outline) }
  claim (result is not none) == leaves_a_gap(wall, outlines)

  gaps.find(outlines.map(outline => apex.sweep(offsets(wall, outline))))
}

pub fn offsets(wall: Wall, outline: Outline) -> List<Offset> {
  // The outline is moved as a whole, with nothing left out or rounded.
  claim result.size == outline.corners.size
  claim every i, corner in outline.corners {
    result[i].x - result[0].x == corner.x - outline.corners[0].x
      and result[i].y - result[0].y == corner.y - outline.corners[0].y
  }

  tip = wall.apex_in_drawing()
  x = in_millionths(tip.x)
  y = in_millionths(tip.y)
  outline.corners.map(corner => Offset { x: corner.x - x, y: corner.y - y })
}

fn in_millionths(coordinate: F64) -> Component {
  limit = max_offset - drawing.max_coordinate
  (coordinate * millionths_per_unit).round().to_int(-limit, limit)
    else panic("a cone's apex is within about 1e12 of its wall")
}

// A segment is furthest from the apex at a corner, but may be nearest to it anywhere.
fn overhang(wall: Wall, outline: Outline) -> Objection? {
  claim match result {
    none => is_below_top(wall, outline) and is_above_base(wall, outline)
    some(:past_top(_)) => not is_below_top(wall, outline)
    some(:past_base(_)) => is_below_top(wall, outline) and not is_above_base(wall, outline)
    else => false
  }

  var past_top = 0.0, past_base = 0.0
  for i in 0..outline.corners.size {
    invariant is_allowed_past_edge(past_top)
      == every j in 0..i { stays_below_top(wall, segment_of(wall, outline, j)) }
    invariant is_allowed_past_edge(past_base)
      == every j in 0..i { stays_above_base(wall, segment_of(wall, outline, j)) }

    segment = segment_of(wall, outline, i)
    start = segment.point(0.0)
    nearest = segment.nearest_to_apex()
    past_top = max(past_top, max(wall.past_top(start), wall.past_top(nearest)))
    past_base = max(past_base, max(wall.past_base(start), wall.past_base(nearest)))
  }

  // `max` keeps a NaN, and put this way round, one can't pass.
  if not (past_top <= edge_allowance) { return :past_top(past_top) }
  if not (past_base <= edge_allowance) { return :past_base(past_base) }
  none
}

pub fn Rejection.message(self) -> Text {
  reason = match @objection {
    :baseline(fault) => "is in a letter whose baseline is {fault.message}"
    :touches_apex(from, to) => "touches or crosses the apex, on its segment from {from} to {to}"
    :encloses_apex => "encloses the apex"
    :past_top(distance) => "runs {distance.round_to(6).without_exponent()} past the top of the wall"
    :past_base(distance) =>
      "runs {distance.round_to(6).without_exponent()} past the base of the wall"
  }

  "outline \"{@name}\" {reason}"
}

// What the claims mean.

// The outline keeps clear of the apex, and its extreme points are within the edges.
pub spec fn is_acceptable(wall: Wall, outline: Outline) -> Bool {
  is_free_of_apex(wall, outline) and is_below_top(wall, outline) and is_above_base(wall, outline)
}

pub spec fn can_stand(wall: Wall, outline: Outline, foot: Vec2<F64>?) -> Bool {
  origin = foot else return is_acceptable(wall, outline)
  wall.baseline_fault(origin.y) is none and is_acceptable(wall.at_foot(origin), outline)
}

spec fn is_at_fault_there(
  wall: Wall,
  outline: Outline,
  foot: Vec2<F64>?,
  objection: Objection,
) -> Bool {
  origin = foot else return is_at_fault(wall, outline, objection)
  match wall.baseline_fault(origin.y) {
    some(fault) => objection is :baseline(given) and given == fault
    none => is_at_fault(wall.at_foot(origin), outline, objection)
  }
}

// Some ray from the apex meets no point of any outline.
pub spec fn leaves_a_gap(wall: Wall, outlines: [Outline]) -> Bool {
  any ray: Direction {
    ray.is_proper() and every outline in outlines { apex.is_way_out(offsets(wall, outline), ray) }
  }
}

spec fn is_at_fault(wall: Wall, outline: Outline, objection: Objection) -> Bool {
  corners = offsets(wall, outline)
  match objection {
    :baseline(_) => false
    :touches_apex(from, to) => any i in 0..corners.size {
      next = next_corner(i, corners.size)
      outline.corners[i] == from
        and outline.corners[next] == to
        and not apex.misses_apex(corners[i], corners[next])
    }
    :encloses_apex => apex.clear_of_apex(corners) and not apex.has_way_out(corners)
    :past_top(_) => is_free_of_apex(wall, outline) and not is_below_top(wall, outline)
    :past_base(_) => is_free_of_apex(wall, outline)
      and is_below_top(wall, outline)
      and not is_above_base(wall, outline)
  }
}

spec fn is_free_of_apex(wall: Wall, outline: Outline) -> Bool {
  apex.clear_of_apex(offsets(wall, outline)) and apex.has_way_out(offsets(wall, outline))
}

spec fn is_below_top(wall: Wall, outline: Outline) -> Bool {
  every i in 0..outline.corners.size { stays_below_top(wall, segment_of(wall, outline, i)) }
}

spec fn is_above_base(wall: Wall, outline: Outline) -> Bool {
  every i in 0..outline.corners.size { stays_above_base(wall, segment_of(wall, outline, i)) }
}

spec fn stays_below_top(wall: Wall, segment: Segment) -> Bool {
  is_allowed_past_edge(wall.past_top(segment.point(0.0)))
    and is_allowed_past_edge(wall.past_top(segment.nearest_to_apex()))
}

spec fn stays_above_base(wall: Wall, segment: Segment) -> Bool {
  is_allowed_past_edge(wall.past_base(segment.point(0.0)))
    and is_allowed_past_edge(wall.past_base(segment.nearest_to_apex()))
}

// This is README.md's figure. It isn't taken from `edge_allowance`, so that a slip there breaks the
// proof rather than changing the claim too.
spec fn is_allowed_past_edge(distance: F64) -> Bool { distance <= 1.5e-6 }
