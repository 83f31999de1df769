// Walls with round numbers, for tests whose answers are worked out by hand.
import ./wall { Cone, Placement, Wall }

// On these three, the slope is 500 long and the fan is 216 degrees wide. So an origin at a height
// of 200 is 250 along the slope from the top and from the base.
pub const pointed = Cone { base_radius: 300.0, top_radius: 0.0, height: 400.0 }
pub const funnel = Cone { base_radius: 0.0, top_radius: 300.0, height: 400.0 }

// Its apex is 250 past its top.
pub const cut_short = Cone { base_radius: 450.0, top_radius: 150.0, height: 400.0 }

// Its fan is 288 degrees wide. The origin is on the rim, and the apex is at (0, 500).
pub fn roof() -> Wall {
  Wall(Cone { base_radius: 400.0, top_radius: 0.0, height: 300.0 }, Placement { height: 0.0 })
}

// Returns an outline between two angles about the roof's apex.
pub fn roof_stroke(name: Str, from_degrees: Int, to_degrees: Int, reach: F64 = 300.0) -> Text {
  ends = [from_degrees, to_degrees].map(degrees => {
    angle = F64(degrees).to_radians()
    "{reach * angle.sin()} {500.0 - reach * angle.cos()}\n"
  })

  "outline {name}\n{ends.join("")}"
}
