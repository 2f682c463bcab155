// What the maker enters. The ranges are far wider than any chair needs.
import json { Json }
import ./measure { Degrees, Mm, Share }

pub type Length = Mm where 0.1 <= it <= 9999.9
pub type Distance = Mm where 0 <= it <= 9999.9
pub type Percent = Share where 0 <= it <= 100

// Together these stay under 90°, so every leg points down to the floor.
pub type Lean = Degrees where -60 <= it <= 60
pub type Slope = Degrees where -25 <= it <= 25

pub table Pair | title: Str {
  front        | "Front"
  back         | "Back"
}

pub data Seat {
  height: Length,  // from the floor to the top of the front edge
  slope: Slope,    // positive if the back is lower
  thickness: Length,
  depth: Length,
  front_width: Length,
  back_width: Length,
}

// A pair of legs is entered once, so its two legs can't disagree. The hole is placed by its centre
// on the underside, and leans are measured from square to the seat.
pub data LegPair {
  from_centre: Distance,
  from_front: Distance,
  splay: Lean,  // positive if the foot is further out than the hole
  rake: Lean,   // positive if the foot is further forward than the hole
}

pub data Stock {
  leg: Length,          // the legs' diameter
  hole: Length,         // the diameter of their holes, which go through the seat
  top_trim: Distance,   // left proud of the seat, to saw flush after wedging
  foot_trim: Distance,  // left below the floor line, to saw off when levelling
}

// A rail's height is from the floor to its centre line, or none to leave it out. The diagonals
// cross, so each has its own.
pub data Rails {
  diameter: Length,
  tenon: Length,  // how far each end goes into its leg
  front: Length? = none,
  back: Length? = none,
  sides: Length? = none,
  left_diagonal: Length? = none,
  right_diagonal: Length? = none,
  // The middle rail of an H is this far along the side rails' clear length, from the front legs.
  middle_at: Percent? = none,
  middle_diameter: Length = 10,
  middle_tenon: Length = 10,  // how far each end goes into its side rail
}

pub data Design { seat: Seat, front: LegPair, back: LegPair, stock: Stock, rails: Rails }
pub Design is Json { is_saved = true }

pub fn Design.pair(self, pair: Pair) -> LegPair {
  match pair {
    :front => @front
    :back => @back
  }
}

// A side chair, which a new worksheet starts from.
pub const side_chair = Design {
  seat: Seat {
    height: 450,
    slope: 3,
    thickness: 45,
    depth: 400,
    front_width: 460,
    back_width: 400,
  },
  front: LegPair { from_centre: 160, from_front: 70, splay: 10, rake: 8 },
  back: LegPair { from_centre: 125, from_front: 330, splay: 12, rake: -20 },
  stock: Stock { leg: 36, hole: 25, top_trim: 6, foot_trim: 15 },
  rails: Rails { diameter: 16, tenon: 24, front: 210, back: 210, sides: 170 },
}
