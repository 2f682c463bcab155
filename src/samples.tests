// Designs and helpers that several modules' tests share.
import ./design { Design, LegPair, Rails, Seat, Stock }

// Its legs are upright, and stand 400 mm clear on a 400 by 300 rectangle, so sums come out round.
pub const square_stool = Design {
  seat: Seat {
    height: 440,
    slope: 0,
    thickness: 40,
    depth: 400,
    front_width: 500,
    back_width: 500,
  },
  front: LegPair { from_centre: 200, from_front: 50, splay: 0, rake: 0 },
  back: LegPair { from_centre: 200, from_front: 350, splay: 0, rake: 0 },
  stock: Stock { leg: 40, hole: 24, top_trim: 5, foot_trim: 10 },
  rails: Rails { diameter: 16, tenon: 25 },
}

pub fn is_near(a: F64, b: F64, tolerance: F64) -> Bool { (a - b).abs() <= tolerance }
