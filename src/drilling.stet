// Turns a leg's two leans into one line on the seat's underside, and one tilt along that line.
import ./design { LegPair }
import ./measure { Degrees, Mm, radians, round_degrees, round_mm }

pub data Drilling {
  // The way that the foot points, from straight ahead, and positive to the sitter's right. A leg
  // that's square to the seat has no sight line.
  sight: Degrees?,
  // Where the sight line crosses the seat's centre line, measured back from the front edge, so it
  // can be drawn with a rule alone. It's none if the two lines are parallel.
  crossing: Mm?,
  tilt: Degrees,  // from square to the seat
}

// For the right leg of the pair.
pub fn Drilling.new(pair: LegPair) -> Drilling {
  outward = radians(pair.splay).tan()
  forward = radians(pair.rake).tan()
  is_square = pair.splay == 0 and pair.rake == 0
  Drilling {
    sight: if is_square { none } else { round_degrees(outward.atan2(forward)) },
    crossing: if pair.splay == 0 {
      none
    } else {
      round_mm(F64(pair.from_front) + F64(pair.from_centre) * forward / outward)
    },
    tilt: round_degrees(outward.hypot(forward).atan()),
  }
}

pub fn Drilling.mirrored(self) -> Drilling {
  Drilling { ..self, sight: if @sight is some(angle) { -angle } else { none } }
}

// The angle between the drill and the seat's face, to set a bevel gauge to.
pub fn Drilling.bevel(self) -> Degrees { 90 - @tilt }
