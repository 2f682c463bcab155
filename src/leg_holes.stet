// Where each rail's hole is round its leg, so that a leg can be drilled before it's in the seat.
import math { tau }
import ./design { Design }
import ./legs { Leg }
import ./measure { Degrees, Mm, Point, round_degrees, round_mm }
import ./rails { Mortise, Place }

// Both figures are from the leg's first hole, and clockwise as seen from the leg's top end.
pub data Hole {
  place: Place,
  mortise: Mortise,
  turn: Degrees,  // round the leg's centre line
  round: Mm,      // round its surface
}

// In the order that they're listed, which decides each leg's first hole.
pub fn all(chair: Design) -> List<Hole> {
  var holes = List<Hole>()
  for rail in rails.fitted(chair) {
    for mortise in rail.ends {
      first = holes.first_where(hole => hole.mortise.corner == mortise.corner)?.mortise else mortise
      turn = turn_between(Leg.new(chair, mortise.corner), first.entry, mortise.entry)
      holes.push(Hole {
        place: rail.place,
        mortise,
        turn: round_degrees(turn),
        round: round_mm(turn * F64(chair.stock.leg) / 2.0),
      })
    }
  }

  holes
}

// In radians, the shorter way. A half turn is positive, whichever side of it the floats fall.
fn turn_between(leg: Leg, from: Point, to: Point) -> F64 {
  // These are square to the leg. Each is a quarter turn on from its hole, which keeps their angle.
  (a, b) = (leg.down.cross(from - leg.shoulder), leg.down.cross(to - leg.shoulder))
  turn = a.cross(b).dot(leg.down).atan2(a.dot(b))
  if round_degrees(turn) == -180 { turn + tau } else { turn }
}
