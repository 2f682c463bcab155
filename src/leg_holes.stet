// Where each rail's hole is round its leg, so that a leg can be drilled before it's in the seat.
import math { tau }
import ./design { Design }
import ./legs { Corner }
import ./measure { Degrees, Mm, Point, round_degrees, round_mm }
import ./rails { Host, Mortise, Place }

// Both figures are from the leg's first hole, and clockwise as seen from the leg's top end.
pub data Hole {
  place: Place,
  corner: Corner,
  mortise: Mortise,
  turn: Degrees,  // round the leg's centre line
  round: Mm,      // round its surface
}

// In the order that they're listed, which decides each leg's first hole.
pub fn all(chair: Design) -> List<Hole> {
  var holes = List<Hole>()
  for rail in rails.fitted(chair) {
    for mortise in rail.ends {
      :leg(corner) = mortise.host.piece else continue
      first = holes.first_where(hole => hole.corner == corner)?.mortise else mortise
      turn = turn_between(mortise.host, first.entry, mortise.entry)
      holes.push(Hole {
        place: rail.place,
        corner,
        mortise,
        turn: round_degrees(turn),
        round: round_mm(turn * F64(chair.stock.leg) / 2.0),
      })
    }
  }

  holes
}

// In radians, the shorter way. A half turn is positive, whichever side of it the floats fall.
fn turn_between(leg: Host, from: Point, to: Point) -> F64 {
  // These are square to the leg. Each is a quarter turn on from its hole, which keeps their angle.
  (a, b) = (leg.along.cross(from - leg.origin), leg.along.cross(to - leg.origin))
  turn = a.cross(b).dot(leg.along).atan2(a.dot(b))
  if round_degrees(turn) == -180 { turn + tau } else { turn }
}
