// The room that a leg takes up, as centre lines. A tenon is as thick as its hole, a shaft is as
// thick as the leg, and each runs on to the long side of its slanted ends.
//
// Another leg meets it as cut, since both have to go home before their trims are sawn off. A rail
// meets just the standing shaft. The rest is in or above the seat, or below the floor, and a rail
// that goes there is flagged for that.
import ./design { Design, Length }
import ./legs { Leg, up }
import ./measure { Point }
import ./seat
import ./segment { Segment }

// Either end of a blank can be this much longer than it needs to be, since its figures are rounded.
const rounding = 0.1

// From the seat's underside to the floor.
pub fn standing_shaft(chair: Design, leg: Leg) -> Segment {
  Segment {
    from: leg.shoulder - past_face(leg, chair.stock.leg, seat.turn(chair.seat, up)),
    to: leg.foot + past_face(leg, chair.stock.leg, up),
  }
}

pub fn shaft_as_cut(chair: Design, leg: Leg) -> Segment {
  shaft = standing_shaft(chair, leg)
  Segment { ..shaft, to: shaft.to + leg.down * (F64(chair.stock.foot_trim) + rounding) }
}

pub fn tenon_as_cut(chair: Design, leg: Leg) -> Segment {
  past_seat = past_face(leg, chair.stock.hole, seat.turn(chair.seat, up))
  trim = leg.down * (F64(chair.stock.top_trim) + rounding)
  Segment { from: leg.top - past_seat - trim, to: leg.shoulder + past_seat }
}

fn past_face(leg: Leg, diameter: Length, normal: Point) -> Point {
  leg.down * legs.long_side(diameter, leg.down, normal)
}
