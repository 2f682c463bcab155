// How much wood is left between a leg's hole and the seat's edges.
import vectors { vec2 }
import ./design { Design, Pair }
import ./measure { Mm, radians, round_mm }

// The near side is the one on the leg's own side of the seat.
pub table Edge | title: Str {
  front        | "front"
  back         | "back"
  near_side    | "side"
  far_side     | "opposite side"
}

// The thinnest wall between either hole of a pair and an edge, which is negative if the hole breaks
// through. The hole and the edge are both straight, so it's thinnest on one of the seat's faces.
pub fn wall(chair: Design, pair: Pair, edge: Edge) -> Mm {
  (seat, entered) = (chair.seat, chair.pair(pair))
  half_front = F64(seat.front_width) / 2.0
  taper = F64(seat.front_width - seat.back_width) / 2.0 / F64(seat.depth)
  (on_edge, outward) = match edge {
    :front => (vec2(0.0, 0.0), vec2(0.0, 1.0))
    :back => (vec2(0.0, -F64(seat.depth)), vec2(0.0, -1.0))
    :near_side => (vec2(half_front, 0.0), vec2(1.0, -taper) / taper.hypot(1.0))
    :far_side => (vec2(-half_front, 0.0), vec2(-1.0, -taper) / taper.hypot(1.0))
  }

  // `drift` is how far the hole moves toward the edge for each millimetre of depth. A slanted hole
  // is an ellipse on each face, which reaches further than the drill's radius.
  drift = vec2(radians(entered.splay).tan(), radians(entered.rake).tan()).dot(outward)
  reach = F64(chair.stock.hole) / 2.0 * drift.hypot(1.0)
  underside = (on_edge - vec2(F64(entered.from_centre), -F64(entered.from_front))).dot(outward)
  top = underside + drift * F64(seat.thickness)
  round_mm(min(underside, top) - reach)
}

pub fn thinnest_wall(chair: Design, pair: Pair) -> Mm {
  Edge.all.map(edge => wall(chair, pair, edge)).min() else panic("a seat has edges")
}
