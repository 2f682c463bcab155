import vectors { vec3 }
import ./design { LegPair }
import ./measure { Mm, Point, radians }
import ./samples { square_stool }

test "the starting design has no flags" { expect all(design.side_chair).is_empty() }

test "a hole is flagged as soon as it touches an edge" {
  var chair = square_stool
  (chair.front.from_front, chair.back.from_front, chair.back.from_centre) = (12.1, 387.9, 237.9)
  expect all(chair).is_empty()
  (chair.front.from_front, chair.back.from_front, chair.back.from_centre) = (12, 388, 238)
  expect all(chair).map(flag => flag.message()) == [
    "Front holes break through the seat's front edge",
    "Back holes break through the seat's back edge",
    "Back holes break through the seat's side edge",
  ]
}

test "a hole that's sound underneath can break out on top" {
  var chair = square_stool
  chair.front.rake = 45
  expect all(chair).is_empty()
  chair.front.rake = -45  // 50 - 40 - 12 √2
  expect all(chair) == [:breaks_edge(:front, :front)]
  expect edges.thinnest_wall(chair, :front) == -7
}

test "a seat that narrows toward the back catches the back holes" {
  var chair = square_stool
  chair.seat.back_width = 400
  expect all(chair) == [:breaks_edge(:back, :near_side)]
}

// Walks round the drill's surface on both faces and in between, and returns the furthest that it
// gets outside the seat's outline.
fn furthest_outside(chair: Design, entered: LegPair) -> F64 {
  (front, back) = (F64(chair.seat.front_width) / 2.0, F64(chair.seat.back_width) / 2.0)
  depth = F64(chair.seat.depth)
  outline = [(front, 0.0), (-front, 0.0), (-back, -depth), (back, -depth)].map(((x, y)) => {
    vectors.vec2(x, y)
  })

  axis = vec3(radians(entered.splay).tan(), radians(entered.rake).tan(), -1.0).normalize_or_zero()
  across = axis.cross(vec3(1.0, 0.0, 0.0)).normalize_or_zero()
  centre = vec3(F64(entered.from_centre), -F64(entered.from_front), 0.0)
  var furthest = -F64.infinity()
  for degrees in 0..360 by 2 {
    turn = F64(degrees).to_radians()
    spoke: Point = across * turn.cos() + axis.cross(across) * turn.sin()
    rim = centre + spoke * (F64(chair.stock.hole) / 2.0)
    for share in [0.0, 0.5, 1.0] {
      point = (rim + axis * ((share * F64(chair.seat.thickness) - rim.z) / axis.z)).xy()
      for at, corner in outline {
        side = (outline[(at + 1) % 4] - corner).normalize_or_zero()
        furthest = max(furthest, (point - corner).cross(side))
      }
    }
  }

  furthest
}

type OnSeat = Mm where 0 <= it <= 420

test "the edge flags agree with a walk round the hole" (
  from_centre: OnSeat,
  from_front: OnSeat,
  splay: design.Lean,
  rake: design.Lean,
  back_width: OnSeat,
) {
  var chair = design.side_chair
  chair.seat.back_width = back_width + 100
  chair.front = LegPair { from_centre, from_front, splay, rake }
  outside = furthest_outside(chair, chair.front)
  expect samples.is_near(F64(edges.thinnest_wall(chair, :front)), -outside, 0.06)

  is_flagged = all(chair).any(flag => flag is :breaks_edge(:front, _))
  if outside >= 0.0 { expect is_flagged }
  if outside < -0.06 { expect not is_flagged }
}
