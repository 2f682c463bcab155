import vectors { vec3 }
import ./design { LegPair, Length }
import ./legs
import ./measure { Mm, Point, radians }
import ./model
import ./samples { square_stool }

test "the starting design has no flags" { expect all(design.side_chair).is_empty() }

test "a hole is flagged as soon as it touches an edge" {
  var chair = square_stool
  (chair.front.from_front, chair.back.from_front, chair.back.from_centre) = (12.1, 387.9, 237.9)
  expect all(chair).is_empty()
  (chair.front.from_front, chair.back.from_front, chair.back.from_centre) = (12, 388, 238)
  expect all(chair).map(flag => flag.message()) == [
    "Front holes break through the seat's front edge",
    "Back holes break through the seat's back edge",
    "Back holes break through the seat's side edge",
  ]
}

test "a hole that's sound underneath can break out on top" {
  var chair = square_stool
  chair.front.from_centre = 100  // so that the front legs can pass the back ones
  chair.front.rake = 45
  expect all(chair).is_empty()
  chair.front.rake = -45  // 50 - 40 - 12 √2
  expect all(chair) == [:breaks_edge(:front, :front), :may_tip(:forward)]
  expect edges.thinnest_wall(chair, :front) == -7
}

test "a seat that narrows toward the back catches the back holes" {
  var chair = square_stool
  chair.seat.back_width = 400
  expect all(chair) == [:breaks_edge(:back, :near_side)]
}

// Walks round the drill's surface on both faces and in between, and returns the furthest that it
// gets outside the seat's outline.
fn furthest_outside(chair: Design, entered: LegPair) -> F64 {
  (front, back) = (F64(chair.seat.front_width) / 2.0, F64(chair.seat.back_width) / 2.0)
  depth = F64(chair.seat.depth)
  outline = [(front, 0.0), (-front, 0.0), (-back, -depth), (back, -depth)].map(((x, y)) => {
    vectors.vec2(x, y)
  })

  axis = vec3(radians(entered.splay).tan(), radians(entered.rake).tan(), -1.0).normalize_or_zero()
  across = axis.cross(vec3(1.0, 0.0, 0.0)).normalize_or_zero()
  centre = vec3(F64(entered.from_centre), -F64(entered.from_front), 0.0)
  var furthest = -F64.infinity()
  for degrees in 0..360 by 2 {
    turn = F64(degrees).to_radians()
    spoke: Point = across * turn.cos() + axis.cross(across) * turn.sin()
    rim = centre + spoke * (F64(chair.stock.hole) / 2.0)
    for share in [0.0, 0.5, 1.0] {
      point = (rim + axis * ((share * F64(chair.seat.thickness) - rim.z) / axis.z)).xy()
      for at, corner in outline {
        side = (outline[(at + 1) % 4] - corner).normalize_or_zero()
        furthest = max(furthest, (point - corner).cross(side))
      }
    }
  }

  furthest
}

type OnSeat = Mm where 0 <= it <= 420

test "the edge flags agree with a walk round the hole" (
  from_centre: OnSeat,
  from_front: OnSeat,
  splay: design.Lean,
  rake: design.Lean,
  back_width: OnSeat,
) {
  var chair = design.side_chair
  chair.seat.back_width = back_width + 100
  chair.front = LegPair { from_centre, from_front, splay, rake }
  outside = furthest_outside(chair, chair.front)
  expect samples.is_near(F64(edges.thinnest_wall(chair, :front)), -outside, 0.06)

  is_flagged = all(chair).any(flag => flag is :breaks_edge(:front, _))
  if outside >= 0.0 { expect is_flagged }
  if outside < -0.06 { expect not is_flagged }
}

test "diagonals collide unless one clears the other by a whole diameter" {
  var chair = square_stool
  (chair.rails.left_diagonal, chair.rails.right_diagonal) = (200, 215.9)
  expect all(chair).map(flag => flag.message()) == ["Diagonal L collides with Diagonal R"]
  chair.rails.right_diagonal = each(216, 184)
  expect all(chair).is_empty()
}

test "tenons collide inside a leg, unless they're too short to meet" {
  var chair = square_stool
  (chair.rails.front, chair.rails.sides) = (150, 150)

  // The leg's radius is 20 and the rail's is 8, so tenons of 12 meet at their corners.
  chair.rails.tenon = 12.1
  expect all(chair) == [:rails_collide(:front, :left), :rails_collide(:front, :right)]
  chair.rails.tenon = 11.9
  expect all(chair).is_empty()
}

test "a rail of any thickness collides just when it touches another" {
  var chair = square_stool
  diameter: Length = each(4, 10, 30)
  (chair.rails.diameter, chair.rails.front, chair.rails.sides) = (diameter, 150, 150)
  touching = 20 - diameter.div(2, :down)
  both = [Flag.rails_collide(:front, :left), :rails_collide(:front, :right)]
  for (tenon, height, expected) in [
    (touching + 0.1, diameter + 149.9, true),
    (touching - 0.1, diameter + 149.9, false),
    (touching + 0.1, diameter + 150, false),
  ] {
    (chair.rails.tenon, chair.rails.sides) = (tenon, height)
    expect if expected { all(chair) == both } else { all(chair).is_empty() }
  }
}

test "a middle rail collides with a diagonal that's nearer than half their two diameters" {
  var chair = samples.with_middle(50)
  chair.rails.left_diagonal = each(157, 183)
  with_sides: List<Text> = [
    "Left rail collides with Diagonal L",
    "Right rail collides with Diagonal L",
  ]
  expect all(chair).map(flag => flag.message()) == with_sides
  chair.rails.left_diagonal = each(157.1, 182.9)
  expect all(chair).map(flag => flag.message())
    == with_sides + ["Diagonal L collides with Middle rail"]
}

test "a middle rail can collide with the front rail" {
  var chair = square_stool
  (chair.rails.front, chair.rails.sides, chair.rails.middle_at) = (150, 170, 0)

  // Their centres are 20 apart both ways, and the front rail's radius is 8.
  chair.rails.middle_diameter = 24
  expect not all(chair).has(:rails_collide(:front, :middle))
  chair.rails.middle_diameter = 24.1
  expect all(chair).has(:rails_collide(:front, :middle))
}

test "an H is unflagged, until its rail is too near the legs or has nothing to join" {
  var chair = samples.with_middle(5)
  expect all(chair).is_empty()
  chair.rails.middle_at = 1
  expect all(chair) == [
    :misfit(:rail_hits_leg(:middle, :front_left)),
    :misfit(:rail_hits_leg(:middle, :front_right)),
  ]

  (chair.rails.middle_at, chair.rails.sides) = (50, none)
  expect all(chair) == [:misfit(:no_side_rails)]
}

test "rails that share no leg don't collide at one height" {
  var chair = square_stool
  (chair.rails.front, chair.rails.back) = (150, 150)
  expect all(chair).is_empty()
}

// Whether a point is in the round rail, after `margin` is added all round it.
fn is_inside(rail: Rail, margin: F64, point: Point) -> Bool {
  radius = F64(rail.diameter) / 2.0
  (start, end) = (rail.ends[0].tip, rail.ends[1].tip)
  along = (end - start).normalize_or_zero()
  -margin <= (point - start).dot(along) <= (end - start).length() + margin
    and (point - start).cross(along).length() <= radius + margin
}

// Tries points all through rail a, a few millimetres apart.
fn shares_wood(a: Rail, b: Rail, margin: F64) -> Bool {
  radius = F64(a.diameter) / 2.0
  (start, end) = (a.ends[0].tip, a.ends[1].tip)
  across = (end - start).cross(vec3(0.0, 0.0, 1.0)).normalize_or_zero()
  for step in 0..=300 {
    centre = start.mix(end, F64(step) / 300.0)
    if not is_inside(b, margin + radius, centre) { continue }
    for spoke in 0..12 {
      turn = F64(spoke * 30).to_radians()
      rim = centre + (across * turn.cos() + vec3(0.0, 0.0, turn.sin())) * radius
      if [centre, rim].any(point => is_inside(b, margin, point)) { return true }
    }
  }

  false
}

type RailOffset = Mm where 0 <= it <= 25
type GentleLean = design.Lean where -20 <= it <= 20

test "rails that share wood are flagged, and rails that are well apart aren't" (
  offsets: [RailOffset; 5],
  tenon: RailOffset,
  leans: [GentleLean; 4],
) {
  var chair = design.side_chair
  chair.front = LegPair { ..chair.front, splay: leans[0], rake: leans[1] }
  chair.back = LegPair { ..chair.back, splay: leans[2], rake: leans[3] }
  chair.rails = design.Rails {
    diameter: 16,
    tenon: tenon + 1,
    front: offsets[0] + 150,
    back: offsets[1] + 150,
    sides: offsets[2] + 150,
    left_diagonal: offsets[3] + 150,
    right_diagonal: offsets[4] + 150,
  }

  (fitted, raised) = (rails.fitted(chair), all(chair))
  for at, a in fitted {
    for b in fitted[at + 1..] {
      is_flagged = raised.has(:rails_collide(a.place, b.place))
      if shares_wood(a, b, -1e-6) or shares_wood(b, a, -1e-6) { expect is_flagged }

      // Each square bar's corner is 3.3 mm proud of its rail, and the points are that far apart.
      if is_flagged { expect shares_wood(a, b, 9.0) }
    }
  }
}

test "round rails of any size are flagged if they share wood" (generated: Design, seed: Int) {
  for chair in samples.and_chairs(generated, seed) {
    (fitted, raised) = (rails.fitted(chair), all(chair))
    for at, a in fitted {
      for b in fitted[at + 1..] {
        if model.are_joined(a.place, b.place) { continue }
        if shares_wood(a, b, -1e-6) or shares_wood(b, a, -1e-6) {
          expect raised.has(:rails_collide(a.place, b.place))
        }
      }
    }
  }
}

test "rails are flagged just when the model's square bars meet" (generated: Design, seed: Int) {
  for chair in samples.and_chairs(generated, seed) {
    (fitted, raised) = (model.fitted(chair), all(chair))
    for at, a in fitted {
      for b in fitted[at + 1..] {
        is_flagged = raised.has(:rails_collide(a.place, b.place))
        can_collide = not model.are_joined(a.place, b.place)
        if can_collide and model.bars_meet(chair, a, b, -0.001) { expect is_flagged }
        if is_flagged { expect can_collide and model.bars_meet(chair, a, b, 0.001) }
      }
    }
  }
}

const back_legs_collide = Flag.misfit(:legs_collide(:back_left, :back_right))

test "legs collide if their top trims meet above the seat" {
  var chair = design.side_chair
  (chair.back.from_centre, chair.back.splay, chair.stock.top_trim) = (33, 20, 15)
  expect all(chair) == [back_legs_collide]
  expect legs.Leg.new(chair, :back_left).cut?.length() == 524.1
  chair.back.from_centre = 45
  expect all(chair).is_empty()
}

test "legs collide if their foot trims meet below the floor line" {
  var chair = design.side_chair
  (chair.back.splay, chair.stock.foot_trim) = (-14.6, 40)
  expect all(chair) == [back_legs_collide]
  chair.stock.foot_trim = 0
  expect all(chair).is_empty()
}

test "a part that doesn't fit is flagged too" {
  var chair = square_stool
  chair.seat.height = 30
  expect all(chair) == [:misfit(:seat_on_floor)]
}

test "a hole's edges are flagged in order, before the legs that collide" {
  var chair = design.side_chair
  (chair.seat.back_width, chair.back.from_centre, chair.back.from_front) = (10, 0, 385)
  expect all(chair).map(flag => flag.message()) == [
    "Back holes break through the seat's side edge",
    "Back holes break through the seat's opposite side edge",
    "Back L leg collides with Back R leg",
  ]
}

test "flags go from the edges to the legs, the rails and then tipping" {
  var chair = samples.with_middle(1)
  (chair.front.from_front, chair.back.rake) = (5, 20)
  (chair.stock.hole, chair.rails.middle_tenon) = (40, 14)
  expect all(chair).map(flag => flag.message()) == [
    "Front holes break through the seat's front edge",
    "The holes are wider than the legs",
    "Middle rail's tenon breaks out of its side rail",
    "Middle rail collides with Front L leg",
    "Middle rail collides with Front R leg",
    "The chair may tip backward",
  ]
}

test "each of the four holes is flagged for just the edges that it breaks" (
  generated: Design,
  seed: Int,
) {
  for chair in samples.and_chairs(generated, seed) {
    raised = all(chair)
    for corner in legs.Corner.all {
      for edge in Edge.all {
        wood = model.wall(chair, corner, edge)
        expect samples.is_rounded(F64(edges.wall(chair, corner.pair, edge)), wood)
        if wood < 0.0499 { expect raised.has(:breaks_edge(corner.pair, edge)) }
        if wood > 0.0501 { expect not raised.has(:breaks_edge(corner.pair, edge)) }
      }
    }
  }
}

test "a back hole can break out on top of a thick seat, and not of a thin one" {
  var chair = square_stool
  (chair.back.from_centre, chair.back.rake, chair.seat.height) = (100, 30, 200)

  // 50 - thickness × tan 30° - 12 / cos 30°
  chair.seat.thickness = 62.5
  expect all(chair) == [:may_tip(:backward)]
  chair.seat.thickness = 62.6
  expect all(chair) == [:breaks_edge(:back, :back), :may_tip(:backward)]
}
