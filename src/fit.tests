import vectors { vec3 }
import ./design { Length }
import ./measure { Point }
import ./model
import ./samples { and_chairs, square_stool }

fn misfit_messages(chair: Design) -> List<Text> { misfits(chair).map(misfit => misfit.message()) }

test "a steep seat can reach the floor behind its legs" {
  var chair = square_stool
  (chair.seat.height, chair.seat.slope) = (200, 25)
  expect Leg.new(chair, :back_left).cut is not none
  expect misfit_messages(chair) == ["The seat reaches the floor"]
}

test "a leg has to fill its hole" {
  var chair = square_stool
  chair.stock.hole = 40
  expect misfits(chair).is_empty()
  chair.stock.hole = 40.1
  expect misfit_messages(chair) == ["The holes are wider than the legs"]
}

test "legs collide if they cross, or if their holes meet" {
  var chair = square_stool
  (chair.front.from_centre, chair.front.splay) = each((200, -40), (30, 30))
  expect misfit_messages(chair) == ["Front L leg collides with Front R leg"]
}

test "a rail has to be above the floor and below the seat" {
  var chair = square_stool
  chair.rails.front = each(8.1, 392)
  expect misfits(chair).is_empty()
  chair.rails.front = 8
  expect misfit_messages(chair) == ["Front rail reaches the floor"]
  chair.rails.front = each(392.1, 900)
  expect misfit_messages(chair) == ["Front rail isn't below the seat"]
}

test "a tenon breaks out if it's too long or too thick" {
  var chair = square_stool
  (chair.rails.back, chair.rails.tenon) = (100, 38.3)  // 20 + √(20² - 8²) is 38.33.
  expect misfits(chair).is_empty()
  (chair.rails.tenon, chair.rails.diameter) = each((38.4, 16), (5, 40))
  expect misfit_messages(chair) == ["Back rail's tenon breaks out of its leg"]
}

test "a rail can run into a leg that isn't its own" {
  var chair = square_stool
  (chair.rails.front, chair.back.from_centre, chair.back.from_front) = (100, 100, 77.9)
  expect misfits(chair) == [:rail_hits_leg(:front, :back_left), :rail_hits_leg(:front, :back_right)]
}

test "a piece that has no cut length is always flagged" (
  chair: Design,
  corner: Corner,
  place: Place,
) {
  if Leg.new(chair, corner).cut is none { expect misfits(chair).has(:seat_on_floor) }
  is_fitted = rails.fitted(chair).any(rail => rail.place == place)
  has_sides = rails.fitted(chair).any(rail => rail.place is :left)
  is_missing = place.is_asked_for(chair) and not is_fitted
  expect misfits(chair).has(:no_room(place)) == (is_missing and (has_sides or place is not :middle))
  expect misfits(chair).has(:no_side_rails) == (chair.rails.middle_at is not none and not has_sides)
}

test "a middle rail with no side rails, or no room between them, has just that flag" {
  var chair = samples.with_middle(50)
  (chair.rails.sides, chair.rails.middle_tenon) = (none, each(10, 500))
  expect misfit_messages(chair) == ["Middle rail has no side rails to join"]

  chair = samples.legs_in_a_row()
  chair.rails.middle_at = 50
  expect misfit_messages(chair).filter(message => message.contains("Middle"))
    == ["Middle rail has no room between the side rails"]

  chair.back.from_centre = 144  // so that the legs touch
  expect misfit_messages(chair).has("Left rail has no room between its legs")
  expect misfit_messages(chair).filter(message => message.contains("Middle"))
    == ["Middle rail has no side rails to join"]
}

test "side rails that touch leave no room for a middle rail" {
  var chair = square_stool
  (chair.rails.sides, chair.rails.middle_at, chair.rails.diameter) = (250, 50, 400)
  expect misfits(chair).has(:no_room(:middle))
  chair.rails.diameter = 399.9
  expect not misfits(chair).has(:no_room(:middle))
}

test "a middle rail hits the legs if it's too near an end" {
  expect misfit_messages(samples.with_middle(1))
    == ["Middle rail collides with Front L leg", "Middle rail collides with Front R leg"]
  expect misfit_messages(samples.with_middle(100))
    == ["Middle rail collides with Back L leg", "Middle rail collides with Back R leg"]
  expect misfits(samples.with_middle(5)).is_empty()
}

test "a middle rail can hit a leg with its tenon alone" {
  var chair = square_stool
  (chair.rails.sides, chair.rails.diameter, chair.rails.middle_at) = (150, 30, 1)

  // It's 22.6 behind the legs' centres, and has to keep 25 from them, so 10.7 to the side.
  chair.rails.middle_tenon = 4.3
  expect misfits(chair).is_empty()
  chair.rails.middle_tenon = 4.4
  expect misfits(chair)
    == [:rail_hits_leg(:middle, :front_left), :rail_hits_leg(:middle, :front_right)]
}

test "a middle rail's tenon breaks out if it's too long or too thick for its side rail" {
  var chair = samples.with_middle(5)
  chair.rails.middle_tenon = 13.8
  expect misfits(chair).is_empty()
  chair.rails.middle_tenon = 13.9
  expect misfit_messages(chair) == ["Middle rail's tenon breaks out of its side rail"]

  chair = samples.with_middle(50)
  (chair.rails.middle_diameter, chair.rails.middle_tenon) = (16, 1)
  expect misfits(chair) == [:tenon_breaks_out(:middle)]
}

test "a middle rail meets the floor or the seat by its own size" {
  var chair = square_stool
  (chair.rails.middle_at, chair.rails.sides) = (50, each(5.1, 395))
  expect not misfit_messages(chair).any(message => message.contains("Middle"))
  chair.rails.sides = 5
  expect misfit_messages(chair).last() == "Middle rail reaches the floor"
  chair.rails.sides = 395.1
  expect misfit_messages(chair).last() == "Middle rail isn't below the seat"
}

test "a middle rail that passes the ends of its side rails is flagged" {
  var chair = samples.legs_in_a_row()
  (chair.rails.front, chair.rails.back, chair.back.from_front) = (none, none, 210)

  // A side rail's blank is 112.5 long, and the middle rail comes out of its line 80 further on.
  (chair.front.from_centre, chair.back.from_centre, chair.rails.middle_at) =
    each((300, 200, 100), (200, 300, 0))
  expect misfit_messages(chair) == ["Middle rail's tenon breaks out of its side rail"]
}

type Stagger = Length where it <= 80

test "an unflagged middle rail meets its side rails between their legs" (
  stagger: Stagger,
  at: design.Percent,
  is_front_wider: Bool,
) {
  var chair = samples.legs_in_a_row()
  (chair.front.from_centre, chair.back.from_centre) = if is_front_wider {
    (300, 200)
  } else {
    (200, 300)
  }

  (chair.back.from_front, chair.rails.middle_at) = (stagger + 200, at)
  if misfit_messages(chair).any(message => message.contains("Middle")) { return }

  rail = model.fitted(chair).last() else panic("it has rails")
  expect rail.place is :middle and rail.ends.all(end => 200.0 < end.tip.x.abs() < 300.0)
}

// `spare` is the room that the model finds. An exact touch is left to the examples above.
fn expect_flag_if_short(found: [Misfit], misfit: Misfit, spare: F64) {
  if spare < -0.001 { expect found.has(misfit) }
  if spare > 0.001 { expect not found.has(misfit) }
}

test "the seat and legs are flagged just when the model has no room for them" (
  generated: Design,
  seed: Int,
) {
  for chair in and_chairs(generated, seed) {
    found = misfits(chair)
    var lowest = F64.infinity()
    for y in [0.0, -F64(chair.seat.depth)] {
      lowest = min(lowest, model.above_floor(chair, vec3(0.0, y, -F64(chair.seat.thickness))))
    }

    for at, a in Corner.all {
      clear = model.clear(chair, a)
      lowest = min(lowest, clear - 0.05)
      for b in Corner.all[at + 1..] {
        (first, second) = (model.with_trims(chair, a), model.with_trims(chair, b))
        (tenons, shafts) = (model.gap(first.0, second.0), model.gap(first.1, second.1))
        spare = min(tenons - F64(chair.stock.hole), shafts - F64(chair.stock.leg))
        expect_flag_if_short(found, :legs_collide(a, b), spare)
      }
    }

    expect_flag_if_short(found, :seat_on_floor, lowest)
  }
}

// A round leg, made to the printed Top and Cut and driven home. It's as thick as its hole down to
// the seat's underside. `top` and `foot` are along its axis.
data Made { axis: model.Line, top: F64, foot: F64 }

fn make(chair: Design, corner: Corner) -> Made? {
  cut = try Leg.new(chair, corner).cut
  top = -F64(cut.joints.0)
  Made { axis: model.leg(chair, corner), top, foot: top + F64(cut.length()) }
}

fn Made.has(self, chair: Design, point: Point) -> Bool {
  diameter = if point.z > -F64(chair.seat.thickness) { chair.stock.hole } else { chair.stock.leg }
  @top <= (point - @axis.start).dot(@axis.direction) <= @foot
    and @axis.distance_from(point) < F64(diameter) / 2.0 - 0.001
}

// Goes along one leg, and tries the points between its centre line and the other's.
fn Made.shares_wood(self, chair: Design, other: Made) -> Bool {
  for step in 0..=400 {
    centre = @axis.at(@top + 0.001 + (@foot - @top - 0.002) * F64(step) / 400.0)
    facing = other.axis.at((centre - other.axis.start).dot(other.axis.direction))
    for share in [0.0, 0.25, 0.5] {
      point = centre.mix(facing, share)
      if @has(chair, point) and other.has(chair, point) { return true }
    }
  }

  false
}

type Trim = design.Distance where it <= 300

test "legs that are cut to the printed lengths are flagged if they share wood" (
  generated: Design,
  seed: Int,
  top_trim: Trim,
  foot_trim: Trim,
) {
  for drawn in and_chairs(generated, seed) {
    chair = Design { ..drawn, stock: design.Stock { ..drawn.stock, top_trim, foot_trim } }
    found = misfits(chair)
    for at, a in Corner.all {
      for b in Corner.all[at + 1..] {
        (some(first), some(second)) = (make(chair, a), make(chair, b)) else continue
        if first.shares_wood(chair, second) or second.shares_wood(chair, first) {
          expect found.has(:legs_collide(a, b))
        }
      }
    }
  }
}

test "a rail is flagged just when the model has no room for it" (generated: Design, seed: Int) {
  for chair in and_chairs(generated, seed) {
    found = misfits(chair)
    for rail in model.fitted(chair) {
      ([first, second], radius) = (rail.ends, F64(rail.diameter) / 2.0)
      expect_flag_if_short(
        found,
        :rail_on_floor(rail.place),
        model.above_floor(chair, first.tip) - radius,
      )

      headroom = -F64(chair.seat.thickness) - max(first.tip.z, second.tip.z)
      expect_flag_if_short(found, :rail_in_seat(rail.place), headroom - radius)

      wood = min(model.wood_round_tenon(rail, first), model.wood_round_tenon(rail, second))
      if rail.place is :middle and not found.any(misfit => misfit is :rail_hits_leg(:middle, _)) {
        // Mark and Cut are each rounded, so a hole that close to a blank's end may go either way.
        to_end = model.wood_to_end_of_side_rail(chair, first)
        if to_end.abs() > 0.1 {
          expect_flag_if_short(found, :tenon_breaks_out(:middle), min(wood, to_end))
        }
      } else {
        expect_flag_if_short(found, :tenon_breaks_out(rail.place), wood)
      }

      body = if rail.place is :middle {
        (first.tip, second.tip)
      } else {
        (first.drill.start, second.drill.start)
      }

      for other in Corner.all.filter(
        corner => rail.ends.all(end => end.rod.piece != :leg(corner))
      ) {
        gap = model.gap(body, model.below_seat(chair, other))
        spare = gap - radius - F64(chair.stock.leg) / 2.0
        expect_flag_if_short(found, :rail_hits_leg(rail.place, other), spare)
      }
    }
  }
}

test "slanted holes are flagged if they meet on top, where they're wider than the drill" {
  var chair = square_stool
  (chair.front.from_centre, chair.front.splay, chair.stock.top_trim) = (100, 45, 0)

  // On top their centres are 200 - 2 × thickness apart, and each reaches 12 √2 toward the other.
  chair.seat.thickness = 83.1
  expect misfits(chair) == [:legs_collide(:front_left, :front_right)]
  chair.seat.thickness = 79
  expect misfits(chair).is_empty()
}

test "slanted feet are flagged if they meet on the floor, where they're wider than the legs" {
  var chair = square_stool
  (chair.front.splay, chair.stock.foot_trim) = (-45, 0)

  // Their centres are 400 - 2 × (height - 40) apart, and each reaches 20 √2 toward the other.
  chair.seat.height = 211.8
  expect misfits(chair) == [:legs_collide(:front_left, :front_right)]
  chair.seat.height = 205
  expect misfits(chair).is_empty()
}
