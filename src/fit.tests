import ./samples { square_stool }

fn messages(chair: Design) -> List<Text> { misfits(chair).map(misfit => misfit.message()) }

test "a steep seat can reach the floor behind its legs" {
  var chair = square_stool
  (chair.seat.height, chair.seat.slope) = (200, 25)
  expect Leg.new(chair, :back_left).cut is not none
  expect messages(chair) == ["The seat reaches the floor"]
}

test "a leg has to fill its hole" {
  var chair = square_stool
  chair.stock.hole = 40
  expect misfits(chair).is_empty()
  chair.stock.hole = 40.1
  expect messages(chair) == ["The holes are wider than the legs"]
}

test "legs collide if they cross, or if their holes meet" {
  var chair = square_stool
  (chair.front.from_centre, chair.front.splay) = each((200, -40), (30, 30))
  expect messages(chair) == ["Front L leg collides with Front R leg"]
}

test "a rail has to be above the floor and below the seat" {
  var chair = square_stool
  chair.rails.front = each(8.1, 392)
  expect misfits(chair).is_empty()
  chair.rails.front = 8
  expect messages(chair) == ["Front rail reaches the floor"]
  chair.rails.front = each(392.1, 900)
  expect messages(chair) == ["Front rail isn't below the seat"]
}

test "a tenon breaks out if it's too long or too thick" {
  var chair = square_stool
  (chair.rails.back, chair.rails.tenon) = (100, 38.3)  // 20 + √(20² - 8²) is 38.33.
  expect misfits(chair).is_empty()
  (chair.rails.tenon, chair.rails.diameter) = each((38.4, 16), (5, 40))
  expect messages(chair) == ["Back rail's tenon breaks out of its leg"]
}

test "a rail can run into a leg that isn't its own" {
  var chair = square_stool
  (chair.rails.front, chair.back.from_centre, chair.back.from_front) = (100, 100, 77.9)
  expect misfits(chair) == [:rail_hits_leg(:front, :back_left), :rail_hits_leg(:front, :back_right)]
}

test "a piece that has no cut length is always flagged" (
  chair: Design,
  corner: Corner,
  place: Place,
) {
  if Leg.new(chair, corner).cut is none { expect misfits(chair).has(:seat_on_floor) }
  is_fitted = rails.fitted(chair).any(rail => rail.place == place)
  expect misfits(chair).has(:no_room(place)) == (place.height(chair) is not none and not is_fitted)
}
