import ./model
import ./samples { is_near, is_rounded, square_stool }

// The chair with every rail between its legs at one height.
fn railed(chair: Design, height: Length) -> Design {
  Design {
    ..chair,
    rails: Rails {
      ..chair.rails,
      front: height,
      back: height,
      sides: height,
      left_diagonal: height,
      right_diagonal: height,
    },
  }
}

fn rail_at(chair: Design, place: Place, height: Length) -> Rail {
  Rail.new(railed(chair, height), place) else panic("there's room")
}

test "a rail is the gap between its legs, plus one tenon at each end" {
  expect rail_at(square_stool, :front, 100).cut == Cut { clear: 360, joints: (25, 25) }
  expect rail_at(square_stool, :left, 100).cut.length() == 300 - 40 + 2 * 25
  expect rail_at(square_stool, :right_diagonal, 100).cut.length() == 500 - 40 + 2 * 25
  expect rail_at(square_stool, :back, 100).ends
    .all(end => end.from_origin == 300 and end.angle == 90)
}

test "a leaning leg is wider across the rail's line" {
  var chair = square_stool
  chair.front.splay = 45
  rail = rail_at(chair, :front, 100)

  // The centres are 400 + 2 × 300 apart, and each leg takes up 20 √2 of that. The rail enters on
  // the leg's lower side, 20 above the point where their centre lines meet.
  expect rail.cut.clear == 943.4
  expect rail.ends.all(end => end.from_origin == 404.3 and end.angle == 45)
}

fn holes(rail: Rail) -> List<(Mm, Degrees)> { rail.ends.map(end => (end.from_origin, end.angle)) }

test "a leg that leans toward its rail is drilled at more than 90°" {
  var chair = square_stool
  (chair.front.splay, chair.back.rake) = (-30, 30)

  // 100 / cos 30° + 20 tan 30°, since the rail now enters on the leg's upper side.
  expect holes(rail_at(chair, :front, 300)) == [(127, 120), (127, 120)]
  chair.front.splay = 0
  expect holes(rail_at(chair, :left, 300)) == [(100, 90), (127, 120)]
}

test "under a sloped seat, a level rail isn't square to legs that are square to the seat" {
  var chair = square_stool
  chair.seat.slope = 10

  // (340 - from_front × sin 10°) / cos 10° - 40, and then 20 tan 10° less at the front leg, whose
  // foot points away from the rail, and that much more at the back one.
  expect holes(rail_at(chair, :right, 100)) == [(292.9, 80), (247.1, 100)]
}

test "every rail's length and holes match the model's" (generated: Design, seed: Int) {
  for chair in samples.and_chairs(generated, seed) {
    (found, expected) = (fitted(chair), model.fitted(chair))
    expect found.map(rail => (rail.place, rail.height))
      == expected.map(rail => (rail.place, rail.height))

    for at, rail in found {
      expect is_rounded(F64(rail.cut.clear), expected[at].clear)
      for side, end in expected[at].ends {
        (hole, axis) = (rail.ends[side], end.rod.axis)
        expect hole.host.piece == end.rod.piece
        expect is_rounded(F64(hole.from_origin), (end.drill.start - axis.start).dot(axis.direction))
        expect is_rounded(
          F64(hole.angle),
          end.drill.direction.dot(axis.direction).acos().to_degrees(),
        )
      }
    }
  }
}

test "legs that touch or coincide leave no room for a rail" {
  var chair = square_stool
  chair.front.from_centre = each(20, 10, 0)
  expect Rail.new(railed(chair, 100), :front) is none
}

test "only the rails that have a height are fitted" {
  var chair = square_stool
  expect fitted(chair).is_empty()
  chair.rails.sides = 150
  chair.rails.left_diagonal = 200
  expect fitted(chair).map(rail => rail.place) == [:left, :right, :left_diagonal]
}

test "mirrored rails are identical" (chair: Design, height: Length) {
  (left, right) = each((Place.left, Place.right), (Place.left_diagonal, Place.right_diagonal))
  figures = [left, right].map(place => Rail.new(railed(chair, height), place).map(rail => {
    (rail.cut, rail.ends.map(end => (end.from_origin, end.angle)))
  }))

  expect figures[0] == figures[1]
}

test "a rail is level, meets its hosts' surfaces and is as long as it's cut" (
  chair: Design,
  place: Place,
  height: Length,
) {
  rail = Rail.new(railed(chair, height), place) else return
  expect is_near((rail.ends[1].tip - rail.ends[0].tip).length(), F64(rail.cut.length()), 0.0501)
  for end in rail.ends {
    (start, along, diameter) = match end.host.piece {
      :leg(corner) => (Leg.new(chair, corner).foot, Leg.new(chair, corner).down, chair.stock.leg)
      :rail(side) => {
        host = rail_at(chair, side, height)
        (host.ends[1].entry, host.along, chair.rails.diameter)
      }
    }

    expect is_near((end.entry - start).cross(along).length(), F64(diameter) / 2.0, 1e-6)
    expect end.entry.z == F64(height) and end.tip.z == F64(height)
  }
}

test "a middle rail is the gap between the side rails, plus its own two tenons" {
  var chair = square_stool
  (chair.rails.middle_at, chair.rails.middle_tenon) = (25, 11)
  rail = rail_at(chair, :middle, 100)
  expect rail.cut == Cut { clear: 384, joints: (11, 11) }

  // A side rail's tenon of 25, and then a quarter of its clear 260.
  expect holes(rail) == [(90, 90), (90, 90)]
}

test "side rails that run straight across leave no room, however the floats fall" (
  slope: design.Slope,
  rake: design.Lean,
  splays: [design.Lean; 2],
  at: Percent,
) {
  var chair = samples.legs_in_a_row()
  (chair.seat.slope, chair.front.rake, chair.back.rake) = (slope, rake, rake)
  (chair.front.splay, chair.back.splay, chair.rails.middle_at) = (splays[0], splays[1], at)
  expect Rail.new(chair, :middle) is none
}
