import ./model
import ./samples { is_near, square_stool }

fn spots_of(view: Drawing, part: Part) -> List<List<Spot>> {
  view.strokes.filter(stroke => stroke.part == part).map(stroke => stroke.spots)
}

test "the side view has the legs from the seat to the floor, with the front on the right" {
  view = side_view(square_stool, [])
  expect spots_of(view, :leg)[0] == [vec2(-50.0, 400.0), vec2(-50.0, 0.0)]
  expect spots_of(view, :leg)[3] == [vec2(-350.0, 400.0), vec2(-350.0, 0.0)]
  expect spots_of(view, :seat)[0][..2] == [vec2(0.0, 440.0), vec2(-400.0, 440.0)]
}

test "from above, a sight line runs on from its leg" {
  var chair = square_stool
  (chair.front.splay, chair.front.rake) = each((10, 8), (2, 20), (0, -5), (-10, 8))
  view = top_view(chair, [])
  expect spots_of(view, :sight_line).size == 2
  for at, line in spots_of(view, :sight_line) {
    leg = spots_of(view, :leg)[at]
    turn = (leg[1] - leg[0]).normalize_or_zero().cross((line[1] - line[0]).normalize_or_zero())
    expect line[0] == leg[0] and is_near(turn, 0.0, 0.001)
  }
}

fn rail_spots(view: Drawing) -> List<List<Spot>> {
  view.strokes.filter(stroke => stroke.part is :rail | :middle_rail).map(stroke => stroke.spots)
}

test "both views have the legs and rails where the model does" (generated: Design, seed: Int) {
  for chair in samples.and_chairs(generated, seed) {
    (top, side) = (top_view(chair, []), side_view(chair, []))
    from_above = spots_of(top, :leg) + rail_spots(top)
    beside = spots_of(side, :leg) + rail_spots(side)
    expected = model.clear_parts(chair)
    expect from_above.size == expected.size and beside.size == expected.size
    for at, part in expected {
      for end, point in [part.from, part.to] {
        plan = model.on_plan(chair, point)
        expect (from_above[at][end] - plan).length() < 0.001
        expect (beside[at][end] - vec2(plan.y, model.above_floor(chair, point))).length() < 0.001
      }
    }
  }
}

// The point of the underside that's above this spot on the floor.
fn on_underside(chair: Design, spot: Spot) -> Point {
  line = model.Line {
    start: vec3(spot.x, 0.0, -F64(chair.seat.thickness)),
    direction: vec3(0.0, 1.0, 0.0),
  }

  line.at(line.distance_until(point => model.on_plan(chair, point).y - spot.y))
}

test "the top view's outline, holes and sight lines are all the underside's" (
  generated: Design,
  seed: Int,
) {
  for chair in samples.and_chairs(generated, seed) {
    view = top_view(chair, [])
    (front, back) = (F64(chair.seat.front_width) / 2.0, F64(chair.seat.back_width) / 2.0)
    rear = -F64(chair.seat.depth)
    for at, corner in [vec2(-front, 0.0), vec2(front, 0.0), vec2(back, rear), vec2(-back, rear)] {
      expect (on_underside(chair, spots_of(view, :seat)[0][at]).xy() - corner).length() < 0.001
    }

    axes = Corner.all.map(corner => model.leg(chair, corner))
    for at, axis in axes {
      for spot in spots_of(view, :hole)[at] {
        radius = (on_underside(chair, spot) - axis.start).length()
        expect is_near(radius, F64(chair.stock.hole) / 2.0, 0.001)
      }
    }

    for at, axis in axes.filter(axis => axis.direction.xy() != vec2(0.0, 0.0)) {
      line = spots_of(view, :sight_line)[at].map(spot => on_underside(chair, spot))
      expect (line[0] - axis.start).length() < 0.001

      // It's drawn from a crossing or an angle that's rounded to a tenth.
      run = (line[1] - line[0]).xy()
      astray = run.cross(axis.direction.xy().normalize_or_zero())
      expect is_near(astray, 0.0, 0.0501 * max(1.0, run.length().to_radians()))
    }
  }
}

fn are_beside(chair: Design, spots: [Spot], points: [Point]) -> Bool {
  expected =
    points.map(point => vec2(model.on_plan(chair, point).y, model.above_floor(chair, point)))
  if spots.size != expected.size { return false }
  for at, spot in spots {
    if (spot - expected[at]).length() > 0.001 { return false }
  }

  true
}

test "the side view has the seat and its holes where the model does" (
  generated: Design,
  seed: Int,
) {
  for chair in samples.and_chairs(generated, seed) {
    view = side_view(chair, [])
    (rear, under) = (-F64(chair.seat.depth), -F64(chair.seat.thickness))
    outline = [(0.0, 0.0), (rear, 0.0), (rear, under), (0.0, under), (0.0, 0.0)]
    expect are_beside(chair, spots_of(view, :seat)[0], outline.map(((y, z)) => vec3(0.0, y, z)))
    for at, corner in [Corner.front_right, :back_right] {
      axis = model.leg(chair, corner)
      on_top = axis.at(axis.distance_until(point => point.z))
      expect are_beside(chair, spots_of(view, :hole)[at], [axis.start, on_top])
    }
  }
}

test "a sound hole near the front of a sloped seat is drawn behind the front edge" {
  var chair = design.side_chair
  (chair.seat.slope, chair.front.from_front) = (15, 22)
  expect flags.all(chair).is_empty()

  view = top_view(chair, [])
  front_edge = spots_of(view, :seat)[0][0].y
  expect spots_of(view, :hole)[0].all(spot => spot.y < front_edge)
}

test "flagged holes and rails are marked" {
  var chair = design.side_chair
  (chair.back.from_front, chair.rails.front) = (395, 170)
  marked = top_view(chair, flags.all(chair)).strokes.filter(stroke => stroke.is_flagged)
  expect marked.map(stroke => stroke.part) == [:rail, :rail, :rail, :hole, :hole]

  beside = side_view(chair, flags.all(chair)).strokes.filter(stroke => stroke.part is :hole)
  expect beside.map(stroke => stroke.is_flagged) == [false, true]
}

test "any design's views fit their box" (chair: Design) {
  for view in [top_view(chair, []), side_view(chair, [])] {
    (low, high) = bounds(view.placed(vec2(40.0, 30.0), view.scale_to_fit(vec2(80.0, 60.0))))
    expect low.x > -1e-6 and low.y > -1e-6 and high.x < 80.000001 and high.y < 60.000001
  }
}
