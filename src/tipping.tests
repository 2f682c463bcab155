import ./design { side_chair }
import ./flags
import ./measure { Mm }
import ./model
import ./samples { and_chairs, square_stool }
import ./tables

fn flag_messages(chair: Design) -> List<Text> { flags.all(chair).map(flag => flag.message()) }

test "back feet that are under the seat's middle half may tip it backward" {
  var chair = side_chair
  chair.back.rake = each(20, 1.1)
  expect flag_messages(chair) == ["The chair may tip backward"]
  chair.back.rake = 1
  expect flag_messages(chair).is_empty()
}

test "front feet that are under the seat's middle half may tip it forward" {
  var chair = side_chair
  (chair.seat.slope, chair.front.rake, chair.front.from_front) = (0, 0, 100)
  expect flag_messages(chair) == ["The chair may tip forward"]
  chair.front.from_front = 99.9
  expect flag_messages(chair).is_empty()
}

test "a footprint that's half as wide as the seat may tip it sideways" {
  var chair = side_chair
  (chair.front.splay, chair.back.splay) = (0, 0)
  (chair.front.from_centre, chair.back.from_centre) = (115, 100)
  expect tables.footprint_table(chair).rows[1][1..3] == ["230.0", "200.0"]
  expect flag_messages(chair) == ["The chair may tip sideways"]
  chair.front.from_centre = 115.1
  expect flag_messages(chair).is_empty()
}

type Quarter = Mm where 0.1 <= it <= 2499.9

test "feet that reach exactly 0.05 mm past pass, and 0.025 mm doesn't" (quarter: Quarter) {
  var chair = square_stool
  (chair.front.from_front, chair.back.from_front) = (quarter, quarter * 3 + 0.2)
  chair.seat.depth = quarter * 4 + 0.2
  expect not may_tip(chair, :forward) and not may_tip(chair, :backward)

  (chair.seat.depth, chair.back.from_front) = (quarter * 4 + 0.1, quarter * 3 + 0.1)
  expect may_tip(chair, :forward) and may_tip(chair, :backward)
}

test "tipping isn't judged if a leg has no length to cut" {
  var chair = side_chair
  chair.seat.height = 60
  (chair.front.from_front, chair.front.rake) = each((70, 8), (150, 0))
  expect flag_messages(chair).has("The seat reaches the floor")
  expect not flag_messages(chair).any(message => message.contains("may tip"))
}

test "each way is flagged separately, in order, after the other flags" {
  var chair = square_stool
  (chair.front.from_centre, chair.back.from_centre) = (100, 100)
  (chair.front.from_front, chair.back.from_front, chair.stock.hole) = (150, 250, 41)
  expect flag_messages(chair) == [
    "The holes are wider than the legs",
    "The chair may tip forward",
    "The chair may tip backward",
    "The chair may tip sideways",
  ]
}

test "a chair is flagged just when the model's feet fall short" (generated: Design, seed: Int) {
  for chair in and_chairs(generated, seed) {
    raised = flags.all(chair)
    if Corner.all.any(corner => model.clear(chair, corner) < 0.05) {
      expect not raised.any(flag => flag is :may_tip(_))
      continue
    }

    front = model.on_plan(chair, model.centre_at(chair, :front_left, 0.0))
    back = model.on_plan(chair, model.centre_at(chair, :back_left, 0.0))
    rear = model.on_plan(chair, vec3(0.0, -F64(chair.seat.depth), 0.0)).y
    for (direction, reach) in [
      (Direction.forward, front.y - rear / 4.0),
      (Direction.backward, rear * 3.0 / 4.0 - back.y),
    ] {
      if reach < 0.04999 { expect raised.has(:may_tip(direction)) }
      if reach > 0.05001 { expect not raised.has(:may_tip(direction)) }
    }

    printed = tables.footprint_table(chair).rows[1][1..3].filter_map(cell => Mm.read(cell))
    half = (chair.seat.front_width + chair.seat.back_width).div(2, :down)
    expect raised.has(:may_tip(:sideways)) == not (printed[0] + printed[1] > half)
  }
}
