import vectors { vec2 }
import ./model
import ./samples { and_chairs, is_near, is_rounded, square_stool }
import ./flags

fn lines(shown: Table) -> List<Text> { shown.rows.map(cells => cells.join(" | ")) }

// Finds a cell as the maker would, by the names of its row and column.
fn cell(shown: Table, row_name: Str, column_name: Str) -> Text {
  cells = shown.rows.first_where(cells => cells[0] == row_name) else panic("no row {row_name}")
  cells[shown.rows[0].find(column_name) else panic("no column {column_name}")]
}

fn figure(shown: Table, row_name: Str, column_name: Str) -> F64 {
  number(cell(shown, row_name, column_name))
}

test "each leg has its own column of drilling figures" {
  var chair = square_stool
  (chair.front.splay, chair.front.rake, chair.back.rake) = (45, 45, -30)

  // The front holes leave 50 - 12 √2 underneath, and the back ones 50 - 12 / cos 30°.
  expect lines(drilling_table(chair)) == [
    "Drilling | Front L | Front R | Back L | Back R",
    "Sight line | -45.0° | +45.0° | -180.0° | +180.0°",
    "Crosses at | 250.0 | 250.0 | – | –",
    "Tilt | 54.7° | 54.7° | 30.0° | 30.0°",
    "Bevel | 35.3° | 35.3° | 60.0° | 60.0°",
    "Wood to edge | 33.0 | 33.0 | 36.1 | 36.1",
  ]
}

test "the printed drilling figures match the model's" (generated: Design, seed: Int) {
  for chair in and_chairs(generated, seed) {
    shown = drilling_table(chair)
    for corner in Corner.all {
      leg = model.leg(chair, corner)
      (hole, lean) = (leg.start.xy(), leg.direction.xy())
      bevel = (-leg.direction.z).atan2(lean.length()).to_degrees()
      expect is_rounded(figure(shown, "Bevel", corner.title), bevel)
      expect is_rounded(figure(shown, "Tilt", corner.title), 90.0 - bevel)

      wood =
        edges.Edge.all.map(edge => model.wall(chair, corner, edge)).min() else panic("it has edges")
      expect is_rounded(figure(shown, "Wood to edge", corner.title), wood)

      if lean == vec2(0.0, 0.0) {
        expect cell(shown, "Sight line", corner.title) == blank
      } else {
        sight = figure(shown, "Sight line", corner.title).to_radians()
        pointing = vec2(sight.sin(), sight.cos())
        expect is_rounded(0.0, pointing.cross(lean).atan2(pointing.dot(lean)).to_degrees())
      }

      if lean.x == 0.0 {
        expect cell(shown, "Crosses at", corner.title) == blank
      } else {
        on_centre_line = hole - lean * (hole.x / lean.x)
        expect is_rounded(figure(shown, "Crosses at", corner.title), -on_centre_line.y)
      }
    }
  }
}

test "each printed leg is the model's, plus each trim once" (generated: Design, seed: Int) {
  for chair in and_chairs(generated, seed) {
    shown = cut_list_table(chair)
    for corner in Corner.all {
      name = "{corner.title.cut(' ').0} legs ×2"
      clear = model.clear(chair, corner)
      if clear < 0.05 {
        expect cell(shown, name, "= Cut") == blank
        continue
      }

      // The clear length, the tenon and the foot's slant are each rounded.
      bare = model.bare_leg(chair, corner)
      length = bare.up + bare.down + F64(chair.stock.top_trim + chair.stock.foot_trim)
      expect is_near(figure(shown, name, "= Cut"), length, 0.1501)
      expect is_rounded(figure(shown, name, "Clear"), clear)
    }
  }
}

test "each printed Top and Foot is that end of the model's leg, plus its own trim" (
  generated: Design,
  seed: Int,
) {
  for chair in and_chairs(generated, seed) {
    shown = leg_blanks_table(chair)
    for corner in Corner.all {
      name = "{corner.title.cut(' ').0} legs"
      clear = model.clear(chair, corner)
      if clear < 0.05 {
        expect cell(shown, name, "Top") == blank and cell(shown, name, "+ Foot") == blank
        continue
      }

      bare = model.bare_leg(chair, corner)
      (top, foot) = (figure(shown, name, "Top"), figure(shown, name, "+ Foot"))
      expect is_rounded(top, bare.up + F64(chair.stock.top_trim))
      expect is_rounded(foot, bare.down - clear + F64(chair.stock.foot_trim))
    }
  }
}

test "each printed rail is the model's, plus two tenons" (generated: Design, seed: Int) {
  for chair in and_chairs(generated, seed) {
    shown = cut_list_table(chair)
    for rail in model.fitted(chair) {
      name = if rail.place is :left | :right { "Side rails ×2" } else { rail.place.title }
      expect is_rounded(figure(shown, name, "Clear"), rail.clear)
      expect is_rounded(
        figure(shown, name, "= Cut"),
        (rail.ends[1].tip - rail.ends[0].tip).length(),
      )
    }
  }
}

test "the printed footprint is where the model's feet are" (generated: Design, seed: Int) {
  for chair in and_chairs(generated, seed) {
    feet = Corner.all.map(corner => model.centre_at(chair, corner, 0.0))
    for (name, across) in [
      ("Front", feet[0] - feet[1]),
      ("Back", feet[2] - feet[3]),
      ("Depth", feet[0].mix(feet[1], 0.5) - feet[2].mix(feet[3], 0.5)),
      ("Diagonal", feet[0] - feet[3]),
    ] {
      expect is_rounded(figure(footprint_table(chair), "Centres", name), across.length())
    }
  }
}

test "the cut list has each piece once, with a dash for one that has no room" {
  var chair = square_stool
  chair.back.from_centre = 20
  (chair.rails.front, chair.rails.back, chair.rails.sides) = (100, 100, 150)
  expect lines(cut_list_table(chair)) == [
    "Cut list | Clear | + Joints | = Cut",
    "Front legs ×2 | 400.0 | 55.0 | 455.0",
    "Back legs ×2 | 400.0 | 55.0 | 455.0",
    "Front rail | 360.0 | 50.0 | 410.0",
    "Back rail | – | – | –",
    "Side rails ×2 | 309.9 | 50.0 | 359.9",
  ]
}

test "each end of a rail has a hole" {
  var chair = square_stool
  chair.rails.left_diagonal = 120
  expect lines(rail_holes_table(chair)) == [
    "Rail holes | In leg | Down | Angle | Mark | Turn | Round",
    "Diagonal L | Front L | 280.0 | 90.0° | 325.0 | 0.0° | 0.0",
    "Diagonal L | Back R | 280.0 | 90.0° | 325.0 | 0.0° | 0.0",
  ]
}

test "each rail hole is printed beside its own rail and leg" (generated: Design, seed: Int) {
  for chair in and_chairs(generated, seed) {
    in_legs = rails.fitted(chair).filter(rail => rail.place is not :middle)
    expected = in_legs.flat_map(rail => rail.ends.map(end => {
      "{rail.place.title} | {end.host.piece.title()} | {end.from_origin} | {end.angle}°"
    }))

    expect rail_holes_table(chair).rows.map(cells => cells[..4].join(" | "))
      == ["Rail holes | In leg | Down | Angle"] + expected
  }
}

test "every printed cut is its clear length plus its joints" (chair: Design) {
  for cells in cut_list_table(chair).rows[1..] {
    if cells[1..].filter_map(cell => measure.Mm.read(cell)) is [clear, joints, length] {
      expect clear + joints == length
    } else {
      expect cells[1..] == [blank, blank, blank]
    }
  }
}

test "a leg's blank has its Top and Foot, and each trim goes on its own end" {
  var chair = design.side_chair
  expect lines(leg_blanks_table(chair)) == [
    "Leg blanks | Top | + Clear | + Foot | = Cut",
    "Front legs | 54.9 | 415.1 | 19.7 | 489.7",
    "Back legs | 60.1 | 413.5 | 21.7 | 495.3",
  ]

  chair.stock.top_trim = 10
  expect lines(leg_blanks_table(chair))[1..]
    == ["Front legs | 58.9 | 415.1 | 19.7 | 493.7", "Back legs | 64.1 | 413.5 | 21.7 | 499.3"]

  chair.stock.foot_trim = 20
  expect lines(leg_blanks_table(chair))[1..]
    == ["Front legs | 58.9 | 415.1 | 24.7 | 498.7", "Back legs | 64.1 | 413.5 | 26.7 | 504.3"]
}

test "a leg with no length to cut has dashes for its Top and Foot" {
  var chair = design.side_chair
  chair.seat.height = 60
  shown = leg_blanks_table(chair)
  expect cell(shown, "Front legs", "Top") == "54.9"
    and cell(shown, "Front legs", "+ Foot") == "19.7"
  expect lines(shown)[2] == "Back legs | – | – | – | –"
}

test "a printed Top, Clear and Foot add up to exactly the cut list's Cut" (
  generated: Design,
  seed: Int,
) {
  for chair in and_chairs(generated, seed) {
    listed = cut_list_table(chair)
    for cells in leg_blanks_table(chair).rows[1..] {
      expect cells[4] == cell(listed, "{cells[0]} ×2", "= Cut")
      if cells[1..].filter_map(cell => measure.Mm.read(cell)) is [top, clear, foot, length] {
        expect top + clear + foot == length
        expect (top + foot).text() == cell(listed, "{cells[0]} ×2", "+ Joints")
      } else {
        expect cells[1..] == [blank, blank, blank, blank]
      }
    }
  }
}

// Each hole's rail and leg, and then its Mark, Turn and Round.
fn places_on_legs(chair: Design) -> List<Text> {
  rail_holes_table(chair).rows[1..].map(cells => "{cells[0]} in {cells[1]}: {cells[4..].join(" ")}")
}

test "the starting design's holes each have a Mark, a Turn and a Round" {
  expect places_on_legs(design.side_chair) == [
    "Front rail in Front L: 249.7 0.0° 0.0",
    "Front rail in Front R: 249.7 0.0° 0.0",
    "Back rail in Back L: 246.1 0.0° 0.0",
    "Back rail in Back R: 246.1 0.0° 0.0",
    "Left rail in Front L: 290.5 +87.2° +27.4",
    "Left rail in Back L: 287.3 -98.2° -30.9",
    "Right rail in Front R: 290.5 -87.2° -27.4",
    "Right rail in Back R: 287.3 +98.2° +30.9",
  ]
}

test "each Turn is from its own leg's first hole" {
  var chair = design.side_chair
  (chair.rails.front, chair.rails.left_diagonal) = (none, 130)
  holes = places_on_legs(chair)
  expect holes.has("Left rail in Front L: 290.5 0.0° 0.0")
  expect holes.has("Diagonal L in Front L: 330.8 -41.0° -12.9")
  expect holes.has("Right rail in Back R: 287.3 +98.2° +30.9")
  expect holes.has("Diagonal L in Back R: 328.5 +46.3° +14.6")
}

test "a half turn is positive in both legs" {
  expect places_on_legs(samples.legs_in_a_row())[4..] == [
    "Left rail in Front L: 286.0 0.0° 0.0",
    "Left rail in Back L: 286.0 +180.0° +56.5",
    "Right rail in Front R: 286.0 0.0° 0.0",
    "Right rail in Back R: 286.0 +180.0° +56.5",
  ]
}

test "a turn that rounds to a half is positive, and its Round still reaches the hole" {
  var chair = samples.legs_in_a_row()
  (chair.front.from_centre, chair.back.from_front) = (280, 200.1)

  // The holes are 0.1 in 200 to either side of a half turn, which is 56.549 mm round.
  holes = places_on_legs(chair)
  expect holes[5] == "Left rail in Back L: 286.0 +180.0° +56.6"
  expect holes[7] == "Right rail in Back R: 286.0 +180.0° +56.5"
}

test "a Mark is the printed Top plus the printed Down, or a dash if Top is" (
  generated: Design,
  seed: Int,
) {
  var low = design.side_chair
  low.seat.height = 60  // so that only the back legs have no Top
  for chair in and_chairs(generated, seed) + [low] {
    for cells in rail_holes_table(chair).rows[1..] {
      top = Mm.read(cell(leg_blanks_table(chair), "{cells[1].cut(' ').0} legs", "Top"))
      down = Mm.read(cells[2]) else panic("Down is a figure")
      expect cells[4] == (top.map(length => (length + down).text()) else blank)
    }
  }
}

fn number(printed: Str) -> F64 {
  printed.trim_suffix("°").to_float() else panic("{printed} isn't a figure")
}

test "holes drilled at the printed figures point along the model's rails, in every leg" (
  generated: Design,
  seed: Int,
) {
  for chair in and_chairs(generated, seed) {
    (shown, radius) = (rail_holes_table(chair), F64(chair.stock.leg) / 2.0)
    for corner in Corner.all {
      rows = shown.rows.filter(cells => cells[1] == corner.title)
      drills = model.drills_in_leg(chair, corner)
      expect rows.size == drills.size

      leg = model.leg(chair, corner)
      top_end = leg.at(-model.bare_leg(chair, corner).up - F64(chair.stock.top_trim))
      for at, cells in rows {
        (angle, turn, round) = (number(cells[3]), number(cells[5]), number(cells[6]))
        expect -180.0 < turn <= 180.0 and turn * round >= 0.0

        // Turn and Angle are each within 0.05°, and Top and Down within 0.05 mm.
        spoke = leg.spoke_clockwise(drills[0].start, turn.to_radians())
        aim = leg.direction * angle.to_radians().cos() - spoke * angle.to_radians().sin()
        expect (aim - drills[at].direction).length() < 0.071.to_radians()
        if cells[4] != blank {
          expect is_near(number(cells[4]), (drills[at].start - top_end).dot(leg.direction), 0.1001)
        }

        taped = leg.spoke_clockwise(drills[0].start, round / radius)
        expect (taped - leg.spoke_clockwise(drills[at].start, 0.0)).length() * radius < 0.0501
      }
    }
  }
}

fn middle_lines(chair: Design) -> List<Text> { middle_holes_table(chair).map(lines) else [] }

test "an H's middle rail is last in the cut list, and has a hole in each side rail" {
  var chair = samples.with_middle(50)
  (chair.rails.front, chair.rails.back) = (none, none)
  expect lines(cut_list_table(chair)).last() == "Middle rail | 355.6 | 20.0 | 375.6"
  expect middle_lines(chair) == [
    "Middle rail's holes | Mark | Angle",
    "Left rail | 192.4 | 94.7°",
    "Right rail | 192.4 | 94.7°",
  ]

  expect rail_holes_table(chair).rows[1..].map(cells => cells[5])
    == ["0.0°", "0.0°", "0.0°", "0.0°"]
  expect flags.all(chair).is_empty()
}

test "the middle rail's Joints are its own tenons, and its Mark has one of the side rail's" {
  var chair = samples.with_middle(30)
  (chair.rails.tenon, chair.rails.middle_tenon) = (20, 12)
  expect lines(cut_list_table(chair)).last_items(2)
    == ["Side rails ×2 | 335.4 | 40.0 | 375.4", "Middle rail | 366.7 | 24.0 | 390.7"]
  expect middle_lines(chair)[1..] == ["Left rail | 121.3 | 94.7°", "Right rail | 121.3 | 94.7°"]
  expect flags.all(chair).is_empty()
}

test "a middle rail that can't be laid out has dashes and no holes" {
  var chair = each(samples.with_middle(50), samples.legs_in_a_row())
  if chair.rails.middle_at is none { chair.rails.middle_at = 50 } else { chair.rails.sides = none }
  expect lines(cut_list_table(chair)).last() == "Middle rail | – | – | –"
  expect middle_holes_table(chair) is none
}

test "a design with no middle rail has no row for one" {
  expect lines(cut_list_table(design.side_chair)).last() == "Side rails ×2 | 335.4 | 48.0 | 383.4"
  expect middle_holes_table(design.side_chair) is none
}

test "the middle rail's printed holes are where it enters the model's side rails" (
  generated: Design,
  seed: Int,
) {
  for chair in and_chairs(generated, seed) {
    middle = model.fitted(chair).first_where(rail => rail.place is :middle)
    expect (middle is none) == (middle_holes_table(chair) is none)
    (some(rail), some(shown)) = (middle, middle_holes_table(chair)) else continue
    for at, name in ["Left rail", "Right rail"] {
      (drill, side) = (rail.ends[at].drill, rail.ends[at].rod.axis)
      expect is_rounded(figure(shown, name, "Mark"), (drill.start - side.start).dot(side.direction))
      angle = drill.direction.dot(side.direction).acos().to_degrees()
      expect is_rounded(figure(shown, name, "Angle"), angle)
    }
  }
}
