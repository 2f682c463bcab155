import ./drawing { Spot }
import ./measure { Point }
import ./model { ClearPart }
import ./printout { Shape }
import ./rails { Piece }
import ./samples { and_chairs, is_near }

// The words on a sheet, in the order that they were written.
fn words(page: Str) -> List<Text> { printout.words(page).map(each => each.text) }

test "the starting design fits on A4, with its measurements and both views" {
  var chair = design.side_chair
  (chair.rails.left_diagonal, chair.rails.right_diagonal) = each((none, none), (100, 130))
  page = svg(chair)
  expect page.contains(`width="210.00mm" height="297.00mm"`)
  for expected in ["No flags.", "Top (front ↑)", "Side (front →)", "-20.0°|Rake", "450.0|Height"] {
    expect words(page).join("|").contains(expected)
  }
}

test "the sheet has every table and every flag that the screen has" (chair: Design) {
  written = words(svg(chair))
  for shown in [
    tables.drilling_table(chair),
    tables.cut_list_table(chair),
    tables.leg_blanks_table(chair),
    tables.footprint_table(chair),
  ] {
    expect written.join("|").contains(shown.rows.map(cells => cells.join("|")).join("|"))
  }

  for cells in tables.rail_holes_table(chair).rows[1..] {
    expect written.join("|").contains(cells.join("|"))
  }

  if tables.middle_holes_table(chair) is some(shown) {
    expect written.join("|").contains(shown.rows.map(cells => cells.join("|")).join("|"))
  }

  expect written.filter(text => text.starts_with("! "))
    == flags.all(chair).map(flag => "! {flag.message()}")
  expect written.has("No flags.") == flags.all(chair).is_empty()
}

test "the tables come in order, and Rail holes only if there are any" {
  always: List<Text> = ["Drilling", "Cut list", "Leg blanks", "Footprint"]
  titles = always + ["Rail holes", "Middle rail's holes"]
  expect words(svg(samples.with_middle(50))).filter(text => titles.has(text)) == titles

  var chair = design.side_chair
  (chair.rails.front, chair.rails.back, chair.rails.sides) = (none, none, none)
  expect words(svg(chair)).filter(text => titles.has(text)) == always
}

test "the keys say that Top and Foot are in Cut, and how to mark a rail's hole on the blank" {
  written = words(svg(design.side_chair)).join(" ")
  expect written.contains("Top and Foot are a leg's Joints, and are already in Cut.")
  expect written.contains("Top plus Down is the Mark from the blank's top end.")
  expect written.contains("Turn is from the first hole listed for that leg, + clockwise")
  expect written.contains("Round is that turn in mm round its surface.")
}

test "each measurement is printed as it was entered, beside its own name" {
  chair = Design {
    seat: design.Seat {
      height: 601,
      slope: -2,
      thickness: 33,
      depth: 404,
      front_width: 505,
      back_width: 406,
    },
    front: design.LegPair { from_centre: 107, from_front: 58, splay: 9, rake: 11.5 },
    back: design.LegPair { from_centre: 112, from_front: 313, splay: 14, rake: -15 },
    stock: design.Stock { leg: 46, hole: 27, top_trim: 8, foot_trim: 19 },
    rails: design.Rails {
      diameter: 20,
      tenon: 21,
      front: 122,
      back: 223,
      sides: 324,
      right_diagonal: 75.5,
      middle_at: 42.5,
      middle_diameter: 13,
      middle_tenon: 7,
    },
  }

  expect printout.measurements(svg(chair)).join(", ")
    == "Seat, Height 601.0, Slope -2.0°, Thickness 33.0, Depth 404.0, Front width 505.0, "
      + "Back width 406.0, "
      + "Front legs, From centre 107.0, From front 58.0, Splay 9.0°, Rake 11.5°, "
      + "Back legs, From centre 112.0, From front 313.0, Splay 14.0°, Rake -15.0°, "
      + "Leg stock, Leg diameter 46.0, Hole diameter 27.0, Top trim 8.0, Foot trim 19.0, "
      + "Rails, Diameter 20.0, Tenon length 21.0, Front height 122.0, Back height 223.0, "
      + "Side height 324.0, Diagonal L none, Diagonal R 75.5, "
      + "Middle at 42.5%, Middle size 13.0, Middle tenon 7.0"
}

// Each view has a box of 83 by 72 mm.
fn view_scale(chair: Design) -> F64 {
  box = vec2(83.0, 72.0)
  min(drawing.top_view(chair, []).scale_to_fit(box), drawing.side_view(chair, []).scale_to_fit(box))
}

test "the views are of this design, at one scale, with what's flagged in red" (
  generated: Design,
  seed: Int,
) {
  for chair in and_chairs(generated, seed) {
    (raised, drawn) = (flags.all(chair), printout.shapes(svg(chair)))
    views = [drawing.top_view(chair, raised), drawing.side_view(chair, raised)]
    scale = view_scale(chair)

    // They're drawn before anything else, and each is found by its seat's outline.
    var next = 0
    for view in views {
      strokes = view.strokes.sorted_by(layer)
      outline = strokes.find_where(stroke => stroke.part is :seat) else panic("it has a seat")
      (origin, on_paper) = (strokes[outline].spots[0], drawn[next + outline].spots[0])
      for stroke in strokes {
        shape = drawn[next]
        next += 1
        ends = stroke.spots.map(spot => on_paper + (spot - origin).times(vec2(scale, -scale)))
        expected = as_drawn(ends, stroke.is_end_on)
        expect shape.is_red() == stroke.is_flagged and shape.spots.size == expected.size
        for at, spot in expected {
          expect is_near((shape.spots[at] - spot).max_abs_component(), 0.0, 0.0101)
        }
      }
    }
  }
}

// A disc has just its centre, and a line is at least 0.25 mm long.
fn as_drawn(spots: [Spot], is_disc: Bool) -> List<Spot> {
  [from, to] = spots else return spots
  if is_disc { return [(from + to) / 2.0] }
  extra = (to - from).normalize_or_zero() * (max(0.25 - (to - from).length(), 0.0) / 2.0)
  [from - extra, to + extra]
}

test "the starting design's front and back rails are discs in the side view" {
  drawn = printout.shapes(svg(design.side_chair))
  discs = drawn.filter(shape => shape.is_disc())
  expect discs.size == 2

  // The seat's outline starts at the top of its front edge, 450 mm up, and goes 400 mm back.
  outline = drawn.last_where(shape => shape.spots.size == 5)?.spots else panic("it has a seat")
  scale = (outline[1] - outline[0]).length() / 400.0
  for disc in discs {
    expect is_near(disc.width / scale, 16.0, 0.1) and not disc.is_red()
    expect is_near(450.0 - (disc.spots[0].y - outline[0].y) / scale, 210.0, 0.1)
  }
}

test "an H's side view has one disc, of the middle rail's size and at its height" {
  var chair = samples.with_middle(50)
  (chair.rails.front, chair.rails.back) = (none, none)
  page = svg(chair)
  drawn = printout.shapes(page)
  [disc] = drawn.filter(shape => shape.is_disc()) else panic("there's one disc")

  outline = drawn.last_where(shape => shape.spots.size == 5)?.spots else panic("it has a seat")
  scale = (outline[1] - outline[0]).length() / 400.0
  expect is_near(disc.width / scale, 10.0, 0.1) and disc.color == middle_color
  expect is_near(450.0 - (disc.spots[0].y - outline[0].y) / scale, 170.0, 0.1)
  expect read_design(page) == chair and svg(read_design(page)) == page
}

test "the middle rail's disc stands out from side rails that are red, or are discs too" {
  var chair = samples.with_middle(50)
  chair.rails.left_diagonal = 157.1
  expect printout.shapes(svg(chair)).any(shape => shape.is_red() and shape.rim == "white")
  expect_every_rod_to_show(chair)

  // These side rails are 14 long and nearly straight across, and they collide with the front rail.
  chair = samples.legs_in_a_row()
  (chair.front.from_centre, chair.back.from_centre, chair.back.from_front) = (250, 200, 204)
  (chair.rails.front, chair.rails.back, chair.rails.middle_at) = (155, none, 50)
  expect printout.shapes(svg(chair))
      .filter(shape => shape.is_disc() and shape.color != leg_color)
      .map(disc => disc.is_red())
    == [true, true, true, false]
  expect_every_rod_to_show(chair)
}

const leg_color = "#c9a877"
const rail_color = "#8a9a72"
const middle_color = "#24421c"

fn expected_color(piece: Piece, raised: [Flag]) -> Str {
  :rail(place) = piece else return leg_color
  if raised.any(flag => flag is :rails_collide(a, b) and [a, b].has(place)) { return "#c00000" }
  if place is :middle { middle_color } else { rail_color }
}

// Nothing is drawn finer than 0.25 mm, and places on the paper are rounded to 0.01 mm.
fn shows(
  shape: Shape,
  rod: ClearPart,
  color: Str,
  scale: F64,
  on_paper: fn(Point) -> Spot,
) -> Bool {
  (from, to) = (on_paper(rod.from), on_paper(rod.to))
  share_seen = (to - from).length() / scale / (rod.to - rod.from).length()
  shape.color == color
    and (shape.middle() - from.mix(to, 0.5)).max_abs_component() < 0.0101
    and is_near(shape.width, max(F64(rod.diameter) * scale, 0.25), 0.0101)
    and shape.length() > 0.235
    and if shape.is_disc() { share_seen < 0.101 } else { share_seen > 1e-9 }
}

fn expect_every_rod_to_show(chair: Design) {
  drawn = printout.shapes(svg(chair))
  scale = view_scale(chair)

  // Each view is found on the paper by the first corner of the seat's outline.
  [above, beside] = drawn.filter(shape => shape.spots.size == 5) else panic("there are two views")
  front_left = Point {
    x: -F64(chair.seat.front_width) / 2.0,
    y: 0.0,
    z: -F64(chair.seat.thickness),
  }

  raised = flags.all(chair)
  for rod in model.clear_parts(chair) {
    if rod.piece is :leg(_) and (rod.to - rod.from).length() <= 0.05 { continue }
    color = expected_color(rod.piece, raised)
    expect drawn.any(shape => shows(shape, rod, color, scale, point => {
      offset = model.on_plan(chair, point) - model.on_plan(chair, front_left)
      above.spots[0] + offset.times(vec2(scale, -scale))
    }))

    expect drawn.any(shape => shows(shape, rod, color, scale, point => {
      drop = F64(chair.seat.height) - model.above_floor(chair, point)
      beside.spots[0] + vec2(model.on_plan(chair, point).y, drop) * scale
    }))
  }

  for disc in drawn.filter(shape => shape.is_disc() and shape.color != leg_color) {
    uppermost = drawn.last_where(shape => shape.hides(disc.middle())) else panic("the disc does")
    expect uppermost.is_disc()
    expect uppermost.color == disc.color or uppermost.is_red() or uppermost.rim == "white"
  }

  // Only the middle rail's disc has a rim, and nothing covers it.
  rimmed = drawn.filter(shape => shape.rim == "white")
  expect rimmed.size == model.fitted(chair).count(rail => rail.place is :middle)
  for disc in rimmed {
    expect drawn.last_where(shape => shape.hides(disc.middle())) == disc
  }
}

test "every leg and rail shows in both views, as a disc if it's end on" (
  generated: Design,
  seed: Int,
) {
  for chair in and_chairs(generated, seed) {
    expect_every_rod_to_show(chair)

    // With all four legs in a row, every rail is end on from the side.
    var in_a_row = copy chair
    (in_a_row.back.from_front, in_a_row.back.rake) = (chair.front.from_front, chair.front.rake)
    expect_every_rod_to_show(in_a_row)
  }
}

test "a rail shows if it's very short, very thick or inside the seat" {
  var chair = samples.square_stool
  (chair.rails.front, chair.rails.sides) = (each(150, 420), 150)
  (chair.back.from_front, chair.rails.diameter) = each((90.1, 16), (350, 60))
  expect_every_rod_to_show(chair)
}

fn expect_one_a4_page(page: Str) {
  paper = printout.paper(page)
  expect paper.size == vec2(210.0, 297.0)
  expect is_near(paper.box.x, paper.box.y * 210.0 / 297.0, 0.0101)
  expect is_near(paper.place(vec2(105.0, 0.0)).x, 105.0, 0.0101)

  var inked = printout.words(page).map(each => each.at)
  for shape in printout.shapes(page) {
    reach = vec2(shape.width, shape.width) / 2.0
    for spot in shape.spots { inked += [spot - reach, spot + reach] }
  }

  printed = inked.map(spot => paper.place(spot))
  expect printed.all(spot => 5.0 < spot.x < 205.0 and 5.0 < spot.y < 292.0)

  // It's never enlarged, and it's shrunk only until its last line is at the foot of the page.
  expect paper.box == paper.size or (paper.box.y > 297.0 and printed.any(spot => spot.y > 285.0))
}

test "everything is on one A4 page, however many flags there are" (generated: Design, seed: Int) {
  for chair in and_chairs(generated, seed) { expect_one_a4_page(svg(chair)) }
}

test "the starting design's sheet isn't shrunk" {
  a4 = vec2(210.0, 297.0)
  expect printout.paper(svg(design.side_chair))
    == printout.Paper { size: a4, corner: vec2(0.0, 0.0), box: a4 }
}

test "with a middle rail anywhere, the starting design prints at 90% or more" {
  page = svg(samples.with_middle(each(0, 1, 50, 100)))
  expect printout.paper(page).box.y * 0.9 <= 297.0
  expect_one_a4_page(page)

  written = words(page).join(" ")
  expect written.contains("Mark is along its blank from the front end, tenon included")
  expect written.contains("Angle is between the drill and the rail in front of it.")
}

test "six rails at one height give 13 collisions and two red discs, on one page" {
  var chair = design.side_chair
  (chair.rails.sides, chair.rails.left_diagonal, chair.rails.right_diagonal) = (210, 210, 210)
  page = svg(chair)
  expect printout.flags(page).count(row => row.contains(" collides with ")) == 13
  discs = printout.shapes(page).filter(shape => shape.is_disc())
  expect discs.map(disc => disc.is_red()) == [true, true]
  expect_one_a4_page(page)
}

test "a sheet gives back its design" (chair: Design) { expect read_design(svg(chair)) == chair }

test "what isn't a whole sheet, or has a figure out of range, is refused" {
  page = svg(design.side_chair)
  expect read_design(each("", "<svg></svg>", page.first_bytes(300))) fails NotASheet {}
  expect read_design(concat([page, [0xff]])) fails NotASheet {}
  expect read_design(page.replace(":-20.0", each(":-90.0", ":-20.05"))) fails json.Error {
    path: "back.rake",
    ..,
  }
}
