// The results in words and figures, for both the screen and the bench sheet.
import ./cut { Cut }
import ./design { Design }
import ./edges
import ./leg_holes { Hole }
import ./legs { Corner, Footprint, Leg }
import ./measure { Degrees, Mm }
import ./rails { Place, Rail }

// The first row is the heading, and the first column names each row. The key says how to use the
// figures.
pub data Table { rows: List<List<Text>>, key: Text }

pub fn Table.has_figures(self) -> Bool { @rows.size > 1 }

pub const rail_holes_title = "Rail holes"
const blank = "–"

// Every table is on one of the screen's two pages, and the sheet has both in turn.
pub fn all(chair: Design) -> List<Table> { cuts_page(chair) + rail_holes_page(chair) }

pub fn cuts_page(chair: Design) -> List<Table> {
  [drilling_table(chair), cut_list_table(chair), leg_blanks_table(chair), footprint_table(chair)]
}

pub fn rail_holes_page(chair: Design) -> List<Table> {
  var page: List<Table> = [rail_holes_table(chair)]
  if middle_holes_table(chair) is some(middle) { page.push(middle) }
  page
}

pub fn drilling_table(chair: Design) -> Table {
  holes = Corner.all.map(corner => Leg.new(chair, corner).drilling)
  Table {
    rows: [
      row("Drilling", Corner.all.map(corner => "{corner.title}")),
      row("Sight line", holes.map(hole => signed_angle(hole.sight))),
      row("Crosses at", holes.map(hole => hole.crossing.map(at => at.text()) else blank)),
      row("Tilt", holes.map(hole => "{hole.tilt}°")),
      row("Bevel", holes.map(hole => "{hole.bevel()}°")),
      row("Wood to edge", Corner.all.map(corner => edges.thinnest_wall(chair, corner.pair).text())),
    ],
    key: "Mark and drill from the underside. A sight line is measured from straight ahead to the "
      + "way the foot points, + to the sitter's right, and crosses the centre line this far behind "
      + "the front edge. Tilt the drill toward the foot from square, or set a bevel from the seat's "
      + "face.",
  }
}

// Mirrored legs and side rails are identical, so each pair shares a row.
pub fn cut_list_table(chair: Design) -> Table {
  var rows: List<List<Text>> = [["Cut list", "Clear", "+ Joints", "= Cut"]]
  for corner in Corner.all.filter(corner => corner.side is :right) {
    rows.push(cut_row("{corner.pair.title} legs ×2", Leg.new(chair, corner).cut))
  }

  for place in Place.all.filter(place => place is not :left and place.is_asked_for(chair)) {
    title = if place is :right { "Side rails ×2" } else { place.title }
    rows.push(cut_row(title, Rail.new(chair, place)?.cut))
  }

  Table {
    rows,
    key: "Clear is along the centre line: from the underside to the floor, or between a rail's "
      + "holes. Joints are the tenons, and a leg's slanted ends and trims. Add nothing to Cut.",
  }
}

// The cut list's legs again, with their joints split between the two ends.
pub fn leg_blanks_table(chair: Design) -> Table {
  Table {
    rows: [
      ["Leg blanks", "Top", "+ Clear", "+ Foot", "= Cut"],
      leg_row("Front legs", Leg.new(chair, :front_right).cut),
      leg_row("Back legs", Leg.new(chair, :back_right).cut),
    ],
    key: "Top and Foot are a leg's Joints, and are already in Cut. Top is along the centre line, "
      + "from the blank's top end to the seat's underside. Foot is the foot's slant and trim.",
  }
}

pub fn rail_holes_table(chair: Design) -> Table {
  var rows: List<List<Text>> = [
    [rail_holes_title, "In leg", "Down", "Angle", "Mark", "Turn", "Round"],
  ]
  for hole in leg_holes.all(chair) { rows.push(hole_row(hole, Leg.new(chair, hole.corner).cut)) }

  Table {
    rows,
    key: "Down is along the leg's centre line, from the seat's underside. Top plus Down is the Mark "
      + "from the blank's top end. Square it round the leg to where the drill enters. Angle is "
      + "between the drill and the leg above it. Turn is from the first hole listed for that leg, + "
      + "clockwise looking down the leg from its top end. Round is that turn in mm round its surface.",
  }
}

// Returns none unless there's a middle rail to drill for.
pub fn middle_holes_table(chair: Design) -> Table? {
  middle = try Rail.new(chair, :middle)
  var rows: List<List<Text>> = [["Middle rail's holes", "Mark", "Angle"]]
  for end in middle.ends {
    rows.push([end.host.piece.title(), end.from_origin.text(), "{end.angle}°"])
  }

  Table {
    rows,
    key: "A side rail's Mark is along its blank from the front end, tenon included, to square with "
      + "where the drill enters. Its Angle is between the drill and the rail in front of it.",
  }
}

pub fn footprint_table(chair: Design) -> Table {
  feet = Footprint.new(chair)
  figures = [feet.front_width, feet.back_width, feet.depth, feet.diagonal]
  Table {
    rows: [
      ["Footprint", "Front", "Back", "Depth", "Diagonal"],
      row("Centres", figures.map(figure => figure.text())),
    ],
    key: "Between the centres of the feet.",
  }
}

fn cut_row(title: Str, piece: Cut?) -> List<Text> {
  claim if piece is some(cut) {
    result.size == 4
      and result[1] == cut.clear.text()
      and result[2] == (cut.joints.0 + cut.joints.1).text()
      and result[3] == (cut.clear + cut.joints.0 + cut.joints.1).text()
  }

  shown = piece else return [title, blank, blank, blank]
  [title, shown.clear.text(), shown.allowance().text(), shown.length().text()]
}

fn leg_row(title: Str, leg: Cut?) -> List<Text> {
  claim if leg is some(cut) {
    result.size == 5
      and result[1] == cut.joints.0.text()
      and result[2] == cut.clear.text()
      and result[3] == cut.joints.1.text()
      and result[4] == (cut.joints.0 + cut.clear + cut.joints.1).text()
  }

  shown = leg else return [title, blank, blank, blank, blank]
  (top, foot) = shown.joints
  [title, top.text(), shown.clear.text(), foot.text(), shown.length().text()]
}

// A leg's Mark is from the top end of its blank, so it's Top further than Down.
fn hole_row(hole: Hole, leg: Cut?) -> List<Text> {
  claim result.size == 7 and result[2] == hole.mortise.from_origin.text()
  claim match leg {
    some(cut) => result[4] == (cut.joints.0 + hole.mortise.from_origin).text()
    none => result[4] == blank
  }

  down = hole.mortise.from_origin
  [
    hole.place.title,
    hole.corner.title,
    down.text(),
    "{hole.mortise.angle}°",
    if leg is some(cut) { (cut.joints.0 + down).text() } else { blank },
    signed_angle(hole.turn),
    signed_length(hole.round),
  ]
}

fn row(title: Str, cells: [Text]) -> List<Text> {
  var titled: List<Text> = [title]
  titled.extend(cells)
  titled
}

fn signed_angle(angle: Degrees?) -> Text {
  shown = angle else return blank
  if shown > 0 { "+{shown}°" } else { "{shown}°" }
}

fn signed_length(length: Mm) -> Text {
  if length > 0 { "+{length}" } else { length.text() }
}
