// The results in words and figures.
import ./design { Design }
import ./drilling { Drilling }
import ./measure { Degrees }

// The first row is the heading, and the first column names each row.
pub data Table { rows: List<List<Text>> }

const blank = "–"

pub fn drilling_table(chair: Design) -> Table {
  (front, back) = (Drilling.new(chair.front), Drilling.new(chair.back))
  holes = [front.mirrored(), front, back.mirrored(), back]
  Table {
    rows: [
      ["Drilling", "Front L", "Front R", "Back L", "Back R"],
      row("Sight line", holes.map(hole => signed_angle(hole.sight))),
      row("Crosses at", holes.map(hole => hole.crossing.map(at => at.text()) else blank)),
      row("Tilt", holes.map(hole => "{hole.tilt}°")),
      row("Bevel", holes.map(hole => "{hole.bevel()}°")),
    ],
  }
}

fn row(title: Str, cells: [Text]) -> List<Text> {
  var all: List<Text> = [title]
  all.extend(cells)
  all
}

fn signed_angle(angle: Degrees?) -> Text {
  shown = angle else return blank
  if shown > 0 { "+{shown}°" } else { "{shown}°" }
}
