// Reads a bench sheet as the maker would: by where things are on the paper.
import vectors { vec2 }
import ./drawing { Spot }

pub data Words { text: Text, at: Spot }

// A line with plain ends, or a disc, which has one spot.
pub data Shape { spots: List<Spot>, width: F64, color: Text, rim: Text = "none" }

pub fn Shape.is_disc(self) -> Bool { @spots.size == 1 }
pub fn Shape.is_red(self) -> Bool { @color == "#c00000" }
pub fn Shape.middle(self) -> Spot { @spots[0].mix(@spots[@spots.size - 1], 0.5) }

// How far its ink goes from end to end.
pub fn Shape.length(self) -> F64 {
  if @is_disc() { @width } else { (@spots[@spots.size - 1] - @spots[0]).length() }
}

// An outline hides nothing, since its fill can be seen through.
pub fn Shape.hides(self, spot: Spot) -> Bool {
  offset = spot - @middle()
  if @is_disc() { return offset.length() < @width / 2.0 }
  [from, to] = @spots else return false
  along = (to - from).normalize() else return false
  offset.dot(along).abs() < @length() / 2.0 and offset.cross(along).abs() < @width / 2.0
}

pub fn attribute(element: Str, name: Str) -> Text {
  (_, some(rest)) = element.cut_text(" {name}=\"") else panic("it has no {name}")
  rest.cut('"').0
}

fn number(text: Str) -> F64 { text.to_float() else panic("{text} isn't a number") }

// The paper's size in millimetres, and the box of the picture that fills it.
pub data Paper { size: Spot, corner: Spot, box: Spot }

pub fn paper(page: Str) -> Paper {
  size = ["width", "height"].map(name => number(attribute(page, name).trim_suffix("mm")))
  box = attribute(page, "viewBox").words().map(number)
  Paper { size: vec2(size[0], size[1]), corner: vec2(box[0], box[1]), box: vec2(box[2], box[3]) }
}

// Where a spot of the picture is printed, in millimetres from the paper's top left corner.
pub fn Paper.place(self, spot: Spot) -> Spot { (spot - @corner).over(@box).times(@size) }

pub fn words(page: Str) -> List<Words> {
  page.lines().filter(line => line.starts_with("<text")).map(line => Words {
    text: (line.cut('>').1 else panic("it's an element")).trim_suffix("</text>")
      .replace("&#39;", "'"),
    at: vec2(number(attribute(line, "x")), number(attribute(line, "y"))),
  })
}

// In the order that they're painted.
pub fn shapes(page: Str) -> List<Shape> {
  page.lines().filter_map(element => match element.cut(' ').0 {
    "<polyline" => some(line(element))
    "<circle" => some(disc(element))
    else => none
  })
}

fn line(element: Str) -> Shape {
  Shape {
    spots: attribute(element, "points").words().map(pair => {
      (x, some(y)) = pair.cut(',') else panic("it's a pair")
      vec2(number(x), number(y))
    }),
    width: number(attribute(element, "stroke-width")),
    color: attribute(element, "stroke"),
  }
}

fn disc(element: Str) -> Shape {
  Shape {
    spots: [vec2(number(attribute(element, "cx")), number(attribute(element, "cy")))],
    width: 2.0 * number(attribute(element, "r")),
    color: attribute(element, "fill"),
    rim: attribute(element, "stroke"),
  }
}

// The rows above the views, apart from the title's.
pub fn flags(page: Str) -> List<Text> {
  all = words(page)
  views = position(all, "Top (front ↑)")
  rows(all.filter(each => all[0].at.y < each.at.y < views.y))
}

// The rows below the views, to the left of the tables.
pub fn measurements(page: Str) -> List<Text> {
  all = words(page)
  corner = position(all, "Drilling")
  rows(all.filter(each => each.at.y >= corner.y and each.at.x < corner.x))
}

// The tables' rows, and their keys.
pub fn results(page: Str) -> List<Text> {
  all = words(page)
  corner = position(all, "Drilling")
  rows(all.filter(each => each.at.y >= corner.y and each.at.x >= corner.x))
}

fn position(all: [Words], text: Str) -> Spot {
  all.first_where(each => each.text == text)?.at else panic("the sheet has no {text}")
}

// From top to bottom, and each from left to right.
fn rows(all: [Words]) -> List<Text> {
  var found = List<Text>(), y = -1.0
  for each in all.sorted_by(each => (each.at.y, each.at.x)) {
    if each.at.y == y { found[found.size - 1].add(" {each.text}") } else { found.push(each.text) }
    y = each.at.y
  }

  found
}
