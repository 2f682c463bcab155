// The form's fields, and how each one reads and changes a design.
import ./design { Design, Distance, Lean, Length, Percent, Slope }
import ./measure { Degrees, Mm, Share }

// A number on the form, in its field's unit.
pub type Figure = Decimal(1)

// `step` is how far an arrow key moves the figure. Only a rail's height or share can be left out.
pub table Kind | unit: Str | low: Figure | high: Figure | step: Figure {
  length       | "mm"      | 0.1         | 9999.9       | 1
  distance     | "mm"      | 0           | 9999.9       | 1
  rail_height  | "mm"      | 0.1         | 9999.9       | 1
  rail_share   | "%"       | 0           | 100          | 1
  lean         | "°"       | -60         | 60           | 0.5
  slope        | "°"       | -25         | 25           | 0.5
}

pub table Group | title: Str {
  seat          | "Seat"
  front         | "Front legs"
  back          | "Back legs"
  stock         | "Leg stock"
  rails         | "Rails"
}

pub table Field     | group: Group | kind: Kind   | title: Str {
  height            | :seat        | :length      | "Height"
  slope             | :seat        | :slope       | "Slope"
  thickness         | :seat        | :length      | "Thickness"
  depth             | :seat        | :length      | "Depth"
  front_width       | :seat        | :length      | "Front width"
  back_width        | :seat        | :length      | "Back width"
  front_from_centre | :front       | :distance    | "From centre"
  front_from_front  | :front       | :distance    | "From front"
  front_splay       | :front       | :lean        | "Splay"
  front_rake        | :front       | :lean        | "Rake"
  back_from_centre  | :back        | :distance    | "From centre"
  back_from_front   | :back        | :distance    | "From front"
  back_splay        | :back        | :lean        | "Splay"
  back_rake         | :back        | :lean        | "Rake"
  leg               | :stock       | :length      | "Leg diameter"
  hole              | :stock       | :length      | "Hole diameter"
  top_trim          | :stock       | :distance    | "Top trim"
  foot_trim         | :stock       | :distance    | "Foot trim"
  rail              | :rails       | :length      | "Diameter"
  tenon             | :rails       | :length      | "Tenon length"
  front_rail        | :rails       | :rail_height | "Front height"
  back_rail         | :rails       | :rail_height | "Back height"
  side_rails        | :rails       | :rail_height | "Side height"
  left_diagonal     | :rails       | :rail_height | "Diagonal L"
  right_diagonal    | :rails       | :rail_height | "Diagonal R"
  middle_at         | :rails       | :rail_share  | "Middle at"
  middle_size       | :rails       | :length      | "Middle size"
  middle_tenon      | :rails       | :length      | "Middle tenon"
}

// Returns none for a rail that's left out.
pub fn Field.read(self, chair: Design) -> Figure? {
  Figure.units(match self {
    :height => chair.seat.height.units
    :slope => chair.seat.slope.units
    :thickness => chair.seat.thickness.units
    :depth => chair.seat.depth.units
    :front_width => chair.seat.front_width.units
    :back_width => chair.seat.back_width.units
    :front_from_centre => chair.front.from_centre.units
    :front_from_front => chair.front.from_front.units
    :front_splay => chair.front.splay.units
    :front_rake => chair.front.rake.units
    :back_from_centre => chair.back.from_centre.units
    :back_from_front => chair.back.from_front.units
    :back_splay => chair.back.splay.units
    :back_rake => chair.back.rake.units
    :leg => chair.stock.leg.units
    :hole => chair.stock.hole.units
    :top_trim => chair.stock.top_trim.units
    :foot_trim => chair.stock.foot_trim.units
    :rail => chair.rails.diameter.units
    :tenon => chair.rails.tenon.units
    :front_rail => (try chair.rails.front).units
    :back_rail => (try chair.rails.back).units
    :side_rails => (try chair.rails.sides).units
    :left_diagonal => (try chair.rails.left_diagonal).units
    :right_diagonal => (try chair.rails.right_diagonal).units
    :middle_at => (try chair.rails.middle_at).units
    :middle_size => chair.rails.middle_diameter.units
    :middle_tenon => chair.rails.middle_tenon.units
  })
}

// So the form and the sheet leave no figure out, and undo always finds the field that changed.
pub proof fn every_figure_has_a_field(a: Design, b: Design) {
  claim if a != b { Field.all.any(field => field.read(a) != field.read(b)) }
}

pub fn Field.text(self, chair: Design) -> Text {
  @read(chair).map(figure => figure.text()) else "none"
}

// Returns the design with this field changed, or none if the field can't hold that figure.
pub fn Field.with_figure(self, chair: Design, figure: Figure?) -> Design? {
  claim (result is not none) == match figure {
    some(number) => @kind.low <= number <= @kind.high
    none => @kind is :rail_height | :rail_share
  }

  claim if result is some(changed) {
    every field: Field {
      field.read(changed) == if field == self { figure } else { field.read(chair) }
    }
  }

  var changed = chair
  match self {
    :height => changed.seat.height = try length(figure)
    :slope => changed.seat.slope = try Slope.of(Degrees.units((try figure).units))
    :thickness => changed.seat.thickness = try length(figure)
    :depth => changed.seat.depth = try length(figure)
    :front_width => changed.seat.front_width = try length(figure)
    :back_width => changed.seat.back_width = try length(figure)
    :front_from_centre => changed.front.from_centre = try distance(figure)
    :front_from_front => changed.front.from_front = try distance(figure)
    :front_splay => changed.front.splay = try lean(figure)
    :front_rake => changed.front.rake = try lean(figure)
    :back_from_centre => changed.back.from_centre = try distance(figure)
    :back_from_front => changed.back.from_front = try distance(figure)
    :back_splay => changed.back.splay = try lean(figure)
    :back_rake => changed.back.rake = try lean(figure)
    :leg => changed.stock.leg = try length(figure)
    :hole => changed.stock.hole = try length(figure)
    :top_trim => changed.stock.top_trim = try distance(figure)
    :foot_trim => changed.stock.foot_trim = try distance(figure)
    :rail => changed.rails.diameter = try length(figure)
    :tenon => changed.rails.tenon = try length(figure)
    :front_rail => changed.rails.front = length(figure)
    :back_rail => changed.rails.back = length(figure)
    :side_rails => changed.rails.sides = length(figure)
    :left_diagonal => changed.rails.left_diagonal = length(figure)
    :right_diagonal => changed.rails.right_diagonal = length(figure)
    :middle_at => changed.rails.middle_at = percent(figure)
    :middle_size => changed.rails.middle_diameter = try length(figure)
    :middle_tenon => changed.rails.middle_tenon = try length(figure)
  }

  // A figure that's out of range mustn't pass for a rail that's left out.
  if figure is not none and @read(changed) is none { return none }
  changed
}

fn length(figure: Figure?) -> Length? { Length.of(Mm.units((try figure).units)) }
fn distance(figure: Figure?) -> Distance? { Distance.of(Mm.units((try figure).units)) }
fn percent(figure: Figure?) -> Percent? { Percent.of(Share.units((try figure).units)) }
fn lean(figure: Figure?) -> Lean? { Lean.of(Degrees.units((try figure).units)) }

pub table hint(field: Field) -> Str {
  :height                                  => "From the floor to the top of the seat's front edge."
  :slope                                   => "How far the seat tips back. Positive lowers the back."
  :thickness                               => "The holes go right through."
  :depth                                   => "From the front edge to the back edge, along the seat."
  :front_width or :back_width              => "Right across the seat. The sides run straight from front to back."
  :front_from_centre or :back_from_centre  => "From the seat's centre line to each hole's centre, on the underside."
  :front_from_front or :back_from_front    => "From the seat's front edge to each hole's centre, on the underside."
  :front_splay or :back_splay              => "Sideways lean, from square to the seat. Positive puts the feet further apart."
  :front_rake or :back_rake                => "Forward lean, from square to the seat. Negative puts the feet behind the holes."
  :leg                                     => "Where the rails go in, and at the foot."
  :hole                                    => "The drill for the seat, and so the legs' tenons."
  :top_trim                                => "Extra tenon above the seat, to saw flush after wedging."
  :foot_trim                               => "Extra leg below the floor line, to saw off when levelling."
  :rail                                    => "The thickest part of each rail that runs from leg to leg."
  :tenon                                   => "How far each end of a rail goes into its leg."
  :front_rail or :back_rail or :side_rails => "From the floor to the rail's centre. Delete leaves it out."
  :left_diagonal                           => "Height of a rail from the front left leg to back right. Delete leaves it out."
  :right_diagonal                          => "Height of a rail from the front right leg to back left. Delete leaves it out."
  :middle_at                               => "How far along the side rails' Clear, from the front legs. Delete leaves it out."
  :middle_size                             => "The middle rail's diameter."
  :middle_tenon                            => "How far each end of the middle rail goes into its side rail."
}
