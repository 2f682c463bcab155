// What would spoil the chair if it were built as entered.
import ./design { Design, Pair }
import ./edges { Edge }

pub type Flag = breaks_edge(Pair, Edge)

pub fn Flag.message(self) -> Text {
  match self {
    :breaks_edge(pair, edge) => "{pair.title} holes break through the seat's {edge.title} edge"
  }
}

pub fn all(chair: Design) -> List<Flag> {
  claim every pair: Pair {
    every edge: Edge {
      result.has(:breaks_edge(pair, edge)) == (edges.wall(chair, pair, edge) <= 0)
    }
  }

  broken_edges(chair, :front) + broken_edges(chair, :back)
}

fn broken_edges(chair: Design, pair: Pair) -> List<Flag> {
  var found = List<Flag>()
  for edge in Edge.all {
    if edges.wall(chair, pair, edge) <= 0 { found.push(:breaks_edge(pair, edge)) }
  }

  found
}
