import graph

type Node = Int where 0 <= it < 12

test "nodes share a rank just when the graph package puts them in one component" (
  pairs: List<(Node, Node)>,
) {
  ranks = rank_nodes(pairs.map(((from, to)) => Edge { from, to }), 12)
  edges: List<(Int, Int)> = pairs.map(((from, to)) => (Int(from), Int(to)))
  labels = (try graph.Graph.from_edges(12, edges)).strongly_connected_components().labels
  for a in 0..12 {
    for b in 0..12 { expect (ranks[a] == ranks[b]) == (labels[a] == labels[b]) }
  }
}
