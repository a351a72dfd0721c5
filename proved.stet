// Laws that take several calls to state, made through the package's public calls. This file is only
// here for its proofs, and users can't import it.

import ./stablegraph { Arrow, Arrows, Compaction, Edge, Graph, Node, View }

type Sample = Graph<Text, Text>

// An edge comes exactly once among its source's outgoing edges, and its target's incoming ones.
pub fn times_at_ends(graph: Sample, edge: Edge) -> (Int, Int) {
  claim if graph.has_edge(edge) { succeeds and result == (1, 1) }

  arrow = Arrow { edge, source: graph.source(edge), target: graph.target(edge) }
  (times_in(graph.outgoing(arrow.source), arrow), times_in(graph.incoming(arrow.target), arrow))
}

// A node's lists have nothing else: no removed edge, no other node's, and none with the wrong ends.
pub fn times_at_node(graph: Sample, node: Node, arrow: Arrow) -> (Int, Int) {
  claim if succeeds and result.0 > 0 { graph.has_arrow(arrow) and arrow.source == node }
  claim if succeeds and result.1 > 0 { graph.has_arrow(arrow) and arrow.target == node }

  (times_in(graph.outgoing(node), arrow), times_in(graph.incoming(node), arrow))
}

fn times_in(arrows: Arrows<Text, Text>, wanted: Arrow) -> Int {
  claim result == Int(arrows.will_give(wanted))

  var times = 0
  for arrow in arrows {
    invariant times + Int(_rest.will_give(wanted)) == Int(arrows.will_give(wanted))

    if arrow == wanted { times += 1 }
  }

  times
}

// Compacting never gives two nodes the same handle.
pub proof fn nodes_stay_apart(table: Compaction, a: Node, b: Node) {
  claim if table.node(a) is some(moved) and table.node(b) == moved { a == b }
}

// Nor two edges.
pub proof fn edges_stay_apart(table: Compaction, a: Edge, b: Edge) {
  claim if table.edge(a) is some(moved) and table.edge(b) == moved { a == b }
}

// A filter's claims are proved for the tests that something passes to it. Looking in an unknown Set
// stands for any test at all.
pub fn filter_nodes_by(take view: View<Text, Text>, kept: Set<(Node, Text)>) -> View<Text, Text> {
  view.filter_nodes((node, value) => kept.has((node, value)))
}

pub fn filter_edges_by(take view: View<Text, Text>, kept: Set<(Arrow, Text)>) -> View<Text, Text> {
  view.filter_edges((arrow, value) => kept.has((arrow, value)))
}
