// The laws of views: what their lists and counts give, however they were made.

part of proved

// A view's counts are the lengths of its lists, which are the graph's without what it hides.
pub fn list_view(view: View<Text, Text>) -> (List<Node>, List<Edge>) {
  claim result.0.size == view.node_count() and result.1.size == view.edge_count()
  claim result.0 == view.graph.nodes().remaining().filter(node => view.has_node(node))
  claim result.1 == view.shown_edges(view.graph.edges().remaining_edges())

  (view.nodes().list(), list_shown_edges(view.edges()))
}

// The same goes for its degrees and a node's lists, which change places if it's reversed.
pub fn list_view_at_node(view: View<Text, Text>, node: Node) -> (List<Edge>, List<Edge>) {
  spec leaving = view.shown_edges(view.graph.edges_from(node))
  spec arriving = view.shown_edges(view.graph.edges_to(node))

  claim succeeds == view.has_node(node)
  claim if succeeds {
    result.0.size == view.out_degree(node) and result.1.size == view.in_degree(node)
  }

  claim if succeeds and view.is_reversed { result.0 == arriving and result.1 == leaving }
  claim if succeeds and not view.is_reversed { result.0 == leaving and result.1 == arriving }

  (list_shown_edges(view.outgoing(node)), list_shown_edges(view.incoming(node)))
}

fn list_shown_edges(arrows: ViewArrows<Text, Text>) -> List<Edge> {
  claim result == arrows.remaining_edges()

  arrows.list().map(arrow => arrow.edge)
}

// However a view was made, an arrow that it shows comes once in each list that it belongs to, and
// no other arrow comes at all.
pub fn times_in_view(view: View<Text, Text>, node: Node, arrow: Arrow) -> (Int, Int, Int) {
  claim succeeds == view.has_node(node)
  claim if succeeds {
    result.0 == Int(view.has_arrow(arrow))
      and result.1 == Int(view.has_arrow(arrow) and arrow.source == node)
      and result.2 == Int(view.has_arrow(arrow) and arrow.target == node)
  }

  // None of its lists has an edge of a node that it hides.
  claim every hidden: Node {
    if succeeds and not view.has_node(hidden) and view.graph.touches(arrow.edge, hidden) {
      result == (0, 0, 0)
    }
  }

  (
    times_shown(view.edges(), arrow),
    times_shown(view.outgoing(node), arrow),
    times_shown(view.incoming(node), arrow),
  )
}

fn times_shown(arrows: ViewArrows<Text, Text>, wanted: Arrow) -> Int {
  claim result == Int(arrows.will_give(wanted))

  var times = 0
  for arrow in arrows {
    invariant times + Int(_rest.will_give(wanted)) == Int(arrows.will_give(wanted))

    if arrow == wanted { times += 1 }
  }

  times
}

// A filter's claims are proved for the tests that something passes to it. Looking in an unknown Set
// stands for any test at all.
pub fn filter_nodes_by(take view: View<Text, Text>, kept: Set<(Node, Text)>) -> View<Text, Text> {
  view.filter_nodes((node, value) => kept.has((node, value)))
}

pub fn filter_edges_by(take view: View<Text, Text>, kept: Set<(Arrow, Text)>) -> View<Text, Text> {
  view.filter_edges((arrow, value) => kept.has((arrow, value)))
}
