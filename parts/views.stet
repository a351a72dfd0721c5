// Views, which show a graph reversed or with parts hidden.
//
// A view borrows its graph and copies none of it, so the graph can't be edited while the view is in
// use. It takes the graph's own handles, and refuses those of what it hides.

part of stablegraph

// The sets hold slots, which can't change hands while the graph is borrowed. An edge is also hidden
// if either of its ends is, whether or not it's in `hidden_edges`.
pub type View<N: Owned, E: Owned> {
  pub readonly graph: read Graph<N, E>,
  pub readonly is_reversed: Bool,
  hidden_nodes: BitSet,
  hidden_edges: BitSet,
}

// A view of the whole graph as it is, which costs nothing to make.
pub fn Graph.view(self) -> View<N, E> {
  claim identical(result.graph, self) and not result.is_reversed
  claim every node: Node { result.has_node(node) == @has_node(node) }
  claim every edge: Edge { result.has_edge(edge) == @has_edge(edge) }

  View { graph: self, is_reversed: false, hidden_nodes: BitSet.new(), hidden_edges: BitSet.new() }
}

// The same view with every edge turned around.
pub fn View.reversed(take self) -> View<N, E> {
  claim identical(result.graph, @graph) and result.is_reversed != @is_reversed
  claim every node: Node { result.has_node(node) == @has_node(node) }
  claim every arrow: Arrow {
    result.has_arrow(arrow)
      == @has_arrow(Arrow { ..arrow, source: arrow.target, target: arrow.source })
  }

  View { ..self, is_reversed: not @is_reversed }
}

// The same view without these nodes or their edges. It's fine if some are hidden already.
pub fn View.without_nodes(take self, nodes: [Node]) -> View<N, E> fails Refused {
  from self  // The view can outlive the list.
  claim succeeds == nodes.all(node => @graph.has_node(node))
  claim if fails reason { @graph.blames_stale_node(reason, nodes) }
  claim if succeeds {
    result.hides_only_nodes_of(self) and every node: Node {
      result.has_node(node) == (@has_node(node) and not nodes.has(node))
    }
  }

  var view = take self
  for node in nodes {
    view.graph.check_node(node)
    view.hidden_nodes.add(node.id.slot)
  }

  view
}

// The same view without these edges. It's fine if some are hidden already.
pub fn View.without_edges(take self, edges: [Edge]) -> View<N, E> fails Refused {
  from self  // The view can outlive the list.
  claim succeeds == edges.all(edge => @graph.has_edge(edge))
  claim if fails reason { @graph.blames_stale_edge(reason, edges) }
  claim if succeeds {
    result.hides_only_edges_of(self) and every edge: Edge {
      result.has_edge(edge) == (@has_edge(edge) and not edges.has(edge))
    }
  }

  var view = take self
  for edge in edges {
    view.graph.check_edge(edge)
    view.hidden_edges.add(edge.id.slot)
  }

  view
}

// The same view with only the nodes that pass a test, and the edges between those. It calls `keep`
// now, once for each node that's shown, and not each time that the new view is read.
pub fn View.filter_nodes<N: Owned, E: Owned, F>(
  take self,
  keep: fn(Node, N) -> Bool fails F,
) -> View<N, E> fails F {
  claim if succeeds {
    result.hides_only_nodes_of(self) and every node: Node {
      result.has_node(node)
        == (@has_node(node)
          and @graph.node_value(node) is some(value)
          and keep(node, value) returns true)
    }
  }

  // Both filters loop over slots, so that they plainly end and can't panic. An iterator would need
  // claims to show that, and those aren't proved for a user's own `keep`.
  var hidden = copy @hidden_nodes
  for slot in 0..@graph.node_arena.slot_count() {
    invariant every other: Size {
      if @hidden_nodes.has(other) { hidden.has(other) }
    }

    invariant every other: Node {
      if @has_node(other) and @graph.node_value(other) is some(value) {
        hidden.has(other.id.slot) == not (other.id.slot >= slot or keep(other, value) returns true)
      }
    }

    if @node_at(slot) is some(node) and @graph.node_arena.get(node.id) is some(value) {
      if not keep(node, value) { hidden.add(slot) }
    }
  }

  View { ..self, hidden_nodes: hidden }
}

// The same view with only the edges that pass a test. It calls `keep` now, once for each edge
// that's shown, with the edge pointing as it does in this view.
pub fn View.filter_edges<N: Owned, E: Owned, F>(
  take self,
  keep: fn(Arrow, E) -> Bool fails F,
) -> View<N, E> fails F {
  claim if succeeds {
    result.hides_only_edges_of(self) and every arrow: Arrow {
      result.has_arrow(arrow)
        == (@has_arrow(arrow)
          and @graph.edge_value(arrow.edge) is some(value)
          and keep(arrow, value) returns true)
    }
  }

  var hidden = copy @hidden_edges
  for slot in 0..@graph.edge_arena.slot_count() {
    invariant every other: Arrow {
      if @has_arrow(other) and @graph.edge_value(other.edge) is some(value) {
        hidden.has(other.edge.id.slot)
          == not (other.edge.id.slot >= slot or keep(other, value) returns true)
      }
    }

    if @arrow_at(slot) is some(arrow) and @graph.edge_arena.get(arrow.edge.id) is some(value) {
      if not keep(arrow, value) { hidden.add(slot) }
    }
  }

  View { ..self, hidden_edges: hidden }
}

pub fn View.has_node(self, node: Node) -> Bool {
  @graph.has_node(node) and not @hidden_nodes.has(node.id.slot)
}

pub fn View.has_edge(self, edge: Edge) -> Bool {
  claim result == (@arrow_of(edge) is some(arrow) and @has_arrow(arrow))

  // An edge is never shown without both of its ends.
  claim if result {
    every node: Node {
      if @graph.touches(edge, node) { @has_node(node) }
    }
  }

  @graph.has_edge(edge) and @graph.arrow_at(edge.id.slot) is some(arrow) and not @hides(arrow)
}

pub fn View.node(self, node: Node) -> read N fails Refused {
  claim fails == not @has_node(node)
  claim if fails reason { reason == @node_refusal(node) }
  claim if succeeds { identical(some(result), @graph.node_value(node)) }

  @check_node(node)
  @graph.node(node)
}

pub fn View.edge(self, edge: Edge) -> read E fails Refused {
  claim fails == not @has_edge(edge)
  claim if fails reason { reason == @edge_refusal(edge) }
  claim if succeeds { identical(some(result), @graph.edge_value(edge)) }

  @check_edge(edge)
  @graph.edge(edge)
}

// Where an edge starts in this view, which is its target in the graph if the view is reversed.
pub fn View.source(self, edge: Edge) -> Node fails Refused {
  claim fails == not @has_edge(edge)
  claim if fails reason { reason == @edge_refusal(edge) }
  claim if succeeds { result == @arrow_of(edge)?.source and @has_node(result) }

  @check_edge(edge)
  if @is_reversed { @graph.target(edge) } else { @graph.source(edge) }
}

pub fn View.target(self, edge: Edge) -> Node fails Refused {
  claim fails == not @has_edge(edge)
  claim if fails reason { reason == @edge_refusal(edge) }
  claim if succeeds { result == @arrow_of(edge)?.target and @has_node(result) }

  @check_edge(edge)
  if @is_reversed { @graph.source(edge) } else { @graph.target(edge) }
}

// The node in a slot, if there's one that the view shows.
fn View.node_at(self, slot: Size) -> Node? {
  if @hidden_nodes.has(slot) { none } else { @graph.node_at(slot) }
}

// The edge in a slot as it points in this view, if there's one that the view shows.
fn View.arrow_at(self, slot: Size) -> Arrow? {
  arrow = try @graph.arrow_at(slot)
  if @hides(arrow) { none } else { @orient(arrow) }
}

fn View.hides(self, arrow: Arrow) -> Bool {
  @hidden_edges.has(arrow.edge.id.slot)
    or @hidden_nodes.has(arrow.source.id.slot)
    or @hidden_nodes.has(arrow.target.id.slot)
}

fn View.check_node(self, node: Node) fails Refused {
  @graph.check_node(node)
  if not @has_node(node) { fail :hidden_node(node) }
}

fn View.check_edge(self, edge: Edge) fails Refused {
  @graph.check_edge(edge)
  if not @has_edge(edge) { fail :hidden_edge(edge) }
}
