// The terms that the views' claims are written in. None of this is compiled.

part of stablegraph

// Why the view refuses something that it doesn't show.

pub spec fn View.node_refusal(self, node: Node) -> Refused {
  if @graph.has_node(node) { :hidden_node(node) } else { :unknown_node(node) }
}

pub spec fn View.edge_refusal(self, edge: Edge) -> Refused {
  if @graph.has_edge(edge) { :hidden_edge(edge) } else { :unknown_edge(edge) }
}

// An edge of the graph as it would point in this view, whether or not it's hidden.
pub spec fn View.arrow_of(self, edge: Edge) -> Arrow? {
  source = try @graph.source_of(edge)
  target = try @graph.target_of(edge)
  if @is_reversed {
    Arrow { edge, source: target, target: source }
  } else {
    Arrow { edge, source, target }
  }
}

// Whether the view shows an edge, and shows it pointing this way.
pub spec fn View.has_arrow(self, arrow: Arrow) -> Bool {
  @arrow_of(arrow.edge) == arrow
    and @has_node(arrow.source)
    and @has_node(arrow.target)
    and not @hidden_edges.has(arrow.edge.id.slot)
}

// Whether this view points the same way as another, and has just those of its edges whose ends it
// still shows.
pub spec fn View.hides_only_nodes_of(self, wider: View<N, E>) -> Bool {
  identical(@graph, wider.graph) and @is_reversed == wider.is_reversed and every arrow: Arrow {
    @has_arrow(arrow)
      == (wider.has_arrow(arrow) and @has_node(arrow.source) and @has_node(arrow.target))
  }
}

// Whether this view has the same nodes as another, and points the same way.
pub spec fn View.hides_only_edges_of(self, wider: View<N, E>) -> Bool {
  identical(@graph, wider.graph)
    and @is_reversed == wider.is_reversed
    and every node: Node { @has_node(node) == wider.has_node(node) }
}

// What a view makes of one of the graph's lists.

spec fn View.shown_nodes(self, nodes: [Node]) -> List<Node> {
  nodes.filter(node => not @hidden_nodes.has(node.id.slot))
}

pub spec fn View.shown_edges(self, edges: [Edge]) -> List<Edge> {
  edges.filter(edge => @has_edge(edge))
}

spec fn View.shown_arrows(self, arrows: [Arrow]) -> List<Arrow> {
  arrows.filter(arrow => not @hides(arrow)).map(arrow => @orient(arrow))
}
