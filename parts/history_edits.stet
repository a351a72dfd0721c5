// The edits of a graph that has a history. Each does what the Graph's method of that name does, and
// joins the open step unless it's refused, even if it changes nothing.

part of stablegraph

pub fn History.add_node(edit self, take value: N) -> Node {
  node = @graph.add_node(value)
  @open.push(:remove_node(node))
  node
}

pub fn History.add_edge(edit self, source: Node, target: Node, take value: E) -> Edge
    fails Refused {
  edge = @graph.add_edge(source, target, value)
  @open.push(:remove_edge(edge))
  edge
}

// Replaces a node's value. A history doesn't lend one to be changed in place, as a Graph does.
pub fn History.set_node_value(edit self, node: Node, take value: N) fails Refused {
  @graph.check_node(node)
  @open.push(@graph.apply(:set_node_value(node, value)))
}

pub fn History.set_edge_value(edit self, edge: Edge, take value: E) fails Refused {
  @graph.check_edge(edge)
  @open.push(@graph.apply(:set_edge_value(edge, value)))
}

pub fn History.remove_edge(edit self, edge: Edge) -> E fails Refused {
  @graph.check_edge(edge)
  source = @graph.by_source.place_of(edge.id.slot)
  target = @graph.by_target.place_of(edge.id.slot)
  value = @graph.remove_edge(edge)
  @open.push(:restore_edge(edge, value, source, target))
  value
}

pub fn History.set_source(edit self, edge: Edge, source: Node) fails Refused {
  @graph.check_edge(edge)
  place = @graph.by_source.place_of(edge.id.slot)
  @graph.set_source(edge, source)
  @open.push(:move_source(edge, place))
}

pub fn History.set_target(edit self, edge: Edge, target: Node) fails Refused {
  @graph.check_edge(edge)
  place = @graph.by_target.place_of(edge.id.slot)
  @graph.set_target(edge, target)
  @open.push(:move_target(edge, place))
}

// The other edits are made of those above, once nothing is left that could refuse them partway.

pub fn History.remove_node(edit self, node: Node) -> N fails Refused {
  @graph.check_node(node)
  while @graph.any_edge_at(node) is some(edge) {
    decreases @graph.edge_count()

    _ = @remove_edge(edge)
  }

  @remove_bare_node(node)
}

pub fn History.merge_nodes(edit self, kept: Node, absorbed: Node) -> N fails Refused {
  @graph.check_merge(kept, absorbed)
  @set_sources(@graph.outgoing(absorbed).map(arrow => arrow.edge), kept)
  @set_targets(@graph.incoming(absorbed).map(arrow => arrow.edge), kept)
  @remove_bare_node(absorbed)
}

pub fn History.split_node(
  edit self,
  node: Node,
  take value: N,
  outgoing: [Edge] = [],
  incoming: [Edge] = [],
) -> Node fails Refused {
  @graph.check_split(node, outgoing, incoming)
  added = @add_node(value)
  @set_sources(outgoing, added)
  @set_targets(incoming, added)
  added
}

pub fn History.subdivide_edge(
  edit self,
  edge: Edge,
  take node_value: N,
  take edge_value: E,
) -> Subdivision fails Refused {
  target = @graph.target(edge)
  middle = @add_node(node_value)
  @set_target(edge, middle)
  Subdivision { middle, second_half: @add_edge(middle, target, edge_value) }
}

// Removes a node that has no edges.
fn History.remove_bare_node(edit self, node: Node) -> N fails Refused {
  value = copy @graph.node(node)
  @open.push(@graph.apply(:remove_node(node)))
  value
}

fn History.set_sources(edit self, edges: [Edge], source: Node) fails Refused {
  for edge in edges { @set_source(edge, source) }
}

fn History.set_targets(edit self, edges: [Edge], target: Node) fails Refused {
  for edge in edges { @set_target(edge, target) }
}
