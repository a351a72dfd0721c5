// The edits of a graph that has a history. Each does what the Graph's method of that name does, and
// joins the open step unless it's refused, even if it changes nothing.

part of stablegraph

pub fn History.add_node(edit self, take value: N) -> Node {
  node = @graph.add_node(value)
  @open.push(:remove_node(node))
  node
}

pub fn History.add_edge(edit self, source: Node, target: Node, take value: E) -> Edge
    fails Refused {
  spec given = value
  edge = @graph.add_edge(source, target, value)
  proof added_edge_goes_back(old @graph, @graph, edge, source, target, given)
  @open.push(:remove_edge(edge))
  edge
}

// Replaces a node's value. A history doesn't lend one to be changed in place, as a Graph does.
pub fn History.set_node_value(edit self, node: Node, take value: N) fails Refused {
  @graph.check_node(node)
  @open.push(@graph.apply(:set_node_value(node, value)))
}

pub fn History.set_edge_value(edit self, edge: Edge, take value: E) fails Refused {
  @graph.check_edge(edge)
  @open.push(@graph.apply(:set_edge_value(edge, value)))
}

pub fn History.remove_edge(edit self, edge: Edge) -> E fails Refused {
  @graph.check_edge(edge)
  source = @graph.by_source.place_of(edge.id.slot)
  target = @graph.by_target.place_of(edge.id.slot)
  value = @graph.remove_edge(edge)
  proof removed_edge_goes_back(old @graph, @graph, edge, value)
  @open.push(:restore_edge(edge, value, source, target))
  value
}

pub fn History.set_source(edit self, edge: Edge, source: Node) fails Refused {
  @graph.check_edge(edge)
  place = @graph.by_source.place_of(edge.id.slot)
  @graph.set_source(edge, source)
  proof moved_source_goes_back(old @graph, @graph, edge, source)
  @open.push(:move_source(edge, place))
}

pub fn History.set_target(edit self, edge: Edge, target: Node) fails Refused {
  @graph.check_edge(edge)
  place = @graph.by_target.place_of(edge.id.slot)
  @graph.set_target(edge, target)
  proof moved_target_goes_back(old @graph, @graph, edge, target)
  @open.push(:move_target(edge, place))
}

// The other edits are made of those above, once nothing is left that could refuse them partway.

pub fn History.remove_node(edit self, node: Node) -> N fails Refused {
  @graph.check_node(node)
  while @graph.any_edge_at(node) is some(edge) {
    decreases @graph.edge_count()

    _ = @remove_edge(edge)
  }

  @remove_bare_node(node)
}

pub fn History.merge_nodes(edit self, kept: Node, absorbed: Node) -> N fails Refused {
  @graph.check_merge(kept, absorbed)
  proof lists_have_no_repeats(@graph, absorbed)
  proof lists_follow_ends(@graph, absorbed)
  outgoing = @graph.outgoing(absorbed).map(arrow => arrow.edge)
  incoming = @graph.incoming(absorbed).map(arrow => arrow.edge)
  prove outgoing == @graph.edges_from(absorbed) and incoming == @graph.edges_to(absorbed)

  @set_sources(outgoing, kept)
  prove @graph.edges_from(absorbed) == []
  @set_targets(incoming, kept)
  @remove_bare_node(absorbed)
}

pub fn History.split_node(
  edit self,
  node: Node,
  take value: N,
  outgoing: [Edge] = [],
  incoming: [Edge] = [],
) -> Node fails Refused {
  @graph.check_split(node, outgoing, incoming)
  added = @add_node(value)
  @set_sources(outgoing, added)
  @set_targets(incoming, added)
  added
}

pub fn History.subdivide_edge(
  edit self,
  edge: Edge,
  take node_value: N,
  take edge_value: E,
) -> Subdivision fails Refused {
  target = @graph.target(edge)
  middle = @add_node(node_value)
  @set_target(edge, middle)
  Subdivision { middle, second_half: @add_edge(middle, target, edge_value) }
}

// Removes a node that has no edges.
fn History.remove_bare_node(edit self, node: Node) -> N fails Refused {
  proved require @graph.edges_from(node) == [] and @graph.edges_to(node) == []

  value = copy @graph.node(node)
  @open.push(@graph.apply(:remove_node(node)))
  value
}

fn History.set_sources(edit self, edges: [Edge], source: Node) fails Refused {
  proved require @graph.has_node(source)
  proved require every edge in edges { @graph.has_edge(edge) and @graph.source_of(edge) != source }
  claim succeeds and @extends_open_step(old self)
  claim @graph.gives_sources(old @graph, edges, source)

  for done, edge in edges {
    invariant @extends_open_step(old self)
    invariant @graph.gives_sources(old @graph, edges[..done], source)

    spec between = @graph
    @set_source(edge, source)
    proof gives_another_source(old @graph, between, @graph, edges[..done], edge, source)
    prove edges[..done + 1] == edges[..done] + [edge]
  }
}

fn History.set_targets(edit self, edges: [Edge], target: Node) fails Refused {
  proved require @graph.has_node(target)
  proved require every edge in edges { @graph.has_edge(edge) and @graph.target_of(edge) != target }
  claim succeeds and @extends_open_step(old self)
  claim @graph.gives_targets(old @graph, edges, target)

  for done, edge in edges {
    invariant @extends_open_step(old self)
    invariant @graph.gives_targets(old @graph, edges[..done], target)

    spec between = @graph
    @set_target(edge, target)
    proof gives_another_target(old @graph, between, @graph, edges[..done], edge, target)
    prove edges[..done + 1] == edges[..done] + [edge]
  }
}
