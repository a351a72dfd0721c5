// The edits of a graph that has a history. Each claims the same term of terms/edits.stet as the
// Graph's method of that name. The claims on History add that it joins the open step, even if it
// changes nothing, and that a refusal changes nothing.

part of stablegraph

pub fn History.add_node(edit self, take value: N) -> Node {
  claim @graph.adds_bare_node(old @graph, result, value)

  node = @graph.add_node(value)
  prove @graph.state().goes_to(:remove_node(node), (old @graph).state())
  @open.push(:remove_node(node))
  node
}

pub fn History.add_edge(edit self, source: Node, target: Node, take value: E) -> Edge
    fails Refused {
  claim succeeds == ((old @graph).has_node(source) and (old @graph).has_node(target))
  claim if fails reason { @graph.blames_stale_node(reason, [source, target]) }
  claim if succeeds {
    @graph.adds_edge(old @graph, Arrow { edge: result, source, target }, value)
  }

  spec given = value
  edge = @graph.add_edge(source, target, value)
  proof added_edge_goes_back(old @graph, @graph, edge, source, target, given)
  @open.push(:remove_edge(edge))
  edge
}

// Replaces a node's value. A history doesn't lend one to be changed in place, as a Graph does.
pub fn History.set_node_value(edit self, node: Node, take value: N) fails Refused {
  claim succeeds == (old @graph).has_node(node)
  claim if fails { fails :unknown_node(node) }
  claim if succeeds { identical(@graph.node_value(node), some(value)) }
  claim every other: Node { other == node or @graph.keeps_node(old @graph, other) }
  claim @graph.node_count() == (old @graph).node_count() and @graph.keeps_every_edge(old @graph)
  claim every other: Node { @graph.keeps_lists(old @graph, other) }

  @graph.check_node(node)
  @open.push(:set_node_value(node, @graph.node_arena.exchange(node.id, Box.of(value))))
}

pub fn History.set_edge_value(edit self, edge: Edge, take value: E) fails Refused {
  claim succeeds == (old @graph).has_edge(edge)
  claim if fails { fails :unknown_edge(edge) }
  claim if succeeds { identical(@graph.edge_value(edge), some(value)) }
  claim @graph.source_of(edge) == (old @graph).source_of(edge)
  claim @graph.target_of(edge) == (old @graph).target_of(edge)
  claim every other: Edge { other == edge or @graph.keeps_edge(old @graph, other) }
  claim @graph.edge_count() == (old @graph).edge_count() and @graph.keeps_every_node(old @graph)
  claim every node: Node { @graph.keeps_lists(old @graph, node) }

  @graph.check_edge(edge)
  @open.push(:set_edge_value(edge, @graph.edge_arena.exchange(edge.id, Box.of(value))))
}

// Being inline lets the compiler leave out the copy of the value, if the caller drops it.
pub inline fn History.remove_edge(edit self, edge: Edge) -> E fails Refused {
  claim fails == not (old @graph).has_edge(edge)
  claim if fails { fails :unknown_edge(edge) }
  claim if succeeds { @graph.removes_edge(old @graph, edge, result) }

  @graph.check_edge(edge)
  (value, source, target) = @graph.take_edge_out(edge)
  @open.push(:restore_edge(removal_record(edge.id, value), source, target))
  value
}

pub fn History.set_source(edit self, edge: Edge, source: Node) fails Refused {
  claim succeeds == ((old @graph).has_edge(edge) and (old @graph).has_node(source))
  claim if fails reason { @graph.blames_move(reason, edge, source) }
  claim if succeeds { @graph.sets_source(old @graph, edge, source) }

  @graph.check_edge(edge)
  place = @graph.by_source.place_of(edge.id.slot)
  @graph.set_source(edge, source)
  proof moved_end_goes_back(old @graph, @graph, :source, edge, source)
  @open.push(:move_source(edge, place))
}

pub fn History.set_target(edit self, edge: Edge, target: Node) fails Refused {
  claim succeeds == ((old @graph).has_edge(edge) and (old @graph).has_node(target))
  claim if fails reason { @graph.blames_move(reason, edge, target) }
  claim if succeeds { @graph.sets_target(old @graph, edge, target) }

  @graph.check_edge(edge)
  place = @graph.by_target.place_of(edge.id.slot)
  @graph.set_target(edge, target)
  proof moved_end_goes_back(old @graph, @graph, :target, edge, target)
  @open.push(:move_target(edge, place))
}

// The step takes the old contents as they are, and not a copy.
pub fn History.clear(edit self) {
  claim @graph.is_cleared(old @graph) and identical(@graph.state(), State.empty())

  @graph.free_spare_memory()
  @open.push(:restore_contents(Box.of(@graph.take_contents())))
}

// The other edits are made of those above, once nothing is left that could refuse them partway.

pub fn History.remove_node(edit self, node: Node) -> N fails Refused {
  claim fails == not (old @graph).has_node(node)
  claim if fails { fails :unknown_node(node) }
  claim if succeeds { @graph.removes_node(old @graph, node, result) }

  @graph.check_node(node)
  while @graph.any_edge_at(node) is some(edge) {
    invariant @extends_open_step(old self) and @graph.keeps_every_node(old @graph)
    invariant @graph.keeps_order_of_rest(old @graph)
    invariant every other: Edge {
      @graph.keeps_edge(old @graph, other)
        or ((old @graph).touches(other, node) and @graph.has_retired_edge(other))
    }

    decreases @graph.edge_count()

    spec between = @graph
    _ = @remove_edge(edge)
    proof order_is_kept_twice(old @graph, between, @graph)
  }

  @remove_bare_node(node)
}

pub fn History.merge_nodes(edit self, kept: Node, absorbed: Node) -> N fails Refused {
  claim succeeds == (old @graph).can_merge(kept, absorbed)
  claim if fails reason { @graph.blames_merge(reason, kept, absorbed) }
  claim if succeeds { @graph.merges_nodes(old @graph, kept, absorbed, result) }

  @graph.check_merge(kept, absorbed)
  @move_all_ends(:source, absorbed, kept)
  @move_all_ends(:target, absorbed, kept)
  @remove_bare_node(absorbed)
}

pub fn History.split_node(
  edit self,
  node: Node,
  take value: N,
  outgoing: [Edge] = [],
  incoming: [Edge] = [],
) -> Node fails Refused {
  claim succeeds == (old @graph).can_split(node, outgoing, incoming)
  claim if fails reason { @graph.blames_split(reason, node, outgoing, incoming) }
  claim if succeeds {
    @graph.splits_node(old @graph, result, value, outgoing, incoming)
  }

  @graph.check_split(node, outgoing, incoming)
  added = @add_node(value)
  @set_ends(:source, outgoing, added)
  @set_ends(:target, incoming, added)
  added
}

pub fn History.subdivide_edge(
  edit self,
  edge: Edge,
  take node_value: N,
  take edge_value: E,
) -> Subdivision fails Refused {
  claim succeeds == (old @graph).has_edge(edge)
  claim if fails { fails :unknown_edge(edge) }
  claim if succeeds {
    @graph.subdivides_edge(old @graph, edge, result, node_value, edge_value)
  }

  target = @graph.target(edge)
  middle = @add_node(node_value)
  @set_target(edge, middle)
  Subdivision { middle, second_half: @add_edge(middle, target, edge_value) }
}

// Removes a node that has no edges.
fn History.remove_bare_node(edit self, node: Node) -> N {
  require @graph.has_node(node) and @graph.any_edge_at(node) is none
  claim @extends_open_step(old self) and @has_open_edits()
  claim @graph.drops_node(old @graph, node, result)
  claim every other: Node { @graph.keeps_lists(old @graph, other) }
  claim @graph.keeps_every_edge(old @graph)

  value = @graph.node_arena.remove(node.id)
  @open.push(:restore_node(removal_record(node.id, value)))
  value
}

// The next two state what they need in an `if`. With a `proved require`, a program that says `must
// not panic` couldn't use their claims to prove the guards of their callers.
// They're inline so that the side is chosen when the program is built.

// Moves every end on one side of a node to another node, in their order.
inline fn History.move_all_ends(edit self, side: Side, from: Node, to: Node) fails Refused {
  claim if (old @graph).can_merge(to, from) {
    succeeds and @graph.gives_all_ends(old @graph, side, from, to)
  }

  claim @extends_open_step(old self)

  // Moving the ends in this node's list moves each of its ends once, and no other node's.
  proof lists_follow_ends(@graph, side, from)
  proof lists_have_no_repeats(@graph, side, from)
  proof lists_stay_apart(@graph, side, from)

  edges = edges_of(if side is :source { @graph.outgoing(from) } else { @graph.incoming(from) })
  @set_ends(side, edges, to)
}

// Moves one end of each of these edges to a node, in turn.
inline fn History.set_ends(edit self, side: Side, edges: [Edge], node: Node) fails Refused {
  spec can_move = (old @graph).has_node(node) and every edge in edges {
    (old @graph).has_edge(edge) and (old @graph).end_of(side, edge) != node
  }

  claim if can_move {
    succeeds and @graph.gives_ends(old @graph, side, edges, node)
  }

  claim @extends_open_step(old self) and @graph.changes_only(old @graph, side)

  for done, edge in edges {
    invariant @extends_open_step(old self) and @graph.changes_only(old @graph, side)
    invariant if can_move { @graph.gives_ends(old @graph, side, edges[..done], node) }

    spec between = @graph
    if side is :source { @set_source(edge, node) } else { @set_target(edge, node) }

    // The invariant now holds with this edge too.
    prove if can_move {
      @graph.gives_ends(old @graph, side, edges[..done] + [edge], node)
    } by {
      gives_another_end(old @graph, between, @graph, side, edges[..done], edge, node)
    }

    prove edges[..done + 1] == edges[..done] + [edge]
  }
}

fn edges_of<N: Owned, E: Owned>(arrows: Arrows<N, E>) -> List<Edge> {
  claim result == arrows.remaining_edges()

  arrows.map(arrow => arrow.edge)
}
