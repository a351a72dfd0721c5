// What each edit does. A Graph and a History claim these same terms, which is how their edits are
// known to agree. None of this is compiled.
//
// A term such as `merges_nodes` compares the graph with what it was before a call that succeeded.
// One such as `can_merge` says which calls succeed, and `blames_merge` what the others may say.

part of stablegraph

pub spec fn Graph.adds_bare_node(self, before: Graph<N, E>, added: Node, value: N) -> Bool {
  @adds_node(before, added, value)
    and @keeps_every_edge(before)
    and every node: Node { @keeps_lists(before, node) }
}

// The new edge goes last at both of its ends.
pub spec fn Graph.adds_edge(self, before: Graph<N, E>, added: Arrow, value: E) -> Bool {
  Arrow { edge, source, target } = added
  not before.has_edge(edge)
    and identical(@edge_value(edge), some(value))
    and @runs(edge, source, target)
    and @edge_count() == before.edge_count() + 1
    and @keeps_every_node(before)
    and (every other: Edge { other == edge or @keeps_edge(before, other) })
    and every node: Node {
      @edges_from(node) == before.edges_from(node) + (if node == source { [edge] } else { [] })
        and @edges_to(node) == before.edges_to(node) + (if node == target { [edge] } else { [] })
    }
}

pub spec fn Graph.removes_edge(self, before: Graph<N, E>, edge: Edge, value: E) -> Bool {
  identical(some(value), before.edge_value(edge))
    and @has_retired_edge(edge)
    and @edge_count() == before.edge_count() - 1
    and @keeps_every_node(before)
    and (every other: Edge { other == edge or @keeps_edge(before, other) })
    and @keeps_order_of_rest(before)
}

pub spec fn Graph.removes_node(self, before: Graph<N, E>, node: Node, value: N) -> Bool {
  @drops_node(before, node, value)
    and (every edge: Edge {
      if before.touches(edge, node) { @has_retired_edge(edge) } else { @keeps_edge(before, edge) }
    })
    and @keeps_order_of_rest(before)
}

pub spec fn Graph.blames_move(self, reason: Refused, edge: Edge, node: Node) -> Bool {
  @blames_stale_edge(reason, [edge]) or @blames_stale_node(reason, [node])
}

pub spec fn Graph.sets_source(self, before: Graph<N, E>, edge: Edge, source: Node) -> Bool {
  @sets_end(before, :source, edge, source)
}

pub spec fn Graph.sets_target(self, before: Graph<N, E>, edge: Edge, target: Node) -> Bool {
  @sets_end(before, :target, edge, target)
}

spec fn Graph.sets_end(self, before: Graph<N, E>, side: Side, edge: Edge, node: Node) -> Bool {
  @end_of(side, edge) == node
    and @end_of(side.other(), edge) == before.end_of(side.other(), edge)
    and @keeps_every_node(before)
    and @keeps_edge_values(before)
    and (every other: Edge { other == edge or @keeps_edge(before, other) })
    and every at: Node {
      @edges_at(side, at) == list_after_move(before.edges_at(side, at), edge, at == node)
        and @edges_at(side.other(), at) == before.edges_at(side.other(), at)
    }
}

pub spec fn Graph.can_merge(self, kept: Node, absorbed: Node) -> Bool {
  @has_node(kept) and @has_node(absorbed) and kept != absorbed
}

pub spec fn Graph.blames_merge(self, reason: Refused, kept: Node, absorbed: Node) -> Bool {
  @blames_stale_node(reason, [kept, absorbed])
    or (reason == :merge_with_itself(kept) and kept == absorbed)
}

// The absorbed node's edges go last, in their old order.
pub spec fn Graph.merges_nodes(
  self,
  before: Graph<N, E>,
  kept: Node,
  absorbed: Node,
  value: N,
) -> Bool {
  @drops_node(before, absorbed, value)
    and @keeps_edge_values(before)
    and (every edge: Edge {
      source = before.source_of(edge)
      target = before.target_of(edge)
      @source_of(edge) == (if source == absorbed { some(kept) } else { source })
        and @target_of(edge) == (if target == absorbed { some(kept) } else { target })
    })
    and @edges_from(kept) == before.edges_from(kept) + before.edges_from(absorbed)
    and @edges_to(kept) == before.edges_to(kept) + before.edges_to(absorbed)
    and every other: Node {
      other == kept or other == absorbed or @keeps_lists(before, other)
    }
}

pub spec fn Graph.can_split(self, node: Node, outgoing: [Edge], incoming: [Edge]) -> Bool {
  @has_node(node)
    and outgoing.all(edge => @source_of(edge) == node)
    and incoming.all(edge => @target_of(edge) == node)
}

pub spec fn Graph.blames_split(
  self,
  reason: Refused,
  node: Node,
  outgoing: [Edge],
  incoming: [Edge],
) -> Bool {
  @blames_stale_node(reason, [node])
    or @blames_stale_edge(reason, outgoing + incoming)
    or (reason is :not_outgoing(edge, at)
      and at == node
      and outgoing.has(edge)
      and @source_of(edge) != node)
    or (reason is :not_incoming(edge, at)
      and at == node
      and incoming.has(edge)
      and @target_of(edge) != node)
}

// The edges that move come in the order given, and the rest keep theirs.
pub spec fn Graph.splits_node(
  self,
  before: Graph<N, E>,
  added: Node,
  value: N,
  outgoing: [Edge],
  incoming: [Edge],
) -> Bool {
  @adds_node(before, added, value)
    and @keeps_edge_values(before)
    and (every edge: Edge {
      @source_of(edge) == (if outgoing.has(edge) { some(added) } else { before.source_of(edge) })
        and @target_of(edge)
          == (if incoming.has(edge) { some(added) } else { before.target_of(edge) })
    })
    and @edges_from(added) == without_repeats(outgoing)
    and @edges_to(added) == without_repeats(incoming)
    and every other: Node {
      other == added
        or (@edges_from(other) == before.edges_from(other).filter(edge => not outgoing.has(edge))
          and @edges_to(other) == before.edges_to(other).filter(edge => not incoming.has(edge)))
    }
}

// The first half keeps its place at the source, and the second goes last at the target.
pub spec fn Graph.subdivides_edge(
  self,
  before: Graph<N, E>,
  edge: Edge,
  added: Subdivision,
  node_value: N,
  edge_value: E,
) -> Bool {
  Subdivision { middle, second_half } = added
  @adds_node(before, middle, node_value)
    and @source_of(edge) == before.source_of(edge)
    and @target_of(edge) == middle
    and identical(@edge_value(edge), before.edge_value(edge))
    and not before.has_edge(second_half)
    and @source_of(second_half) == middle
    and @target_of(second_half) == before.target_of(edge)
    and identical(@edge_value(second_half), some(edge_value))
    and @edge_count() == before.edge_count() + 1
    and (every other: Edge {
      other == edge or other == second_half or @keeps_edge(before, other)
    })
    and every node: Node {
      node == middle
        or (@edges_from(node) == before.edges_from(node)
          and @edges_to(node)
            == before.edges_to(node).filter(other => other != edge)
              + (if before.target_of(edge) == node { [second_half] } else { [] }))
    }
}
