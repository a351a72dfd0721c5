// The terms that the graph's claims are written in. None of this is compiled.

part of stablegraph

// These four say all that a handle stands for. Each is none for a handle that's refused.

pub spec fn Graph.node_value(self, node: Node) -> N? { @node_arena.get(node.id) }
pub spec fn Graph.edge_value(self, edge: Edge) -> E? { @edge_arena.get(edge.id) }

pub spec fn Graph.source_of(self, edge: Edge) -> Node? {
  if @has_edge(edge) { @end_at(@by_source, edge.id.slot) } else { none }
}

pub spec fn Graph.target_of(self, edge: Edge) -> Node? {
  if @has_edge(edge) { @end_at(@by_target, edge.id.slot) } else { none }
}

pub spec fn Graph.runs(self, edge: Edge, source: Node, target: Node) -> Bool {
  @source_of(edge) == source and @target_of(edge) == target
}

pub spec fn Graph.has_arrow(self, arrow: Arrow) -> Bool {
  @runs(arrow.edge, arrow.source, arrow.target)
}

pub spec fn Graph.touches(self, edge: Edge, node: Node) -> Bool {
  @source_of(edge) == node or @target_of(edge) == node
}

// A node's outgoing and incoming edges, in the order that it lists them. Each is empty for a handle
// that's refused.

pub spec fn Graph.edges_from(self, node: Node) -> List<Edge> {
  if @has_node(node) { edges_in(@edge_arena, @by_source.members(node.id.slot)) } else { [] }
}

pub spec fn Graph.edges_to(self, node: Node) -> List<Edge> {
  if @has_node(node) { edges_in(@edge_arena, @by_target.members(node.id.slot)) } else { [] }
}

// The same terms for either side, so that a fact about both is only stated once.

spec fn Side.other(self) -> Side {
  if self is :source { :target } else { :source }
}

spec fn Graph.end_of(self, side: Side, edge: Edge) -> Node? {
  if side is :source { @source_of(edge) } else { @target_of(edge) }
}

spec fn Graph.edges_at(self, side: Side, node: Node) -> List<Edge> {
  if side is :source { @edges_from(node) } else { @edges_to(node) }
}

spec fn Graph.chains_at(self, side: Side) -> Chains {
  if side is :source { @by_source } else { @by_target }
}

// Whether a handle is too old for the graph to issue from now on. The package's own claims don't
// need these two. They're for users' claims, which can't look inside a handle.

pub spec fn Graph.has_issued_node(self, node: Node) -> Bool {
  node.id.stamp < @node_arena.next_stamp
}

pub spec fn Graph.has_issued_edge(self, edge: Edge) -> Bool {
  edge.id.stamp < @edge_arena.next_stamp
}

// Whether a handle is refused, and is too old for the graph to issue from now on.
pub spec fn Graph.has_retired_node(self, node: Node) -> Bool { @node_arena.has_retired(node.id) }
pub spec fn Graph.has_retired_edge(self, edge: Edge) -> Bool { @edge_arena.has_retired(edge.id) }

// Whether no slot is waiting to be reused, so that whatever is added next is listed last.
pub spec fn Graph.has_no_gaps(self) -> Bool { @node_arena.is_full() and @edge_arena.is_full() }

// Whether a refusal calls one of the given handles unknown, and is right about that.

pub spec fn Graph.blames_stale_node(self, reason: Refused, given: [Node]) -> Bool {
  reason is :unknown_node(node) and given.has(node) and not @has_node(node)
}

pub spec fn Graph.blames_stale_edge(self, reason: Refused, given: [Edge]) -> Bool {
  reason is :unknown_edge(edge) and given.has(edge) and not @has_edge(edge)
}

// The rest of the public terms compare a graph with what it was before an edit.

pub spec fn Graph.revives_nothing(self, before: Graph<N, E>) -> Bool {
  (every node: Node {
    if before.has_retired_node(node) { @has_retired_node(node) }
  })
    and every edge: Edge {
      if before.has_retired_edge(edge) { @has_retired_edge(edge) }
    }
}

// Whether the graph differs in nothing but the memory that it holds and isn't using.
pub spec fn Graph.is_same_but_for_spare_memory(self, before: Graph<N, E>) -> Bool {
  identical(@state(), before.state())
    and @node_arena.is_same_but_for_spare_memory(before.node_arena)
    and @edge_arena.is_same_but_for_spare_memory(before.edge_arena)
}

// The earlier name of that term, which users' claims may still have.
pub spec fn Graph.is_same_as(self, before: Graph<N, E>) -> Bool {
  @is_same_but_for_spare_memory(before)
}

// Whether no node, edge or slot is left, and each handle that worked is refused for good.
pub spec fn Graph.is_cleared(self, before: Graph<N, E>) -> Bool {
  @node_count() == 0
    and @edge_count() == 0
    and @node_arena.slot_count() == 0
    and @edge_arena.slot_count() == 0
    and (every node: Node {
      not @has_node(node) and if before.has_node(node) { @has_retired_node(node) }
    })
    and every edge: Edge {
      not @has_edge(edge) and if before.has_edge(edge) { @has_retired_edge(edge) }
    }
}

// Whether a handle names the same value as it did, or is still refused.
pub spec fn Graph.keeps_node(self, before: Graph<N, E>, node: Node) -> Bool {
  identical(@node_value(node), before.node_value(node))
}

// Whether a handle names the same value between the same nodes, or is still refused.
pub spec fn Graph.keeps_edge(self, before: Graph<N, E>, edge: Edge) -> Bool {
  identical(@edge_value(edge), before.edge_value(edge))
    and @source_of(edge) == before.source_of(edge)
    and @target_of(edge) == before.target_of(edge)
}

pub spec fn Graph.keeps_every_node(self, before: Graph<N, E>) -> Bool {
  @node_count() == before.node_count() and every node: Node { @keeps_node(before, node) }
}

// Whether the nodes are as they were, apart from one new one with this value.
pub spec fn Graph.adds_node(self, before: Graph<N, E>, added: Node, value: N) -> Bool {
  not before.has_node(added)
    and identical(@node_value(added), some(value))
    and @node_count() == before.node_count() + 1
    and every other: Node { other == added or @keeps_node(before, other) }
}

// Whether the nodes are as they were, apart from one with this value that's gone for good.
pub spec fn Graph.drops_node(self, before: Graph<N, E>, dropped: Node, value: N) -> Bool {
  identical(some(value), before.node_value(dropped))
    and @has_retired_node(dropped)
    and @node_count() == before.node_count() - 1
    and every other: Node { other == dropped or @keeps_node(before, other) }
}

pub spec fn Graph.keeps_every_edge(self, before: Graph<N, E>) -> Bool {
  @edge_count() == before.edge_count() and every edge: Edge { @keeps_edge(before, edge) }
}

// Whether there are the same edges with the same values, wherever they now run.
pub spec fn Graph.keeps_edge_values(self, before: Graph<N, E>) -> Bool {
  @edge_count() == before.edge_count()
    and every edge: Edge { identical(@edge_value(edge), before.edge_value(edge)) }
}

// Whether a node lists the same edges as it did, in the same order.
pub spec fn Graph.keeps_lists(self, before: Graph<N, E>, node: Node) -> Bool {
  @edges_from(node) == before.edges_from(node) and @edges_to(node) == before.edges_to(node)
}

// Whether each node lists the edges that are left in the order that it did.
pub spec fn Graph.keeps_order_of_rest(self, before: Graph<N, E>) -> Bool {
  every node: Node {
    @edges_from(node) == before.edges_from(node).filter(edge => @has_edge(edge))
      and @edges_to(node) == before.edges_to(node).filter(edge => @has_edge(edge))
  }
}

// What becomes of a node's list when an end of an edge is set to that node, or to another.
pub spec fn list_after_move(edges: [Edge], moved: Edge, is_set_here: Bool) -> List<Edge> {
  if is_set_here {
    edges + (if edges.has(moved) { [] } else { [moved] })
  } else {
    edges.filter(edge => edge != moved)
  }
}

// A list with each edge only where it first comes.
pub spec fn without_repeats(edges: [Edge]) -> List<Edge> {
  claim every edge: Edge { result.has(edge) == edges.has(edge) }

  last = edges.last() else return []
  earlier = edges[..edges.size - 1]
  without_repeats(earlier) + (if earlier.has(last) { [] } else { [last] })
}

// Whether every edge is in the chain of a node that exists, and the chains hold nothing else.
spec fn chains_every_edge<N: Owned, E: Owned>(
  ends: Chains,
  nodes: Arena<N>,
  edges: Arena<E>,
) -> Bool {
  every slot: Size {
    match ends.chain_of(slot) {
      some(chain) => edges.id_at(slot) is not none and nodes.id_at(chain) is not none
      none => edges.id_at(slot) is none
    }
  }
}

spec fn edges_in<E: Owned>(edges: Arena<E>, slots: [Size]) -> List<Edge> {
  slots.map(slot => Edge { id: edges.id_in(slot) })
}

// An edge with its ends, which mean nothing unless the graph has that edge.
spec fn Graph.with_ends(self, edge: Edge) -> Arrow {
  Arrow {
    edge,
    source: Node { id: @node_arena.id_in(@by_source.chain_of(edge.id.slot) else 0) },
    target: Node { id: @node_arena.id_in(@by_target.chain_of(edge.id.slot) else 0) },
  }
}
