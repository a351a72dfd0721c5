// Facts about a graph's lists of edges, which the proofs of order need. None of this is compiled.

part of stablegraph

// A chain's list has an edge just when the edge's slot is in that chain, and is still the edge's.
proof fn edges_in_has<E: Owned>(edges: Arena<E>, ends: Chains, chain: Size, edge: Edge) {
  claim edges_in(edges, ends.members(chain)).has(edge)
    == (ends.chain_of(edge.id.slot) == chain and edges.id_in(edge.id.slot) == edge.id)

  prove ends.members(chain).has(edge.id.slot) == (ends.chain_of(edge.id.slot) == chain)
}

// A node's list has just the edges that end there.
proof fn lists_follow_ends<N: Owned, E: Owned>(graph: Graph<N, E>, side: Side, node: Node) {
  claim every edge: Edge {
    graph.edges_at(side, node).has(edge) == (graph.end_of(side, edge) == node)
  } by {
    edges_in_has(graph.edge_arena, graph.chains_at(side), node.id.slot, edge)
  }
}

// So leaving out one node's edges empties its own list, and leaves every other as it was.
proof fn lists_stay_apart<N: Owned, E: Owned>(graph: Graph<N, E>, side: Side, node: Node) {
  spec edges = graph.edges_at(side, node)
  claim edges.filter(edge => not edges.has(edge)) == []
  claim every other: Node {
    if other != node {
      graph.edges_at(side, other).filter(edge => not edges.has(edge)) == graph.edges_at(side, other)
    }
  } by {
    lists_follow_ends(graph, side, node)
    lists_follow_ends(graph, side, other)
  }
}

// A node's list has no edge twice.
proof fn lists_have_no_repeats<N: Owned, E: Owned>(graph: Graph<N, E>, side: Side, node: Node) {
  claim without_repeats(graph.edges_at(side, node)) == graph.edges_at(side, node)

  has_no_repeats(graph.edges_at(side, node))
}

// Leaving slots out of a chain leaves their edges out of its list, if the others stay as they were.
proof fn edges_in_filtered<E: Owned>(
  before: Arena<E>,
  after: Arena<E>,
  slots: [Size],
  keeps_slot: fn(Size) -> Bool,
  keeps_edge: fn(Edge) -> Bool,
) {
  require every slot in slots {
    keeps_slot(slot) == keeps_edge(Edge { id: before.id_in(slot) })
  }

  require every slot in slots {
    not keeps_slot(slot) or after.id_in(slot) == before.id_in(slot)
  }

  claim edges_in(after, slots.filter(keeps_slot)) == edges_in(before, slots).filter(keeps_edge)
}

// Putting a new edge's slot at the end of a node's chain does the same to the lists of edges.
proof fn addition_goes_last<E: Owned>(
  edges_before: Arena<E>,
  edges: Arena<E>,
  before: Chains,
  after: Chains,
  added: Edge,
  node: Node,
) {
  require edges.has(added.id), edges.is_unchanged_apart_from(edges_before, added.id.slot)
  require before.chain_of(added.id.slot) is none, after.appends(before, node.id.slot, added.id.slot)
  claim every chain: Size {
    edges_in(edges, after.members(chain))
      == edges_in(edges_before, before.members(chain))
        + (if chain == node.id.slot { [added] } else { [] })
  }
}

// Taking an edge's slot out of the chains and the arena keeps the other edges in order.
proof fn removal_keeps_order<N: Owned, E: Owned>(
  before: Graph<N, E>,
  after: Graph<N, E>,
  removed: Edge,
) {
  require after.edge_arena.is_unchanged_apart_from(before.edge_arena, removed.id.slot)
  require after.edge_arena.id_at(removed.id.slot) is none
  require identical(after.node_arena, before.node_arena)
  require after.by_source.drops(before.by_source, removed.id.slot)
  require after.by_target.drops(before.by_target, removed.id.slot)
  claim after.keeps_order_of_rest(before)

  prove every node: Node {
    after.edges_from(node) == before.edges_from(node).filter(edge => after.has_edge(edge))
  } by {
    edges_in_filtered(
      before.edge_arena,
      after.edge_arena,
      before.by_source.members(node.id.slot),
      slot => slot != removed.id.slot,
      edge => after.has_edge(edge),
    )
  }

  prove every node: Node {
    after.edges_to(node) == before.edges_to(node).filter(edge => after.has_edge(edge))
  } by {
    edges_in_filtered(
      before.edge_arena,
      after.edge_arena,
      before.by_target.members(node.id.slot),
      slot => slot != removed.id.slot,
      edge => after.has_edge(edge),
    )
  }
}

// If two removals each keep the order of what's left, so do both together.
proof fn order_is_kept_twice<N: Owned, E: Owned>(
  first: Graph<N, E>,
  second: Graph<N, E>,
  third: Graph<N, E>,
) {
  require second.keeps_order_of_rest(first), third.keeps_order_of_rest(second)
  require every edge: Edge { second.has_edge(edge) or not third.has_edge(edge) }
  claim third.keeps_order_of_rest(first)

  prove every node: Node {
    third.edges_from(node) == first.edges_from(node).filter(edge => third.has_edge(edge))
  } by {
    filtered_twice(
      first.edges_from(node),
      edge => second.has_edge(edge),
      edge => third.has_edge(edge),
      edge => third.has_edge(edge),
    )
  }

  prove every node: Node {
    third.edges_to(node) == first.edges_to(node).filter(edge => third.has_edge(edge))
  } by {
    filtered_twice(
      first.edges_to(node),
      edge => second.has_edge(edge),
      edge => third.has_edge(edge),
      edge => third.has_edge(edge),
    )
  }
}

// Moving an edge's slot to a chain does the same to the lists of edges.
proof fn move_keeps_order<E: Owned>(
  edges: Arena<E>,
  before: Chains,
  after: Chains,
  moved: Edge,
  chain: Size,
) {
  require edges.has(moved.id), after.moves(before, chain, moved.id.slot)
  claim edges_in(edges, after.members(chain))
    == list_after_move(edges_in(edges, before.members(chain)), moved, true)
  claim every other: Size {
    other == chain
      or edges_in(edges, after.members(other))
        == edges_in(edges, before.members(other)).filter(edge => edge != moved)
  } by {
    edges_in_filtered(
      edges,
      edges,
      before.members(other),
      slot => slot != moved.id.slot,
      edge => edge != moved,
    )
  }

  edges_in_has(edges, before, chain, moved)
}

// One step of a split.
proof fn hands_over_another(
  first: Chains,
  second: Chains,
  third: Chains,
  done: [Edge],
  next: Edge,
  chain: Size,
) {
  require hands_over(first, second, done, chain), third.moves(second, chain, next.id.slot)
  require has_slot(done, next.id.slot) == done.has(next)
  claim hands_over(first, third, done + [next], chain)

  prove second.members(chain).has(next.id.slot) == done.has(next)
  prove every other: Size {
    first.members(other)
        .filter(slot => not has_slot(done, slot))
        .filter(slot => slot != next.id.slot)
      == first.members(other).filter(slot => not has_slot(done + [next], slot))
  } by {
    filtered_twice(
      first.members(other),
      slot => not has_slot(done, slot),
      slot => slot != next.id.slot,
      slot => not has_slot(done + [next], slot),
    )
  }
}

// Handing some edges' slots to a chain does the same to the lists of edges.
proof fn split_keeps_order<E: Owned>(
  edges: Arena<E>,
  before: Chains,
  after: Chains,
  moved: [Edge],
  chain: Size,
) {
  require hands_over(before, after, moved, chain), every edge in moved { edges.has(edge.id) }
  claim edges_in(edges, after.members(chain)) == without_repeats(moved)
  claim every other: Size {
    other == chain
      or edges_in(edges, after.members(other))
        == edges_in(edges, before.members(other)).filter(edge => not moved.has(edge))
  } by {
    edges_in_filtered(
      edges,
      edges,
      before.members(other),
      slot => not has_slot(moved, slot),
      edge => not moved.has(edge),
    )
  }
}

// Giving a chain's members their new numbers translates its list of edges.
proof fn renumbering_keeps_order<E: Owned>(
  before: Arena<E>,
  after: Arena<E>,
  ends: Chains,
  table: Compaction,
  chain: Size,
) {
  require every slot: Size {
    ends.chain_of(slot) is none or before.id_at(slot) is not none
  }

  require every id: Id {
    if before.has(id) { table.edges.new_id(id) is some(moved) and after.has(moved) }
  }

  spec slots = ends.members(chain)
  claim table.translates(
    edges_in(before, slots),
    edges_in(after, chains.new_numbers(slots, table.edges)),
  )
}

// Stepping over hidden arrows, and turning the rest, leaves the edges that are shown in order.
proof fn view_keeps_order<N: Owned, E: Owned>(view: View<N, E>, edges: [Edge]) {
  require every edge in edges { view.graph.has_edge(edge) }
  claim view.shown_arrows(edges.map(edge => view.graph.with_ends(edge))).map(arrow => arrow.edge)
    == view.shown_edges(edges)

  if edges.last() is some(last) {
    earlier = edges[..edges.size - 1]
    view_keeps_order(view, earlier)
    prove edges == earlier + [last]
    prove view.has_edge(last) == not view.hides(view.graph.with_ends(last))
  }
}
