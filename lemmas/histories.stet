// Facts that the proofs of a history's edits need. None of this is compiled.

part of stablegraph

// The change that a history records for each of these edits does take it back.

proof fn added_edge_goes_back<N: Owned, E: Owned>(
  before: Graph<N, E>,
  after: Graph<N, E>,
  edge: Edge,
  source: Node,
  target: Node,
  value: E,
) {
  require identical(after.node_arena, before.node_arena)
  require after.edge_arena.stock().adds(before.edge_arena.stock(), edge.id, value)
  require after.has_edge(edge), before.edge_at(edge.id.slot) is none
  require after.by_source.appends(before.by_source, source.id.slot, edge.id.slot)
  require after.by_target.appends(before.by_target, target.id.slot, edge.id.slot)
  claim after.state().goes_to(:remove_edge(edge), before.state())

  chains.layout_after_push(before.by_source, after.by_source, source.id.slot, edge.id.slot)

  // The same goes for the other end.
  chains.layout_after_push(before.by_target, after.by_target, target.id.slot, edge.id.slot)
}

proof fn removed_edge_goes_back<N: Owned, E: Owned>(
  before: Graph<N, E>,
  after: Graph<N, E>,
  edge: Edge,
  removed: Box<Removed<E>>,
) {
  require before.has_edge(edge), identical(after.node_arena, before.node_arena)
  require before.edge_arena.stock().adds(after.edge_arena.stock(), edge.id, removed.item)
  require removed.stamp == edge.id.stamp
  require after.by_source.drops(before.by_source, edge.id.slot)
  require after.by_target.drops(before.by_target, edge.id.slot)

  spec source = before.by_source.place_of(edge.id.slot)
  spec target = before.by_target.place_of(edge.id.slot)
  claim after.state().goes_to(:restore_edge(removed, source, target), before.state())

  chains.layout_after_drop(before.by_source, after.by_source, edge.id.slot)
  chains.goes_back(before.by_source, edge.id.slot)

  // The same goes for the other end.
  chains.layout_after_drop(before.by_target, after.by_target, edge.id.slot)
  chains.goes_back(before.by_target, edge.id.slot)
}

proof fn moved_source_goes_back<N: Owned, E: Owned>(
  before: Graph<N, E>,
  after: Graph<N, E>,
  edge: Edge,
  source: Node,
) {
  require before.has_edge(edge), identical(after, Graph { ..before, by_source: after.by_source })
  require after.by_source.moves(before.by_source, source.id.slot, edge.id.slot)

  spec place = before.by_source.place_of(edge.id.slot)
  claim after.state().goes_to(:move_source(edge, place), before.state())

  chains.goes_back(before.by_source, edge.id.slot)
  chains.layout_after_move(before.by_source, after.by_source, source.id.slot, edge.id.slot)
}

proof fn moved_target_goes_back<N: Owned, E: Owned>(
  before: Graph<N, E>,
  after: Graph<N, E>,
  edge: Edge,
  target: Node,
) {
  require before.has_edge(edge), identical(after, Graph { ..before, by_target: after.by_target })
  require after.by_target.moves(before.by_target, target.id.slot, edge.id.slot)

  spec place = before.by_target.place_of(edge.id.slot)
  claim after.state().goes_to(:move_target(edge, place), before.state())

  chains.goes_back(before.by_target, edge.id.slot)
  chains.layout_after_move(before.by_target, after.by_target, target.id.slot, edge.id.slot)
}

// Whether these edges' sources have gone to the end of a node's list, and nothing else has changed.
spec fn Graph.gives_sources(self, before: Graph<N, E>, edges: [Edge], source: Node) -> Bool {
  identical(@node_arena, before.node_arena)
    and identical(@edge_arena, before.edge_arena)
    and identical(@by_target, before.by_target)
    and (every edge: Edge {
      @source_of(edge) == if edges.has(edge) { some(source) } else { before.source_of(edge) }
    })
    and @edges_from(source) == before.edges_from(source) + without_repeats(edges)
    and every other: Node {
      other == source
        or @edges_from(other) == before.edges_from(other).filter(edge => not edges.has(edge))
    }
}

proof fn gives_another_source<N: Owned, E: Owned>(
  first: Graph<N, E>,
  second: Graph<N, E>,
  third: Graph<N, E>,
  done: [Edge],
  next: Edge,
  source: Node,
) {
  require second.gives_sources(first, done, source)
  require first.has_node(source), first.has_edge(next), first.source_of(next) != source
  require identical(third.node_arena, second.node_arena)
  require identical(third.edge_arena, second.edge_arena)
  require identical(third.by_target, second.by_target)
  require every edge: Edge {
    third.source_of(edge) == if edge == next { some(source) } else { second.source_of(edge) }
  }

  require every node: Node {
    third.edges_from(node) == list_after_move(second.edges_from(node), next, node == source)
  }

  claim third.gives_sources(first, done + [next], source)

  lists_follow_ends(first, source)
  prove second.edges_from(source).has(next) == done.has(next)
  prove every other: Node {
    other == source
      or third.edges_from(other)
        == first.edges_from(other).filter(edge => not (done + [next]).has(edge))
  } by {
    filtered_twice(
      first.edges_from(other),
      edge => not done.has(edge),
      edge => edge != next,
      edge => not (done + [next]).has(edge),
    )
  }
}

// Whether these edges' targets have gone to the end of a node's list, and nothing else has changed.
spec fn Graph.gives_targets(self, before: Graph<N, E>, edges: [Edge], target: Node) -> Bool {
  identical(@node_arena, before.node_arena)
    and identical(@edge_arena, before.edge_arena)
    and identical(@by_source, before.by_source)
    and (every edge: Edge {
      @target_of(edge) == if edges.has(edge) { some(target) } else { before.target_of(edge) }
    })
    and @edges_to(target) == before.edges_to(target) + without_repeats(edges)
    and every other: Node {
      other == target
        or @edges_to(other) == before.edges_to(other).filter(edge => not edges.has(edge))
    }
}

proof fn gives_another_target<N: Owned, E: Owned>(
  first: Graph<N, E>,
  second: Graph<N, E>,
  third: Graph<N, E>,
  done: [Edge],
  next: Edge,
  target: Node,
) {
  require second.gives_targets(first, done, target)
  require first.has_node(target), first.has_edge(next), first.target_of(next) != target
  require identical(third.node_arena, second.node_arena)
  require identical(third.edge_arena, second.edge_arena)
  require identical(third.by_source, second.by_source)
  require every edge: Edge {
    third.target_of(edge) == if edge == next { some(target) } else { second.target_of(edge) }
  }

  require every node: Node {
    third.edges_to(node) == list_after_move(second.edges_to(node), next, node == target)
  }

  claim third.gives_targets(first, done + [next], target)

  lists_follow_ends(first, target)
  prove second.edges_to(target).has(next) == done.has(next)
  prove every other: Node {
    other == target
      or third.edges_to(other)
        == first.edges_to(other).filter(edge => not (done + [next]).has(edge))
  } by {
    filtered_twice(
      first.edges_to(other),
      edge => not done.has(edge),
      edge => edge != next,
      edge => not (done + [next]).has(edge),
    )
  }
}
