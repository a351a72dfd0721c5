// Facts that the proofs of a history's edits need. None of this is compiled.

part of stablegraph

// The change that a history records for each of these edits does take it back.

proof fn added_edge_goes_back<N: Owned, E: Owned>(
  before: Graph<N, E>,
  after: Graph<N, E>,
  edge: Edge,
  source: Node,
  target: Node,
  value: E,
) {
  require identical(after.node_arena, before.node_arena)
  require after.edge_arena.stock().adds(before.edge_arena.stock(), edge.id, value)
  require after.has_edge(edge), before.edge_at(edge.id.slot) is none
  require after.by_source.appends(before.by_source, source.id.slot, edge.id.slot)
  require after.by_target.appends(before.by_target, target.id.slot, edge.id.slot)
  claim after.state().goes_to(:remove_edge(edge), before.state())

  chains.layout_after_push(before.by_source, after.by_source, source.id.slot, edge.id.slot)

  // The same goes for the other end.
  chains.layout_after_push(before.by_target, after.by_target, target.id.slot, edge.id.slot)
}

proof fn removed_edge_goes_back<N: Owned, E: Owned>(
  before: Graph<N, E>,
  after: Graph<N, E>,
  edge: Edge,
  removed: Box<Removed<E>>,
) {
  require before.has_edge(edge), identical(after.node_arena, before.node_arena)
  require before.edge_arena.stock().adds(after.edge_arena.stock(), edge.id, removed.item)
  require removed.stamp == edge.id.stamp
  require after.by_source.drops(before.by_source, edge.id.slot)
  require after.by_target.drops(before.by_target, edge.id.slot)

  spec source = before.by_source.place_of(edge.id.slot)
  spec target = before.by_target.place_of(edge.id.slot)
  claim after.state().goes_to(:restore_edge(removed, source, target), before.state())

  chains.layout_after_drop(before.by_source, after.by_source, edge.id.slot)
  chains.goes_back(before.by_source, edge.id.slot)

  // The same goes for the other end.
  chains.layout_after_drop(before.by_target, after.by_target, edge.id.slot)
  chains.goes_back(before.by_target, edge.id.slot)
}

proof fn moved_end_goes_back<N: Owned, E: Owned>(
  before: Graph<N, E>,
  after: Graph<N, E>,
  side: Side,
  edge: Edge,
  node: Node,
) {
  require before.has_edge(edge), after.changes_only(before, side)
  require after.chains_at(side).moves(before.chains_at(side), node.id.slot, edge.id.slot)

  spec place = before.chains_at(side).place_of(edge.id.slot)
  claim match side {
    :source => after.state().goes_to(:move_source(edge, place), before.state())
    :target => after.state().goes_to(:move_target(edge, place), before.state())
  }

  chains.goes_back(before.chains_at(side), edge.id.slot)
  chains.layout_after_move(
    before.chains_at(side),
    after.chains_at(side),
    node.id.slot,
    edge.id.slot,
  )
}

// One turn of the loop in `History.set_ends`.
proof fn gives_another_end<N: Owned, E: Owned>(
  first: Graph<N, E>,
  second: Graph<N, E>,
  third: Graph<N, E>,
  side: Side,
  done: [Edge],
  next: Edge,
  node: Node,
) {
  require second.gives_ends(first, side, done, node)
  require first.has_node(node), first.has_edge(next), first.end_of(side, next) != node
  require third.sets_end(second, side, next, node), third.changes_only(second, side)
  claim third.gives_ends(first, side, done + [next], node)

  lists_follow_ends(first, side, node)
  prove second.edges_at(side, node).has(next) == done.has(next)
  prove every other: Node {
    other == node
      or third.edges_at(side, other)
        == first.edges_at(side, other).filter(edge => not (done + [next]).has(edge))
  } by {
    filtered_twice(
      first.edges_at(side, other),
      edge => not done.has(edge),
      edge => edge != next,
      edge => not (done + [next]).has(edge),
    )
  }
}
