// The small changes that a history keeps. Making one gives the change that takes it back, so the
// same code serves for undo, redo and cancel, and values are moved and not copied.
//
// This is private because a change can bring a removed handle back, which no call on a plain graph
// may do.

part of stablegraph

// A node only comes or goes while it has no edges. An end's `Place` says where it stands in its
// node's list, so that it can go back there without a search.
//
// Every change is as large as the largest case, so each value is in a box. Removals and additions
// are taken back latest first, so what's restored needs only its stamp, and gets its old slot.
type Change<N: Owned, E: Owned> =
  | restore_node(Box<Removed<N>>)
  | remove_node(Node)
  | restore_edge(Box<Removed<E>>, Place, Place)
  | remove_edge(Edge)
  | set_node_value(Node, Box<N>)
  | set_edge_value(Edge, Box<E>)
  | move_source(Edge, Place)
  | move_target(Edge, Place)
  | restore_contents(Box<Graph<N, E>>)
  | clear

// Makes the changes from the last to the first, and returns those that would take that back. It
// reuses their list, which makes up for the time that the boxes take.
fn Graph.apply_all(
  edit self,
  take changes: List<Change<N, E>>,
  goal: ProofOnly<State<N, E>>,
) -> List<Change<N, E>> {
  proved require @state().leads_to(changes, goal) and @has_issued_all(changes)
  claim identical(@state(), goal) and @remembers_issued(old self)
  claim @state().leads_to(result, (old self).state()) and @has_issued_all(result)

  var list = take changes
  list.reverse()
  for done in 0..list.size {
    invariant @state().leads_to(list[done..].reversed(), goal) and @has_issued_all(list)
    invariant @state().leads_to(list[..done], (old self).state())
    invariant @remembers_issued(old self)

    @apply(edit list[done])
  }

  list
}

// Does the same with no way back, so each value that goes out of the graph is dropped at once.
fn Graph.apply_for_good(edit self, take changes: List<Change<N, E>>, goal: ProofOnly<State<N, E>>) {
  proved require @state().leads_to(changes, goal) and @has_issued_all(changes)
  claim identical(@state(), goal) and @remembers_issued(old self)

  var left = take changes
  while left.pop() is some(last) {
    invariant @state().leads_to(left, goal) and @has_issued_all(left)
    invariant @remembers_issued(old self)
    decreases left.size

    var change = take last
    @apply(edit change)
  }
}

// Makes a change, and turns it into the one that would take it back.
inline fn Graph.apply(edit self, edit change: Change<N, E>) {
  proved require @state().allows(change) and @has_issued(change)
  claim identical(@state(), (old self).state().after(old change)) and @remembers_issued(old self)
  claim @state().goes_to(change, (old self).state()) and @has_issued(change)

  // Moving the change's value out has to leave some change behind, until its opposite is written
  // below. That's `:clear` only because it holds nothing, and it's never made.
  match take replace(edit change, :clear) {
    :restore_node(removed) =>
      change = :remove_node(Node { id: @node_arena.restore(take removed.value) })
    :remove_node(node) =>
      change = :restore_node(removal_record(node.id, @node_arena.remove(node.id)))
    :restore_edge(removed, source, target) =>
      change = :remove_edge(@put_edge_back(removed, source, target))
    :remove_edge(edge) => {
      (value, source, target) = @take_edge_out(edge)
      change = :restore_edge(removal_record(edge.id, value), source, target)
    }
    :set_node_value(node, value) =>
      change = :set_node_value(node, @node_arena.exchange(node.id, value))
    :set_edge_value(edge, value) =>
      change = :set_edge_value(edge, @edge_arena.exchange(edge.id, value))
    :move_source(edge, place) => {
      proof chains.place_is_there(@by_source, edge.id.slot, place)
      change = :move_source(edge, @by_source.exchange_place(edge.id.slot, place))
    }
    :move_target(edge, place) => {
      proof chains.place_is_there(@by_target, edge.id.slot, place)
      change = :move_target(edge, @by_target.exchange_place(edge.id.slot, place))
    }
    :restore_contents(contents) => {
      @put_contents_back(take contents.value)
      change = :clear
    }
    :clear => change = :restore_contents(Box.of(@take_contents()))
  }
}

// Records what was removed, so that a change can restore it under the same handle.
fn removal_record<T: Owned>(id: Id, take value: T) -> Box<Removed<T>> {
  Box.of(Removed { stamp: id.stamp, item: value })
}

fn Graph.put_edge_back(
  edit self,
  take removed: Box<Removed<E>>,
  source: Place,
  target: Place,
) -> Edge {
  proved require @state().allows(:restore_edge(removed, source, target))
    and @has_issued(:restore_edge(removed, source, target))
  claim identical(@state(), (old self).state().after(:restore_edge(removed, source, target)))
  claim @state().goes_to(:remove_edge(result), (old self).state()) and @remembers_issued(old self)

  id = @edge_arena.restore(take removed.value)
  @by_source.insert(id.slot, source)
  @by_target.insert(id.slot, target)
  proof chains.layout_after_insert(old @by_source, @by_source, id.slot, source)
  proof chains.layout_after_insert(old @by_target, @by_target, id.slot, target)
  Edge { id }
}

// Removes an edge, and returns its value and the places that its source and its target left.
inline fn Graph.take_edge_out(edit self, edge: Edge) -> (E, Place, Place) {
  require @has_edge(edge)
  claim @removes_edge(old self, edge, result.0) by { removal_keeps_order(old self, self, edge) }
  claim identical(@state(), (old self).state().after(:remove_edge(edge)))
  claim @remembers_issued(old self)

  // Restoring that value at those places takes the removal back.
  claim every removed: Box<Removed<E>> {
    if removed.stamp == edge.id.stamp and identical(removed.item, result.0) {
      @state().goes_to(:restore_edge(removed, result.1, result.2), (old self).state())
    }
  } by {
    removed_edge_goes_back(old self, self, edge, removed)
  }

  source = @by_source.place_of(edge.id.slot)
  target = @by_target.place_of(edge.id.slot)
  @by_source.remove(edge.id.slot)
  @by_target.remove(edge.id.slot)
  value = @edge_arena.remove(edge.id)
  proof chains.layout_after_drop(old @by_source, @by_source, edge.id.slot)
  proof chains.layout_after_drop(old @by_target, @by_target, edge.id.slot)
  (value, source, target)
}

// Refills an empty graph with what `take_contents` returned.
fn Graph.put_contents_back(edit self, take contents: Graph<N, E>) {
  proved require @remembers_issued(contents)
  claim identical(@state(), contents.state()) and @remembers_issued(old self)

  Graph { node_arena, edge_arena, by_source, by_target } = take contents
  @node_arena.restore_all(node_arena)
  @edge_arena.restore_all(edge_arena)
  @by_source = by_source
  @by_target = by_target
}
