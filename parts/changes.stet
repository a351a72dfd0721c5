// The small changes that a history keeps. Making one gives the change that takes it back, so the
// same code serves for undo, redo and cancel, and values are moved and not copied.
//
// This is private because a change can bring a removed handle back, which no call on a plain graph
// may do.

part of stablegraph

// A node only comes or goes while it has no edges. An end's `Place` says where it stands in its
// node's list, so that it can go back there without a search.
type Change<N: Owned, E: Owned> =
  | restore_node(Node, N)
  | remove_node(Node)
  | restore_edge(Edge, E, Place, Place)
  | remove_edge(Edge)
  | set_node_value(Node, N)
  | set_edge_value(Edge, E)
  | move_source(Edge, Place)
  | move_target(Edge, Place)
  | restore_contents(Box<Graph<N, E>>)  // The box keeps every other change small.
  | clear

// Makes the changes from the last to the first, and returns those that would take that back.
fn Graph.apply_all(
  edit self,
  take changes: List<Change<N, E>>,
  goal: ProofOnly<State<N, E>>,
) -> List<Change<N, E>> {
  proved require @state().leads_to(changes, goal) and @has_issued_all(changes)
  claim identical(@state(), goal) and @remembers_issued(old self)
  claim @state().leads_to(result, (old self).state()) and @has_issued_all(result)

  var left = take changes, reversal = List<Change<N, E>>()
  reversal.reserve(left.size)
  while left.pop() is some(change) {
    invariant @state().leads_to(left, goal) and @has_issued_all(left)
    invariant @state().leads_to(reversal, (old self).state()) and @has_issued_all(reversal)
    invariant @remembers_issued(old self)
    decreases left.size

    reversal.push(@apply(change))
  }

  reversal
}

// Makes a change, and returns the one that would take it back.
fn Graph.apply(edit self, take change: Change<N, E>) -> Change<N, E> {
  proved require @state().allows(change) and @has_issued(change)
  claim identical(@state(), (old self).state().after(change)) and @remembers_issued(old self)
  claim @state().goes_to(result, (old self).state()) and @has_issued(result)

  match take change {
    :restore_node(node, value) => {
      @node_arena.restore(node.id, value)
      :remove_node(node)
    }
    :remove_node(node) => :restore_node(node, @node_arena.remove(node.id))
    :restore_edge(edge, value, source, target) => @put_edge_back(edge, value, source, target)
    :remove_edge(edge) => @take_edge_out(edge)
    :set_node_value(node, value) => :set_node_value(node, @node_arena.exchange(node.id, value))
    :set_edge_value(edge, value) => :set_edge_value(edge, @edge_arena.exchange(edge.id, value))
    :move_source(edge, place) => {
      proof chains.place_is_there(@by_source, edge.id.slot, place)
      :move_source(edge, @by_source.relocate(edge.id.slot, place))
    }
    :move_target(edge, place) => {
      proof chains.place_is_there(@by_target, edge.id.slot, place)
      :move_target(edge, @by_target.relocate(edge.id.slot, place))
    }
    :restore_contents(contents) => {
      @put_contents_back(take contents.value)
      :clear
    }
    :clear => :restore_contents(Box.of(@take_contents()))
  }
}

fn Graph.put_edge_back(
  edit self,
  edge: Edge,
  take value: E,
  source: Place,
  target: Place,
) -> Change<N, E> {
  proved require @state().allows(:restore_edge(edge, value, source, target))
    and @has_issued_edge(edge)
  claim identical(@state(), (old self).state().after(:restore_edge(edge, value, source, target)))
  claim @state().goes_to(result, (old self).state())
  claim @has_issued(result) and @remembers_issued(old self)

  @edge_arena.restore(edge.id, value)
  @by_source.insert(edge.id.slot, source)
  @by_target.insert(edge.id.slot, target)
  proof chains.layout_after_insert(old @by_source, @by_source, edge.id.slot, source)
  proof chains.layout_after_insert(old @by_target, @by_target, edge.id.slot, target)
  :remove_edge(edge)
}

fn Graph.take_edge_out(edit self, edge: Edge) -> Change<N, E> {
  require @has_edge(edge)
  claim identical(@state(), (old self).state().after(:remove_edge(edge)))
  claim @state().goes_to(result, (old self).state())
  claim @has_issued(result) and @remembers_issued(old self)

  source = @by_source.place_of(edge.id.slot)
  target = @by_target.place_of(edge.id.slot)
  @by_source.remove(edge.id.slot)
  @by_target.remove(edge.id.slot)
  value = @edge_arena.remove(edge.id)
  proof chains.layout_after_drop(old @by_source, @by_source, edge.id.slot)
  proof chains.layout_after_drop(old @by_target, @by_target, edge.id.slot)
  proof removed_edge_goes_back(old self, self, edge, value)
  :restore_edge(edge, value, source, target)
}

// Refills an empty graph with what `take_contents` returned.
fn Graph.put_contents_back(edit self, take contents: Graph<N, E>) {
  proved require @remembers_issued(contents)
  claim identical(@state(), contents.state()) and @remembers_issued(old self)

  Graph { node_arena, edge_arena, by_source, by_target } = take contents
  @node_arena.restore_all(node_arena)
  @edge_arena.restore_all(edge_arena)
  @by_source = by_source
  @by_target = by_target
}
