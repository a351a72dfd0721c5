// The small changes that a history keeps. Making one gives the change that takes it back, so the
// same code serves for undo, redo and cancel, and values are moved and not copied.
//
// This is private because a change can bring a removed handle back, which no call on a plain graph
// may do.

part of stablegraph

// A node only comes or goes while it has no edges. An end's `Place` says where it stands in its
// node's list, so that it can go back there without a search.
type Change<N: Owned, E: Owned> =
  | restore_node(Node, N)
  | remove_node(Node)
  | restore_edge(Edge, E, Place, Place)
  | remove_edge(Edge)
  | set_node_value(Node, N)
  | set_edge_value(Edge, E)
  | move_source(Edge, Place)
  | move_target(Edge, Place)

// Makes the changes from the last to the first, and returns those that would take that back.
fn Graph.apply_all(edit self, take changes: List<Change<N, E>>) -> List<Change<N, E>> {
  var left = take changes, reversal = List<Change<N, E>>()
  reversal.reserve(left.size)
  while left.pop() is some(change) { reversal.push(@apply(change)) }
  reversal
}

// Makes a change, and returns the one that would take it back.
fn Graph.apply(edit self, take change: Change<N, E>) -> Change<N, E> {
  match take change {
    :restore_node(node, value) => {
      @node_arena.restore(node.id, value)
      :remove_node(node)
    }
    :remove_node(node) => :restore_node(node, @node_arena.remove(node.id))
    :restore_edge(edge, value, source, target) => {
      @edge_arena.restore(edge.id, value)
      @by_source.insert(edge.id.slot, source)
      @by_target.insert(edge.id.slot, target)
      :remove_edge(edge)
    }
    :remove_edge(edge) => {
      source = @by_source.place_of(edge.id.slot)
      target = @by_target.place_of(edge.id.slot)
      @by_source.remove(edge.id.slot)
      @by_target.remove(edge.id.slot)
      :restore_edge(edge, @edge_arena.remove(edge.id), source, target)
    }
    :set_node_value(node, value) => :set_node_value(node, @node_arena.exchange(node.id, value))
    :set_edge_value(edge, value) => :set_edge_value(edge, @edge_arena.exchange(edge.id, value))
    :move_source(edge, place) => :move_source(edge, @by_source.relocate(edge.id.slot, place))
    :move_target(edge, place) => :move_target(edge, @by_target.relocate(edge.id.slot, place))
  }
}
