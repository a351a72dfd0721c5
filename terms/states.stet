// A graph as a plain value, and what each change does to it. None of this is compiled.

part of stablegraph

// All that a graph holds, in order, and which slots it will fill next. It leaves out how many
// handles have been issued, which is the one thing that an undo must not take back. `reads_alike`
// shows that graphs with the same state can't be told apart by reading them.
pub spec type State<N: Owned, E: Owned> {
  nodes: Stock<N>,
  edges: Stock<E>,
  sources: Layout,
  targets: Layout,
}

pub spec fn Graph.state(self) -> State<N, E> {
  State {
    nodes: @node_arena.stock(),
    edges: @edge_arena.stock(),
    sources: @by_source.layout(),
    targets: @by_target.layout(),
  }
}

// The state of a new graph. If this called `Graph.new`, which is ordinary code, a program that says
// `must not panic` couldn't prove the package's guards.
pub spec fn State.empty() -> State<N, E> {
  State {
    nodes: Stock.empty(),
    edges: Stock.empty(),
    sources: Layout.empty(),
    targets: Layout.empty(),
  }
}

// Graphs with the same state have the same handles, values and ends, and the same lists.
pub proof fn reads_alike<N: Owned, E: Owned>(a: Graph<N, E>, b: Graph<N, E>) {
  require identical(a.state(), b.state())
  claim a.keeps_every_node(b) and a.keeps_every_edge(b)
  claim every node: Node { a.keeps_lists(b, node) }
  claim a.nodes().remaining() == b.nodes().remaining()
  claim a.edges().remaining_edges() == b.edges().remaining_edges()

  // So an addition that's taken back leaves no slot behind.
  claim a.node_arena.slot_count() == b.node_arena.slot_count()
  claim a.edge_arena.slot_count() == b.edge_arena.slot_count()

  arena.same_stock(a.node_arena, b.node_arena)
  arena.same_stock(a.edge_arena, b.edge_arena)
  chains.same_chains(a.by_source, b.by_source)
  chains.same_chains(a.by_target, b.by_target)
}

// Whether making the changes from the last to the first is possible, and gives the other state.
spec fn State.leads_to(self, changes: [Change<N, E>], other: State<N, E>) -> Bool {
  last = changes.last() else return identical(self, other)
  @allows(last) and @after(last).leads_to(changes[..changes.size - 1], other)
}

spec fn State.goes_to(self, change: Change<N, E>, other: State<N, E>) -> Bool {
  @allows(change) and identical(@after(change), other)
}

spec fn State.allows(self, change: Change<N, E>) -> Bool {
  opaque

  match change {
    :restore_node(removed) => @nodes.fills_next(@nodes.next_id(removed.stamp))
    :remove_node(node) => @nodes.has(node.id)
      and @sources.members(node.id.slot) == []
      and @targets.members(node.id.slot) == []
    :restore_edge(removed, source, target) => @edges.fills_next(@edges.next_id(removed.stamp))
      and @has_place(@sources, source)
      and @has_place(@targets, target)
    :remove_edge(edge) => @edges.has(edge.id)
    :set_node_value(node, _) => @nodes.has(node.id)
    :set_edge_value(edge, _) => @edges.has(edge.id)
    :move_source(edge, place) =>
      @edges.has(edge.id) and @has_place(@sources.without(edge.id.slot), place)
    :move_target(edge, place) =>
      @edges.has(edge.id) and @has_place(@targets.without(edge.id.slot), place)
    :restore_contents(_) => identical(self, State.empty())
    :clear => true
  }
}

spec fn State.has_place(self, ends: Layout, place: Place) -> Bool {
  @nodes.id_at(place.chain) is not none and ends.has_place(place)
}

spec fn State.after(self, change: Change<N, E>) -> State<N, E> {
  opaque

  match change {
    :restore_node(removed) => State {
      ..self,
      nodes: @nodes.with_added(@nodes.next_id(removed.stamp), removed.item),
    }
    :remove_node(node) => State { ..self, nodes: @nodes.without(node.id) }
    :restore_edge(removed, source, target) => {
      id = @edges.next_id(removed.stamp)
      State {
        nodes: @nodes,
        edges: @edges.with_added(id, removed.item),
        sources: @sources.with_member(id.slot, source),
        targets: @targets.with_member(id.slot, target),
      }
    }
    :remove_edge(edge) => State {
      nodes: @nodes,
      edges: @edges.without(edge.id),
      sources: @sources.without(edge.id.slot),
      targets: @targets.without(edge.id.slot),
    }
    :set_node_value(node, value) => State { ..self, nodes: @nodes.with_value(node.id, value.value) }
    :set_edge_value(edge, value) => State { ..self, edges: @edges.with_value(edge.id, value.value) }
    :move_source(edge, place) => State {
      ..self,
      sources: @sources.without(edge.id.slot).with_member(edge.id.slot, place),
    }
    :move_target(edge, place) => State {
      ..self,
      targets: @targets.without(edge.id.slot).with_member(edge.id.slot, place),
    }
    :restore_contents(contents) => contents.value.state()
    :clear => State.empty()
  }
}

// Whether the graph has issued any handle that the change would bring back.
spec fn Graph.has_issued(self, change: Change<N, E>) -> Bool {
  match change {
    :restore_node(removed) => removed.stamp < @node_arena.next_stamp
    :restore_edge(removed, _, _) => removed.stamp < @edge_arena.next_stamp
    :restore_contents(contents) => @remembers_issued(contents.value)
    else => true
  }
}

spec fn Graph.has_issued_all(self, changes: [Change<N, E>]) -> Bool {
  every change in changes { @has_issued(change) }
}

// Whether every handle that had been issued still counts as issued, so none can be issued again.
pub spec fn Graph.remembers_issued(self, before: Graph<N, E>) -> Bool {
  @node_arena.next_stamp >= before.node_arena.next_stamp
    and @edge_arena.next_stamp >= before.edge_arena.next_stamp
}
