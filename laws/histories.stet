// The laws of a history: undo and redo are exact, and no handle is issued twice.

part of proved

type SampleHistory = History<Text, Text>

pub type Action = make(Call) | close(Text) | cancel | undo | redo

// Whatever edits a step has, undoing it gives the graph from before them, and redoing it gives the
// one from after. `reads_alike` says what that means for each read.
pub fn undo_and_redo(edit history: SampleHistory, calls: [Call], label: Text) -> ProofOnly<Bool> {
  proved require not history.has_open_edits() and history.max_steps > 0
  proved require every call in calls { call is not :compact }
  claim succeeds and result

  spec before = history.graph
  for call in calls {
    invariant identical(history.settled, before.state()) and history.max_steps > 0

    try_action(edit history, :make(call))
  }

  if not history.has_open_edits() {
    return proof_only(identical(history.graph.state(), before.state()))
  }

  spec after = history.graph
  history.close_step(label)
  undone = history.undo()
  spec between = history.graph
  redone = history.redo()
  proof_only(
    undone == label
      and redone == label
      and identical(between.state(), before.state())
      and identical(history.graph.state(), after.state())
  )
}

// As in `clear_and_add`, what's added to a cleared history goes last until something is removed.
pub fn clear_history_and_add(
  edit history: SampleHistory,
  earlier: [Action],
  last: Call,
) -> ProofOnly<Bool> {
  proved require every action in earlier { takes_nothing_out(action) }
  proved require not removes(last) and last is not :compact
  claim result

  history.clear()
  for action in earlier {
    // With no empty slot to reuse, an addition gets a new one after all the others.
    invariant history.graph.has_no_gaps()

    try_action(edit history, action)
  }

  spec before = history.graph
  try_action(edit history, :make(last))
  proof_only(adds_last(before, history.graph))
}

// Undo, redo and cancel can each remove something.
spec fn takes_nothing_out(action: Action) -> Bool {
  action is :close(_) or (action is :make(call) and not removes(call))
}

// Once a handle has worked, no addition gets it, whatever was edited, undone or cancelled since.
pub fn act_and_add(edit history: SampleHistory, actions: [Action], value: Text) -> ProofOnly<Bool> {
  claim succeeds and result

  spec before = history.graph
  for action in actions {
    invariant history.graph.remembers_issued(before)

    try_action(edit history, action)
  }

  node = history.add_node(value)
  edge = history.add_edge(node, node, value)
  proof_only(not before.has_node(node) and not before.has_edge(edge))
}

// A handle that once worked, and is refused when the history stops, is retired in the plain graph.
// So it never works again.
pub fn act_and_stop(take history: SampleHistory, actions: [Action]) -> Sample {
  claim every node: Node {
    if history.graph.has_node(node) { result.has_node(node) or result.has_retired_node(node) }
  }

  claim every edge: Edge {
    if history.graph.has_edge(edge) { result.has_edge(edge) or result.has_retired_edge(edge) }
  }

  var acting = take history
  for action in actions { try_action(edit acting, action) }

  acting.stop()
}

fn try_action(edit history: SampleHistory, action: Action) {
  claim history.graph.remembers_issued(old history.graph)
  claim if action is :make(call) and call is not :compact { history.keeps_steps(old history) }

  // Only undo, redo and cancel can make a refused handle work again.
  claim action is :undo | :redo | :cancel or history.graph.revives_nothing(old history.graph)

  claim if (old history.graph).has_no_gaps() and takes_nothing_out(action) {
    history.graph.has_no_gaps()
      and (action is :make(:compact) or adds_last(old history.graph, history.graph))
  }

  {
    match action {
      :make(:add_node(value)) => _ = history.add_node(value)
      :make(:add_edge(source, target, value)) => _ = history.add_edge(source, target, value)
      :make(:write_node(node, value)) => history.set_node_value(node, value)
      :make(:write_edge(edge, value)) => history.set_edge_value(edge, value)
      :make(:remove_node(node)) => _ = history.remove_node(node)
      :make(:remove_edge(edge)) => _ = history.remove_edge(edge)
      :make(:set_source(edge, node)) => history.set_source(edge, node)
      :make(:set_target(edge, node)) => history.set_target(edge, node)
      :make(:merge(kept, absorbed)) => _ = history.merge_nodes(kept, absorbed)
      :make(:split(node, value, outgoing, incoming)) =>
        _ = history.split_node(node, value, outgoing, incoming)
      :make(:subdivide(edge, middle, half)) => _ = history.subdivide_edge(edge, middle, half)
      :make(:compact) => _ = history.compact()
      :make(:clear) => history.clear()
      :close(label) => history.close_step(label)
      :cancel => history.cancel_step()
      :undo => _ = history.undo()
      :redo => _ = history.redo()
    }
  } catch _ {}  // A refused action counts too.
}

// A history compacts its graph just as a plain graph does, and gives the same table.
pub fn compact_both(edit history: SampleHistory) -> ProofOnly<Bool> {
  claim if succeeds { result }

  var plain = copy history.graph
  wanted = plain.compact()
  moved = history.compact()
  proof_only(identical(moved, wanted) and identical(history.graph, plain))
}
