// Undo and redo, in named steps.

part of stablegraph

// A graph that records its edits. Read it and make views through `graph`, and edit it by the
// history's own methods, which is the only way that the compiler allows.
pub type History<N: Owned + Copy, E: Owned + Copy> {
  pub readonly graph: Graph<N, E>,
  // What would take back the open step's edits.
  open: List<Change<N, E>>,
}

// Starts recording a graph's edits. Its handles all go on working.
pub fn History.start(take graph: Graph<N, E>) -> History<N, E> { History { graph, open: [] } }

// Forgets the history, and returns the graph as it is, with the open step's edits.
pub fn History.stop(take self) -> Graph<N, E> { take @graph }

pub fn History.has_open_edits(self) -> Bool { not @open.is_empty() }

// Takes back the open step's edits, for good.
pub fn History.cancel_step(edit self) { _ = @graph.apply_all(replace(edit @open, [])) }
