// Undo and redo, in named steps.

part of stablegraph

pub type StepLimit = Int where it >= 0

// A graph that records its edits. Read it and make views through `graph`, and edit it by the
// history's own methods, which is the only way that the compiler allows.
pub type History<N: Owned + Copy, E: Owned + Copy> {
  pub readonly graph: Graph<N, E>,
  pub readonly max_steps: StepLimit,
  // What would take back the open step's edits.
  open: List<Change<N, E>>,
  // The steps that can be undone, and those that can be redone. Each has its nearest step last.
  done: Deque<Step<N, E>>,
  undone: List<Step<N, E>>,
}

// The changes are those that would undo the step if it's done, and redo it if it's undone.
type Step<N: Owned, E: Owned> { label: Text, changes: List<Change<N, E>> }

// Starts recording a graph's edits, and keeps at most this many closed steps. The graph's handles
// all go on working.
pub fn History.start(take graph: Graph<N, E>, max_steps: StepLimit) -> History<N, E> {
  History { graph, max_steps, open: [], done: Deque(), undone: [] }
}

// Forgets the history, and returns the graph as it is, with the open step's edits.
pub fn History.stop(take self) -> Graph<N, E> { take @graph }

pub fn History.has_open_edits(self) -> Bool { not @open.is_empty() }

// The labels of the steps that can be undone, nearest first.
pub fn History.undo_labels(self) -> List<Text> { @done.map(step => copy step.label).reversed() }

// The labels of the steps that can be redone, nearest first.
pub fn History.redo_labels(self) -> List<Text> { @undone.map(step => copy step.label).reversed() }

// Makes the open step's edits the next step to undo. That forgets all that could be redone, and the
// oldest step if there are now too many. With no edits, it does nothing.
pub fn History.close_step(edit self, take label: Text) {
  if not @has_open_edits() { return }
  @done.push_back(Step { label, changes: replace(edit @open, []) })
  @undone = []
  if @done.size > @max_steps { @done.pop_front() }
}

// Takes back the open step's edits, for good. Whatever could be redone before them still can.
pub fn History.cancel_step(edit self) { _ = @graph.apply_all(replace(edit @open, [])) }

// Takes back the latest closed step, and returns its label, or none if there's nothing to undo.
pub fn History.undo(edit self) -> Text? fails Refused {
  @check_no_open_edits()
  Step { label, changes } = take (try @done.pop_back())
  @undone.push(Step { label, changes: @graph.apply_all(changes) })
  label
}

// Makes the last undone step again, and returns its label, or none if there's nothing to redo.
pub fn History.redo(edit self) -> Text? fails Refused {
  @check_no_open_edits()
  Step { label, changes } = take (try @undone.pop())
  @done.push_back(Step { label, changes: @graph.apply_all(changes) })
  label
}

// Compacts the graph, and forgets every step both ways, since they're about the old handles.
pub fn History.compact(edit self) -> Compaction fails Refused {
  @check_no_open_edits()
  @done = Deque()
  @undone = []
  @graph.compact()
}

fn History.check_no_open_edits(self) fails Refused {
  if @has_open_edits() { fail :open_step_has_edits }
}
