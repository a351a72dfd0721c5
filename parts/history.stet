// Undo and redo, in named steps.

part of stablegraph

pub type StepLimit = Int where it >= 0

// A graph that records its edits. Read it and make views through `graph`, and edit it by the
// history's own methods, which is the only way that the compiler allows.
pub type History<N: Owned + Copy, E: Owned + Copy> {
  pub readonly graph: Graph<N, E>,
  pub readonly max_steps: StepLimit,
  // What would take back the open step's edits.
  open: List<Change<N, E>>,
  // The steps that can be undone, and those that can be redone. Each has its nearest step last.
  done: Deque<Step<N, E>>,
  undone: List<Step<N, E>>,
  // The graph as it was before the open step's edits.
  pub readonly settled: ProofOnly<State<N, E>>,
}
  // The open step leads back to the settled state, and the others lead on from there, both ways.
  claim @graph.state().leads_to(@open, @settled) and @graph.has_issued_all(@open)
  claim @graph.is_path(@done.items(), @settled) and @graph.is_path(@undone, @settled)
  claim @done.size + @undone.size <= @max_steps
  claim every pub method {
    @graph.remembers_issued(old @graph) and @max_steps == old @max_steps
  }

// Whether any edits since then went into the open step, and brought no handle back.
pub spec fn History.extends_open_step(self, before: History<N, E>) -> Bool {
  identical(@settled, before.settled)
    and identical(@done, before.done)
    and identical(@undone, before.undone)
    and @max_steps == before.max_steps
    and @open.size >= before.open.size
    and @graph.revives_nothing(before.graph)
    and @graph.remembers_issued(before.graph)
}

// The changes are those that would undo the step if it's done, and redo it if it's undone.
type Step<N: Owned, E: Owned> {
  label: Text,
  changes: List<Change<N, E>>,
  // The states that those changes start from and give.
  from: ProofOnly<State<N, E>>,
  to: ProofOnly<State<N, E>>,
}
  claim @from.leads_to(@changes, @to)

// Whether the last step starts from this state, and each other starts where the one after it ends.
spec fn Graph.is_path(self, steps: [Step<N, E>], start: State<N, E>) -> Bool {
  every i, step in steps {
    identical(step.from, steps.get(i + 1)?.to else start) and @has_issued_all(step.changes)
  }
}

// Takes a step, and returns the one that leads back.
fn Graph.take_step(edit self, take step: Step<N, E>) -> Step<N, E> {
  proved require identical(@state(), step.from) and @has_issued_all(step.changes)
  claim identical(@state(), step.to) and @remembers_issued(old self)
  claim identical(result.from, step.to) and identical(result.to, step.from)
  claim result.label == step.label and @has_issued_all(result.changes)

  Step { label, changes, from, to } = take step
  Step { label, changes: @apply_all(changes, to), from: to, to: from }
}

// Starts recording a graph's edits, and keeps at most this many closed steps. The graph's handles
// all go on working.
pub fn History.start(take graph: Graph<N, E>, max_steps: StepLimit) -> History<N, E> {
  settled: ProofOnly<State<N, E>> = proof_only(graph.state())
  History { graph, max_steps, open: [], done: Deque(), undone: [], settled }
}

// Forgets the history, and returns the graph as it is, with the open step's edits.
pub fn History.stop(take self) -> Graph<N, E> { take @graph }

pub fn History.has_open_edits(self) -> Bool { not @open.is_empty() }

// The labels of the steps that can be undone, nearest first.
pub fn History.undo_labels(self) -> List<Text> { @done.map(step => copy step.label).reversed() }

// The labels of the steps that can be redone, nearest first.
pub fn History.redo_labels(self) -> List<Text> { @undone.map(step => copy step.label).reversed() }

// Makes the open step's edits the next step to undo. That forgets all that could be redone, and the
// oldest step if there are now too many. With no edits, it does nothing.
pub fn History.close_step(edit self, take label: Text) {
  if not @has_open_edits() { return }
  from: ProofOnly<State<N, E>> = proof_only(@graph.state())
  @done.push_back(Step { label, changes: replace(edit @open, []), from, to: @settled })
  @settled = from
  @undone = []
  if @done.size > @max_steps { @done.pop_front() }
}

// Takes back the open step's edits, for good. Whatever could be redone before them still can.
pub fn History.cancel_step(edit self) { _ = @graph.apply_all(replace(edit @open, []), @settled) }

// Takes back the latest closed step, and returns its label, or none if there's nothing to undo.
pub fn History.undo(edit self) -> Text? fails Refused {
  @check_no_open_edits()
  step = @graph.take_step(try @done.pop_back())
  label = copy step.label
  @settled = step.from
  @undone.push(step)
  label
}

// Makes the last undone step again, and returns its label, or none if there's nothing to redo.
pub fn History.redo(edit self) -> Text? fails Refused {
  @check_no_open_edits()
  step = @graph.take_step(try @undone.pop())
  label = copy step.label
  @settled = step.from
  @done.push_back(step)
  label
}

// Compacts the graph, and forgets every step both ways, since they're about the old handles.
pub fn History.compact(edit self) -> Compaction fails Refused {
  @check_no_open_edits()
  @done = Deque()
  @undone = []
  moved = @graph.compact()
  @settled = proof_only(@graph.state())
  moved
}

fn History.check_no_open_edits(self) fails Refused {
  if @has_open_edits() { fail :open_step_has_edits }
}
