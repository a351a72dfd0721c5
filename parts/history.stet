// Undo and redo, in named steps.

part of stablegraph

pub type StepLimit = Int where it >= 0

// A graph that records its edits. Read it and make views through `graph`, and edit it by the
// history's own methods, which is the only way that the compiler allows.
pub type History<N: Owned + Copy, E: Owned + Copy> {
  pub readonly graph: Graph<N, E>,
  pub readonly max_steps: StepLimit,
  // What would take back the open step's edits.
  open: List<Change<N, E>>,
  // The steps that can be undone, and those that can be redone. Each has its nearest step last.
  done: Deque<Step<N, E>>,
  undone: List<Step<N, E>>,
  done_high_water: HighWater = HighWater.new(),
  // The graph as it was before the open step's edits.
  pub readonly settled: ProofOnly<State<N, E>>,
}
  // The open step leads back to the settled state, and the others lead on from there, both ways.
  claim @graph.state().leads_to(@open, @settled) and @graph.has_issued_all(@open)
  claim @graph.is_path(@done.items(), @settled) and @graph.is_path(@undone, @settled)
  claim @done.size + @undone.size <= @max_steps
  claim every pub method {
    @graph.remembers_issued(old @graph) and @max_steps == old @max_steps
  }
  claim every pub method {
    if fails { identical(self, old self) }
  }
  // Every other method is an edit, which joins the open step unless it's refused.
  claim every pub method except [close_step, cancel_step, undo, redo, compact] {
    if succeeds { @has_open_edits() and @extends_open_step(old self) }
  }

// The changes are those that would undo the step if it's done, and redo it if it's undone.
type Step<N: Owned, E: Owned> {
  label: Text,
  changes: List<Change<N, E>>,
  // The states that those changes start from and give.
  from: ProofOnly<State<N, E>>,
  to: ProofOnly<State<N, E>>,
}
  claim @from.leads_to(@changes, @to)

// Takes a step, and returns the one that leads back.
fn Graph.take_step(edit self, take step: Step<N, E>) -> Step<N, E> {
  proved require identical(@state(), step.from) and @has_issued_all(step.changes)
  claim identical(@state(), step.to) and @remembers_issued(old self)
  claim identical(result.from, step.to) and identical(result.to, step.from)
  claim result.label == step.label and @has_issued_all(result.changes)

  Step { label, changes, from, to } = take step
  Step { label, changes: @apply_all(changes, to), from: to, to: from }
}

// Starts recording a graph's edits, and keeps at most this many closed steps. The graph's handles
// all go on working.
pub fn History.start(take graph: Graph<N, E>, max_steps: StepLimit) -> History<N, E> {
  claim identical(result.graph, graph) and result.max_steps == max_steps
  claim not result.has_open_edits() and result.past().size == 0 and result.future().size == 0

  settled: ProofOnly<State<N, E>> = proof_only(graph.state())
  History { graph, max_steps, open: [], done: Deque(), undone: [], settled }
}

// Forgets the history, and returns the graph as it is, with the open step's edits.
pub fn History.stop(take self) -> Graph<N, E> {
  claim result.is_same_but_for_spare_memory(@graph)

  var graph = take @graph
  graph.free_spare_memory()
  graph
}

pub fn History.has_open_edits(self) -> Bool { not @open.is_empty() }

// The labels of the steps that can be undone, nearest first.
pub fn History.undo_labels(self) -> List<Text> {
  claim result.reversed() == @past().map(step => step.label)

  @done.map(step => copy step.label).reversed()
}

// The labels of the steps that can be redone, nearest first.
pub fn History.redo_labels(self) -> List<Text> {
  claim result.reversed() == @future().map(step => step.label)

  @undone.map(step => copy step.label).reversed()
}

// Makes the open step's edits the next step to undo. That forgets all that could be redone, and the
// oldest step if there are now too many. With no edits, it does nothing.
pub fn History.close_step(edit self, take label: Text) {
  claim @graph.is_same_but_for_spare_memory(old @graph) and not @has_open_edits()
  claim if not (old self).has_open_edits() { identical(self, old self) }
  claim if (old self).has_open_edits() {
    steps = (old self).past() + [Transition { label, before: old @settled, after: @graph.state() }]
    identical(@past(), steps[max(0, steps.size - @max_steps)..]) and @future().size == 0
  }

  if not @has_open_edits() { return }
  if not @undone.is_empty() { @forget_undone() }
  from: ProofOnly<State<N, E>> = proof_only(@graph.state())
  @done.push_back(Step { label, changes: replace(edit @open, []), from, to: @settled })
  @settled = from
  if @done.size > @max_steps { @done.pop_front() }
}

// Takes back the open step's edits, for good. Whatever could be redone before them still can.
pub fn History.cancel_step(edit self) {
  claim identical(@graph.state(), old @settled) and not @has_open_edits()
  claim @keeps_steps(old self)

  @graph.apply_for_good(replace(edit @open, []), @settled)
  @graph.free_spare_memory()
}

// Takes back the latest closed step, and returns its label, or none if there's nothing to undo.
pub fn History.undo(edit self) -> Text? fails Refused {
  claim fails == (old self).has_open_edits()
  claim if fails { fails :open_step_has_edits }
  claim if succeeds {
    if (old self).past().last() is some(step) {
      result == step.label
        and identical((old @graph).state(), step.after)
        and identical(@graph.state(), step.before)
        and identical(@past() + [step], (old self).past())
        and identical(@future(), (old self).future() + [step])
        and not @has_open_edits()
    } else {
      result is none and identical(self, old self)
    }
  }

  @check_no_open_edits()
  step = @graph.take_step(try @done.pop_back())
  label = copy step.label
  @settled = step.from
  @undone.push(step)
  label
}

// Makes the last undone step again, and returns its label, or none if there's nothing to redo.
pub fn History.redo(edit self) -> Text? fails Refused {
  claim fails == (old self).has_open_edits()
  claim if fails { fails :open_step_has_edits }
  claim if succeeds {
    if (old self).future().last() is some(step) {
      result == step.label
        and identical((old @graph).state(), step.before)
        and identical(@graph.state(), step.after)
        and identical(@future() + [step], (old self).future())
        and identical(@past(), (old self).past() + [step])
        and not @has_open_edits()
    } else {
      result is none and identical(self, old self)
    }
  }

  @check_no_open_edits()
  step = @graph.take_step(try @undone.pop())
  label = copy step.label
  @settled = step.from
  @done.push_back(step)
  label
}

// Compacts the graph, and forgets every step both ways, since they're about the old handles.
pub fn History.compact(edit self) -> Compaction fails Refused {
  claim fails == (old self).has_open_edits()
  claim if fails { fails :open_step_has_edits }
  claim if succeeds {
    @past().size == 0 and @future().size == 0 and not @has_open_edits()
  }

  claim @graph.revives_nothing(old @graph)

  @check_no_open_edits()
  @done = Deque()
  @done_high_water = HighWater.new()
  @undone = []
  moved = @graph.compact()
  @settled = proof_only(@graph.state())
  moved
}

fn History.check_no_open_edits(self) fails Refused {
  if @has_open_edits() { fail :open_step_has_edits }
}
