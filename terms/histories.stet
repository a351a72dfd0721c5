// The terms that a history's claims are written in. None of this is compiled.

part of stablegraph

// A closed step's label, and the graph as it was before and after its edits.
pub spec data Transition<N: Owned, E: Owned> {
  label: Text,
  before: State<N, E>,
  after: State<N, E>,
}

// The steps that can be undone, nearest last.
pub spec fn History.past(self) -> List<Transition<N, E>> {
  @done.items().map(step => Transition { label: step.label, before: step.to, after: step.from })
}

// The steps that can be redone, nearest last.
pub spec fn History.future(self) -> List<Transition<N, E>> {
  @undone.map(step => Transition { label: step.label, before: step.from, after: step.to })
}

// Whether the closed steps are as they were, and the open one starts where it did.
pub spec fn History.keeps_steps(self, before: History<N, E>) -> Bool {
  identical(@settled, before.settled)
    and identical(@done, before.done)
    and identical(@undone, before.undone)
    and @max_steps == before.max_steps
}

// Whether any edits since then went into the open step, and brought no handle back.
pub spec fn History.extends_open_step(self, before: History<N, E>) -> Bool {
  @keeps_steps(before)
    and @open.size >= before.open.size
    and @graph.revives_nothing(before.graph)
    and @graph.remembers_issued(before.graph)
}

// Whether the last step starts from this state, and each other starts where the one after it ends.
spec fn Graph.is_path(self, steps: [Step<N, E>], start: State<N, E>) -> Bool {
  every i, step in steps {
    identical(step.from, steps.get(i + 1)?.to else start) and @has_issued_all(step.changes)
  }
}
