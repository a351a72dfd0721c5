// The terms that a history's claims are written in. None of this is compiled.

part of stablegraph

// A closed step's label, and the graph as it was before and after its edits.
pub spec data Transition<N: Owned, E: Owned> {
  label: Text,
  before: State<N, E>,
  after: State<N, E>,
}

// The steps that can be undone, nearest last.
pub spec fn History.past(self) -> List<Transition<N, E>> {
  @done.items().map(step => Transition { label: step.label, before: step.to, after: step.from })
}

// The steps that can be redone, nearest last.
pub spec fn History.future(self) -> List<Transition<N, E>> {
  @undone.map(step => Transition { label: step.label, before: step.from, after: step.to })
}

// Whether the closed steps are as they were, and the open one starts where it did.
pub spec fn History.keeps_steps(self, before: History<N, E>) -> Bool {
  identical(@settled, before.settled)
    and identical(@done, before.done)
    and identical(@undone, before.undone)
    and @max_steps == before.max_steps
}

// Whether any edits since then went into the open step, and brought no handle back.
pub spec fn History.extends_open_step(self, before: History<N, E>) -> Bool {
  @keeps_steps(before)
    and @open.size >= before.open.size
    and @graph.revives_nothing(before.graph)
    and @graph.remembers_issued(before.graph)
}

// Whether the last step starts from this state, and each other starts where the one after it ends.
spec fn Graph.is_path(self, steps: [Step<N, E>], start: State<N, E>) -> Bool {
  every i, step in steps {
    identical(step.from, steps.get(i + 1)?.to else start) and @has_issued_all(step.changes)
  }
}

// Whether the nodes, the values and the other side of each edge are just as they were.
spec fn Graph.changes_only(self, before: Graph<N, E>, side: Side) -> Bool {
  identical(@node_arena, before.node_arena)
    and identical(@edge_arena, before.edge_arena)
    and identical(@chains_at(side.other()), before.chains_at(side.other()))
}

// Whether these edges' ends have gone last in a node's list, and nothing else has changed.
spec fn Graph.gives_ends(self, before: Graph<N, E>, side: Side, edges: [Edge], node: Node) -> Bool {
  @changes_only(before, side)
    and (every edge: Edge {
      @end_of(side, edge) == if edges.has(edge) { some(node) } else { before.end_of(side, edge) }
    })
    and @edges_at(side, node) == before.edges_at(side, node) + without_repeats(edges)
    and every other: Node {
      other == node
        or @edges_at(side, other)
          == before.edges_at(side, other).filter(edge => not edges.has(edge))
    }
}

// Whether all of one node's ends on a side have gone last in another's list, in their order, and
// nothing else has changed.
spec fn Graph.gives_all_ends(self, before: Graph<N, E>, side: Side, from: Node, to: Node) -> Bool {
  @changes_only(before, side)
    and (every edge: Edge {
      end = before.end_of(side, edge)
      @end_of(side, edge) == if end == from { some(to) } else { end }
    })
    and @edges_at(side, to) == before.edges_at(side, to) + before.edges_at(side, from)
    and @edges_at(side, from) == []
    and every other: Node {
      other == from or other == to or @edges_at(side, other) == before.edges_at(side, other)
    }
}
