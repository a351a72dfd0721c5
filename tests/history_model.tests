// Runs a history beside a slow one that's written from the rules in README.md, and undoes by
// keeping a copy of the slow graph from before and after each step.

import random
import stablegraph { Edge, Graph, History, Node, Refused }
import ./model { Call, PlainEdge, Trial }

type Action = make(Call) | close | cancel | undo | redo | restart
type Limit = Int where 0 <= it <= 6

data Picture { nodes: Map<Node, Int>, edges: Map<Edge, PlainEdge>, has_removed: Bool }
data PlainStep { label: Text, before: Picture, after: Picture }

data Session {
  limit: Limit,
  history: History<Int, Int>,
  // Its lists of the handles that were issued never go back, so it notices one that's reissued.
  trial: Trial = Trial {},
  // The graph before the open step's edits, if it has any.
  opened_at: Picture? = none,
  // These have their nearest step first.
  done: List<PlainStep> = [],
  undone: List<PlainStep> = [],
  closed_count: Int = 0,
}

fn Session.new(limit: Limit) -> Session {
  Session { limit, history: History.start(Graph.new(), limit) }
}

fn Session.picture(self) -> Picture {
  Picture { nodes: @trial.nodes, edges: @trial.edges, has_removed: @trial.has_removed }
}

fn Session.go_to(edit self, picture: Picture) {
  @trial.nodes = picture.nodes
  @trial.edges = picture.edges
  @trial.has_removed = picture.has_removed
}

fn Session.act(edit self, action: Action) {
  match action {
    :make(:compact) => @compact()
    :make(call) => {
      before = @picture()
      if @try_edit(call) == true and @opened_at is none { @opened_at = before }
      @trial.apply(call)
    }
    :close => @close()
    :cancel => {
      @history.cancel_step()
      if @opened_at.take() is some(before) { @go_to(before) }
    }
    :undo => @undo()
    :redo => @redo()
    :restart => {
      @history = History.start(@history.stop(), @limit)
      (@opened_at, @done, @undone) = (none, [], [])
    }
  }

  @trial.graph = @history.graph
  expect @history.has_open_edits() == (@opened_at is not none)
  expect @history.undo_labels() == @done.map(step => copy step.label)
  expect @history.redo_labels() == @undone.map(step => copy step.label)
}

fn Session.close(edit self) {
  @closed_count += 1
  label = "step {@closed_count}"
  @history.close_step(label)
  before = @opened_at.take() else return
  @done.insert(0, PlainStep { label, before, after: @picture() })
  @done.truncate(@limit)
  @undone = []
}

fn Session.undo(edit self) {
  if @opened_at is not none {
    expect @history.undo() fails :open_step_has_edits
  } else if @done.is_empty() {
    expect @history.undo() is none
  } else {
    step = @done.remove(0)
    expect @history.undo() == step.label
    @go_to(step.before)
    @undone.insert(0, step)
  }
}

fn Session.redo(edit self) {
  if @opened_at is not none {
    expect @history.redo() fails :open_step_has_edits
  } else if @undone.is_empty() {
    expect @history.redo() is none
  } else {
    step = @undone.remove(0)
    expect @history.redo() == step.label
    @go_to(step.after)
    @done.insert(0, step)
  }
}

fn Session.compact(edit self) {
  if @opened_at is not none {
    expect @history.compact() fails :open_step_has_edits
    return
  }

  var plain = copy @history.graph
  wanted = plain.compact()
  moved = @history.compact()
  expect @trial.issued_nodes.all(node => moved.node(node) == wanted.node(node))
  expect @trial.issued_edges.all(edge => moved.edge(edge) == wanted.edge(edge))
  @trial.apply(:compact)
  (@done, @undone) = ([], [])
}

// Makes the edit that the trial is about to, and expects the answer that a plain graph gives. It
// returns whether the edit was accepted, or none if there were no handles to try it on.
fn Session.try_edit(edit self, call: Call) -> Bool? {
  var plain = copy @history.graph
  edit history = @history
  trial = @trial
  value = trial.clock + 1
  match call {
    :add_node => agree(() => plain.add_node(value), () => history.add_node(value))
    :add_edge(first, second) => {
      (from, to) = (try trial.node(first), try trial.node(second))
      agree(() => plain.add_edge(from, to, value), () => history.add_edge(from, to, value))
    }
    :remove_node(pick) => {
      node = try trial.node(pick)
      agree(() => plain.remove_node(node), () => history.remove_node(node))
    }
    :remove_edge(pick) => {
      edge = try trial.edge(pick)
      agree(() => plain.remove_edge(edge), () => history.remove_edge(edge))
    }
    :change_values(first, second) => {
      (node, edge) = (try trial.node(first), try trial.edge(second))
      sets_node = agree(() => plain.node(node) = value, () => history.set_node_value(node, value))
      sets_edge = agree(() => plain.edge(edge) = value, () => history.set_edge_value(edge, value))
      sets_node or sets_edge
    }
    :set_source(first, second) => {
      (edge, node) = (try trial.edge(first), try trial.node(second))
      agree(() => plain.set_source(edge, node), () => history.set_source(edge, node))
    }
    :set_target(first, second) => {
      (edge, node) = (try trial.edge(first), try trial.node(second))
      agree(() => plain.set_target(edge, node), () => history.set_target(edge, node))
    }
    :merge(first, second) => {
      (kept, absorbed) = (try trial.node(first), try trial.node(second))
      agree(() => plain.merge_nodes(kept, absorbed), () => history.merge_nodes(kept, absorbed))
    }
    :split(pick, leaving, arriving) => {
      node = try trial.node(pick)
      outgoing = trial.edges_among(trial.outgoing(node), leaving)
      incoming = trial.edges_among(trial.incoming(node), arriving)
      agree(
        () => plain.split_node(node, value, outgoing, incoming),
        () => history.split_node(node, value, outgoing, incoming),
      )
    }
    :subdivide(pick) => {
      edge = try trial.edge(pick)
      agree(
        () => plain.subdivide_edge(edge, value, value + 1),
        () => history.subdivide_edge(edge, value, value + 1),
      )
    }
    :clear => agree(() => plain.clear(), () => history.clear())
    :compact => panic("compacting isn't an edit")
  }
}

// Expects two calls to give the same result or the same refusal, and returns true for a result.
fn agree<T: Equal + Owned>(plain: fn() -> T fails Refused, real: fn() -> T fails Refused) -> Bool {
  wanted = plain() catch refusal {
    expect real() fails refusal
    return false
  }

  expect real() == wanted
  true
}

type Actions = List<Action> where it.size <= 64

test "a history agrees with the slow one after each action" (limit: Limit, actions: Actions) {
  var session = Session.new(limit)
  for action in actions {
    session.act(action)
    session.trial.expect_agreement()
  }
}

// Generated actions seldom build up many steps, or go far back through them. These do.
fn random_actions(edit rng: random.Rng) -> List<Action> {
  edits = List.filled_by(1 + rng.below(4), _ => Action.make(model.random_call(edit rng)))
  match rng.below(20) {
    0..=3 => List.filled(1 + rng.below(5), Action.undo)
    4..=6 => List.filled(1 + rng.below(5), Action.redo)
    7..=9 => edits + [:cancel]
    10 => edits + [:undo, :redo, :restart]
    else => edits + [:close]
  }
}

test "a history agrees with the slow one through a long session" (limit: Limit, seed: u64) {
  var session = Session.new(limit), rng = random.new(seed)
  for _ in 0..40 {
    for action in random_actions(edit rng) { session.act(action) }
    session.trial.expect_agreement()
  }
}
