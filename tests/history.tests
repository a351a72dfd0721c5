// Undo, redo and cancel, mostly on one small graph.

import stablegraph { Edge, Graph, History, Node, Refused, Subdivision }
import ./samples { Sample, edges, expect_starting_graph, incoming, outgoing, sample }

test "starting and stopping a history changes neither the graph nor its handles" {
  (graph, handles) = sample()
  history = History.start(graph, 10)
  expect_starting_graph(history, handles)
  expect not history.has_open_edits()
  expect history.graph.view().reversed().without_nodes([handles.c]).out_degree(handles.b) == 3
  expect_starting_graph(History.start(history.stop(), 0), handles)
}

test "cancelling takes back each edit, and puts every edge back in its place" {
  (graph, handles) = sample()
  Sample { a, b, c, p, q, r, s, t } = handles
  var history = History.start(graph, 10)
  expect history.remove_edge(r) == 3
  d = history.add_node("d")
  u = history.add_edge(d, a, 6)
  history.set_source(q, d)
  history.set_target(p, c)
  history.set_node_value(a, "first")
  history.set_node_value(a, "second")
  history.set_edge_value(s, 40)
  expect outgoing(history, d) == [u, q] and incoming(history, c) == [q, t, p]
  expect history.graph.node(a) == "second" and history.graph.edge(s) == 40

  history.cancel_step()
  expect_starting_graph(history, handles)
  expect not history.has_open_edits()
  expect history.add_edge(d, b, 7) fails :unknown_node(d)
  expect history.add_node("e") != d and history.add_edge(a, b, 8) != u
}

test "an edit that changes nothing joins the open step" {
  (graph, handles) = sample()
  var history = History.start(graph, 10)
  match each(0..4) {
    0 => history.set_source(handles.q, handles.a)
    1 => history.set_target(handles.r, handles.b)
    2 => history.set_node_value(handles.a, "a")
    else => history.set_edge_value(handles.p, 1)
  }

  expect history.has_open_edits()
  expect_starting_graph(history, handles)
  history.cancel_step()
  expect_starting_graph(history, handles)
}

test "an undone addition is refused until it's redone, and its handle is never issued again" {
  (graph, _) = sample()
  var history = History.start(graph, 10)
  d = history.add_node("d")
  history.close_step("Add d")
  expect history.undo() == "Add d" and history.graph.node(d) fails :unknown_node(d)
  expect history.redo() == "Add d" and history.graph.node(d) == "d"

  _ = history.undo()
  e = history.add_node("e")
  history.close_step("Add e")
  expect e != d and "{e}" != "{d}" and history.graph.node(d) fails :unknown_node(d)
  expect history.redo() is none and history.undo_labels() == ["Add e"]
}

test "open edits hold up undo, redo and compacting, and cancelling keeps what can be redone" {
  (graph, Sample { a, c, p, q, s, .. }) = sample()
  var history = History.start(graph, 10)
  history.set_edge_value(q, 20)
  history.close_step("Weigh")
  _ = history.undo()
  history.set_source(p, c)
  x = history.add_node("x")

  expect history.undo() fails :open_step_has_edits
  expect history.redo() fails :open_step_has_edits
  expect history.compact() fails :open_step_has_edits
  expect history.has_open_edits() and history.redo_labels() == ["Weigh"]
  expect history.graph.node(x) == "x" and history.graph.edge(q) == 2 and outgoing(history, c) == [p]

  history.cancel_step()
  expect history.graph.node(x) fails :unknown_node(x) and outgoing(history, a) == [p, q, s]
  expect history.set_node_value(x, "y") fails :unknown_node(x)
  expect history.merge_nodes(a, a) fails :merge_with_itself(a)
  expect not history.has_open_edits()
  history.close_step("Nothing")
  expect history.undo_labels() == [] and history.redo() == "Weigh" and history.graph.edge(q) == 20
}

expect "{Refused.open_step_has_edits}" == "the open step has edits, so close or cancel it first"

test "the oldest step is forgotten when there are too many" {
  (graph, Sample { a, .. }) = sample()
  var history = History.start(graph, 2)
  for (value, label) in [("1", "One"), ("2", "Two"), ("3", "Three")] {
    history.set_node_value(a, value)
    history.close_step(label)
  }

  expect history.undo_labels() == ["Three", "Two"]
  expect history.undo() == "Three" and history.undo() == "Two" and history.graph.node(a) == "1"
  expect history.undo() is none and history.redo_labels() == ["Two", "Three"]
}

test "a limit of 0 keeps no step, but the open one can still be cancelled" {
  (graph, Sample { a, .. }) = sample()
  var history = History.start(graph, 0)
  history.set_node_value(a, "1")
  history.cancel_step()
  expect history.graph.node(a) == "a"

  history.set_node_value(a, "1")
  history.close_step("One")
  expect history.undo() is none and history.graph.node(a) == "1" and not history.has_open_edits()
}

test "compacting forgets the steps both ways" {
  (graph, Sample { p, q, .. }) = sample()
  var history = History.start(graph, Int.max_value())
  for edge in [p, q] {
    _ = history.remove_edge(edge)
    history.close_step("Cut")
  }

  _ = history.undo()
  moved = history.compact()
  expect history.undo() is none and history.redo() is none
  expect moved.edge(p) is none and history.graph.edge(try moved.edge(q)) == 2
}

test "undoing a node's removal brings it back with its edges, under their own handles" {
  (graph, handles) = sample()
  Sample { b, p, q, r, s, t, .. } = handles
  var history = History.start(graph, 10)
  expect history.remove_node(b) == "b"
  history.close_step("Delete")
  expect edges(history.graph) == [q] and history.graph.node(b) fails :unknown_node(b)
  for edge in [p, r, s, t] { expect history.graph.edge(edge) fails :unknown_edge(edge) }

  expect history.undo() == "Delete"
  expect_starting_graph(history, handles)
  expect history.undo() is none
  expect history.redo() == "Delete" and edges(history.graph) == [q]
}

test "a merge and a new value are undone and redone as one step" {
  (graph, handles) = sample()
  Sample { a, b, p, q, r, s, t, .. } = handles
  var history = History.start(graph, 10)
  expect history.merge_nodes(a, b) == "b"
  history.set_node_value(a, "ab")
  history.close_step("Merge")
  expect outgoing(history, a) == [p, q, s, r, t] and incoming(history, a) == [p, r, s]

  _ = history.undo()
  expect_starting_graph(history, handles)

  _ = history.redo()
  expect outgoing(history, a) == [p, q, s, r, t] and incoming(history, a) == [p, r, s]
  expect history.graph.node(a) == "ab" and history.graph.node(b) fails :unknown_node(b)
}

test "a subdivision and a split are undone in turn, and redone under the same handles" {
  (graph, Sample { b, p, r, s, t, .. }) = sample()
  var history = History.start(graph, 10)
  Subdivision { middle: m, second_half: h } = history.subdivide_edge(p, "m", 6)
  history.close_step("Bend")
  n = history.split_node(b, "n", outgoing: [r], incoming: [h, s])
  history.close_step("Split")
  expect incoming(history, n) == [h, s] and incoming(history, b) == [r]

  expect history.undo() == "Split" and history.graph.node(n) fails :unknown_node(n)
  expect outgoing(history, b) == [r, t] and incoming(history, b) == [r, s, h]
  expect history.undo() == "Bend" and history.graph.node(m) fails :unknown_node(m)
  expect history.graph.edge(h) fails :unknown_edge(h) and incoming(history, b) == [p, r, s]
  expect history.redo_labels() == ["Bend", "Split"]

  expect history.redo() == "Bend" and history.redo() == "Split"
  expect history.graph.node(m) == "m" and history.graph.node(n) == "n"
  expect history.graph.edge(h) == 6 and incoming(history, n) == [h, s]
}

test "compacting keeps just what's in the graph, and stopping keeps the open step's edits" {
  (graph, Sample { a, b, c, p, q, r, s, t }) = sample()
  var history = History.start(graph, 10)
  _ = history.remove_node(c)
  history.close_step("Delete c")
  _ = history.remove_edge(p)
  history.close_step("Delete p")
  _ = history.undo()

  moved = history.compact()
  expect moved.node(c) is none and moved.edge(q) is none and moved.edge(t) is none
  expect not [a, b, c].any(node => history.graph.has_node(node))
  expect not [p, q, r, s, t].any(edge => history.graph.has_edge(edge))
  expect history.undo() is none and history.redo() is none

  new_r = try moved.edge(r)
  _ = history.remove_edge(new_r)
  plain = history.stop()
  expect plain.nodes().list() == [try moved.node(a), try moved.node(b)]
  expect edges(plain) == [try moved.edge(p), try moved.edge(s)]
  expect plain.edge(new_r) fails :unknown_edge(new_r)
}

test "a copy of a history has steps of its own" {
  (graph, handles) = sample()
  var history = History.start(graph, 10)
  _ = history.remove_node(handles.b)
  history.close_step("Delete")

  var copied = copy history
  expect copied.undo() == "Delete"
  expect_starting_graph(copied, handles)
  expect history.undo_labels() == ["Delete"] and not history.graph.has_node(handles.b)
}

fn new_history() -> History<Text, Int> { History.start(Graph.new(), 10) }

test "an undone import can still be redone after another addition is cancelled" {
  var history = new_history()
  a = history.add_node("a")
  history.close_step("First")
  nodes: List<Node> = List.filled_by(100, n => history.add_node("{n}"))
  spokes: List<Edge> = List.filled_by(100, n => history.add_edge(a, nodes[n], n))
  history.close_step("Import")
  _ = history.undo()
  x = history.add_node("x")
  history.cancel_step()

  expect history.redo() == "Import"
  expect history.graph.nodes().list() == [a] + nodes
  expect edges(history.graph) == spokes and outgoing(history, a) == spokes
  for n, edge in spokes {
    expect history.graph.edge(edge) == n and history.graph.target(edge) == nodes[n]
    expect history.graph.node(nodes[n]) == "{n}"
  }

  expect history.graph.node(x) fails :unknown_node(x)
  expect "{history.add_node("next")}" == "node 102"
}

test "a split that lists an edge twice, and a merge of its two nodes, are undone in turn" {
  var graph = Graph<Text, Int>.new()
  (a, b) = (graph.add_node("a"), graph.add_node("b"))
  [p, q, r] = [1, 2, 3].map(value => graph.add_edge(a, b, value)) else never
  var history = History.start(graph, 10)

  n = history.split_node(a, "n", outgoing: [r, p, r])
  history.close_step("Split")
  expect outgoing(history, n) == [r, p] and outgoing(history, a) == [q]
  expect incoming(history, b) == [p, q, r]

  _ = history.merge_nodes(a, n)
  history.close_step("Merge")
  expect outgoing(history, a) == [q, r, p] and incoming(history, b) == [p, q, r]

  _ = history.undo()
  expect outgoing(history, n) == [r, p] and incoming(history, b) == [p, q, r]

  _ = history.undo()
  expect outgoing(history, a) == [p, q, r] and incoming(history, b) == [p, q, r]
  expect history.graph.node(n) fails :unknown_node(n)
}

test "a call with several faults gives the same reason with a history as without" {
  var graph = Graph<Text, Int>.new()
  [a, b, c] = ["a", "b", "c"].map(name => graph.add_node(name)) else never
  (p, q) = (graph.add_edge(a, b, 1), graph.add_edge(b, c, 2))
  _ = graph.remove_node(c)

  expect graph.merge_nodes(c, c) fails :unknown_node(c)
  expect graph.set_source(q, c) fails :unknown_edge(q)
  expect graph.split_node(b, "n", outgoing: [p, q]) fails :not_outgoing(p, b)
  expect graph.split_node(b, "n", outgoing: [q, p]) fails :unknown_edge(q)

  var history = History.start(copy graph, 10)
  expect history.merge_nodes(c, c) fails :unknown_node(c)
  expect history.set_source(q, c) fails :unknown_edge(q)
  expect history.split_node(b, "n", outgoing: [p, q]) fails :not_outgoing(p, b)
  expect history.split_node(b, "n", outgoing: [q, p]) fails :unknown_edge(q)
  expect not history.has_open_edits()

  expect "{graph.add_node("d")}" == "node 3" and "{history.add_node("d")}" == "node 3"
}

test "a label can be empty, or the same as another" {
  var history = new_history()
  for label in ["", "Move", "Move"] {
    _ = history.add_node("a")
    history.close_step(label)
  }

  expect history.undo_labels() == ["Move", "Move", ""]
  for label in ["Move", "Move", ""] { expect history.undo() == label }
  expect history.undo() is none and history.redo_labels() == ["", "Move", "Move"]
}

test "cancelling a clear brings back the empty slots, and not the numbers that were issued since" {
  var history = new_history()
  [a, b, c] = ["a", "b", "c"].map(name => history.add_node(name)) else never
  _ = history.remove_node(a)
  history.close_step("Draw")
  history.clear()
  _ = history.add_node("x")
  history.cancel_step()

  y = history.add_node("y")
  expect history.graph.nodes().list() == [y, b, c] and "{y}" == "node 4"
}

test "an undone addition stays refused in the plain graph, which never issues its handles" {
  var history = new_history()
  a = history.add_node("a")
  history.close_step("First")
  b = history.add_node("b")
  p = history.add_edge(a, b, 1)
  history.close_step("Second")
  _ = history.undo()

  var graph = history.stop()
  c = graph.add_node("c")
  q = graph.add_edge(a, c, 2)
  expect "{c}" == "node 2" and "{q}" == "edge 1"
  expect graph.node(b) fails :unknown_node(b)
  expect graph.edge(p) fails :unknown_edge(p)
}
