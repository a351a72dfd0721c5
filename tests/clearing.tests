// Clearing a graph in one call.

import stablegraph { Graph, History }
import ./samples { Sample, edges, expect_starting_graph, incoming, sample }

fn expect_empty(graph: Graph<Text, Int>) {
  expect graph.node_count() == 0 and graph.edge_count() == 0
  expect graph.nodes().list() == [] and graph.edges().list() == []

  view = graph.view().reversed()
  expect view.node_count() == 0 and view.edge_count() == 0
  expect view.nodes().list() == [] and view.edges().list() == []
}

test "clearing leaves nothing in the graph or a view, and can be done again" {
  var graph = sample().0
  graph.clear()
  expect_empty(graph)
  graph.clear()
  expect_empty(graph)
}

test "a cleared graph lists what's added in order, whatever was removed before" {
  (start, handles) = sample()
  var graph = take start
  _ = graph.remove_node(handles.c)
  _ = graph.remove_edge(handles.p)
  graph.clear()

  [x, y, z] = ["x", "y", "z"].map(name => graph.add_node(name)) else never
  u = graph.add_edge(x, y, 6)
  v = graph.add_edge(y, y, 7)
  w = graph.add_edge(x, z, 8)
  expect graph.nodes().list() == [x, y, z] and edges(graph) == [u, v, w]
  expect graph.outgoing(x).map(arrow => arrow.edge) == [u, w]
  expect graph.incoming(y).map(arrow => arrow.edge) == [u, v]
}

test "handles from before a clear are refused, even once their slots are filled again" {
  (start, handles) = sample()
  Sample { a, b, c, p, q, r, s, t } = handles
  var graph = take start
  graph.clear()
  [x, y, _] = ["x", "y", "z"].map(name => graph.add_node(name)) else never
  for n in 0..5 { _ = graph.add_edge(x, y, n) }

  for node in [a, b, c] { expect graph.node(node) fails :unknown_node(node) }
  for edge in [p, q, r, s, t] { expect graph.edge(edge) fails :unknown_edge(edge) }
  expect "{x}" == "node 3"
}

test "a clear is undone and redone as a step, and the earlier steps stay" {
  (graph, handles) = sample()
  Sample { a, b, c, p, q, r, s, t } = handles
  var history = History.start(graph, 10)
  history.set_node_value(a, "A")
  history.close_step("Rename")
  history.clear()
  history.close_step("Clear")
  expect history.undo_labels() == ["Clear", "Rename"]

  expect history.undo() == "Clear"
  expect history.graph.nodes().list() == [a, b, c] and history.graph.node(a) == "A"
  expect edges(history.graph) == [p, q, r, s, t] and incoming(history, b) == [p, r, s]

  expect history.redo() == "Clear"
  expect_empty(history.graph)
}

test "a clear joins a step that has edits already, and is cancelled with them" {
  (graph, handles) = sample()
  var history = History.start(graph, 10)
  history.set_source(handles.p, handles.c)
  history.clear()
  expect_empty(history.graph)

  history.cancel_step()
  expect_starting_graph(history, handles)
  expect history.undo() is none and history.redo() is none
}

test "clearing an empty graph is an edit too" {
  (graph, handles) = sample()
  var history = History.start(graph, 10)
  history.clear()
  history.close_step("First")
  history.clear()
  history.close_step("Second")
  expect history.undo_labels() == ["Second", "First"]

  expect history.undo() == "Second"
  expect_empty(history.graph)
  expect history.undo() == "First"
  expect_starting_graph(history, handles)
}

test "taking back a clear doesn't reissue the handles of what was added after it" {
  var history = History.start(Graph<Text, Int>.new(), 10)
  history.clear()
  x = history.add_node("x")
  u = history.add_edge(x, x, 1)
  history.cancel_step()

  y = history.add_node("y")
  expect y != x and history.add_edge(y, y, 2) != u
  expect not history.graph.has_node(x) and not history.graph.has_edge(u)
}

test "removals from before a clear and additions from after it are undone and redone across it" {
  (graph, handles) = sample()
  var history = History.start(graph, 10)
  _ = history.remove_node(handles.a)
  history.close_step("Delete")
  history.clear()
  [x, y] = ["x", "y"].map(name => history.add_node(name)) else never
  u = history.add_edge(y, x, 6)
  history.close_step("Load")

  expect history.undo() == "Load" and history.undo() == "Delete"
  expect_starting_graph(history, handles)

  expect history.redo() == "Delete" and history.redo() == "Load"
  z = history.add_node("z")
  expect history.graph.nodes().list() == [x, y, z] and edges(history.graph) == [u]
}

test "a copy of a history has its own copy of what was cleared" {
  (graph, handles) = sample()
  var history = History.start(graph, 10)
  history.clear()
  var draft = copy history
  draft.cancel_step()
  draft.set_node_value(handles.a, "A")
  _ = draft.remove_node(handles.b)

  history.cancel_step()
  expect_starting_graph(history, handles)
}
