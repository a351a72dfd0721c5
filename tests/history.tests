// Undo, redo and cancel, mostly on one small graph.

import stablegraph { Edge, Graph, History, Node }

data Sample { a: Node, b: Node, c: Node, p: Edge, q: Edge, r: Edge, s: Edge, t: Edge }

fn sample() -> (Graph<Text, Int>, Sample) {
  var graph = Graph<Text, Int>.new()
  a = graph.add_node("a")
  b = graph.add_node("b")
  c = graph.add_node("c")
  p = graph.add_edge(a, b, 1)
  q = graph.add_edge(a, c, 2)
  r = graph.add_edge(b, b, 3)
  s = graph.add_edge(a, b, 4)
  t = graph.add_edge(b, c, 5)
  (graph, Sample { a, b, c, p, q, r, s, t })
}

fn outgoing(history: History<Text, Int>, node: Node) -> List<Edge> {
  history.graph.outgoing(node).map(arrow => arrow.edge)
}

fn incoming(history: History<Text, Int>, node: Node) -> List<Edge> {
  history.graph.incoming(node).map(arrow => arrow.edge)
}

fn edges(graph: Graph<Text, Int>) -> List<Edge> { graph.edges().map(arrow => arrow.edge) }

fn expect_starting_graph(history: History<Text, Int>, handles: Sample) {
  Sample { a, b, c, p, q, r, s, t } = handles
  graph = history.graph
  expect graph.nodes().list() == [a, b, c] and edges(graph) == [p, q, r, s, t]
  expect [a, b, c].map(node => copy graph.node(node)) == ["a", "b", "c"]
  expect [p, q, r, s, t].map(edge => graph.edge(edge)) == [1, 2, 3, 4, 5]
  expect [a, b, c].map(node => outgoing(history, node)) == [[p, q, s], [r, t], []]
  expect [a, b, c].map(node => incoming(history, node)) == [[], [p, r, s], [q, t]]
}

test "starting and stopping a history changes neither the graph nor its handles" {
  (graph, handles) = sample()
  history = History.start(graph)
  expect_starting_graph(history, handles)
  expect not history.has_open_edits()
  expect history.graph.view().reversed().without_nodes([handles.c]).out_degree(handles.b) == 3
  expect_starting_graph(History.start(history.stop()), handles)
}

test "cancelling takes back each edit, and puts every edge back in its place" {
  (graph, handles) = sample()
  Sample { a, b, c, p, q, r, s, t } = handles
  var history = History.start(graph)
  expect history.remove_edge(r) == 3
  d = history.add_node("d")
  u = history.add_edge(d, a, 6)
  history.set_source(q, d)
  history.set_target(p, c)
  history.set_node_value(a, "first")
  history.set_node_value(a, "second")
  history.set_edge_value(s, 40)
  expect outgoing(history, d) == [u, q] and incoming(history, c) == [q, t, p]
  expect history.graph.node(a) == "second" and history.graph.edge(s) == 40

  history.cancel_step()
  expect_starting_graph(history, handles)
  expect not history.has_open_edits()
  expect history.add_edge(d, b, 7) fails :unknown_node(d)
  expect history.add_node("e") != d and history.add_edge(a, b, 8) != u
}

test "an edit that changes nothing joins the open step" {
  (graph, handles) = sample()
  var history = History.start(graph)
  match each(0..4) {
    0 => history.set_source(handles.q, handles.a)
    1 => history.set_target(handles.r, handles.b)
    2 => history.set_node_value(handles.a, "a")
    else => history.set_edge_value(handles.p, 1)
  }

  expect history.has_open_edits()
  expect_starting_graph(history, handles)
  history.cancel_step()
  expect_starting_graph(history, handles)
}
