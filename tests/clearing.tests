// Clearing a graph in one call.

import stablegraph { Graph }
import ./samples { Sample, edges, sample }

fn expect_empty(graph: Graph<Text, Int>) {
  expect graph.node_count() == 0 and graph.edge_count() == 0
  expect graph.nodes().list() == [] and graph.edges().list() == []

  view = graph.view().reversed()
  expect view.node_count() == 0 and view.edge_count() == 0
  expect view.nodes().list() == [] and view.edges().list() == []
}

test "clearing leaves nothing in the graph or a view, and can be done again" {
  var graph = sample().0
  graph.clear()
  expect_empty(graph)
  graph.clear()
  expect_empty(graph)
}

test "a cleared graph lists what's added in order, whatever was removed before" {
  (start, handles) = sample()
  var graph = take start
  _ = graph.remove_node(handles.c)
  _ = graph.remove_edge(handles.p)
  graph.clear()

  [x, y, z] = ["x", "y", "z"].map(name => graph.add_node(name)) else never
  u = graph.add_edge(x, y, 6)
  v = graph.add_edge(y, y, 7)
  w = graph.add_edge(x, z, 8)
  expect graph.nodes().list() == [x, y, z] and edges(graph) == [u, v, w]
  expect graph.outgoing(x).map(arrow => arrow.edge) == [u, w]
  expect graph.incoming(y).map(arrow => arrow.edge) == [u, v]
}

test "handles from before a clear are refused, even once their slots are filled again" {
  (start, handles) = sample()
  Sample { a, b, c, p, q, r, s, t } = handles
  var graph = take start
  graph.clear()
  [x, y, _] = ["x", "y", "z"].map(name => graph.add_node(name)) else never
  for n in 0..5 { _ = graph.add_edge(x, y, n) }

  for node in [a, b, c] { expect graph.node(node) fails :unknown_node(node) }
  for edge in [p, q, r, s, t] { expect graph.edge(edge) fails :unknown_edge(edge) }
  expect "{x}" == "node 3"
}
