// The small graph that the tests of undoing and clearing start from.

import stablegraph { Edge, Graph, History, Node }

pub data Sample { a: Node, b: Node, c: Node, p: Edge, q: Edge, r: Edge, s: Edge, t: Edge }

pub fn sample() -> (Graph<Text, Int>, Sample) {
  var graph = Graph<Text, Int>.new()
  a = graph.add_node("a")
  b = graph.add_node("b")
  c = graph.add_node("c")
  p = graph.add_edge(a, b, 1)
  q = graph.add_edge(a, c, 2)
  r = graph.add_edge(b, b, 3)
  s = graph.add_edge(a, b, 4)
  t = graph.add_edge(b, c, 5)
  (graph, Sample { a, b, c, p, q, r, s, t })
}

pub fn outgoing(history: History<Text, Int>, node: Node) -> List<Edge> {
  history.graph.outgoing(node).map(arrow => arrow.edge)
}

pub fn incoming(history: History<Text, Int>, node: Node) -> List<Edge> {
  history.graph.incoming(node).map(arrow => arrow.edge)
}

pub fn edges(graph: Graph<Text, Int>) -> List<Edge> { graph.edges().map(arrow => arrow.edge) }

pub fn expect_starting_graph(history: History<Text, Int>, handles: Sample) {
  Sample { a, b, c, p, q, r, s, t } = handles
  graph = history.graph
  expect graph.nodes().list() == [a, b, c] and edges(graph) == [p, q, r, s, t]
  expect [a, b, c].map(node => copy graph.node(node)) == ["a", "b", "c"]
  expect [p, q, r, s, t].map(edge => graph.edge(edge)) == [1, 2, 3, 4, 5]
  expect [a, b, c].map(node => outgoing(history, node)) == [[p, q, s], [r, t], []]
  expect [a, b, c].map(node => incoming(history, node)) == [[], [p, r, s], [q, t]]
}
