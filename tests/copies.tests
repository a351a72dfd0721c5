// A copy of a graph takes the handles issued before it was made, and is another graph from then on.

import random
import stablegraph { Arrow, Graph }
import ./model { Trial }

test "a snapshot keeps its handles and values, whatever happens to the original" {
  var graph = Graph<Text, List<Int>>.new()
  pump = graph.add_node("pump")
  tank = graph.add_node("tank")
  pipe = graph.add_edge(pump, tank, [1])
  snapshot = copy graph

  graph.node(pump).add(" 2")
  graph.edge(pipe).push(2)
  _ = graph.remove_node(tank)
  _ = graph.compact()

  expect not graph.has_node(pump) and not graph.has_edge(pipe)
  expect snapshot.node(pump) == "pump" and snapshot.edge(pipe) == [1]
  expect snapshot.incoming(tank).list() == [Arrow { edge: pipe, source: pump, target: tank }]
}

test "a copy refuses what was removed before it was made, even once it reuses the slots" {
  var graph = Graph<Text, Int>.new()
  pump = graph.add_node("pump")
  bypass = graph.add_edge(pump, pump, 1)
  _ = graph.remove_node(pump)

  var draft = copy graph
  tank = draft.add_node("tank")
  _ = draft.add_edge(tank, tank, 2)

  expect draft.node(pump) fails :unknown_node(pump)
  expect draft.edge(bypass) fails :unknown_edge(bypass)
  expect graph.node_count() == 0 and graph.edge_count() == 0
}

test "a graph and its copy each agree with their own plain one as they go apart" (seed: u64) {
  var original = Trial {}, rng = random.new(seed)
  for _ in 0..40 { original.apply(model.random_call(edit rng)) }

  var copied = copy original
  for _ in 0..3 {
    for _ in 0..10 { original.apply(model.random_call(edit rng)) }
    copied.expect_agreement()
    for _ in 0..10 { copied.apply(model.random_call(edit rng)) }
    original.expect_agreement()
  }

  copied.expect_agreement()
}
