import stablegraph { Arrow, Graph }

test "the table leads from old handles to the same things" {
  var graph = Graph<Text, Int>.new()
  [valve, pump, tank] = ["valve", "pump", "tank"].map(name => graph.add_node(name)) else never
  lost = graph.add_edge(pump, valve, 1)
  pipe = graph.add_edge(pump, tank, 2)
  _ = graph.remove_node(valve)
  moved = graph.compact()

  expect moved.node(valve) is none and moved.edge(lost) is none
  arrow = Arrow {
    edge: try moved.edge(pipe),
    source: try moved.node(pump),
    target: try moved.node(tank),
  }

  expect graph.edges().list() == [arrow]
  expect graph.edge(arrow.edge) == 2 and graph.node(arrow.source) == "pump"
}

test "a handle that wasn't translated, or was translated twice, is refused though nothing moved" {
  var graph = Graph<Text, Int>.new()
  pump = graph.add_node("pump")
  bypass = graph.add_edge(pump, pump, 1)
  moved = graph.compact()

  expect graph.node(pump) fails :unknown_node(pump)
  expect graph.edge(bypass) fails :unknown_edge(bypass)
  expect moved.node(try moved.node(pump)) is none and moved.edge(try moved.edge(bypass)) is none
}

test "emptying and compacting a graph doesn't start its handles over" {
  var graph = Graph<Text, Int>.new()
  pump = graph.add_node("pump")
  bypass = graph.add_edge(pump, pump, 1)
  _ = graph.remove_node(pump)
  _ = graph.compact()
  tank = graph.add_node("tank")
  _ = graph.add_edge(tank, tank, 2)

  expect not graph.has_node(pump) and not graph.has_edge(bypass)
}
