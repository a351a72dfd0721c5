import stablegraph { Arrow, Graph }

test "either end of an edge can be moved, and it keeps its handle" {
  var graph = Graph<Text, Int>.new()
  pump = graph.add_node("pump")
  tank = graph.add_node("tank")
  pipe = graph.add_edge(pump, tank, 7)
  graph.set_source(pipe, tank)
  graph.set_target(pipe, pump)

  expect graph.outgoing(tank).list() == [Arrow { edge: pipe, source: tank, target: pump }]
  expect graph.out_degree(pump) == 0 and graph.in_degree(tank) == 0 and graph.edge(pipe) == 7
}

test "merging keeps every edge, and turns those between the two nodes into loops" {
  var graph = Graph<Text, Text>.new()
  east = graph.add_node("east")
  west = graph.add_node("west")
  depot = graph.add_node("depot")
  _ = graph.add_edge(west, depot, "out")
  _ = graph.add_edge(west, west, "loop")
  _ = graph.add_edge(depot, west, "in")
  _ = graph.add_edge(west, east, "back")
  across = graph.add_edge(east, west, "across")

  expect graph.merge_nodes(east, west) == "west" and not graph.has_node(west)
  expect graph.source(across) == east and graph.target(across) == east
  expect graph.outgoing(east).map(arrow => graph.edge(arrow.edge))
    == ["across", "out", "loop", "back"]
  expect graph.incoming(east).map(arrow => graph.edge(arrow.edge))
    == ["back", "loop", "in", "across"]
}

test "a node can't be merged with itself" {
  var graph = Graph<Text, Int>.new()
  pump = graph.add_node("pump")
  expect graph.merge_nodes(pump, pump) fails :merge_with_itself(pump)
  expect graph.has_node(pump)
  expect "{stablegraph.Refused.merge_with_itself(pump)}" == "node 0 can't be merged with itself"
}
