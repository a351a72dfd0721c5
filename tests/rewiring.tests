import stablegraph { Arrow, Graph, Refused, Subdivision }

test "either end of an edge can be moved, and it keeps its handle" {
  var graph = Graph<Text, Int>.new()
  pump = graph.add_node("pump")
  tank = graph.add_node("tank")
  pipe = graph.add_edge(pump, tank, 7)
  graph.set_source(pipe, tank)
  graph.set_target(pipe, pump)

  expect graph.outgoing(tank).list() == [Arrow { edge: pipe, source: tank, target: pump }]
  expect graph.out_degree(pump) == 0 and graph.in_degree(tank) == 0 and graph.edge(pipe) == 7
}

test "merging keeps every edge, and turns those between the two nodes into loops" {
  var graph = Graph<Text, Text>.new()
  east = graph.add_node("east")
  west = graph.add_node("west")
  depot = graph.add_node("depot")
  _ = graph.add_edge(west, depot, "out")
  _ = graph.add_edge(west, west, "loop")
  _ = graph.add_edge(depot, west, "in")
  _ = graph.add_edge(west, east, "back")
  across = graph.add_edge(east, west, "across")

  expect graph.merge_nodes(east, west) == "west" and not graph.has_node(west)
  expect graph.source(across) == east and graph.target(across) == east
  expect graph.outgoing(east).map(arrow => graph.edge(arrow.edge))
    == ["across", "out", "loop", "back"]
  expect graph.incoming(east).map(arrow => graph.edge(arrow.edge))
    == ["back", "loop", "in", "across"]
}

test "a node can't be merged with itself" {
  var graph = Graph<Text, Int>.new()
  pump = graph.add_node("pump")
  expect graph.merge_nodes(pump, pump) fails :merge_with_itself(pump)
  expect graph.has_node(pump)
  expect "{Refused.merge_with_itself(pump)}" == "node 0 can't be merged with itself"
}

test "a split moves just the ends that it's given, so a loop can go four ways" {
  var graph = Graph<Text, Int>.new()
  hub = graph.add_node("hub")
  [stays, leaves, arrives, moves] = [1, 2, 3, 4].map(n => graph.add_edge(hub, hub, n)) else never
  annex = graph.split_node(hub, "annex", outgoing: [leaves, moves], incoming: [arrives, moves])

  expect graph.node(annex) == "annex"
  expect graph.edges().list() == [
    Arrow { edge: stays, source: hub, target: hub },
    Arrow { edge: leaves, source: annex, target: hub },
    Arrow { edge: arrives, source: hub, target: annex },
    Arrow { edge: moves, source: annex, target: annex },
  ]
}

test "a split that names an edge on the wrong side is refused before anything moves" {
  var graph = Graph<Text, Int>.new()
  pump = graph.add_node("pump")
  tank = graph.add_node("tank")
  pipe = graph.add_edge(pump, tank, 0)

  expect graph.split_node(pump, "new", [pipe], [pipe]) fails :not_incoming(pipe, pump)
  expect graph.split_node(tank, "new", [pipe], [pipe]) fails :not_outgoing(pipe, tank)
  expect graph.node_count() == 2 and graph.source(pipe) == pump and graph.target(pipe) == tank
  expect "{Refused.not_incoming(pipe, pump)}" == "edge 0 doesn't arrive at node 0"
  expect "{Refused.not_outgoing(pipe, tank)}" == "edge 0 doesn't leave node 1"
}

test "a subdivided edge keeps its handle for the first half, even if it's a loop" {
  var graph = Graph<Text, Int>.new()
  pump = graph.add_node("pump")
  target = if each(false, true) { pump } else { graph.add_node("tank") }
  pipe = graph.add_edge(pump, target, 10)
  Subdivision { middle, second_half } = graph.subdivide_edge(pipe, "valve", 4)

  expect graph.edges().list() == [
    Arrow { edge: pipe, source: pump, target: middle },
    Arrow { edge: second_half, source: middle, target },
  ]
  expect graph.node(middle) == "valve" and graph.edge(pipe) == 10 and graph.edge(second_half) == 4
}
