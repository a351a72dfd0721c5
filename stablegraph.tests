test "a node's value can be read, changed in place and taken back" {
  var graph = Graph<Text, Int>.new()
  pump = graph.add_node("pump")
  graph.node(pump).add(" 1")
  expect graph.node(pump) == "pump 1" and graph.node_count() == 1
  expect graph.remove_node(pump) == "pump 1" and graph.node_count() == 0
}

test "a removed node's handle is refused, even after its slot is reused" {
  var graph = Graph<Text, Int>.new()
  pump = graph.add_node("pump")
  _ = graph.remove_node(pump)
  tank = graph.add_node("tank")
  expect tank.id.slot == pump.id.slot

  expect not graph.has_node(pump)
  expect graph.node(pump) fails :unknown_node(pump)
  expect graph.remove_node(pump) fails :unknown_node(pump)
  expect graph.node(tank) == "tank"
}

test "loops and parallel edges each have their own handle and value" {
  var graph = Graph<Text, Int>.new()
  pump = graph.add_node("pump")
  tank = graph.add_node("tank")
  narrow = graph.add_edge(pump, tank, 10)
  wide = graph.add_edge(pump, tank, 50)
  bypass = graph.add_edge(pump, pump, 5)
  graph.edge(wide) += 1

  expect [narrow, wide, bypass].map(edge => graph.edge(edge)) == [10, 51, 5]
  expect graph.source(wide) == pump and graph.target(wide) == tank and graph.target(bypass) == pump
  expect graph.out_degree(pump) == 3 and graph.in_degree(pump) == 1 and graph.edge_count() == 3
}

test "a removed edge's handle is refused, even after its slot is reused" {
  var graph = Graph<Text, Int>.new()
  pump = graph.add_node("pump")
  worn = graph.add_edge(pump, pump, 1)
  expect graph.remove_edge(worn) == 1
  fresh = graph.add_edge(pump, pump, 2)
  expect fresh.id.slot == worn.id.slot

  expect not graph.has_edge(worn)
  expect graph.edge(worn) fails :unknown_edge(worn)
  expect graph.source(worn) fails :unknown_edge(worn)
  expect graph.target(worn) fails :unknown_edge(worn)
  expect graph.remove_edge(worn) fails :unknown_edge(worn)
  expect graph.edge(fresh) == 2
}

test "a node takes its edges with it, and the next node in its slot doesn't inherit them" {
  var graph = Graph<Text, Int>.new()
  pump = graph.add_node("pump")
  tank = graph.add_node("tank")
  lost = [(pump, tank), (tank, pump), (pump, pump)].map(((from, to)) => graph.add_edge(from, to, 0))
  kept = graph.add_edge(tank, tank, 0)
  _ = graph.remove_node(pump)
  valve = graph.add_node("valve")

  expect not lost.any(edge => graph.has_edge(edge)) and graph.has_edge(kept)
  expect graph.out_degree(valve) == 0 and graph.in_degree(valve) == 0
  expect graph.out_degree(tank) == 1 and graph.in_degree(tank) == 1
  expect graph.add_edge(pump, tank, 0) fails :unknown_node(pump)
  expect graph.add_edge(tank, pump, 0) fails :unknown_node(pump)
}

test "a refusal says which handle it's about" {
  var graph = Graph<Text, Int>.new()
  pump = graph.add_node("pump")
  bypass = graph.add_edge(pump, pump, 0)
  expect "{Refused.unknown_node(pump)}" == "node 0 isn't in the graph"
  expect "{Refused.unknown_edge(bypass)}" == "edge 0 isn't in the graph"
}

test "a node lists its edges in the order that they were attached, and a loop on both sides" {
  var graph = Graph<Text, Int>.new()
  pump = graph.add_node("pump")
  tank = graph.add_node("tank")
  first = graph.add_edge(pump, tank, 1)
  bypass = graph.add_edge(pump, pump, 2)
  _ = graph.add_edge(pump, tank, 3)
  _ = graph.remove_edge(first)
  _ = graph.add_edge(pump, tank, 4)

  expect graph.outgoing(pump).map(arrow => graph.edge(arrow.edge)) == [2, 3, 4]
  expect graph.incoming(tank).map(arrow => graph.edge(arrow.edge)) == [3, 4]
  expect graph.incoming(pump).list() == [Arrow { edge: bypass, source: pump, target: pump }]
  expect graph.outgoing(tank).count() == 0
}

test "the lists of all nodes and edges skip what was removed" {
  var graph = Graph<Text, Int>.new()
  expect graph.nodes().count() == 0 and graph.edges().count() == 0
  [pump, valve, tank] = ["pump", "valve", "tank"].map(name => graph.add_node(name)) else never
  _ = graph.add_edge(pump, valve, 1)
  pipe = graph.add_edge(pump, tank, 2)
  _ = graph.remove_node(valve)

  expect graph.nodes().list() == [pump, tank]
  expect graph.edges().list() == [Arrow { edge: pipe, source: pump, target: tank }]
  expect graph.outgoing(valve) fails :unknown_node(valve)
  expect graph.incoming(valve) fails :unknown_node(valve)
}

test "additions reuse the slots that were emptied last" {
  (removed, listed) = each(("be", "aycdxz"), ("eb", "axcdyz"), ("bdc", "azxye"))
  var graph = Graph<Char, Int>.new()
  nodes = Map.of("abcde".char_list(), name => (name, graph.add_node(name)))
  for name in removed.chars { _ = graph.remove_node(nodes[name]) }
  for name in "xyz".chars { _ = graph.add_node(name) }

  expect graph.nodes().map(node => graph.node(node)) == listed.char_list()
}
