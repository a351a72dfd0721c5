test "a node's value can be read, changed in place and taken back" {
  var graph = Graph<Text>.new()
  pump = graph.add_node("pump")
  graph.node(pump).add(" 1")
  expect graph.node(pump) == "pump 1" and graph.node_count() == 1
  expect graph.remove_node(pump) == "pump 1" and graph.node_count() == 0
}

test "a removed node's handle is refused, even after its slot is reused" {
  var graph = Graph<Text>.new()
  pump = graph.add_node("pump")
  _ = graph.remove_node(pump)
  tank = graph.add_node("tank")
  expect tank.id.slot == pump.id.slot

  expect not graph.has_node(pump)
  expect graph.node(pump) fails :unknown_node(pump)
  expect graph.remove_node(pump) fails :unknown_node(pump)
  expect graph.node(tank) == "tank"
}
