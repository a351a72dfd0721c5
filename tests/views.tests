import stablegraph { Arrow, Edge, Graph, Node, Refused }

// well -> pump -> tank, with a bypass from the well to the tank.
data Plant {
  graph: Graph<Text, Int>,
  well: Node,
  pump: Node,
  tank: Node,
  intake: Edge,
  outlet: Edge,
  bypass: Edge,
}

fn plant() -> Plant {
  var graph = Graph<Text, Int>.new()
  [well, pump, tank] = ["well", "pump", "tank"].map(name => graph.add_node(name)) else never
  intake = graph.add_edge(well, pump, 50)
  outlet = graph.add_edge(pump, tank, 40)
  bypass = graph.add_edge(well, tank, 5)
  Plant { graph, well, pump, tank, intake, outlet, bypass }
}

test "a reversed view swaps each edge's ends, and reversing it again swaps them back" {
  Plant { graph, well, pump, intake, .. } = plant()
  view = graph.view().reversed()

  expect view.source(intake) == pump and view.target(intake) == well
  expect view.edge(intake) == 50 and view.node(well) == "well"
  expect view.reversed().source(intake) == well and graph.source(intake) == well
}

test "only reversing changes `is_reversed`, even if there's no edge to turn around" {
  graph = if each(false, true) { plant().graph } else { Graph<Text, Int>.new() }
  turns = each(0..4)
  var view = graph.view()
  for _ in 0..turns { view = view.reversed() }
  is_odd = turns % 2 == 1

  expect view.is_reversed == is_odd
  expect view.without_nodes(graph.nodes().list()).is_reversed == is_odd
  expect view.without_edges(graph.edges().map(arrow => arrow.edge)).is_reversed == is_odd
  expect view.filter_nodes((_, _) => false).is_reversed == is_odd
  expect view.filter_edges((_, _) => false).is_reversed == is_odd
}

test "a view that hides a node also hides its edges" {
  Plant { graph, pump, intake, outlet, bypass, .. } = plant()
  view = graph.view().without_nodes([pump])

  expect not view.has_edge(intake) and not view.has_edge(outlet) and view.has_edge(bypass)
  expect view.node(pump) fails :hidden_node(pump)
  expect view.edge(intake) fails :hidden_edge(intake)
  expect view.source(intake) fails :hidden_edge(intake)
  expect view.target(outlet) fails :hidden_edge(outlet)
  expect "{Refused.hidden_node(pump)}" == "node 1 is hidden in this view"
  expect "{Refused.hidden_edge(intake)}" == "edge 0 is hidden in this view"
}

test "hiding an edge leaves its ends, and the view that it started from" {
  Plant { graph, well, tank, bypass, .. } = plant()
  whole = graph.view()
  view = whole.without_edges([bypass]).without_edges([bypass])

  expect not view.has_edge(bypass) and view.has_node(well) and view.has_node(tank)
  expect whole.has_edge(bypass)
}

fn count_by(count: fn() -> Int fails Refused) -> Int { count() }

test "a closure can hide nodes or edges one at a time" {
  graph = plant().graph
  nodes_left = count_by(() => {
    var view = graph.view()
    for node in graph.nodes() { view = view.without_nodes([node]) }
    view.node_count()
  })

  edges_left = count_by(() => {
    var view = graph.view()
    for arrow in graph.edges() { view = view.without_edges([arrow.edge]) }
    view.edge_count()
  })

  expect nodes_left == 0 and edges_left == 0
}

test "a stale handle can't hide what took its slot" {
  var site = plant()
  _ = site.graph.remove_node(site.pump)
  valve = site.graph.add_node("valve")
  _ = site.graph.add_edge(valve, valve, 1)
  _ = site.graph.add_edge(valve, valve, 2)
  view = site.graph.view()

  expect view.without_nodes([site.pump]) fails :unknown_node(site.pump)
  expect view.without_edges([site.intake]) fails :unknown_edge(site.intake)
  expect view.node(site.pump) fails :unknown_node(site.pump)
  expect view.edge(site.intake) fails :unknown_edge(site.intake)
}

test "a view's lists leave out what it hides, and follow its direction" {
  Plant { graph, well, pump, tank, bypass, .. } = plant()
  view = graph.view().without_nodes([pump]).reversed()
  back = Arrow { edge: bypass, source: tank, target: well }

  expect view.nodes().list() == [well, tank] and view.edges().list() == [back]
  expect view.outgoing(tank).list() == [back] and view.incoming(well).list() == [back]
  expect view.out_degree(well) == 0 and view.node_count() == 2 and view.edge_count() == 1
  expect view.outgoing(pump) fails :hidden_node(pump)
  expect view.incoming(pump) fails :hidden_node(pump)
}

test "filters go by the values, and are only asked about what's still shown" {
  Plant { graph, well, pump, tank, intake, .. } = plant()
  wide = graph.view().filter_edges((_, flow) => flow >= 10)
  expect wide.edge_count() == 2 and wide.node_count() == 3

  var asked = List<Node>()
  view = wide.without_nodes([tank]).filter_nodes((node, _) => {
    asked.push(node)
    true
  })

  expect asked == [well, pump] and view.edges().map(arrow => arrow.edge) == [intake]
  expect view.filter_nodes((_, name) => name != "pump").edge_count() == 0
}

test "an edge filter is asked once about each edge that's shown, as it points in the view" {
  var site = plant()
  spare = site.graph.add_edge(site.well, site.tank, 1)
  worn = site.graph.add_edge(site.well, site.tank, 2)
  last = site.graph.add_edge(site.tank, site.well, 3)
  _ = site.graph.remove_edge(worn)

  var asked = List<(Arrow, Int)>()
  view = site.graph.view().reversed().without_nodes([site.pump]).without_edges([spare])
  _ = view.filter_edges((arrow, flow) => {
    asked.push((arrow, flow))
    true
  })

  expect asked == [
    (Arrow { edge: site.bypass, source: site.tank, target: site.well }, 5),
    (Arrow { edge: last, source: site.well, target: site.tank }, 3),
  ]
}

data NoReading {}

test "a filter's own failure reaches the caller" {
  site = plant()
  view = site.graph.view()
  expect view.filter_nodes((_, name) => if name == "pump" {
    fail NoReading {}
  } else {
    true
  }) fails NoReading {}

  expect view.filter_edges((_, flow) => if flow < 10 {
    fail NoReading {}
  } else {
    true
  }) fails NoReading {}
}
