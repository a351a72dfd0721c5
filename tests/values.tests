// Graphs of a user's own types, including those that can't be copied or compared.

import stablegraph { Edge, Graph, History, Node }

unique type Machine { name: Text }
unique type Cable { meters: Int }

test "values that can't be copied or compared go through every edit and view" {
  var graph = Graph<Machine, Cable>.new()
  spare = graph.add_node(Machine { name: "spare" })
  server = graph.add_node(Machine { name: "server" })
  desk = graph.add_node(Machine { name: "desk" })
  uplink = graph.add_edge(spare, spare, Cable { meters: 30 })
  graph.set_source(uplink, server)
  graph.set_target(uplink, desk)
  hub = graph.subdivide_edge(uplink, Machine { name: "hub" }, Cable { meters: 5 }).middle
  graph.edge(uplink).meters -= 5
  graph.node(hub).name.add(" 1")
  twin = graph.split_node(server, Machine { name: "twin" }, outgoing: [uplink])
  expect graph.merge_nodes(twin, server).name == "server"
  expect graph.remove_node(spare).name == "spare"
  moved = graph.compact()
  cable = try moved.edge(uplink)

  view = graph.view()
    .reversed()
    .filter_nodes((_, machine) => machine.name != "desk")
    .filter_edges((_, value) => value.meters > 10)
  expect view.nodes().map(node => view.node(node).name) == ["hub 1", "twin"]
  expect view.edge(cable).meters == 25 and view.node(view.target(cable)).name == "twin"
  expect view.without_nodes([try moved.node(hub)]).edge_count() == 0
  expect view.without_edges([cable]).edge_count() == 0
  expect graph.remove_edge(cable).meters == 25 and graph.edge_count() == 1
}

test "a value of none isn't taken for an empty slot" {
  var graph = Graph<Int?, Text?>.new()
  blank = graph.add_node(none)
  unlabeled = graph.add_edge(blank, blank, none)
  _ = graph.add_node(7)
  moved = graph.compact()
  node = try moved.node(blank)
  edge = try moved.edge(unlabeled)

  view = graph.view().filter_nodes((_, n) => n is none).filter_edges((_, label) => label is none)
  expect view.nodes().list() == [node] and view.has_edge(edge)
  expect graph.node(node) is none and graph.edge(edge) is none
  expect graph.remove_edge(edge) is none and graph.remove_node(node) is none
  expect graph.node(node) fails :unknown_node(node)
}

data Unlabeled {}

test "values that are all alike, or unequal even to themselves, keep their own handles" {
  var graph = Graph<Unlabeled, F64>.new()
  left = graph.add_node(Unlabeled {})
  right = graph.add_node(Unlabeled {})
  unknown = graph.add_edge(left, right, 0.0 / 0.0)
  known = graph.add_edge(left, right, 1.5)
  _ = graph.merge_nodes(right, left)
  moved = graph.compact()

  expect left != right and graph.node_count() == 1
  expect graph.edge(try moved.edge(unknown)).is_nan() and graph.edge(try moved.edge(known)) == 1.5
}

type Shape = label(Text) | group(Graph<Shape, Unlabeled>)

test "a node can hold a graph of its own, which a copy doesn't share" {
  var inner = Graph<Shape, Unlabeled>.new(), page = Graph<Shape, Unlabeled>.new()
  title = inner.add_node(:label("title"))
  header = page.add_node(:group(inner))
  snapshot = copy page
  if edit page.node(header) is :group(shapes) { _ = shapes.remove_node(title) }

  expect page.node(header) is :group(emptied) and not emptied.has_node(title)
  expect snapshot.node(header) is :group(kept) and kept.node(title) is :label("title")
}

data Note { about: Node, along: Edge }

test "compacting leaves the handles inside values for their owner to translate" {
  var graph = Graph<Note?, Int>.new()
  pump = graph.add_node(none)
  bypass = graph.add_edge(pump, pump, 3)
  sticky = graph.add_node(Note { about: pump, along: bypass })
  moved = graph.compact()
  note = try graph.node(try moved.node(sticky))

  expect not graph.has_node(note.about) and not graph.has_edge(note.along)
  expect graph.source(try moved.edge(note.along)) == moved.node(note.about)
}

port Leases {
  release(number: Int)
}

unique type Lease { number: Int } cleanup Leases.release(number)

fn released() -> List<Int> { Leases.release.calls.map(call => call.args.number).sorted() }

test "each value is cleaned up once, and only when nothing holds it any more" {
  var graph = Graph<Lease, Lease>.new()
  [east, west, depot] = [1, 2, 3].map(number => graph.add_node(Lease { number })) else never
  _ = graph.add_edge(east, west, Lease { number: 4 })
  _ = graph.add_edge(depot, depot, Lease { number: 5 })
  _ = graph.add_edge(west, depot, Lease { number: 6 })

  returned = (graph.merge_nodes(east, west), graph.remove_node(depot))
  _ = graph.compact()
  expect released() == [5, 6]

  expect graph.add_edge(depot, depot, Lease { number: 7 }) fails :unknown_node(depot)
  expect released() == [5, 6, 7]

  _ = take graph
  expect released() == [1, 4, 5, 6, 7]

  _ = take returned
  expect released() == [1, 2, 3, 4, 5, 6, 7]
}

test "clearing cleans up each value at once, and never again" {
  var graph = Graph<Lease, Lease>.new()
  [east, west] = [1, 2].map(number => graph.add_node(Lease { number })) else never
  _ = graph.add_edge(east, west, Lease { number: 3 })
  _ = graph.add_edge(west, west, Lease { number: 4 })

  graph.clear()
  expect released() == [1, 2, 3, 4]

  _ = graph.add_node(Lease { number: 5 })
  _ = take graph
  expect released() == [1, 2, 3, 4, 5]
}

test "a handle that's kept in a value works again once its removal is undone" {
  var history = History.start(Graph<Note?, F64>.new(), 10)
  pump = history.add_node(none)
  bypass = history.add_edge(pump, pump, 0.0 / 0.0)
  sticky = history.add_node(Note { about: pump, along: bypass })
  history.close_step("Draw")
  _ = history.remove_node(pump)
  history.close_step("Delete")
  _ = history.undo()

  note = try history.graph.node(sticky)
  expect history.graph.node(note.about) is none and history.graph.edge(note.along).is_nan()
}
