// Runs every call on a graph of a million edges, checks the totals and prints the times. The hub
// has half of the edges, so an edit that searched a node's list would be far too slow to finish.

import random
import stablegraph { Edge, Graph, Node }
import ./measuring { check, print_time }

const node_count = 200_000
const edge_count = 1_000_000

fn check_lists(graph: Graph<Int, Int>) {
  var leaving = 0, arriving = 0
  for node in graph.nodes() {
    for arrow in graph.outgoing(node) { leaving += Int(arrow.source == node) }
    for arrow in graph.incoming(node) { arriving += Int(arrow.target == node) }
  }

  check(leaving == graph.edge_count(), "each edge is listed at its source")
  check(arriving == graph.edge_count(), "each edge is listed at its target")
}

fn main() {
  var rng = random.new(1), graph = Graph<Int, Int>.new()
  var nodes = List<Node>(), edges = List<Edge>()
  print_time("add", () => {
    nodes = List.filled_by(node_count, n => graph.add_node(n))
    edges = List.filled_by(edge_count, n => {
      source = if n % 2 == 0 { nodes[0] } else { nodes[rng.below(node_count)] }
      graph.add_edge(source, nodes[rng.below(node_count)], n)
    })
  })

  hub = nodes[0]
  print_time("walk both ways", () => check_lists(graph))

  print_time("filter and walk a view", () => {
    view = graph.view().reversed().without_nodes([hub]).filter_edges((_, value) => value % 3 == 0)
    var shown = 0
    for node in view.nodes() { shown += view.out_degree(node) }
    check(shown == view.edge_count(), "the view's degrees add up to its count")
  })

  print_time("split and merge the hub", () => {
    spokes = graph.outgoing(hub).map(arrow => arrow.edge)
    twin = graph.split_node(hub, -1, outgoing: spokes.reversed())
    check(graph.out_degree(twin) == spokes.size, "the twin has the hub's edges")
    _ = graph.merge_nodes(hub, twin)
    check(graph.out_degree(hub) == spokes.size, "the hub has them back")
  })

  print_time("subdivide a quarter", () => {
    for edge in edges[..edge_count / 4] { _ = graph.subdivide_edge(edge, 0, 0) }
    check(graph.edge_count() == edge_count + edge_count / 4, "each adds one edge")
  })

  print_time("remove half, and the hub", () => {
    rng.shuffle(edit edges)
    for edge in edges[..edge_count / 2] { _ = graph.remove_edge(edge) }
    _ = graph.remove_node(hub)
  })

  print_time("compact and translate", () => {
    left = edges.count(edge => graph.has_edge(edge))
    moved = graph.compact()
    translated = edges.count(edge => moved.edge(edge) is some(now) and graph.has_edge(now))
    check(translated == left, "each edge that was left has a new handle")
  })

  print_time("walk what's left", () => check_lists(graph))

  print_time("clear", () => {
    graph.clear()
    check(graph.nodes().count() + graph.edges().count() == 0, "nothing is left")
  })
}
