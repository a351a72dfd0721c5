// Runs every call on a graph of a million edges, checks the totals and prints the times. The hub
// has half of the edges, so an edit that searched a node's list would be far too slow to finish.

import random
import stablegraph { Edge, Graph, Node }

const node_count = 200_000
const edge_count = 1_000_000

type Timer { last: MonotonicTime }

fn Timer.report(edit self, what: Str) {
  now = Clock.monotonic()
  Console.print("{what.pad_end(28)}{(now - @last).ms()} ms")
  @last = now
}

data WrongCount { found: Int, wanted: Int }

fn check_count(found: Int, wanted: Int) {
  if found != wanted { fail WrongCount { found, wanted } }
}

fn check_lists(graph: Graph<Int, Int>) {
  var leaving = 0, arriving = 0
  for node in graph.nodes() {
    for arrow in graph.outgoing(node) { leaving += Int(arrow.source == node) }
    for arrow in graph.incoming(node) { arriving += Int(arrow.target == node) }
  }

  check_count(leaving, graph.edge_count())
  check_count(arriving, graph.edge_count())
}

fn main() {
  var timer = Timer { last: Clock.monotonic() }, rng = random.new(1), graph = Graph<Int, Int>.new()
  nodes: List<Node> = List.filled_by(node_count, n => graph.add_node(n))
  hub = nodes[0]
  var edges: List<Edge> = List.filled_by(edge_count, n => {
    source = if n % 2 == 0 { hub } else { nodes[rng.below(node_count)] }
    graph.add_edge(source, nodes[rng.below(node_count)], n)
  })

  timer.report("add")

  check_lists(graph)
  timer.report("walk both ways")

  view = graph.view().reversed().without_nodes([hub]).filter_edges((_, value) => value % 3 == 0)
  var shown = 0
  for node in view.nodes() { shown += view.out_degree(node) }
  check_count(shown, view.edge_count())
  timer.report("filter and walk a view")

  spokes = graph.outgoing(hub).map(arrow => arrow.edge)
  twin = graph.split_node(hub, -1, outgoing: spokes.reversed())
  check_count(graph.out_degree(twin), spokes.size)
  _ = graph.merge_nodes(hub, twin)
  check_count(graph.out_degree(hub), spokes.size)
  timer.report("split and merge the hub")

  for edge in edges[..edge_count / 4] { _ = graph.subdivide_edge(edge, 0, 0) }
  check_count(graph.edge_count(), edge_count + edge_count / 4)
  timer.report("subdivide a quarter")

  rng.shuffle(edit edges)
  for edge in edges[..edge_count / 2] { _ = graph.remove_edge(edge) }
  _ = graph.remove_node(hub)
  timer.report("remove half, and the hub")

  left = edges.count(edge => graph.has_edge(edge))
  moved = graph.compact()
  check_count(edges.count(edge => moved.edge(edge) is some(now) and graph.has_edge(now)), left)
  timer.report("compact and translate")

  check_lists(graph)
  timer.report("walk what's left")

  graph.clear()
  check_count(graph.nodes().count() + graph.edges().count(), 0)
  timer.report("clear")
}
