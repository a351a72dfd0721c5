// Uses a graph of a million nodes or edges as a worklist. Searching for the first through the slots
// of what was removed would take many minutes, so each loop gives up long before that.

import stablegraph { Graph, Node }
import ./measuring { check, print_time_within }

const item_count = 1_000_000

// An optimized build takes about a hundredth of this.
const time_limit = 5s

fn take_nodes() {
  var graph = Graph<Int, Int>.new()
  for n in 0..item_count { _ = graph.add_node(n) }
  print_time_within(time_limit, "taking the first node", item_count, n => {
    check(graph.nodes().first() is some(node) and graph.remove_node(node) == n, "it's in order")
  })

  check(graph.nodes().first() is none, "no node is left")
}

fn take_edges() {
  var graph = Graph<Int, Int>.new()
  node = graph.add_node(0)
  for n in 0..item_count { _ = graph.add_edge(node, node, n) }
  print_time_within(time_limit, "taking the first edge", item_count, n => {
    edge = graph.edges().first()?.edge
    check(edge is some(first) and graph.remove_edge(first) == n, "it's in order")
  })

  check(graph.edges().first() is none, "no edge is left")
}

fn add_before_a_gap() {
  var graph = Graph<Int, Int>.new()
  nodes: List<Node> = List.filled_by(item_count, n => graph.add_node(n))
  for node in reverse nodes[..item_count - 1] { _ = graph.remove_node(node) }
  print_time_within(time_limit, "adding and removing before a gap", 100_000, n => {
    added = graph.add_node(n)
    check(graph.nodes().first() == added, "the new node is first")
    _ = graph.remove_node(added)
    check(graph.nodes().first() == nodes.last(), "the millionth is first")
  })
}

fn main() {
  take_nodes()
  take_edges()
  add_before_a_gap()
}
