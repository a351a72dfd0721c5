// Undoes two long steps beside a large value, and checks that the peak memory is at most twice what
// it is beside a small one.

import stablegraph { Edge, Graph, History }
import ./measuring { check, peak_bytes }

const edit_count = 200_000

fn set_node_and_undo<E: Owned + Copy>(edge_value: E) {
  var graph = Graph<Int, E>.new()
  node = graph.add_node(-1)
  _ = graph.add_edge(node, node, edge_value)

  var history = History.start(graph, 10)
  for n in 0..edit_count { history.set_node_value(node, n) }
  history.close_step("Set")
  _ = history.undo()
  check(history.graph.node(node) == -1, "the node has its value back")
}

fn remove_node_and_undo<N: Owned + Copy + Equal>(first_value: N, second_value: N) {
  var graph = Graph<N, Int>.new()
  first = graph.add_node(first_value)
  second = graph.add_node(second_value)
  edges: List<Edge> = List.filled_by(edit_count, n => graph.add_edge(first, second, n))

  var history = History.start(graph, 10)
  _ = history.remove_node(first)
  history.close_step("Delete")
  _ = history.undo()
  check(history.graph.node(first) == first_value, "the node has its value back")
  check(history.graph.outgoing(first).map(arrow => arrow.edge) == edges, "its edges are in order")
}

fn check_peak(what: Str, with_small: Int) {
  with_large = peak_bytes()
  Console.print("{what}: {with_small >> 20} MB, and {with_large >> 20} MB beside a large value")
  check(with_large <= 2 * with_small, "the peak is at most twice as high")
}

// The peak never goes down, so the step that needs less memory comes first.
fn main() {
  set_node_and_undo(1)
  after_setting = peak_bytes()
  set_node_and_undo([u8(1); 4096])
  check_peak("setting a node", after_setting)

  remove_node_and_undo(1, 2)
  after_removing = peak_bytes()
  remove_node_and_undo([u8(1); 4096], [u8(2); 4096])
  check_peak("removing a node", after_removing)
}
