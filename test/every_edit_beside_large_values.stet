// Records, undoes, redoes and cancels each kind of edit, and checks that neither the time nor the
// memory depends on the size of a type of value that the edit doesn't add, remove or set.

import stablegraph { Edge, Graph, History, Node }
import ./measuring { check, peak_bytes, time_of }

const edit_count = 10_000
const large_size = 65_536

// Subdividing is the only edit that's missing, since it adds a value of each type.
table Edit       | touches_node: Bool | touches_edge: Bool {
  add_node       | true               | false
  remove_node    | true               | false
  set_node_value | true               | false
  split_merge    | true               | false
  add_edge       | false              | true
  remove_edge    | false              | true
  set_edge_value | false              | true
  set_source     | false              | false
  set_target     | false              | false
  clear          | false              | false
}

type Bench<N: Owned + Copy, E: Owned + Copy> { history: History<N, E>, node: Node, edge: Edge }

fn Bench.new(node_value: N, edge_value: E) -> Bench<N, E> {
  var graph = Graph<N, E>.new()
  node = graph.add_node(node_value)
  edge = graph.add_edge(node, node, edge_value)
  Bench { history: History.start(graph, edit_count), node, edge }
}

fn Bench.make(edit self, kind: Edit, node_value: N, edge_value: E) {
  edit history = @history
  match kind {
    :add_node => _ = history.add_node(node_value)
    :remove_node => _ = history.remove_node(history.add_node(node_value))
    :set_node_value => history.set_node_value(@node, node_value)
    :split_merge => _ = history.merge_nodes(@node, history.split_node(@node, node_value, [@edge]))
    :add_edge => _ = history.add_edge(@node, @node, edge_value)
    :remove_edge => _ = history.remove_edge(history.add_edge(@node, @node, edge_value))
    :set_edge_value => history.set_edge_value(@edge, edge_value)
    :set_source => history.set_source(@edge, @node)
    :set_target => history.set_target(@edge, @node)
    :clear => history.clear()
  }
}

// Makes the edit many times in one step, and then many times in steps of their own.
fn exercise<N: Owned + Copy, E: Owned + Copy>(kind: Edit, node_value: N, edge_value: E) {
  var bench = Bench.new(node_value, edge_value)
  for _ in 0..edit_count { bench.make(kind, node_value, edge_value) }
  bench.history.close_step("Long")
  check(bench.history.undo() == "Long" and bench.history.redo() == "Long", "the step is kept")

  for _ in 0..edit_count {
    bench.make(kind, node_value, edge_value)
    bench.history.cancel_step()
    bench.make(kind, node_value, edge_value)
    bench.history.close_step("Short")
  }

  for _ in 0..edit_count { check(bench.history.undo() == "Short", "each step is kept") }
}

fn main() {
  small_times = Edit.all.map(kind => time_of(() => exercise(kind, 1, 1)))
  small_peak = peak_bytes()

  large = [u8(1); large_size]
  for kind in Edit.all {
    var slowest = 0ms
    if not kind.touches_node { slowest = time_of(() => exercise(kind, large, 1)) }
    if not kind.touches_edge {
      slowest = max(slowest, time_of(() => exercise(kind, 1, large)))
    }

    small_time = small_times[Int(kind)]
    Console.print("{kind.name}: {small_time}, and {slowest} beside large values")
    check(peak_bytes() <= 2 * small_peak, "{kind.name} takes no memory for the large values")
    check(slowest <= small_time * 3 + 20ms, "{kind.name} takes no time for the large values")
  }
}
