// Undoes steps beside a million parallel edges, checks the order and prints the times. A step that
// copied the graph or searched a node's list would be far too slow to finish.

import stablegraph { Edge, Graph, History, Node }
import ./measuring { check, print_time }

const edge_count = 1_000_000
const cut_count = 100_000

fn outgoing(graph: Graph<Text, Int>, node: Node) -> List<Edge> {
  graph.outgoing(node).map(arrow => arrow.edge)
}

fn close_and_undo(edit history: History<Text, Int>, label: Str) {
  history.close_step(label)
  check(history.undo() == label, "the step is undone")
}

fn main() {
  var graph = Graph<Text, Int>.new()
  [a, b, c] = ["a", "b", "c"].map(name => graph.add_node(name)) else never
  for n, (source, target) in [(a, b), (a, c), (b, b), (a, b), (b, c)] {
    _ = graph.add_edge(source, target, n + 1)
  }

  added: List<Edge> = List.filled_by(edge_count, n => graph.add_edge(a, b, n))
  order = outgoing(graph, a)
  middle = added[edge_count / 2]
  var history = History.start(graph, 10)

  print_time("cut and undo 100,000 times", () => {
    for _ in 0..cut_count {
      _ = history.remove_edge(middle)
      close_and_undo(edit history, "Cut")
    }
  })

  print_time("bend and cancel 100,000 times", () => {
    for _ in 0..cut_count {
      _ = history.subdivide_edge(middle, "bend", 0)
      history.set_source(middle, c)
      history.cancel_step()
    }
  })

  print_time("clear, undo and redo 100,000 times", () => {
    for _ in 0..cut_count {
      history.clear()
      close_and_undo(edit history, "Clear")
      check(history.redo() == "Clear", "the step is redone")
      _ = history.undo()
    }
  })

  print_time("remove the hub, and undo", () => {
    _ = history.remove_node(a)
    close_and_undo(edit history, "Delete")
  })

  print_time("merge the hub, and undo", () => {
    _ = history.merge_nodes(c, a)
    close_and_undo(edit history, "Merge")
  })

  print_time("split the hub, and undo", () => {
    _ = history.split_node(a, "twin", outgoing: order.reversed())
    close_and_undo(edit history, "Split")
  })

  print_time("redo that, and undo", () => {
    check(history.redo() == "Split", "the step is redone")
    _ = history.undo()
  })

  check(outgoing(history.stop(), a) == order, "the hub's edges are in their old order")
}
