// Undoes steps beside a million parallel edges, checks the order and prints the times. A step that
// copied the graph or searched a node's list would be far too slow to finish.

import stablegraph { Edge, Graph, History, Node }

const edge_count = 1_000_000
const cut_count = 100_000

type Outcome = wrong_order | nothing_to_undo | nothing_to_redo

fn timed<F>(what: Str, work: fn() fails F) fails F {
  start = Clock.monotonic()
  work()
  Console.print("{what.pad_end(36)}{(Clock.monotonic() - start).ms()} ms")
}

fn outgoing(graph: Graph<Text, Int>, node: Node) -> List<Edge> {
  graph.outgoing(node).map(arrow => arrow.edge)
}

fn close_and_undo(edit history: History<Text, Int>, label: Str) {
  history.close_step(label)
  if history.undo() != label { fail Outcome.nothing_to_undo }
}

fn main() {
  var graph = Graph<Text, Int>.new()
  [a, b, c] = ["a", "b", "c"].map(name => graph.add_node(name)) else never
  for n, (source, target) in [(a, b), (a, c), (b, b), (a, b), (b, c)] {
    _ = graph.add_edge(source, target, n + 1)
  }

  added: List<Edge> = List.filled_by(edge_count, n => graph.add_edge(a, b, n))
  order = outgoing(graph, a)
  middle = added[edge_count / 2]
  var history = History.start(graph, 10)

  timed("cut and undo 100,000 times", () => {
    for _ in 0..cut_count {
      _ = history.remove_edge(middle)
      close_and_undo(edit history, "Cut")
    }
  })

  timed("bend and cancel 100,000 times", () => {
    for _ in 0..cut_count {
      _ = history.subdivide_edge(middle, "bend", 0)
      history.set_source(middle, c)
      history.cancel_step()
    }
  })

  timed("clear, undo and redo 100,000 times", () => {
    for _ in 0..cut_count {
      history.clear()
      close_and_undo(edit history, "Clear")
      if history.redo() != "Clear" { fail Outcome.nothing_to_redo }
      _ = history.undo()
    }
  })

  timed("remove the hub, and undo", () => {
    _ = history.remove_node(a)
    close_and_undo(edit history, "Delete")
  })

  timed("merge the hub, and undo", () => {
    _ = history.merge_nodes(c, a)
    close_and_undo(edit history, "Merge")
  })

  timed("split the hub, and undo", () => {
    _ = history.split_node(a, "twin", outgoing: order.reversed())
    close_and_undo(edit history, "Split")
  })

  timed("redo that, and undo", () => {
    if history.redo() != "Split" { fail Outcome.nothing_to_redo }
    _ = history.undo()
  })

  if outgoing(history.stop(), a) != order { fail Outcome.wrong_order }
}
