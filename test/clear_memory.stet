// Fills and clears 20 graphs in turn, and keeps them all. If a cleared graph held on to its memory,
// the peak would grow with each one.

import stablegraph { Graph }
import ./measuring { check, peak_bytes }

const graph_count = 20
const edge_count = 200_000

fn fill_and_clear(edit graph: Graph<Int, Int>) {
  var last = graph.add_node(0)
  for n in 1..=edge_count {
    next = graph.add_node(n)
    _ = graph.add_edge(last, next, n)
    last = next
  }

  graph.clear()
}

fn main() {
  var graphs = List.filled_by(graph_count, _ => Graph<Int, Int>.new())
  fill_and_clear(edit graphs[0])
  after_one = peak_bytes()
  for edit graph in graphs[1..] { fill_and_clear(edit graph) }
  after_all = peak_bytes()

  Console.print("{after_one >> 20} MB for one graph, and {after_all >> 20} MB for {graphs.size}")
  check(after_all <= 2 * after_one, "the peak is at most twice as high")
}
