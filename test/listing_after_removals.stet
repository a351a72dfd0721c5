// Removes nearly all of a large graph in drawn orders, and then lists what's left as it's edited.
// Through a graph, a history or a view, that must take about as long as if it had always been
// small.

import random
import stablegraph { Graph, History, Node }
import ./measuring { check, time_of }

const large_size = 100_000
const kept_count = 5
const round_count = 2_000

type Order = forward | backward | shuffled | odd_ones_first

// A graph in which each node has a loop, with all but a few removed.
fn thinned(size: Size, order: Order, edit rng: random.Rng) -> Graph<Int, Int> {
  var graph = Graph<Int, Int>.new()
  var nodes: List<Node> = List.filled_by(size, n => graph.add_node(n))
  for node in nodes { _ = graph.add_edge(node, node, 0) }
  for _ in 0..kept_count { nodes.remove(rng.below(nodes.size)) }

  match order {
    :forward => {}
    :backward => nodes.reverse()
    :shuffled => rng.shuffle(edit nodes)
    :odd_ones_first => nodes = nodes.sorted_by(node => (graph.node(node) + 1) % 2)
  }

  for node in nodes { _ = graph.remove_node(node) }
  graph
}

fn check_lists(graph: Graph<Int, Int>, count: Size) {
  check(graph.nodes().count() == count and graph.edges().count() == count, "the graph has them all")

  view = graph.view().reversed()
  check(view.nodes().count() == count and view.edges().count() == count, "the view has them all")
}

fn list_while_editing(edit history: History<Int, Int>) {
  for n in 0..round_count {
    added = history.add_node(n)
    _ = history.add_edge(added, added, n)
    check_lists(history.graph, kept_count + 1)

    _ = history.remove_node(history.graph.nodes().first() else panic("one was just added"))
    history.close_step("Replace")
    check_lists(history.graph, kept_count)

    if n % 3 == 0 { _ = history.undo() }
    check_lists(history.graph, kept_count)
  }
}

fn time_at(size: Size, order: Order, edit rng: random.Rng) -> Duration {
  var history = History.start(thinned(size, order, edit rng), 10)
  time_of(() => list_while_editing(edit history))
}

fn main() {
  var rng = random.new(1)
  for order in Order.all {
    small = time_at(2 * kept_count, order, edit rng)
    large = time_at(large_size, order, edit rng)
    Console.print("{order.name}: {small}, and {large} after {large_size} removals")
    check(large <= small * 3 + 20ms, "listing takes no time for what was removed")
  }
}
