// Takes back a large import in each of 20 histories, and keeps them all. If a history held on to an
// import's memory, the peak would grow with each one.

import stablegraph { Edge, Graph, History, Node }
import ./measuring { check, peak_bytes, time_of }

const history_count = 20
const import_size = 200_000

type Diagram = History<Int, Int>

// Returns a few of the handles, from the first to the last.
fn import_at(edit history: Diagram, hub: Node) -> List<(Node, Edge)> {
  var some_added = List<(Node, Edge)>()
  for n in 1..=import_size {
    node = history.add_node(n)
    edge = history.add_edge(hub, node, n)
    if n == 1 or n % 1000 == 0 { some_added.push((node, edge)) }
  }

  some_added
}

fn import_and_take_back(is_cancelled: Bool) -> Diagram {
  var history: Diagram = History.start(Graph.new(), 10)
  a = history.add_node(-1)
  history.close_step("First")
  added = import_at(edit history, a)
  if is_cancelled {
    history.cancel_step()
    check(history.undo_labels() == ["First"] and history.graph.node(a) == -1, "the rest stays")
  } else {
    history.close_step("Import")
    _ = history.undo()
    history.set_node_value(a, -2)
    history.close_step("Rename")
    check(history.undo_labels() == ["Rename", "First"], "the other steps stay")
    check(history.graph.node(a) == -2, "the first node still works")
  }

  next = history.add_node(0)
  check(history.graph.nodes().list() == [a, next], "the next node is listed last")
  check("{next}" == "node {import_size + 1}", "the next node's handle is new")
  for (node, edge) in added {
    check(not history.graph.has_node(node) and not history.graph.has_edge(edge), "it's refused")
  }

  history
}

fn check_memory(is_cancelled: Bool) {
  var histories: List<Diagram> = [import_and_take_back(is_cancelled)]
  after_one = peak_bytes()
  while histories.size < history_count { histories.push(import_and_take_back(is_cancelled)) }
  after_all = peak_bytes()

  Console.print("{after_one >> 20} MB for one, and {after_all >> 20} MB for {histories.size}")
  check(after_all <= 2 * after_one, "the peak is at most twice as high")
}

// The graph's lists are just full, so giving back their room after each cancel would copy them.
fn check_small_cancels() {
  var graph = Graph<Int, Int>.new()
  hub = graph.add_node(0)
  for n in 1..1_048_576 { _ = graph.add_node(n) }

  var history = History.start(graph, 10)
  took = time_of(() => {
    for n in 0..100_000 {
      _ = history.add_edge(hub, history.add_node(n), n)
      history.cancel_step()
    }
  })

  Console.print("{took} to add and cancel 100,000 times")
  check(took < 1s, "a small cancel takes no time for the rest of the graph")
}

fn main() {
  check_memory(is_cancelled: true)
  check_memory(is_cancelled: false)
  check_small_cancels()
}
