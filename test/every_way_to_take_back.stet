// Tries each way that an addition can be taken back for good, in 20 histories that are all kept.
// Whichever it is, the peak memory must stay close to that of one history.

import stablegraph { Graph, History, Node }
import ./measuring { check, peak_bytes }

const history_count = 20
const import_size = 50_000

type Diagram = History<Int, Int>
type Import = nodes | edges | both | added_and_removed | added_and_cleared
type Way = cancel | undo_and_edit | undo_and_clear | undo_and_stop | small_steps | bit_by_bit

fn add(edit history: Diagram, hub: Node, kind: Import, count: Size) {
  for n in 0..count {
    node = if kind is :edges { hub } else { history.add_node(n) }
    if kind is not :nodes { _ = history.add_edge(node, node, n) }
  }

  if kind is :added_and_cleared { history.clear() }
  if kind is :added_and_removed {
    for node in history.graph.nodes().list() { _ = history.remove_node(node) }
  }
}

fn add_and_take_back(kind: Import, way: Way) -> Diagram {
  var history: Diagram = History.start(Graph.new(), Int.max_value())
  hub = history.add_node(0)
  history.close_step("First")

  step_count = if way is :small_steps | :bit_by_bit { import_size } else { 1 }
  for _ in 0..step_count {
    add(edit history, hub, kind, import_size / step_count)
    if way is :cancel { history.cancel_step() } else { history.close_step("Import") }
  }

  if way is :cancel { return history }
  for _ in 0..step_count {
    check(history.undo() == "Import", "the import is undone")
    if way is :bit_by_bit {
      history.set_node_value(hub, 1)
      history.close_step("Rename")
      _ = history.undo()
    }
  }

  if way is :undo_and_stop { return History.start(history.stop(), 10) }
  if way is :undo_and_clear { history.clear() } else { history.set_node_value(hub, 1) }
  history.close_step("Next")
  history
}

// A step that removes or clears everything can only be made once.
fn can_combine(kind: Import, way: Way) -> Bool {
  kind is :nodes | :edges | :both or way is not :small_steps | :bit_by_bit
}

fn each_way<F>(visit: fn(Import, Way) fails F) fails F {
  for kind in Import.all {
    for way in Way.all.filter(way => can_combine(kind, way)) { visit(kind, way) }
  }
}

// The peak is that of the costliest way, and whatever is kept by then comes on top of it.
fn main() {
  each_way((kind, way) => _ = add_and_take_back(kind, way))
  with_none_kept = peak_bytes()

  var kept = List<Diagram>()
  for _ in 0..history_count {
    each_way((kind, way) => kept.push(add_and_take_back(kind, way)))
    check(peak_bytes() <= with_none_kept * 3 / 2, "the memory is given back")
  }

  Console.print("{with_none_kept >> 20} MB, and {peak_bytes() >> 20} MB with {kept.size} kept")
}
