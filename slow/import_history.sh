#!/bin/sh
# As slow/import.sh does for a plain graph, checks that a program which uses a history can promise
# never to panic or hang. It takes over a minute, so run it by hand from the project's top.
set -eu

. slow/shared.sh
start_program

cat > src/main.stet <<'END'
must not panic
must terminate

import local/stablegraph { Graph, History }

data Track { km: F64 }

fn main() {
  var draft = History.start(Graph<Text, Track>.new(), 5)
  north = draft.add_node("north")
  line = draft.add_edge(north, north, Track { km: 4.0 })
  draft.close_step("Draw")

  south = draft.split_node(north, "south", incoming: [line])
  halt = draft.subdivide_edge(line, "halt", Track { km: 1.0 }).middle
  draft.set_node_value(south, "far south")
  draft.set_edge_value(line, Track { km: 3.0 })
  _ = draft.merge_nodes(south, halt)
  _ = draft.remove_node(north)
  draft.close_step("Move")
  _ = draft.undo()
  _ = draft.redo()
  _ = draft.undo()
  _ = draft.remove_edge(line)
  draft.clear()
  draft.cancel_step()
  Console.print("{draft.graph.edge(line).km} km")
  for label in draft.undo_labels() + draft.redo_labels() { Console.print(label) }

  _ = draft.compact()
  Console.print("{draft.stop().node_count()} station")
}
END

prove_and_expect '4 km' Draw Move '1 station'
