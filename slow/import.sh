#!/bin/sh
# Adds the package to a new program, as a user would. It must bring no warning of panics or endless
# loops, and the program must be able to promise that it has neither, with types of its own. It
# takes over a minute on a new machine, so run it by hand from the project's top.
set -eu

. slow/shared.sh
start_program

cat > src/main.stet <<'END'
must not panic
must terminate

import local/stablegraph { Graph }

unique type Station { name: Text }
data Track { km: F64 }

fn main() {
  var map = Graph<Station, Track>.new()
  east = map.add_node(Station { name: "east" })
  line = map.add_edge(east, east, Track { km: 2.5 })
  west = map.split_node(east, Station { name: "west" }, incoming: [line])
  halt = map.subdivide_edge(line, Station { name: "halt" }, Track { km: 1.5 }).middle
  _ = map.merge_nodes(west, halt)

  open = map.view().reversed().filter_nodes((_, station) => station.name != "halt")
  long = open.filter_edges((_, track) => track.km > 2.0)
  for arrow in long.outgoing(west) { Console.print(long.node(arrow.target).name) }
  Console.print("{long.node_count()} stations, {long.edge_count()} track")

  _ = map.remove_node(west)
  _ = map.compact()
  for node in map.nodes() { Console.print(map.node(node).name) }

  map.clear()
  Console.print("{map.node_count()} stations")
}
END

prove_and_expect east '2 stations, 1 track' east '0 stations'
