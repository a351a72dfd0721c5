#!/bin/sh
# No way of changing a graph may escape its history, so the compiler has to refuse each of these.
set -eu

mkdir -p tmp
program=tmp/escape.stet
trap 'rm -f "$program"' EXIT

check() {
  cat > "$program" <<END
import stablegraph { Graph, History }

fn main() {
  var history = History.start(Graph<Text, Int>.new(), 10)
  node = history.add_node("a")
  edge = history.add_edge(node, node, 1)
  $1
  Console.print("{history.graph.node(node)} {history.graph.edge(edge)}")
}
END
  stet check "$program" 2>&1
}

refuse() {
  if report=$(check "$1"); then echo "accepted: $1"; exit 1; fi
  echo "$report" | grep -q 'error: private-field' || { echo "$report"; exit 1; }
}

check 'history.set_node_value(node, "b")'
refuse 'history.graph.node(node) = "b"'
refuse 'history.graph.node(node).add("b")'
refuse 'history.graph.edge(edge) += 1'
refuse '_ = history.graph.remove_edge(edge)'
refuse '_ = history.graph.compact()'
refuse 'history.graph.clear()'
refuse 'history.graph = Graph.new()'
