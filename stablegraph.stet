// An editable directed multigraph of your own nodes and edges, with handles that survive edits.

pub module

import ./handles
import ./storage/arena { Arena }

pub type Node = handles.Node
pub type Refused = handles.Refused

// A graph whose nodes each carry an N.
pub type Graph<N: Owned> { node_arena: Arena<N> }
  // Once a handle has stopped working, nothing makes it work again.
  claim every pub method except [node] {
    every node: Node {
      if (old self).has_retired_node(node) { @has_retired_node(node) }
    }
  }

pub fn Graph.new() -> Graph<N> {
  claim result.node_count() == 0
  claim every node: Node { not result.has_node(node) }

  Graph { node_arena: Arena.new() }
}

pub fn Graph.node_count(self) -> Size { @node_arena.size() }

pub fn Graph.has_node(self, node: Node) -> Bool { @node_arena.has(node.id) }

// Returns a node's value, and not a copy, so `graph.node(handle).x += 1` changes it in place.
pub fn Graph.node(self, node: Node) -> edit N fails Refused {
  @node_arena.get(node.id) else fail :unknown_node(node)
}

pub fn Graph.add_node(edit self, take value: N) -> Node {
  claim not (old self).has_node(result) and identical(@node_value(result), some(value))
  claim @node_count() == (old self).node_count() + 1
  claim every other: Node { other == result or @keeps_node(old self, other) }

  Node { id: @node_arena.add(value) }
}

// Removes a node, and returns its value.
pub fn Graph.remove_node(edit self, node: Node) -> N fails Refused {
  claim fails == not (old self).has_node(node)
  claim if fails { identical(self, old self) }
  claim if succeeds {
    identical(some(result), (old self).node_value(node))
      and @has_retired_node(node)
      and @node_count() == (old self).node_count() - 1
  }

  claim every other: Node { other == node or @keeps_node(old self, other) }

  @check_node(node)
  @node_arena.remove(node.id)
}

fn Graph.check_node(self, node: Node) fails Refused {
  if not @has_node(node) { fail :unknown_node(node) }
}

// The claims are written in terms of these definitions, which are never compiled.

pub spec fn Graph.node_value(self, node: Node) -> N? { @node_arena.get(node.id) }

// Whether a handle is refused, and is too old for the graph to issue from now on.
pub spec fn Graph.has_retired_node(self, node: Node) -> Bool { @node_arena.has_retired(node.id) }

// Whether a handle names the same value as it did before, or is still refused.
pub spec fn Graph.keeps_node(self, before: Graph<N>, node: Node) -> Bool {
  identical(@node_value(node), before.node_value(node))
}
