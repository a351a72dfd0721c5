// Packing a graph together after removals, which replaces every handle.

part of stablegraph

// The table from the handles that worked before a `compact` to those that work after it.
pub type Compaction { nodes: Moves, edges: Moves }

// Returns a node's new handle, or none if the old one didn't work just before the compaction.
pub fn Compaction.node(self, node: Node) -> Node? { Node { id: try @nodes.new_id(node.id) } }

// Returns an edge's new handle, or none if the old one didn't work just before the compaction.
pub fn Compaction.edge(self, edge: Edge) -> Edge? { Edge { id: try @edges.new_id(edge.id) } }

// Whether the table turns one list of edges into the other, item by item.
pub spec fn Compaction.translates(self, before: [Edge], after: [Edge]) -> Bool {
  before.size == after.size and every i in 0..before.size { @edge(before[i]) == after[i] }
}

// Packs the nodes and edges together, in the same order, and frees the slots of those that were
// removed. Every handle is replaced, so translate the ones that you keep through the result.
pub fn Graph.compact(edit self) -> Compaction {
  // The table has just the handles that worked, and each leads to the same thing.
  claim every node: Node {
    if result.node(node) is some(moved) {
      @has_node(moved) and identical(@node_value(moved), (old self).node_value(node))
    } else {
      not (old self).has_node(node)
    }
  }

  claim every edge: Edge {
    if result.edge(edge) is some(moved) {
      identical(@edge_value(moved), (old self).edge_value(edge))
        and (old self).source_of(edge) is some(source)
        and result.node(source) is some(new_source)
        and (old self).target_of(edge) is some(target)
        and result.node(target) is some(new_target)
        and @runs(moved, new_source, new_target)
    } else {
      not (old self).has_edge(edge)
    }
  }

  // Each node's edges keep their order.
  claim every node: Node {
    if result.node(node) is some(moved) {
      result.translates((old self).edges_from(node), @edges_from(moved))
        and result.translates((old self).edges_to(node), @edges_to(moved))
    }
  } by {
    renumbering_keeps_order(old @edge_arena, @edge_arena, old @by_source, result, node.id.slot)
    renumbering_keeps_order(old @edge_arena, @edge_arena, old @by_target, result, node.id.slot)
  }

  // The handles sort as they did, so `nodes` and `edges` keep their order too.
  claim every a: Node {
    every b: Node {
      if a < b and result.node(a) is some(new_a) and result.node(b) is some(new_b) { new_a < new_b }
    }
  }

  claim every a: Edge {
    every b: Edge {
      if a < b and result.edge(a) is some(new_a) and result.edge(b) is some(new_b) { new_a < new_b }
    }
  }

  // Nothing is added.
  claim @node_count() == (old self).node_count() and @edge_count() == (old self).edge_count()

  // No old handle works any more, and no slot is left empty.
  claim every node: Node {
    if (old self).has_node(node) { @has_retired_node(node) }
  }

  claim every edge: Edge {
    if (old self).has_edge(edge) { @has_retired_edge(edge) }
  }

  claim @node_arena.slot_count() == @node_count() and @edge_arena.slot_count() == @edge_count()

  nodes = @node_arena.compact()
  edges = @edge_arena.compact()
  @by_source = @by_source.renumbered(nodes, edges)
  @by_target = @by_target.renumbered(nodes, edges)
  Compaction { nodes, edges }
}
