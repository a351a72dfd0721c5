// Edits that move the ends of edges. An edge keeps its handle and its value through all of them.

part of stablegraph

// Makes an edge leave from another node.
pub fn Graph.set_source(edit self, edge: Edge, source: Node) fails Refused {
  claim succeeds == ((old self).has_edge(edge) and (old self).has_node(source))
  claim if fails { identical(self, old self) }
  claim if succeeds {
    @source_of(edge) == source and @target_of(edge) == (old self).target_of(edge)
  }

  claim every other: Edge { other == edge or @keeps_edge(old self, other) }
  claim @keeps_every_node(old self) and @keeps_edge_values(old self)

  @check_edge(edge)
  @check_node(source)
  @by_source.move_to(source.id.slot, edge.id.slot)
}

// Makes an edge arrive at another node.
pub fn Graph.set_target(edit self, edge: Edge, target: Node) fails Refused {
  claim succeeds == ((old self).has_edge(edge) and (old self).has_node(target))
  claim if fails { identical(self, old self) }
  claim if succeeds {
    @target_of(edge) == target and @source_of(edge) == (old self).source_of(edge)
  }

  claim every other: Edge { other == edge or @keeps_edge(old self, other) }
  claim @keeps_every_node(old self) and @keeps_edge_values(old self)

  @check_edge(edge)
  @check_node(target)
  @by_target.move_to(target.id.slot, edge.id.slot)
}

// Moves every edge of `absorbed` to `kept`, then removes `absorbed` and returns its value. Edges
// between the two become loops.
pub fn Graph.merge_nodes(edit self, kept: Node, absorbed: Node) -> N fails Refused {
  claim succeeds
    == ((old self).has_node(kept) and (old self).has_node(absorbed) and kept != absorbed)
  claim if fails { identical(self, old self) }
  claim if succeeds {
    identical(some(result), (old self).node_value(absorbed))
      and @has_retired_node(absorbed)
      and @node_count() == (old self).node_count() - 1
  }

  claim if succeeds {
    every edge: Edge {
      source = (old self).source_of(edge)
      target = (old self).target_of(edge)
      @source_of(edge) == (if source == absorbed { some(kept) } else { source })
        and @target_of(edge) == (if target == absorbed { some(kept) } else { target })
    }
  }

  claim every other: Node { other == absorbed or @keeps_node(old self, other) }
  claim @keeps_edge_values(old self)

  @check_node(kept)
  @check_node(absorbed)

  // Carrying on would remove the node that the caller means to keep.
  if kept == absorbed { fail :merge_with_itself(kept) }

  @by_source.move_all(absorbed.id.slot, kept.id.slot)
  @by_target.move_all(absorbed.id.slot, kept.id.slot)
  @node_arena.remove(absorbed.id)
}
