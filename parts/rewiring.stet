// Edits that move the ends of edges. An edge keeps its handle and its value through all of them.

part of stablegraph

// Makes an edge leave from another node.
pub fn Graph.set_source(edit self, edge: Edge, source: Node) fails Refused {
  claim succeeds == ((old self).has_edge(edge) and (old self).has_node(source))
  claim if fails reason {
    @blames_stale_edge(reason, [edge]) or @blames_stale_node(reason, [source])
  }

  claim if fails { identical(self, old self) }
  claim if succeeds {
    @source_of(edge) == source and @target_of(edge) == (old self).target_of(edge)
  }

  claim every other: Edge { other == edge or @keeps_edge(old self, other) }
  claim @keeps_every_node(old self) and @keeps_edge_values(old self)

  claim every node: Node { @edges_to(node) == (old self).edges_to(node) }
  claim if succeeds {
    every node: Node {
      @edges_from(node) == list_after_move((old self).edges_from(node), edge, node == source)
    }
  } by {
    move_keeps_order(@edge_arena, old @by_source, @by_source, edge, source.id.slot)
  }

  @check_edge(edge)
  @check_node(source)
  @by_source.move_to(source.id.slot, edge.id.slot)
}

// Makes an edge arrive at another node.
pub fn Graph.set_target(edit self, edge: Edge, target: Node) fails Refused {
  claim succeeds == ((old self).has_edge(edge) and (old self).has_node(target))
  claim if fails reason {
    @blames_stale_edge(reason, [edge]) or @blames_stale_node(reason, [target])
  }

  claim if fails { identical(self, old self) }
  claim if succeeds {
    @target_of(edge) == target and @source_of(edge) == (old self).source_of(edge)
  }

  claim every other: Edge { other == edge or @keeps_edge(old self, other) }
  claim @keeps_every_node(old self) and @keeps_edge_values(old self)

  claim every node: Node { @edges_from(node) == (old self).edges_from(node) }
  claim if succeeds {
    every node: Node {
      @edges_to(node) == list_after_move((old self).edges_to(node), edge, node == target)
    }
  } by {
    move_keeps_order(@edge_arena, old @by_target, @by_target, edge, target.id.slot)
  }

  @check_edge(edge)
  @check_node(target)
  @by_target.move_to(target.id.slot, edge.id.slot)
}

// Moves every edge of `absorbed` to `kept`, then removes `absorbed` and returns its value. Edges
// between the two become loops.
pub fn Graph.merge_nodes(edit self, kept: Node, absorbed: Node) -> N fails Refused {
  claim succeeds
    == ((old self).has_node(kept) and (old self).has_node(absorbed) and kept != absorbed)
  claim if fails reason {
    @blames_stale_node(reason, [kept, absorbed])
      or (reason == :merge_with_itself(kept) and kept == absorbed)
  }

  claim if fails { identical(self, old self) }
  claim if succeeds {
    identical(some(result), (old self).node_value(absorbed))
      and @has_retired_node(absorbed)
      and @node_count() == (old self).node_count() - 1
  }

  claim if succeeds {
    every edge: Edge {
      source = (old self).source_of(edge)
      target = (old self).target_of(edge)
      @source_of(edge) == (if source == absorbed { some(kept) } else { source })
        and @target_of(edge) == (if target == absorbed { some(kept) } else { target })
    }
  }

  claim every other: Node { other == absorbed or @keeps_node(old self, other) }
  claim @keeps_edge_values(old self)

  // The absorbed node's edges go last, in their old order.
  claim if succeeds {
    @edges_from(kept) == (old self).edges_from(kept) + (old self).edges_from(absorbed)
      and @edges_to(kept) == (old self).edges_to(kept) + (old self).edges_to(absorbed)
  }

  claim every other: Node {
    other == kept or other == absorbed or @keeps_lists(old self, other)
  }

  @check_merge(kept, absorbed)
  @by_source.move_all(absorbed.id.slot, kept.id.slot)
  @by_target.move_all(absorbed.id.slot, kept.id.slot)
  @node_arena.remove(absorbed.id)
}

fn Graph.check_merge(self, kept: Node, absorbed: Node) fails Refused {
  @check_node(kept)
  @check_node(absorbed)

  // Carrying on would remove the node that the caller means to keep.
  if kept == absorbed { fail :merge_with_itself(kept) }
}

// Adds a node with this value, and hands it some of the edges of `node`: those in `outgoing` then
// leave from the new node, and those in `incoming` arrive at it. A loop's ends move separately, so
// to keep it a loop, put it in both lists or in neither. The two nodes aren't otherwise joined.
pub fn Graph.split_node(
  edit self,
  node: Node,
  take value: N,
  outgoing: [Edge] = [],
  incoming: [Edge] = [],
) -> Node fails Refused {
  claim succeeds
    == ((old self).has_node(node)
      and outgoing.all(edge => (old self).source_of(edge) == node)
      and incoming.all(edge => (old self).target_of(edge) == node))
  claim if fails reason {
    @blames_stale_node(reason, [node])
      or @blames_stale_edge(reason, outgoing + incoming)
      or (reason is :not_outgoing(edge, at)
        and at == node
        and outgoing.has(edge)
        and @source_of(edge) != node)
      or (reason is :not_incoming(edge, at)
        and at == node
        and incoming.has(edge)
        and @target_of(edge) != node)
  }

  claim if fails { identical(self, old self) }
  claim if succeeds { @adds_node(old self, result, value) }
  claim if succeeds {
    every edge: Edge {
      @source_of(edge)
          == (if outgoing.has(edge) { some(result) } else { (old self).source_of(edge) })
        and @target_of(edge)
          == (if incoming.has(edge) { some(result) } else { (old self).target_of(edge) })
    }
  }

  claim @keeps_edge_values(old self)

  // The edges that move come in the order given, and the rest keep theirs.
  claim if succeeds {
    @edges_from(result) == without_repeats(outgoing)
      and @edges_to(result) == without_repeats(incoming)
  }

  claim if succeeds {
    every other: Node {
      other == result
        or (@edges_from(other)
            == (old self).edges_from(other).filter(edge => not outgoing.has(edge))
          and @edges_to(other) == (old self).edges_to(other).filter(edge => not incoming.has(edge)))
    }
  }

  @check_split(node, outgoing, incoming)
  added = @add_node(value)
  move_ends(edit @by_source, outgoing, added)
  move_ends(edit @by_target, incoming, added)
  proof split_keeps_order(@edge_arena, old @by_source, @by_source, outgoing, added.id.slot)
  proof split_keeps_order(@edge_arena, old @by_target, @by_target, incoming, added.id.slot)
  added
}

inline fn Graph.check_split(self, node: Node, outgoing: [Edge], incoming: [Edge]) fails Refused {
  @check_node(node)
  for edge in outgoing {
    if @source(edge) != node { fail :not_outgoing(edge, node) }
  }

  for edge in incoming {
    if @target(edge) != node { fail :not_incoming(edge, node) }
  }
}

fn move_ends(edit ends: Chains, edges: [Edge], node: Node) {
  require every edge in edges { ends.chain_of(edge.id.slot) is not none }
  claim every slot: Size {
    ends.chain_of(slot)
      == if edges.any(edge => edge.id.slot == slot) {
        some(node.id.slot)
      } else {
        (old ends).chain_of(slot)
      }
  }

  // In a split the node is new, and no handle is stale, so no two have the same slot.
  spec is_split = (old ends).size(node.id.slot) == 0 and every a in edges {
    every b in edges { a == b or a.id.slot != b.id.slot }
  }

  claim if is_split { hands_over(old ends, ends, edges, node.id.slot) }

  for done, edge in edges {
    invariant if is_split { hands_over(old ends, ends, edges[..done], node.id.slot) }

    spec between = ends
    ends.move_to(node.id.slot, edge.id.slot)
    prove if is_split {
      hands_over(old ends, ends, edges[..done] + [edge], node.id.slot)
    } by {
      hands_over_another(old ends, between, ends, edges[..done], edge, node.id.slot)
    }
  }
}

// Whether a chain now has just these edges in this order, and the other chains have lost just
// those.
spec fn hands_over(before: Chains, after: Chains, edges: [Edge], chain: Size) -> Bool {
  after.members(chain) == without_repeats(edges).map(edge => edge.id.slot) and every other: Size {
    other == chain
      or after.members(other) == before.members(other).filter(slot => not has_slot(edges, slot))
  }
}

spec fn has_slot(edges: [Edge], slot: Size) -> Bool { edges.any(edge => edge.id.slot == slot) }

// What `subdivide_edge` added.
pub data Subdivision { middle: Node, second_half: Edge }

// Puts a new node in the middle of an edge. The edge then ends at that node, and a new edge runs
// from there to the old target.
pub fn Graph.subdivide_edge(
  edit self,
  edge: Edge,
  take node_value: N,
  take edge_value: E,
) -> Subdivision fails Refused {
  claim succeeds == (old self).has_edge(edge)
  claim if fails { fails :unknown_edge(edge) }
  claim if fails { identical(self, old self) }
  claim if succeeds {
    @adds_node(old self, result.middle, node_value)
      and @source_of(edge) == (old self).source_of(edge)
      and @target_of(edge) == result.middle
      and identical(@edge_value(edge), (old self).edge_value(edge))
  }

  claim if succeeds {
    not (old self).has_edge(result.second_half)
      and @source_of(result.second_half) == result.middle
      and @target_of(result.second_half) == (old self).target_of(edge)
      and identical(@edge_value(result.second_half), some(edge_value))
      and @edge_count() == (old self).edge_count() + 1
  }

  claim if succeeds {
    every other: Edge {
      other == edge or other == result.second_half or @keeps_edge(old self, other)
    }
  }

  // The first half keeps its place at the source, and the second goes last at the target.
  claim if succeeds {
    every node: Node {
      node == result.middle
        or (@edges_from(node) == (old self).edges_from(node)
          and @edges_to(node)
            == (old self).edges_to(node).filter(other => other != edge)
              + (if (old self).target_of(edge) == node { [result.second_half] } else { [] }))
    }
  }

  target = @target(edge)
  middle = @add_node(node_value)
  @set_target(edge, middle)
  Subdivision { middle, second_half: @add_edge(middle, target, edge_value) }
}
