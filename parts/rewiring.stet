// Edits that move the ends of edges. An edge keeps its handle and its value through all of them.

part of stablegraph

// Which end of an edge is meant, where the two are treated alike.
type Side = source | target

// Makes an edge leave from another node.
pub fn Graph.set_source(edit self, edge: Edge, source: Node) fails Refused {
  claim succeeds == ((old self).has_edge(edge) and (old self).has_node(source))
  claim if fails reason { @blames_move(reason, edge, source) }
  claim if fails { identical(self, old self) }
  claim if succeeds { @sets_source(old self, edge, source) } by {
    move_keeps_order(@edge_arena, old @by_source, @by_source, edge, source.id.slot)
  }

  @check_edge(edge)
  @check_node(source)
  @by_source.move_to_end(source.id.slot, edge.id.slot)
}

// Makes an edge arrive at another node.
pub fn Graph.set_target(edit self, edge: Edge, target: Node) fails Refused {
  claim succeeds == ((old self).has_edge(edge) and (old self).has_node(target))
  claim if fails reason { @blames_move(reason, edge, target) }
  claim if fails { identical(self, old self) }
  claim if succeeds { @sets_target(old self, edge, target) } by {
    move_keeps_order(@edge_arena, old @by_target, @by_target, edge, target.id.slot)
  }

  @check_edge(edge)
  @check_node(target)
  @by_target.move_to_end(target.id.slot, edge.id.slot)
}

// Moves every edge of `absorbed` to `kept`, then removes `absorbed` and returns its value. Edges
// between the two become loops.
pub fn Graph.merge_nodes(edit self, kept: Node, absorbed: Node) -> N fails Refused {
  claim succeeds == (old self).can_merge(kept, absorbed)
  claim if fails reason { @blames_merge(reason, kept, absorbed) }
  claim if fails { identical(self, old self) }
  claim if succeeds { @merges_nodes(old self, kept, absorbed, result) }

  @check_merge(kept, absorbed)
  @by_source.move_all(absorbed.id.slot, kept.id.slot)
  @by_target.move_all(absorbed.id.slot, kept.id.slot)
  @node_arena.remove(absorbed.id)
}

fn Graph.check_merge(self, kept: Node, absorbed: Node) fails Refused {
  @check_node(kept)
  @check_node(absorbed)

  // Carrying on would remove the node that the caller means to keep.
  if kept == absorbed { fail :merge_with_itself(kept) }
}

// Adds a node with this value, and hands it some of the edges of `node`: those in `outgoing` then
// leave from the new node, and those in `incoming` arrive at it. A loop's ends move separately, so
// to keep it a loop, put it in both lists or in neither. The two nodes aren't otherwise joined.
pub fn Graph.split_node(
  edit self,
  node: Node,
  take value: N,
  outgoing: [Edge] = [],
  incoming: [Edge] = [],
) -> Node fails Refused {
  claim succeeds == (old self).can_split(node, outgoing, incoming)
  claim if fails reason { @blames_split(reason, node, outgoing, incoming) }
  claim if fails { identical(self, old self) }
  claim if succeeds { @splits_node(old self, result, value, outgoing, incoming) }

  @check_split(node, outgoing, incoming)
  added = @add_node(value)
  move_ends(edit @by_source, outgoing, added)
  move_ends(edit @by_target, incoming, added)
  proof split_keeps_order(@edge_arena, old @by_source, @by_source, outgoing, added.id.slot)
  proof split_keeps_order(@edge_arena, old @by_target, @by_target, incoming, added.id.slot)
  added
}

inline fn Graph.check_split(self, node: Node, outgoing: [Edge], incoming: [Edge]) fails Refused {
  @check_node(node)
  for edge in outgoing {
    if @source(edge) != node { fail :not_outgoing(edge, node) }
  }

  for edge in incoming {
    if @target(edge) != node { fail :not_incoming(edge, node) }
  }
}

fn move_ends(edit ends: Chains, edges: [Edge], node: Node) {
  require every edge in edges { ends.chain_of(edge.id.slot) is not none }
  claim every slot: Size {
    ends.chain_of(slot)
      == if edges.any(edge => edge.id.slot == slot) {
        some(node.id.slot)
      } else {
        (old ends).chain_of(slot)
      }
  }

  // In a split the node is new, and no handle is stale, so no two have the same slot.
  spec is_split = (old ends).size(node.id.slot) == 0 and every a in edges {
    every b in edges { a == b or a.id.slot != b.id.slot }
  }

  claim if is_split { hands_over(old ends, ends, edges, node.id.slot) }

  for done, edge in edges {
    invariant if is_split { hands_over(old ends, ends, edges[..done], node.id.slot) }

    spec between = ends
    ends.move_to_end(node.id.slot, edge.id.slot)
    prove if is_split {
      hands_over(old ends, ends, edges[..done] + [edge], node.id.slot)
    } by {
      hands_over_another(old ends, between, ends, edges[..done], edge, node.id.slot)
    }
  }
}

// Whether a chain now has just these edges in this order, and the other chains have lost just
// those.
spec fn hands_over(before: Chains, after: Chains, edges: [Edge], chain: Size) -> Bool {
  after.members(chain) == without_repeats(edges).map(edge => edge.id.slot) and every other: Size {
    other == chain
      or after.members(other) == before.members(other).filter(slot => not has_slot(edges, slot))
  }
}

spec fn has_slot(edges: [Edge], slot: Size) -> Bool { edges.any(edge => edge.id.slot == slot) }

// What `subdivide_edge` added.
pub data Subdivision { middle: Node, second_half: Edge }

// Puts a new node in the middle of an edge. The edge then ends at that node, and a new edge runs
// from there to the old target.
pub fn Graph.subdivide_edge(
  edit self,
  edge: Edge,
  take node_value: N,
  take edge_value: E,
) -> Subdivision fails Refused {
  claim succeeds == (old self).has_edge(edge)
  claim if fails { fails :unknown_edge(edge) }
  claim if fails { identical(self, old self) }
  claim if succeeds {
    @subdivides_edge(old self, edge, result, node_value, edge_value)
  }

  target = @target(edge)
  middle = @add_node(node_value)
  @set_target(edge, middle)
  Subdivision { middle, second_half: @add_edge(middle, target, edge_value) }
}
