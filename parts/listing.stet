// Loops over a graph's nodes and edges.
//
// An iterator borrows its graph and allocates nothing. To edit the graph as you go, call `.list()`
// on the iterator first.
//
// Each iterator has a spec function `will_give`, which says what's still to come. Its `next` gives
// one of those items and takes it off, and only ends when none is left, so each comes exactly once.
// Its `remaining` has the same items in order, for the claims about order and length.

part of stablegraph

// Every node, in the order of their slots.
pub fn Graph.nodes(self) -> Nodes<N> {
  claim every node: Node { result.will_give(node) == @has_node(node) }
  claim result.remaining().size == @node_count()

  Nodes { arena: @node_arena, next_slot: 0 }
}

// Every edge, in the order of their slots.
pub fn Graph.edges(self) -> Arrows<N, E> {
  claim every arrow: Arrow { result.will_give(arrow) == @has_arrow(arrow) }
  claim result.remaining().size == @edge_count()

  Arrows { graph: self, left: :from_slot(0) }
}

// The edges that leave a node, in the order that they were attached to it.
pub fn Graph.outgoing(self, node: Node) -> Arrows<N, E> fails Refused {
  claim fails == not @has_node(node)
  claim if fails { fails :unknown_node(node) }
  claim if succeeds {
    every arrow: Arrow {
      result.will_give(arrow) == (@has_arrow(arrow) and arrow.source == node)
    }
  }

  claim if succeeds { result.remaining_edges() == @edges_from(node) }

  @check_node(node)
  Arrows { graph: self, left: :chain(@by_source.walk(node.id.slot)) }
}

// The edges that arrive at a node, in the order that they were attached to it.
pub fn Graph.incoming(self, node: Node) -> Arrows<N, E> fails Refused {
  claim fails == not @has_node(node)
  claim if fails { fails :unknown_node(node) }
  claim if succeeds {
    every arrow: Arrow {
      result.will_give(arrow) == (@has_arrow(arrow) and arrow.target == node)
    }
  }

  claim if succeeds { result.remaining_edges() == @edges_to(node) }

  @check_node(node)
  Arrows { graph: self, left: :chain(@by_target.walk(node.id.slot)) }
}

pub type Nodes<N: Owned> { arena: read Arena<N>, next_slot: Size }
  claim @arena.is_start(@next_slot)

pub spec fn Nodes.will_give(self, node: Node) -> Bool {
  @arena.has(node.id) and node.id.slot >= @next_slot
}

pub spec fn Nodes.remaining(self) -> List<Node> {
  @arena.ids_from(@next_slot).map(id => Node { id })
}

pub Nodes<N> is Iterator {
  fn next(edit self) -> Node? {
    claim every node: Node {
      Int((old self).will_give(node)) == Int(result == node) + Int(@will_give(node))
    }

    claim if result is none {
      every node: Node { not @will_give(node) }
    }

    claim if result is some(node) {
      (old self).remaining() == [node] + @remaining()
    } else {
      (old self).remaining() == [] and @remaining() == []
    }

    id = try @arena.first_from(@next_slot)
    @next_slot = id.slot + 1
    Node { id }
  }
}

pub type Arrows<N: Owned, E: Owned> { graph: read Graph<N, E>, left: EdgesLeft }
  claim if @left is :from_slot(start) { @graph.edge_arena.is_start(start) }
  claim if @left is :chain(walk) {
    every slot in walk.rest { @graph.edge_at(slot) is not none }
  }

type EdgesLeft = from_slot(Size) | chain(Walk)

pub spec fn Arrows.will_give(self, arrow: Arrow) -> Bool {
  slot = arrow.edge.id.slot
  @graph.has_arrow(arrow) and match @left {
    :from_slot(start) => slot >= start
    :chain(walk) => walk.rest.has(slot)
  }
}

pub spec fn Arrows.remaining_edges(self) -> List<Edge> {
  match @left {
    :from_slot(start) => @graph.edge_arena.ids_from(start).map(id => Edge { id })
    :chain(walk) => edges_in(@graph.edge_arena, walk.rest)
  }
}

pub spec fn Arrows.remaining(self) -> List<Arrow> {
  @remaining_edges().map(edge => @graph.with_ends(edge))
}

pub Arrows<N, E> is Iterator {
  fn next(edit self) -> Arrow? {
    claim every arrow: Arrow {
      Int((old self).will_give(arrow)) == Int(result == arrow) + Int(@will_give(arrow))
    }

    claim if result is none {
      every arrow: Arrow { not @will_give(arrow) }
    }

    claim if result is some(arrow) {
      (old self).remaining() == [arrow] + @remaining()
    } else {
      (old self).remaining() == [] and @remaining() == []
    }

    slot = match edit @left {
      :from_slot(start) => {
        id = try @graph.edge_arena.first_from(start)
        start = id.slot + 1
        id.slot
      }
      :chain(walk) => try walk.next()
    }

    @graph.arrow_at(slot) else never
  }
}

fn Graph.arrow_at(self, slot: Size) -> Arrow? {
  Arrow {
    edge: try @edge_at(slot),
    source: try @end_at(@by_source, slot),
    target: try @end_at(@by_target, slot),
  }
}
