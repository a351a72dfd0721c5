// Loops over what a view shows. They keep the graph's order, and step over what's hidden.

part of stablegraph

pub fn View.nodes(self) -> ViewNodes<N, E> {
  claim every node: Node { result.will_give(node) == @has_node(node) }
  claim result.remaining() == @graph.nodes().remaining().filter(node => @has_node(node))

  ViewNodes { view: self, left: @graph.nodes() }
}

pub fn View.edges(self) -> ViewArrows<N, E> {
  claim every arrow: Arrow { result.will_give(arrow) == @has_arrow(arrow) }
  claim result.remaining() == @shown_arrows(@graph.edges().remaining())
  claim result.remaining_edges() == @shown_edges(@graph.edges().remaining_edges()) by {
    view_keeps_order(self, result.left.remaining_edges())
  }

  ViewArrows { view: self, left: @graph.edges() }
}

pub fn View.outgoing(self, node: Node) -> ViewArrows<N, E> fails Refused {
  claim fails == not @has_node(node)
  claim if fails reason { reason == @node_refusal(node) }
  claim if succeeds {
    every arrow: Arrow {
      result.will_give(arrow) == (@has_arrow(arrow) and arrow.source == node)
    }
  }

  claim if succeeds {
    result.remaining_edges()
      == @shown_edges(if @is_reversed { @graph.edges_to(node) } else { @graph.edges_from(node) })
  } by {
    view_keeps_order(self, result.left.remaining_edges())
  }

  @check_node(node)
  left = if @is_reversed { @graph.incoming(node) } else { @graph.outgoing(node) }
  ViewArrows { view: self, left }
}

pub fn View.incoming(self, node: Node) -> ViewArrows<N, E> fails Refused {
  claim fails == not @has_node(node)
  claim if fails reason { reason == @node_refusal(node) }
  claim if succeeds {
    every arrow: Arrow {
      result.will_give(arrow) == (@has_arrow(arrow) and arrow.target == node)
    }
  }

  claim if succeeds {
    result.remaining_edges()
      == @shown_edges(if @is_reversed { @graph.edges_from(node) } else { @graph.edges_to(node) })
  } by {
    view_keeps_order(self, result.left.remaining_edges())
  }

  @check_node(node)
  left = if @is_reversed { @graph.outgoing(node) } else { @graph.incoming(node) }
  ViewArrows { view: self, left }
}

// Unlike the graph, a view keeps no totals, so these four count on each call.

pub fn View.node_count(self) -> Int {
  claim result == @nodes().remaining().size

  @nodes().count()
}

pub fn View.edge_count(self) -> Int {
  claim result == @edges().remaining().size

  @edges().count()
}

pub fn View.out_degree(self, node: Node) -> Int fails Refused {
  claim fails == not @has_node(node)
  claim if fails reason { reason == @node_refusal(node) }
  claim if succeeds { result == @outgoing(node).remaining().size }

  @outgoing(node).count()
}

pub fn View.in_degree(self, node: Node) -> Int fails Refused {
  claim fails == not @has_node(node)
  claim if fails reason { reason == @node_refusal(node) }
  claim if succeeds { result == @incoming(node).remaining().size }

  @incoming(node).count()
}

pub type ViewNodes<N: Owned, E: Owned> { view: read View<N, E>, left: Nodes<N> }

pub spec fn ViewNodes.will_give(self, node: Node) -> Bool {
  @left.will_give(node) and not @view.hidden_nodes.has(node.id.slot)
}

pub spec fn ViewNodes.remaining(self) -> List<Node> { @view.shown_nodes(@left.remaining()) }

pub ViewNodes<N, E> is Iterator {
  fn next(edit self) -> Node? {
    claim every node: Node {
      Int((old self).will_give(node)) == Int(result == node) + Int(@will_give(node))
    }

    claim if result is none {
      every node: Node { not @will_give(node) }
    }

    claim if result is some(node) {
      (old self).remaining() == [node] + @remaining()
    } else {
      (old self).remaining() == [] and @remaining() == []
    }

    loop {
      invariant @remaining() == (old self).remaining()
      decreases @left.remaining().size

      node = try @left.next()
      if not @view.hidden_nodes.has(node.id.slot) { return node }
    }
  }
}

pub type ViewArrows<N: Owned, E: Owned> { view: read View<N, E>, left: Arrows<N, E> }

pub spec fn ViewArrows.will_give(self, arrow: Arrow) -> Bool {
  @left.will_give(@view.orient(arrow)) and not @view.hides(arrow)
}

pub spec fn ViewArrows.remaining(self) -> List<Arrow> { @view.shown_arrows(@left.remaining()) }

pub spec fn ViewArrows.remaining_edges(self) -> List<Edge> { @remaining().map(arrow => arrow.edge) }

pub ViewArrows<N, E> is Iterator {
  fn next(edit self) -> Arrow? {
    claim every arrow: Arrow {
      Int((old self).will_give(arrow)) == Int(result == arrow) + Int(@will_give(arrow))
    }

    claim if result is none {
      every arrow: Arrow { not @will_give(arrow) }
    }

    claim if result is some(arrow) {
      (old self).remaining() == [arrow] + @remaining()
    } else {
      (old self).remaining() == [] and @remaining() == []
    }

    loop {
      invariant @remaining() == (old self).remaining()
      decreases @left.remaining().size

      arrow = try @left.next()
      if not @view.hides(arrow) { return @view.orient(arrow) }
    }
  }
}

// Turns one of the graph's arrows into the view's, or one of the view's back.
fn View.orient(self, arrow: Arrow) -> Arrow {
  if @is_reversed {
    Arrow { ..arrow, source: arrow.target, target: arrow.source }
  } else {
    arrow
  }
}
