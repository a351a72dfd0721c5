// A slow, plain graph that's written from the spec, and the calls that run on it and the real one.

import random
import stablegraph { Arrow, Edge, Graph, Node, Refused, Subdivision }

// The two times say when each end was attached, which sets the order of a node's lists.
pub data PlainEdge { source: Node, target: Node, value: Int, left_at: Int, arrived_at: Int }

pub data Trial {
  graph: Graph<Int, Int> = Graph.new(),
  nodes: Map<Node, Int> = Map(),
  edges: Map<Edge, PlainEdge> = Map(),
  // Until something is removed from a new or cleared graph, the Maps are in the order of adding.
  has_removed: Bool = false,
  // Every handle that was ever issued, including those that must now be refused.
  issued_nodes: List<Node> = [],
  issued_edges: List<Edge> = [],
  // How each of those prints. No two may be alike, or a log would confuse them.
  printed: Set<Text> = Set(),
  clock: Int = 0,
}

// Chooses a handle. One pick in eight is from all that were ever issued, and so is often stale.
pub type Pick = u8

// One call that edits a graph, with picks for its handles.
pub type Call =
  | add_node
  | add_edge(Pick, Pick)
  | remove_node(Pick)
  | remove_edge(Pick)
  | change_values(Pick, Pick)
  | set_source(Pick, Pick)
  | set_target(Pick, Pick)
  | merge(Pick, Pick)
  | split(Pick, List<Pick>, List<Pick>)
  | subdivide(Pick)
  | compact
  | clear

pub fn Trial.apply(edit self, call: Call) {
  match call {
    :add_node => @add_node()
    :add_edge(source, target) => @add_edge(@node(source) else return, @node(target) else return)
    :remove_node(node) => @remove_node(@node(node) else return)
    :remove_edge(edge) => @remove_edge(@edge(edge) else return)
    :change_values(node, edge) => @change_values(@node(node) else return, @edge(edge) else return)
    :set_source(edge, node) => @set_source(@edge(edge) else return, @node(node) else return)
    :set_target(edge, node) => @set_target(@edge(edge) else return, @node(node) else return)
    :merge(kept, absorbed) => @merge(@node(kept) else return, @node(absorbed) else return)
    :split(pick, leaving, arriving) => {
      node = @node(pick) else return
      @split(node, @edges_among(@outgoing(node), leaving), @edges_among(@incoming(node), arriving))
    }
    :subdivide(edge) => @subdivide(@edge(edge) else return)
    :compact => @compact()
    :clear => @clear()
  }
}

// Generated lists of calls are short, and remove as often as they add. These let a graph grow.
pub fn random_call(edit rng: random.Rng) -> Call {
  first = u8(rng.below(256))
  second = u8(rng.below(256))
  match rng.below(24) {
    0..=3 => :add_node
    4 => :remove_node(first)
    5 => :remove_edge(first)
    6 => :change_values(first, second)
    7 => :set_source(first, second)
    8 => :set_target(first, second)
    9 | 10 => :merge(first, second)
    11 | 12 => :split(first, random_picks(edit rng), random_picks(edit rng))
    13 => :subdivide(first)
    14 => :compact
    15 if first < 64 => :clear  // This is rare, so that a graph still has time to grow.
    else => :add_edge(first, second)
  }
}

pub fn random_picks(edit rng: random.Rng) -> List<Pick> {
  List.filled_by(rng.below(4), _ => u8(rng.below(256)))
}

pub fn Trial.node(self, pick: Pick) -> Node? { choose(@nodes.keys(), @issued_nodes, pick) }
pub fn Trial.edge(self, pick: Pick) -> Edge? { choose(@edges.keys(), @issued_edges, pick) }

// Chooses edges that are mostly among these, and may repeat.
pub fn Trial.edges_among(self, arrows: [Arrow], picks: [Pick]) -> List<Edge> {
  picks.filter_map(pick => choose(arrows.map(arrow => arrow.edge), @issued_edges, pick))
}

fn choose<T: Copy>(live: [T], issued: [T], pick: Pick) -> T? {
  handles = if pick % 8 == 7 { issued } else { live }
  if handles.is_empty() { none } else { handles[Int(pick) % handles.size] }
}

// A number that's new each time, for use as a value or a time.
fn Trial.tick(edit self) -> Int {
  @clock += 1
  @clock
}

fn Trial.note_node(edit self, node: Node, value: Int) {
  expect not @issued_nodes.has(node) and not @printed.has("{node}")
  @printed.add("{node}")
  @issued_nodes.push(node)
  @nodes[node] = value
}

fn Trial.note_edge(edit self, edge: Edge, plain: PlainEdge) {
  expect not @issued_edges.has(edge) and not @printed.has("{edge}")
  @printed.add("{edge}")
  @issued_edges.push(edge)
  @edges[edge] = plain
}

fn Trial.add_node(edit self) {
  value = @tick()
  node = @graph.add_node(value)
  @note_node(node, value)
}

fn Trial.add_edge(edit self, source: Node, target: Node) {
  value = @tick()
  if [source, target].first_where(node => not @nodes.has(node)) is some(stale) {
    expect @graph.add_edge(source, target, value) fails :unknown_node(stale)
    return
  }

  edge = @graph.add_edge(source, target, value)
  @note_edge(edge, PlainEdge { source, target, value, left_at: value, arrived_at: value })
}

fn Trial.remove_node(edit self, node: Node) {
  value = @nodes.swap_remove(node) else {
    expect @graph.remove_node(node) fails :unknown_node(node)
    return
  }

  expect @graph.remove_node(node) == value
  @has_removed = true
  @edges.retain((_, plain) => plain.source != node and plain.target != node)
}

fn Trial.remove_edge(edit self, edge: Edge) {
  plain = @edges.swap_remove(edge) else {
    expect @graph.remove_edge(edge) fails :unknown_edge(edge)
    return
  }

  expect @graph.remove_edge(edge) == plain.value
  @has_removed = true
}

fn Trial.change_values(edit self, node: Node, edge: Edge) {
  value = @tick()
  if @nodes.has(node) {
    @graph.node(node) = value
    @nodes[node] = value
  }

  if @edges.has(edge) {
    @graph.edge(edge) = value
    @edges[edge].value = value
  }
}

fn Trial.attach_source(edit self, edge: Edge, node: Node) {
  time = @tick()
  edit plain = @edges[edge]
  if plain.source != node { (plain.source, plain.left_at) = (node, time) }
}

fn Trial.attach_target(edit self, edge: Edge, node: Node) {
  time = @tick()
  edit plain = @edges[edge]
  if plain.target != node { (plain.target, plain.arrived_at) = (node, time) }
}

fn Trial.set_source(edit self, edge: Edge, node: Node) {
  if not @edges.has(edge) {
    expect @graph.set_source(edge, node) fails :unknown_edge(edge)
  } else if not @nodes.has(node) {
    expect @graph.set_source(edge, node) fails :unknown_node(node)
  } else {
    @graph.set_source(edge, node)
    @attach_source(edge, node)
  }
}

fn Trial.set_target(edit self, edge: Edge, node: Node) {
  if not @edges.has(edge) {
    expect @graph.set_target(edge, node) fails :unknown_edge(edge)
  } else if not @nodes.has(node) {
    expect @graph.set_target(edge, node) fails :unknown_node(node)
  } else {
    @graph.set_target(edge, node)
    @attach_target(edge, node)
  }
}

fn Trial.merge(edit self, kept: Node, absorbed: Node) {
  if [kept, absorbed].first_where(node => not @nodes.has(node)) is some(stale) {
    expect @graph.merge_nodes(kept, absorbed) fails :unknown_node(stale)
  } else if kept == absorbed {
    expect @graph.merge_nodes(kept, absorbed) fails :merge_with_itself(kept)
  } else {
    expect @graph.merge_nodes(kept, absorbed) == @nodes.swap_remove(absorbed)
    @has_removed = true
    for arrow in @outgoing(absorbed) { @attach_source(arrow.edge, kept) }
    for arrow in @incoming(absorbed) { @attach_target(arrow.edge, kept) }
  }
}

fn Trial.split(edit self, node: Node, outgoing: [Edge], incoming: [Edge]) {
  value = @tick()
  if @split_refusal(node, outgoing, incoming) is some(expected) {
    expect @graph.split_node(node, value, outgoing, incoming) fails expected
    return
  }

  added = @graph.split_node(node, value, outgoing, incoming)
  @note_node(added, value)
  for edge in outgoing { @attach_source(edge, added) }
  for edge in incoming { @attach_target(edge, added) }
}

fn Trial.split_refusal(self, node: Node, outgoing: [Edge], incoming: [Edge]) -> Refused? {
  if not @nodes.has(node) { return :unknown_node(node) }
  for edge in outgoing {
    plain = @edges.get(edge) else return :unknown_edge(edge)
    if plain.source != node { return :not_outgoing(edge, node) }
  }

  for edge in incoming {
    plain = @edges.get(edge) else return :unknown_edge(edge)
    if plain.target != node { return :not_incoming(edge, node) }
  }

  none
}

fn Trial.subdivide(edit self, edge: Edge) {
  node_value = @tick()
  value = @tick()
  target = @edges.get(edge)?.target else {
    expect @graph.subdivide_edge(edge, node_value, value) fails :unknown_edge(edge)
    return
  }

  Subdivision { middle, second_half } = @graph.subdivide_edge(edge, node_value, value)
  @note_node(middle, node_value)
  @attach_target(edge, middle)
  @note_edge(second_half, PlainEdge {
    source: middle,
    target,
    value,
    left_at: value,
    arrived_at: value,
  })
}

fn Trial.compact(edit self) {
  moved = @graph.compact()
  expect @issued_nodes.all(node => (moved.node(node) is not none) == @nodes.has(node))
  expect @issued_edges.all(edge => (moved.edge(edge) is not none) == @edges.has(edge))

  // Compacting keeps the order of `nodes` and `edges`.
  expect @graph.nodes().list() == @nodes.keys().sorted().filter_map(node => moved.node(node))
  expect @graph.edges().map(arrow => arrow.edge)
    == @edges.keys().sorted().filter_map(edge => moved.edge(edge))

  for node, value in replace(edit @nodes, Map()) { @note_node(moved.node(node) else never, value) }
  for edge, plain in replace(edit @edges, Map()) {
    source = moved.node(plain.source) else never
    target = moved.node(plain.target) else never
    @note_edge(moved.edge(edge) else never, PlainEdge { ..plain, source, target })
  }
}

fn Trial.clear(edit self) {
  @graph.clear()
  (@nodes, @edges, @has_removed) = (Map(), Map(), false)
}

pub fn Trial.arrows(self) -> List<Arrow> {
  @edges.map((edge, plain) => Arrow { edge, source: plain.source, target: plain.target })
}

pub fn Trial.outgoing(self, node: Node) -> List<Arrow> {
  @arrows().filter(arrow => arrow.source == node).sorted_by(arrow => @edges[arrow.edge].left_at)
}

pub fn Trial.incoming(self, node: Node) -> List<Arrow> {
  @arrows().filter(arrow => arrow.target == node).sorted_by(arrow => @edges[arrow.edge].arrived_at)
}

// Asks the graph everything that it can answer, of every handle that it ever issued.
pub fn Trial.expect_agreement(self) {
  expect @graph.node_count() == @nodes.size and @graph.edge_count() == @edges.size
  expect @graph.nodes().list() == @nodes.keys().sorted()
  expect @graph.edges().list() == @arrows().sorted_by(arrow => arrow.edge)
  if not @has_removed {
    expect @graph.nodes().list() == @nodes.keys() and @graph.edges().list() == @arrows()
  }

  for node in @issued_nodes {
    expect @graph.has_node(node) == @nodes.has(node)
    if @nodes.get(node) is some(value) {
      outgoing = @outgoing(node)
      incoming = @incoming(node)
      expect @graph.node(node) == value
      expect @graph.outgoing(node).list() == outgoing and @graph.out_degree(node) == outgoing.size
      expect @graph.incoming(node).list() == incoming and @graph.in_degree(node) == incoming.size
    } else {
      expect @graph.node(node) fails :unknown_node(node)
      expect @graph.outgoing(node) fails :unknown_node(node)
      expect @graph.incoming(node) fails :unknown_node(node)
      expect @graph.out_degree(node) fails :unknown_node(node)
      expect @graph.in_degree(node) fails :unknown_node(node)
    }
  }

  for edge in @issued_edges {
    expect @graph.has_edge(edge) == @edges.has(edge)
    if @edges.get(edge) is some(plain) {
      expect @graph.edge(edge) == plain.value
      expect @graph.source(edge) == plain.source and @graph.target(edge) == plain.target
    } else {
      expect @graph.edge(edge) fails :unknown_edge(edge)
      expect @graph.source(edge) fails :unknown_edge(edge)
      expect @graph.target(edge) fails :unknown_edge(edge)
    }
  }
}
