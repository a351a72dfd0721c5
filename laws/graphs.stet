// The laws of a plain graph: its values, handles, lists and compaction tables.

part of proved

type Sample = Graph<Text, Text>

// `node` and `edge` lend a place, so they can't have claims of their own. These four say that each
// lends the right value, refuses just the handles that it should, and lets nothing else be changed.

pub fn read_node(graph: Sample, node: Node) -> Text {
  claim succeeds == graph.has_node(node)
  claim if fails { fails :unknown_node(node) }
  claim if succeeds { result == graph.node_value(node) }

  graph.node(node)
}

pub fn read_edge(graph: Sample, edge: Edge) -> Text {
  claim succeeds == graph.has_edge(edge)
  claim if fails { fails :unknown_edge(edge) }
  claim if succeeds { result == graph.edge_value(edge) }

  graph.edge(edge)
}

pub fn write_node(edit graph: Sample, node: Node, value: Text) {
  claim if succeeds { graph.node_value(node) == value } else { identical(graph, old graph) }
  claim every other: Node { other == node or graph.keeps_node(old graph, other) }
  claim graph.keeps_every_edge(old graph) and graph.revives_nothing(old graph)
  claim every other: Node { graph.keeps_lists(old graph, other) }

  graph.node(node) = value
}

pub fn write_edge(edit graph: Sample, edge: Edge, value: Text) {
  claim if succeeds { graph.edge_value(edge) == value } else { identical(graph, old graph) }
  claim graph.source_of(edge) == (old graph).source_of(edge)
  claim graph.target_of(edge) == (old graph).target_of(edge)
  claim every other: Edge { other == edge or graph.keeps_edge(old graph, other) }
  claim graph.keeps_every_node(old graph) and graph.revives_nothing(old graph)
  claim every node: Node { graph.keeps_lists(old graph, node) }

  graph.edge(edge) = value
}

// One call that edits a graph, with its arguments.
pub type Call =
  | add_node(Text)
  | add_edge(Node, Node, Text)
  | write_node(Node, Text)
  | write_edge(Edge, Text)
  | remove_node(Node)
  | remove_edge(Edge)
  | set_source(Edge, Node)
  | set_target(Edge, Node)
  | merge(Node, Node)
  | split(Node, Text, List<Edge>, List<Edge>)
  | subdivide(Edge, Text, Text)
  | compact
  | clear

// If any call makes a handle stop working, no series of calls makes it work again.
pub fn call_and_go_on(edit graph: Sample, first: Call, later: [Call]) -> ProofOnly<Bool> {
  claim result

  spec before = graph
  try_call(edit graph, first)
  spec between = graph
  for call in later {
    // The first call retired each handle that it stopped, and a retired handle stays retired.
    invariant graph.revives_nothing(between)

    try_call(edit graph, call)
  }

  proof_only(
    (every node: Node {
      if before.has_node(node) and not between.has_node(node) { not graph.has_node(node) }
    })
      and every edge: Edge {
        if before.has_edge(edge) and not between.has_edge(edge) { not graph.has_edge(edge) }
      }
  )
}

fn try_call(edit graph: Sample, call: Call) {
  claim graph.revives_nothing(old graph)
  claim every node: Node {
    if (old graph).has_node(node) { graph.has_node(node) or graph.has_retired_node(node) }
  }

  claim every edge: Edge {
    if (old graph).has_edge(edge) { graph.has_edge(edge) or graph.has_retired_edge(edge) }
  }

  claim if (old graph).has_no_gaps() and not removes(call) {
    graph.has_no_gaps() and (call is :compact or adds_last(old graph, graph))
  }

  {
    match call {
      :add_node(value) => _ = graph.add_node(value)
      :add_edge(source, target, value) => _ = graph.add_edge(source, target, value)
      :write_node(node, value) => write_node(edit graph, node, value)
      :write_edge(edge, value) => write_edge(edit graph, edge, value)
      :remove_node(node) => _ = graph.remove_node(node)
      :remove_edge(edge) => _ = graph.remove_edge(edge)
      :set_source(edge, node) => graph.set_source(edge, node)
      :set_target(edge, node) => graph.set_target(edge, node)
      :merge(kept, absorbed) => _ = graph.merge_nodes(kept, absorbed)
      :split(node, value, outgoing, incoming) =>
        _ = graph.split_node(node, value, outgoing, incoming)
      :subdivide(edge, middle, half) => _ = graph.subdivide_edge(edge, middle, half)
      :compact => _ = graph.compact()
      :clear => graph.clear()
    }
  } catch _ {}  // A refused call counts too.
}

// After a clear, and until something is removed, whatever is added sorts after all that's there.
// `list_graph` shows that it's then listed last, and no edit reorders the rest.
pub fn clear_and_add(edit graph: Sample, earlier: [Call], last: Call) -> ProofOnly<Bool> {
  proved require every call in earlier { not removes(call) }
  proved require not removes(last) and last is not :compact
  claim result

  graph.clear()
  for call in earlier {
    // With no empty slot to reuse, an addition gets a new one after all the others.
    invariant graph.has_no_gaps()

    try_call(edit graph, call)
  }

  spec before = graph
  try_call(edit graph, last)
  proof_only(adds_last(before, graph))
}

spec fn removes(call: Call) -> Bool { call is :remove_node(_) | :remove_edge(_) | :merge(_, _) }

// Whether each handle that's new sorts after each that worked before.
spec fn adds_last(before: Sample, after: Sample) -> Bool {
  (every added: Node {
    every other: Node {
      if after.has_node(added) and not before.has_node(added) and before.has_node(other) {
        other < added
      }
    }
  })
    and every added: Edge {
      every other: Edge {
        if after.has_edge(added) and not before.has_edge(added) and before.has_edge(other) {
          other < added
        }
      }
    }
}

// An edge comes exactly once among its source's outgoing edges, and its target's incoming ones.
pub fn times_at_ends(graph: Sample, edge: Edge) -> (Int, Int) {
  claim if graph.has_edge(edge) { succeeds and result == (1, 1) }

  arrow = Arrow { edge, source: graph.source(edge), target: graph.target(edge) }
  (times_in(graph.outgoing(arrow.source), arrow), times_in(graph.incoming(arrow.target), arrow))
}

// A node's lists have nothing else: no removed edge, no other node's, and none with the wrong ends.
pub fn times_at_node(graph: Sample, node: Node, arrow: Arrow) -> (Int, Int) {
  claim succeeds == graph.has_node(node)
  claim if succeeds {
    result.0 == Int(graph.has_arrow(arrow) and arrow.source == node)
  }

  claim if succeeds {
    result.1 == Int(graph.has_arrow(arrow) and arrow.target == node)
  }

  (times_in(graph.outgoing(node), arrow), times_in(graph.incoming(node), arrow))
}

fn times_in(arrows: Arrows<Text, Text>, wanted: Arrow) -> Int {
  claim result == Int(arrows.will_give(wanted))

  var times = 0
  for arrow in arrows {
    invariant times + Int(_rest.will_give(wanted)) == Int(arrows.will_give(wanted))

    if arrow == wanted { times += 1 }
  }

  times
}

// A graph's counts are the lengths of its lists, which go in the order that their handles sort.
pub fn list_graph(graph: Sample) -> (List<Node>, List<Edge>) {
  claim result.0.size == graph.node_count() and result.1.size == graph.edge_count()
  claim every i in 1..result.0.size { result.0[i - 1] < result.0[i] }
  claim every i in 1..result.1.size { result.1[i - 1] < result.1[i] }

  (graph.nodes().list(), list_edges(graph.edges()))
}

// A node's lists are as long as its degrees, and are the ones that the edits' claims speak of.
pub fn list_at_node(graph: Sample, node: Node) -> (List<Edge>, List<Edge>) {
  claim succeeds == graph.has_node(node)
  claim if succeeds {
    result.0 == graph.edges_from(node) and result.1 == graph.edges_to(node)
  }

  claim if succeeds {
    result.0.size == graph.out_degree(node) and result.1.size == graph.in_degree(node)
  }

  (list_edges(graph.outgoing(node)), list_edges(graph.incoming(node)))
}

fn list_edges(arrows: Arrows<Text, Text>) -> List<Edge> {
  claim result == arrows.remaining_edges()

  arrows.list().map(arrow => arrow.edge)
}

// Compacting never gives two nodes the same handle.
pub proof fn nodes_stay_apart(table: Compaction, a: Node, b: Node) {
  claim if table.node(a) is some(moved) and table.node(b) == moved { a == b }
}

// Nor two edges.
pub proof fn edges_stay_apart(table: Compaction, a: Edge, b: Edge) {
  claim if table.edge(a) is some(moved) and table.edge(b) == moved { a == b }
}
