// An editable directed multigraph of your own nodes and edges, with handles that survive edits.
//
// A call that's given a handle to something removed fails with a `Refused`, and changes nothing.

pub module

must not panic
must terminate

part parts/listing, parts/rewiring, parts/compacting, parts/views, parts/view_listing
part parts/changes, parts/history, parts/history_edits, parts/memory
part terms/graphs, terms/edits, terms/views, terms/histories, terms/states
part lemmas/lists, lemmas/graphs, lemmas/histories

import bitset { BitSet }
import ./handles
import ./storage/arena { Arena, Id, Moves, Removed, Stock }
import ./storage/chains { Chains, Layout, Place, Walk }
import ./storage/high_water { HighWater }

pub type Node = handles.Node
pub type Edge = handles.Edge
pub type Arrow = handles.Arrow
pub type Refused = handles.Refused

// A graph whose nodes each carry an N, and whose edges each carry an E.
pub type Graph<N: Owned, E: Owned> {
  node_arena: Arena<N>,
  edge_arena: Arena<E>,
  // Each edge's slot is in the chain of its source's slot here, and of its target's below. Nothing
  // else records an edge's ends, so they can't disagree with the nodes' lists.
  by_source: Chains,
  by_target: Chains,
}
  claim chains_every_edge(@by_source, @node_arena, @edge_arena)
  claim chains_every_edge(@by_target, @node_arena, @edge_arena)
  // Once a handle has stopped working, nothing makes it work again.
  claim every pub method except [node, edge] { @revives_nothing(old self) }
  // Only a removal leaves a gap.
  claim every pub method except [node, edge, remove_node, remove_edge, merge_nodes] {
    if (old self).has_no_gaps() { @has_no_gaps() }
  }

pub fn Graph.new() -> Graph<N, E> {
  claim result.node_count() == 0 and result.edge_count() == 0
  claim every node: Node { not result.has_node(node) }
  claim identical(result.state(), State.empty())

  Graph {
    node_arena: Arena.new(),
    edge_arena: Arena.new(),
    by_source: Chains.new(),
    by_target: Chains.new(),
  }
}

pub fn Graph.node_count(self) -> Size { @node_arena.size() }
pub fn Graph.edge_count(self) -> Size { @edge_arena.size() }

pub fn Graph.has_node(self, node: Node) -> Bool { @node_arena.has(node.id) }
pub fn Graph.has_edge(self, edge: Edge) -> Bool { @edge_arena.has(edge.id) }

// Returns a node's value, and not a copy, so `graph.node(handle).x += 1` changes it in place.
pub fn Graph.node(self, node: Node) -> edit N fails Refused {
  @node_arena.get(node.id) else fail :unknown_node(node)
}

// Returns an edge's value, which can be changed in place too.
pub fn Graph.edge(self, edge: Edge) -> edit E fails Refused {
  @edge_arena.get(edge.id) else fail :unknown_edge(edge)
}

pub fn Graph.source(self, edge: Edge) -> Node fails Refused {
  claim fails == not @has_edge(edge)
  claim if fails { fails :unknown_edge(edge) }
  claim if succeeds { result == @source_of(edge) and @has_node(result) }

  @check_edge(edge)
  @end_at(@by_source, edge.id.slot) else never
}

pub fn Graph.target(self, edge: Edge) -> Node fails Refused {
  claim fails == not @has_edge(edge)
  claim if fails { fails :unknown_edge(edge) }
  claim if succeeds { result == @target_of(edge) and @has_node(result) }

  @check_edge(edge)
  @end_at(@by_target, edge.id.slot) else never
}

// The number of edges that leave a node. A loop counts both here and in `in_degree`.
pub fn Graph.out_degree(self, node: Node) -> Size fails Refused {
  claim fails == not @has_node(node)
  claim if fails { fails :unknown_node(node) }
  claim if succeeds { result == @edges_from(node).size }

  @check_node(node)
  @by_source.size(node.id.slot)
}

// The number of edges that arrive at a node.
pub fn Graph.in_degree(self, node: Node) -> Size fails Refused {
  claim fails == not @has_node(node)
  claim if fails { fails :unknown_node(node) }
  claim if succeeds { result == @edges_to(node).size }

  @check_node(node)
  @by_target.size(node.id.slot)
}

pub fn Graph.add_node(edit self, take value: N) -> Node {
  claim @adds_bare_node(old self, result, value)

  Node { id: @node_arena.add(value) }
}

// Adds an edge, even if it's a loop or the nodes have an edge between them already.
pub fn Graph.add_edge(edit self, source: Node, target: Node, take value: E) -> Edge fails Refused {
  claim succeeds == ((old self).has_node(source) and (old self).has_node(target))
  claim if fails reason { @blames_stale_node(reason, [source, target]) }
  claim if fails { identical(self, old self) }
  claim if succeeds {
    @adds_edge(old self, Arrow { edge: result, source, target }, value)
  } by {
    addition_goes_last(old @edge_arena, @edge_arena, old @by_source, @by_source, result, source)
    addition_goes_last(old @edge_arena, @edge_arena, old @by_target, @by_target, result, target)
  }

  @check_node(source)
  @check_node(target)
  id = @edge_arena.add(value)
  @by_source.push(source.id.slot, id.slot)
  @by_target.push(target.id.slot, id.slot)
  Edge { id }
}

// Removes an edge, and returns its value.
pub fn Graph.remove_edge(edit self, edge: Edge) -> E fails Refused {
  claim fails == not (old self).has_edge(edge)
  claim if fails { fails :unknown_edge(edge) }
  claim if fails { identical(self, old self) }
  claim if succeeds { @removes_edge(old self, edge, result) } by {
    removal_keeps_order(old self, self, edge)
  }

  @check_edge(edge)
  @by_source.remove(edge.id.slot)
  @by_target.remove(edge.id.slot)
  @edge_arena.remove(edge.id)
}

// Removes a node along with its edges, and returns the node's value.
pub fn Graph.remove_node(edit self, node: Node) -> N fails Refused {
  claim fails == not (old self).has_node(node)
  claim if fails { fails :unknown_node(node) }
  claim if fails { identical(self, old self) }
  claim if succeeds { @removes_node(old self, node, result) }

  @check_node(node)
  while @any_edge_at(node) is some(edge) {
    invariant @keeps_every_node(old self) and @revives_nothing(old self)
    invariant @keeps_order_of_rest(old self)
    invariant every other: Edge {
      @keeps_edge(old self, other) or ((old self).touches(other, node) and @has_retired_edge(other))
    }

    decreases @edge_count()

    spec between = self
    _ = @remove_edge(edge)
    proof order_is_kept_twice(old self, between, self)
  }

  @node_arena.remove(node.id)
}

// Drops every node and edge, and gives back their memory. Their handles stay refused, which they
// wouldn't if the graph were replaced by a new one.
pub fn Graph.clear(edit self) {
  claim @is_cleared(old self) and identical(@state(), State.empty())

  _ = @take_contents()
}

// Clears the graph, and returns it as it was.
fn Graph.take_contents(edit self) -> Graph<N, E> {
  claim identical(result, old self) and @is_cleared(old self)
  claim identical(@state(), State.empty()) and @remembers_issued(old self)

  Graph {
    node_arena: @node_arena.take_all(),
    edge_arena: @edge_arena.take_all(),
    by_source: replace(edit @by_source, Chains.new()),
    by_target: replace(edit @by_target, Chains.new()),
  }
}

fn Graph.check_node(self, node: Node) fails Refused {
  if not @has_node(node) { fail :unknown_node(node) }
}

fn Graph.check_edge(self, edge: Edge) fails Refused {
  if not @has_edge(edge) { fail :unknown_edge(edge) }
}

fn Graph.node_at(self, slot: Size) -> Node? { Node { id: try @node_arena.id_at(slot) } }
fn Graph.edge_at(self, slot: Size) -> Edge? { Edge { id: try @edge_arena.id_at(slot) } }

// The source or the target of the edge in a slot, according to which chains are given.
fn Graph.end_at(self, ends: Chains, slot: Size) -> Node? { @node_at(try ends.chain_of(slot)) }

// One of the edges that leave a node or arrive at it, if there are any.
fn Graph.any_edge_at(self, node: Node) -> Edge? {
  slot = @by_source.first(node.id.slot) else @by_target.first(node.id.slot)
  @edge_at(try slot)
}
