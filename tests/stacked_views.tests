// Stacks views on a random graph, and compares each with plain lists of what it should show.

import random
import stablegraph { Arrow, Node, Refused, View }
import ./model { Pick, PlainEdge, Trial }

type Divisor = Int where 1 <= it <= 9

type Layer =
  | reversed
  | without_node(Pick)
  | without_edge(Pick)
  | filter_nodes(Divisor)
  | filter_edges(Divisor)

type Layers = List<Layer> where it.size <= 12

type Picture { nodes: List<Node>, arrows: List<Arrow>, is_reversed: Bool = false }

fn Picture.keep_nodes(edit self, keep: fn(Node) -> Bool) {
  @nodes.retain(node => keep(node))
  @arrows.retain(arrow => keep(arrow.source) and keep(arrow.target))
}

test "a stack of views shows what plain lists do" (seed: u64, layers: Layers) {
  var trial = Trial {}, rng = random.new(seed)
  for _ in 0..60 { trial.apply(model.random_call(edit rng)) }

  var view = trial.graph.view()
  var picture = Picture {
    nodes: trial.nodes.keys().sorted(),
    arrows: trial.arrows().sorted_by(arrow => arrow.edge),
  }

  for layer in layers {
    match layer {
      :reversed => {
        view = view.reversed()
        picture.is_reversed = not picture.is_reversed
        for edit arrow in picture.arrows {
          (arrow.source, arrow.target) = (arrow.target, arrow.source)
        }
      }
      :without_node(pick) => if trial.node(pick) is some(hidden) and trial.nodes.has(hidden) {
        view = view.without_nodes([hidden])
        picture.keep_nodes(node => node != hidden)
      }
      :without_edge(pick) => if trial.edge(pick) is some(hidden) and trial.edges.has(hidden) {
        view = view.without_edges([hidden])
        picture.arrows.retain(arrow => arrow.edge != hidden)
      }
      :filter_nodes(divisor) => {
        var asked = List<Node>()
        view = view.filter_nodes((node, value) => {
          asked.push(node)
          value % divisor != 0
        })

        expect asked == picture.nodes
        picture.keep_nodes(node => trial.nodes[node] % divisor != 0)
      }
      :filter_edges(divisor) => {
        var asked = List<Arrow>()
        view = view.filter_edges((arrow, value) => {
          asked.push(arrow)
          value % divisor != 0 or arrow.source < arrow.target
        })

        expect asked == picture.arrows
        picture.arrows.retain(
          arrow => trial.edges[arrow.edge].value % divisor != 0 or arrow.source < arrow.target
        )
      }
    }

    expect view.is_reversed == picture.is_reversed
    expect_nodes(view, picture, trial)
    expect_edges(view, picture, trial)
  }
}

fn expect_nodes(view: View<Int, Int>, picture: Picture, trial: Trial) {
  expect view.nodes().list() == picture.nodes and view.node_count() == picture.nodes.size
  for node in trial.issued_nodes {
    expect view.has_node(node) == picture.nodes.has(node)
    if picture.nodes.has(node) {
      var outgoing = picture.arrows.filter(arrow => arrow.source == node)
      var incoming = picture.arrows.filter(arrow => arrow.target == node)
      outgoing.sort_by(
        arrow => attached_at(trial.edges[arrow.edge], is_source: not picture.is_reversed)
      )
      incoming.sort_by(
        arrow => attached_at(trial.edges[arrow.edge], is_source: picture.is_reversed)
      )

      expect view.node(node) == trial.nodes[node]
      expect view.outgoing(node).list() == outgoing and view.out_degree(node) == outgoing.size
      expect view.incoming(node).list() == incoming and view.in_degree(node) == incoming.size
    } else {
      refusal: Refused = if trial.nodes.has(node) {
        :hidden_node(node)
      } else {
        :unknown_node(node)
      }

      expect view.node(node) fails refusal
      expect view.outgoing(node) fails refusal
      expect view.incoming(node) fails refusal
      expect view.out_degree(node) fails refusal
      expect view.in_degree(node) fails refusal
    }
  }
}

fn attached_at(plain: PlainEdge, is_source: Bool) -> Int {
  if is_source { plain.left_at } else { plain.arrived_at }
}

fn expect_edges(view: View<Int, Int>, picture: Picture, trial: Trial) {
  expect view.edges().list() == picture.arrows and view.edge_count() == picture.arrows.size
  for edge in trial.issued_edges {
    if picture.arrows.first_where(arrow => arrow.edge == edge) is some(arrow) {
      expect view.has_edge(edge) and view.edge(edge) == trial.edges[edge].value
      expect view.source(edge) == arrow.source and view.target(edge) == arrow.target
    } else {
      refusal: Refused = if trial.edges.has(edge) {
        :hidden_edge(edge)
      } else {
        :unknown_edge(edge)
      }

      expect not view.has_edge(edge)
      expect view.edge(edge) fails refusal
      expect view.source(edge) fails refusal
      expect view.target(edge) fails refusal
    }
  }
}
