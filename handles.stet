// The tokens that name a graph's nodes and edges, and the reasons that a call is refused.

import ./storage/arena { Id }

// Names a node. It can be copied, compared, sorted and used as a Map's key.
pub type Node { internal id: Id }

Node is Equal, Ordered

Node is Shown {
  fn text(self) -> Text { "node {@id.stamp}" }
}

// Names an edge, and can be used in the same ways as a Node.
pub type Edge { internal id: Id }

Edge is Equal, Ordered

Edge is Shown {
  fn text(self) -> Text { "edge {@id.stamp}" }
}

// An edge along with its ends, as a loop over edges gives it.
pub data Arrow { edge: Edge, source: Node, target: Node }

pub type Refused =
  | unknown_node(Node)
  | unknown_edge(Edge)
  | merge_with_itself(Node)
  | not_outgoing(Edge, Node)
  | not_incoming(Edge, Node)
  | hidden_node(Node)
  | hidden_edge(Edge)
  | open_step_has_edits

Refused is Shown {
  fn text(self) -> Text {
    match self {
      :unknown_node(node) => "{node} isn't in the graph"
      :unknown_edge(edge) => "{edge} isn't in the graph"
      :merge_with_itself(node) => "{node} can't be merged with itself"
      :not_outgoing(edge, node) => "{edge} doesn't leave {node}"
      :not_incoming(edge, node) => "{edge} doesn't arrive at {node}"
      :hidden_node(node) => "{node} is hidden in this view"
      :hidden_edge(edge) => "{edge} is hidden in this view"
      :open_step_has_edits => "the open step has edits, so close or cancel it first"
    }
  }
}
