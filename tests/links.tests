// Compacting a history whose values hold handles.

import stablegraph { Compaction, Graph, History, Node }

// From here to the end of `Editor.compact` is README.md's example. test/readme.sh keeps them alike.
data Part { name: Text, link: Node? = none }
data Pipe { link: Node? }
type Editor { diagram: History<Part, Pipe> }

// Returns the table, for the handles that are kept outside the graph.
fn Editor.compact(edit self) -> Compaction {
  moved = @diagram.compact()  // If there are open edits, this fails and nothing changes.
  for node in @diagram.graph.nodes().list() {
    part = @diagram.graph.node(node)
    if part.link is some(link) {
      // A link to something that was removed becomes none.
      @diagram.set_node_value(node, Part { ..part, link: moved.node(link) })
    }
  }

  for arrow in @diagram.graph.edges().list() {
    if @diagram.graph.edge(arrow.edge).link is some(link) {
      @diagram.set_edge_value(arrow.edge, Pipe { link: moved.node(link) })
    }
  }

  limit = @diagram.max_steps  // Read this first, so that the next line doesn't copy the graph.
  @diagram = History.start(@diagram.stop(), limit)
  moved
}

fn Editor.name_at(self, link: Node?) -> Text? { @diagram.graph.node(try link).name }

test "a translation that's closed as a step is undone like any other, which breaks the link" {
  var history = History.start(Graph<Node?, Int>.new(), 10)
  group = history.add_node(none)
  old_pump = history.add_node(group)
  history.close_step("Draw")

  moved = history.compact()
  pump = try moved.node(old_pump)
  history.set_node_value(pump, moved.node(group))
  history.close_step("Translate")
  _ = history.undo()
  expect history.graph.node(pump) == group and not history.graph.has_node(group)
}

test "starting the history again after translating leaves no undo that could break a link" {
  var editor = Editor { diagram: History.start(Graph.new(), 10) }
  group = editor.diagram.add_node(Part { name: "group" })
  removed = editor.diagram.add_node(Part { name: "old" })
  old_pump = editor.diagram.add_node(Part { name: "pump", link: group })
  old_tank = editor.diagram.add_node(Part { name: "tank", link: removed })
  old_pipe = editor.diagram.add_edge(old_pump, old_tank, Pipe { link: group })
  _ = editor.diagram.remove_node(removed)
  editor.diagram.close_step("Draw")

  moved = editor.compact()
  (pump, pipe) = (try moved.node(old_pump), try moved.edge(old_pipe))
  expect editor.name_at(editor.diagram.graph.node(pump).link) == "group"
  expect editor.name_at(editor.diagram.graph.edge(pipe).link) == "group"
  expect editor.diagram.graph.node(try moved.node(old_tank)).link is none
  expect editor.diagram.max_steps == 10 and not editor.diagram.has_open_edits()
  expect editor.diagram.undo() is none and editor.diagram.redo() is none

  editor.diagram.set_node_value(pump, Part { ..editor.diagram.graph.node(pump), name: "booster" })
  editor.diagram.close_step("Rename")
  expect editor.diagram.undo() == "Rename" and editor.name_at(pump) == "pump"
  expect editor.name_at(editor.diagram.graph.node(pump).link) == "group"
  expect editor.name_at(editor.diagram.graph.edge(pipe).link) == "group"
}

test "open edits refuse that compaction, and can still be cancelled" {
  var editor = Editor { diagram: History.start(Graph.new(), 10) }
  group = editor.diagram.add_node(Part { name: "group" })
  editor.diagram.close_step("Draw")
  pump = editor.diagram.add_node(Part { name: "pump", link: group })

  expect editor.compact() fails :open_step_has_edits
  expect editor.name_at(editor.diagram.graph.node(pump).link) == "group"
  editor.diagram.cancel_step()
  expect not editor.diagram.graph.has_node(pump) and editor.diagram.undo_labels() == ["Draw"]
}
