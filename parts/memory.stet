// When memory goes back, and why then.
//
// A removal leaves its slot for the next addition, and only `compact` and `clear` free those. An
// addition that's taken back leaves no slot, but the lists still have the room that they grew for
// it. That room is spare, and this file gives it back without changing any handle or step.
//
// An undo doesn't do that, since a redo would need the room again. It's done once the addition
// can't come back:
// - in `cancel_step`, which takes edits back for good
// - in `close_step`, if that forgets steps that could have been redone
// - in `stop`, which forgets every step
// It's also done in a history's `clear`, since the lists then move into the step, out of reach.
//
// Even then, a list only shrinks if its `HighWater` says that most of it is spare. Otherwise each
// small cancel could copy a large graph.

part of stablegraph

// It's inline because every cancel calls it, and there's seldom anything to do.
inline fn Graph.free_spare_memory(edit self) {
  claim @is_same_but_for_spare_memory(old self)

  if @node_arena.is_mostly_spare() or @edge_arena.is_mostly_spare() { @shrink() }
}

// There's a chain for a node's slot and a link for an edge's, so each shrinks along with that
// arena.
fn Graph.shrink(edit self) {
  claim @is_same_but_for_spare_memory(old self)

  has_spare_nodes = @node_arena.is_mostly_spare()
  has_spare_edges = @edge_arena.is_mostly_spare()
  if has_spare_nodes { @node_arena.shrink() }
  if has_spare_edges { @edge_arena.shrink() }
  @by_source.shrink(has_spare_nodes, has_spare_edges)
  @by_target.shrink(has_spare_nodes, has_spare_edges)
}

// Forgets all that could be redone, and gives back the room that a redo would have needed, both in
// the graph and among the steps.
fn History.forget_undone(edit self) {
  claim @undone.size == 0 and @graph.is_same_but_for_spare_memory(old @graph)
  claim identical(@done.items(), (old @done).items()) and identical(@open, old @open)
  claim identical(@settled, old @settled) and @max_steps == old @max_steps

  @done_high_water.note(@done.size + @undone.size)  // Each undone step was once in `done`.
  @undone = []
  @graph.free_spare_memory()
  if @done_high_water.is_far_above(@done.size) {
    @done.shrink_to_fit()
    @done_high_water = HighWater.new()
  }
}
