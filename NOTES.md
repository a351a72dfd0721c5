# Notes

## Open questions about the spec
1. Is it acceptable that a few of the smallest operations are more than a tenth slower than before values were boxed and gaps were marked? With whole numbers, each takes up to about 15 ns longer:
   - Recording a long run of new values takes 1.6 to 2 times as long, and a long run of removed edges 1.2 to 1.4 times. With the undo, each is within a tenth.
   - Recording a step of one new value takes about 1.2 times as long, and undoing and redoing a step of two about 1.4 times.
   - Removing nodes that have no edges takes 1.3 to 1.6 times as long, and reusing their slots up to 1.9 times.

   The other designs that were tried were no better: lists of values for each step made short steps 1.6 times as large and as slow, and a tree of bit sets slowed removals as much. test/scale.stet and test/history_scale.stet are within about a tenth.

## Rules that must always hold
1. A handle is refused whenever its node or edge isn't in the graph, even after its slot is reused or the graph is compacted or cleared. Only undo, redo and cancel can make a refused handle work again, so in a plain graph it never does.
2. A handle never names anything but what it was issued for, and that keeps the value that I gave it. Whatever I add gets a handle that was never issued before, even after an undo, a cancel or a clear.
3. Every edge appears exactly once among its source's outgoing edges and once among its target's incoming ones, and nowhere else. No edge outlives either of its ends.
4. Merging, splitting and subdividing never lose an edge, and move only the ends that I asked them to.
5. A view that hides a node also hides its edges, and it shows everything else.
6. Compacting loses nothing: its table leads from each handle that worked to the same thing, and from no other handle.
7. A call that's refused changes nothing, and gives a true reason: one about a handle that I passed, or that the open step has edits.
8. A count or a degree is the length of the matching list, in a graph or a view.
9. No call panics or hangs, whatever handles I give it.
10. Undo and cancel leave the graph exactly as it was before the step, and redo exactly as it was after: the same handles, values and ends, and every list in the same order.
11. While a graph has a history, every edit that isn't refused joins the open step, and nothing changes the graph behind the history's back. All of these rules hold with a history too.
12. Recording, undoing, redoing and cancelling cost time and memory for what the step touched, whatever the size of the graph, the degree of a node or the size of the values that it didn't touch. A forgotten step releases its values.
13. After clearing, the graph has no nodes and no edges, and holds no more memory than a new one. Until I remove something, it lists what I add in the order that I add it.
14. With a history, clearing can be undone, redone and cancelled like any other edit.
15. Once an addition has been taken back and can't be redone, the memory held is in proportion to what was held before it. The other steps and handles stay as they are.
16. Getting the first or the next node or edge is quick however many were removed before it, in a graph, a history or a view, apart from stepping over what a view hides.

## Other rules
- `nodes()` and `edges()` go in the order that their handles sort. That's the order of adding until a removal frees a slot, which the next addition reuses. Compacting keeps the order, and that of each node's edges.
- A loop counts once in `out_degree` and once in `in_degree`.
- An end that's moved goes last in its new node's list: in their old order for a merge, and in the order given for a split. So does the second half of a subdivided edge. Setting an end to the node that it's already at leaves it in its place.
- Merging a node with itself is refused, since that would remove the node that's to be kept.
- A split doesn't join the two nodes. It may list an edge twice, or list none, but is refused if an edge isn't at that side of the node.
- A view refuses what it hides as `hidden_node` or `hidden_edge`, and a stale handle as `unknown_node` or `unknown_edge`. Hiding something twice is fine, but hiding by a stale handle is refused.
- A filter's test runs when the view is made, once for each thing that's still shown.
- A handle prints as `node 7` or `edge 7`. A graph never uses a number twice for the same kind of handle, so compacting changes it, and the numbers don't start again after clearing.
- Removing a node drops its edges' values, and clearing drops every value. With a history, the step keeps them until it's forgotten.
- A refused call drops the value that it was given.
- A graph that has used all 2^63 numbers for one kind of handle stops the program, as if memory had run out.
- An edit that changes nothing, such as setting a value or an end to what it is already, or clearing an empty graph, still joins the open step.
- While the open step has edits, undo and redo are refused even if they'd have nothing to do.
- A label can be any text, including an empty one or one that another step has.
- A copy of a history is another graph, with its own copy of the steps.
