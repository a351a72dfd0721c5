# Notes

## Rules that must always hold
1. A handle names only what it was issued for, which keeps the value that I gave it. It's refused whenever that isn't in the graph, even after its slot is reused or the graph is compacted or cleared, and only undo, redo and cancel can make it work again. Whatever I add gets a handle that was never issued before, even after an undo, a cancel or a clear.
2. Every edge appears exactly once among its source's outgoing edges and once among its target's incoming ones, and nowhere else. No edge outlives either of its ends.
3. Merging, splitting and subdividing never lose an edge, and move only the ends that I asked them to.
4. A view that hides a node also hides its edges, and it shows everything else.
5. Compacting loses nothing: its table leads from each handle that worked to the same thing, and from no other handle.
6. A call that's refused changes nothing, and gives a true reason: one about a handle that I passed, or that the open step has edits.
7. A count or a degree is the length of the matching list, in a graph or a view.
8. No call panics or hangs, whatever handles I give it.
9. Undo and cancel leave the graph exactly as it was before the step, and redo exactly as it was after: the same handles, values and ends, and every list in the same order.
10. While a graph has a history, every edit that isn't refused joins the open step, including a clear and an edit that changes nothing. Nothing changes the graph behind the history's back, and all of these rules still hold.
11. Recording, undoing, redoing and cancelling cost time and memory for what the step touched, whatever the size of the graph, the degree of a node or the size of the values that it didn't touch. A forgotten step releases its values.
12. After clearing, the graph has no nodes and no edges, and holds no more memory than a new one. Until I remove something, it lists what I add in the order that I add it.
13. Once an addition has been taken back and can't be redone, the memory held is in proportion to what was held before it. That changes no other step or handle.
14. Getting the first or the next node or edge is quick however many were removed before it, in a graph, a history or a view, apart from stepping over what a view hides.

## Other rules
- An addition reuses the slot that was emptied last, and so takes that place in `nodes()` or `edges()`.
- A loop counts once in `out_degree` and once in `in_degree`.
- Setting an end to the node that it's already at keeps its place in that node's list.
- A split doesn't join the two nodes. It may list an edge twice, or list none.
- A view refuses what it hides as `hidden_node` or `hidden_edge`. Hiding something twice is fine, but hiding by a stale handle is refused.
- A handle prints as `node 7` or `edge 7`. A graph never uses a number twice for the same kind of handle, so compacting changes it, and the numbers don't start again after clearing.
- A refused call drops the value that it was given, and removing a node drops its edges' values unless a history's step keeps them.
- A label can be any text, including an empty one or one that another step has.
- A copy of a history is another graph, with its own copy of the steps.
