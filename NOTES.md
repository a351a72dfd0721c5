# Notes

## Open questions about the spec
- **Should "always refused" hold across an undo?** It doesn't, if the undo goes back to a copy. Take a snapshot, add b, remove b, assign the snapshot back and add c: b's handle now names c. A `restore(snapshot)` that kept the graph's count of handles would stop that. But it would also bring back the handles of what was removed since the snapshot, which an undo wants and the spec forbids, and plain assignment would stay unsafe unless graphs couldn't be copied.
- **Should a graph refuse another graph's handle?** It can't tell, so the handle of one graph's first node works for another's too. Telling them apart needs a number for each graph, from the caller or from `Random`, and the package uses no port today.
- **Should a refused call hand back the value that it was given?** Here it's dropped, so a value that can't be copied is lost unless the caller checks its arguments first.
- **Does a merged node's handle survive?** The spec's "handles that survive edits, merging and splitting of nodes" can be read that way. Here the absorbed node counts as removed, so its handle is refused. The kept node's handle, and every edge's, still works.
- **Do old handles work after compacting?** Here none does, even if its node or edge didn't move, so a handle that a program forgot to translate is refused every time and not just now and then.
- **Are edges directed?** Yes, since the spec speaks of sources and targets.

## Rules that must always hold
1. A handle to something that I removed is always refused, even after its slot is reused or the graph is compacted.
2. A handle keeps naming the same thing, with the value that I gave it, until I remove that thing or compact the graph.
3. Every edge appears exactly once among its source's outgoing edges and once among its target's incoming ones, and nowhere else. No edge outlives either of its ends.
4. Merging, splitting and subdividing never lose an edge, and move only the ends that I asked them to.
5. A view that hides a node also hides its edges, and it shows everything else.
6. Compacting loses nothing: its table leads from each handle that worked to the same thing, and from no other handle.
7. A call that's refused changes nothing, and gives a true reason about a handle that I passed.
8. A count or a degree is the length of the matching list, in a graph or a view.
9. No call panics or hangs, whatever handles I give it.

## Other rules
- `nodes()` and `edges()` go in the order that their handles sort. That's the order of adding until a removal frees a slot, which the next addition reuses. Compacting keeps the order, and that of each node's edges.
- A loop counts once in `out_degree` and once in `in_degree`.
- An end that's moved goes last in its new node's list: in their old order for a merge, and in the order given for a split. So does the second half of a subdivided edge. Setting an end to the node that it's already at leaves it in its place.
- Merging a node with itself is refused, since that would remove the node that's to be kept.
- A split doesn't join the two nodes. It may list an edge twice, or list none, but is refused if an edge isn't at that side of the node.
- A view refuses what it hides as `hidden_node` or `hidden_edge`, and a stale handle as `unknown_node` or `unknown_edge`. Hiding something twice is fine, but hiding by a stale handle is refused.
- A filter's test runs when the view is made, once for each thing that's still shown.
- A handle prints as `node 7` or `edge 7`. A graph never uses a number twice for the same kind of handle, so compacting changes it.
- Removing a node drops its edges' values.
- Compacting doesn't look inside values, so a handle that's kept in one has to be translated too.
- A graph that has used all 2^63 numbers for one kind of handle stops the program, as if memory had run out.
