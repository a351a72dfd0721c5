# Reviews

## 2027-01-08, at 91edbcd
**No bug found.**

### What was tried
All of it ran in a separate program that added the package with `stet add`.
- 225,000 random calls on a history with Text values, in an optimized build, against a model written in Python. They had every edit, stale handles, splits that list an edge twice, clears, compactions, copies, cancels, runs of undo and redo, and limits from 0 to 24. Each result, refusal, list and label agreed, as did a reversed and filtered view after each call.
- 21 ways to change a graph behind its history, a view or a loop, or to reach a private field. The compiler refused each.
- Times at 100,000 and a million nodes: reading a large value, hiding nodes one at a time, small edits beside a hub, 100,000 clears in one step, and clearing, adding and cancelling. All were as README.md says.
- Loading, clearing, undoing and redoing 30 times with a limit of 2. The peak memory leveled off at 111 MB, so forgotten steps do release their contents.
- Both examples in README.md, graphs nested 5,000 deep, and a release of a program that says `must not panic` and `must terminate`, with variant, optional, empty and uncopyable values.

### For the owner to decide
These could hurt a user, but each is documented or could fairly be wanted.

1. **A handle from another graph is accepted without warning.** Add "pump" to one new graph and "tank" to another. The two handles are equal, and `second.remove_node(pump)` removes "tank". An editor with several pages could lose data this way. README.md warns of it.
2. **Replacing a graph makes old handles name new things.** Save a copy, add "valve", assign the copy back and add "drain": the valve's handle now reads "drain". The same goes for assigning `Graph.new()`, and for adding to the variable that was passed to `History.start`, whose new handle reads what the history adds next. README.md warns of all three.
3. **A history's "small record" grows with the size of the node type, even when the record is for an edge.** Join two nodes by 200,000 Int edges, start a history, remove one node, close the step and undo it. The peak is about 20 MB before the removal, and then:

   | Node values | After the step | After the undo |
   |-|-|-|
   | `Int` | 35 MB | 47 MB |
   | `List<u8>` of 4,096 bytes | 37 MB | 49 MB |
   | `[u8; 256]` | 77 MB | 130 MB |
   | `[u8; 4096]` | 810 MB | 1,596 MB |

   Only one node's value left the graph. It takes a large array or record to matter, and README.md's Costs don't mention it.
4. **Taking the first node over and over is quadratic.** `while graph.nodes().first() is some(node) { _ = graph.remove_node(node) }` took 0.8 s for 50,000 nodes, 3.3 s for 100,000 and 15 s for 200,000. README.md says that `nodes` visits every slot, but a user who treats the graph as a worklist may not expect that of `first()`.

## 2027-01-08, at 0547aed
**No bug found.** This review looked where the one above didn't, whose four points still stand.

### What was tried
All but the last ran in separate programs that added the package with `stet add`.
- About 60,000 random steps on plain graphs of up to 666 edge slots, against a model written in Python. They had every edit, records changed in place, stale handles, copies that went apart, and 3,690 views stacked on one another, some after a filter had failed partway. Some steps edited through a history, changed the values that it returned and a copy of it, and undid everything. Each answer agreed, and the development, optimized, release, JavaScript and Wasm builds printed the same.
- 38 short uses, natively and as JavaScript, most of which read and edit the graph at once, such as `graph.node(a) += graph.merge_nodes(a, b)`, adding a node with another's value, and keeping a value across a clear. Each gave the right answer, or the compiler refused it.
- A small editor as a web page, in the simulated browser, with a history in a var and handles as row keys. It showed the right thing after each add, delete, clear, undo, redo and compaction.
- A graph built as a constant, one view read by several tasks, `Frozen` values, tables from two compactions in a row, and the largest step limit.
- 22 patterns of use, timed at 50,000, 200,000 and a million nodes, natively and as JavaScript. They included handles as keys, a step for each node, and merging into a hub and splitting it again. Only those in point 7 were quadratic.
- `stet release` of a copy of the package, which passed.

### For the owner to decide
5. **Undoing the translation of a handle that's kept in a value breaks that link.** Let a node "pump" hold the handle of a node "group". Compact the history, translate that handle by `set_node_value` as NOTES.md asks, and close the step. One undo puts the old handle back, and following it fails with "node 0 isn't in the graph". That's an exact undo, but an editor's user would see Undo break every such link, and lose them for good with the next step. To avoid it, stop the history, translate in the plain graph and start a new one. README.md says nothing of this.
6. **Cancelling or undoing a large addition keeps its slots, even once the step is forgotten.** Start a history with one node, add 200,000 nodes and 200,000 edges, and cancel. The graph has one node again, but holds about 46 MB: 20 such histories peak at 970 MB, against 113 MB if each is compacted. Listing its nodes and edges 1,000 times takes 450 ms, against 0.02 ms before. Compacting cures both, but forgets every step and changes every handle. README.md tells of the slots of what was removed, and not of what was taken back.
7. **Making a view for each node is quadratic.** `graph.view().without_nodes([node])` takes time for every slot up to that node's. Doing it once for each node took 0.06 s for 200,000 nodes and 2 s for a million, and as JavaScript 1.5 s and 37 s. Reversing a filtered view for each node took 42 s for a million as JavaScript, though there the compiler warns of the copy. README.md gives a view's memory, but not the time that it takes to make one.
