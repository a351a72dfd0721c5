# Reviews

## 2027-01-08, at 91edbcd
**No bug found.**

### What was tried
All of it ran in a separate program that added the package with `stet add`.
- 225,000 random calls on a history with Text values, in an optimized build, against a model written in Python. They had every edit, stale handles, splits that list an edge twice, clears, compactions, copies, cancels, runs of undo and redo, and limits from 0 to 24. Each result, refusal, list and label agreed, as did a reversed and filtered view after each call.
- 21 ways to change a graph behind its history, a view or a loop, or to reach a private field. The compiler refused each.
- Times at 100,000 and a million nodes: reading a large value, hiding nodes one at a time, small edits beside a hub, 100,000 clears in one step, and clearing, adding and cancelling. All were as README.md says.
- Loading, clearing, undoing and redoing 30 times with a limit of 2. The peak memory leveled off at 111 MB, so forgotten steps do release their contents.
- Both examples in README.md, graphs nested 5,000 deep, and a release of a program that says `must not panic` and `must terminate`, with variant, optional, empty and uncopyable values.

### For the owner to decide
These could hurt a user, but each is documented or could fairly be wanted.

1. **A handle from another graph is accepted without warning.** Add "pump" to one new graph and "tank" to another. The two handles are equal, and `second.remove_node(pump)` removes "tank". An editor with several pages could lose data this way. README.md warns of it.
2. **Replacing a graph makes old handles name new things.** Save a copy, add "valve", assign the copy back and add "drain": the valve's handle now reads "drain". The same goes for assigning `Graph.new()`, and for adding to the variable that was passed to `History.start`, whose new handle reads what the history adds next. README.md warns of all three.
3. **A history's "small record" grows with the size of the node type, even when the record is for an edge.** Join two nodes by 200,000 Int edges, start a history, remove one node, close the step and undo it. The peak is about 20 MB before the removal, and then:

   | Node values | After the step | After the undo |
   |-|-|-|
   | `Int` | 35 MB | 47 MB |
   | `List<u8>` of 4,096 bytes | 37 MB | 49 MB |
   | `[u8; 256]` | 77 MB | 130 MB |
   | `[u8; 4096]` | 810 MB | 1,596 MB |

   Only one node's value left the graph. It takes a large array or record to matter, and README.md's Costs don't mention it.
4. **Taking the first node over and over is quadratic.** `while graph.nodes().first() is some(node) { _ = graph.remove_node(node) }` took 0.8 s for 50,000 nodes, 3.3 s for 100,000 and 15 s for 200,000. README.md says that `nodes` visits every slot, but a user who treats the graph as a worklist may not expect that of `first()`.
