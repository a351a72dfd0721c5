# stablegraph
An editable directed multigraph for Stet programs, such as a diagram editor or a network model. Nodes and edges carry your own values, and loops and parallel edges are allowed. Each gets a small handle that you can copy, sort or use as a Map's key, and that keeps working while the graph is edited. Once the thing is removed, its handle is refused for good, unless you keep a history and undo that.

Add it to your project, where DIR is this folder:

    stet add DIR local/stablegraph

```stet
import local/stablegraph { Graph }

fn main() {
  var roads = Graph<Text, Int>.new()  // Nodes have names, and edges have lengths.
  home = roads.add_node("home")
  work = roads.add_node("work")
  commute = roads.add_edge(home, work, 12)

  cafe = roads.subdivide_edge(commute, "cafe", 7).middle
  roads.edge(commute) = 5  // This handle now names the first half.
  for arrow in roads.outgoing(home) {
    Console.print("{roads.edge(arrow.edge)} km to {roads.node(arrow.target)}")  // 5 km to cafe
  }

  closed = roads.view().without_nodes([cafe])
  Console.print("{closed.edge_count()} roads are open")  // 0 roads are open

  _ = roads.remove_node(cafe)
  moved = roads.compact()
  if moved.node(home) is some(new_home) { Console.print(roads.node(new_home)) }  // home
  _ = roads.remove_node(cafe) catch refusal { Console.print("{refusal}") }  // node 2 isn't in the graph
}
```
demo/main.stet is a longer example, with a search that works on any view.

## Calls
A call that's given a stale handle fails with a `Refused`, and changes nothing. `has_node` and `has_edge` test a handle without failing.

| To edit a `Graph<N, E>` | What it does |
|-|-|
| `add_node(value)`, `add_edge(source, target, value)` | Returns a new `Node` or `Edge` handle. |
| `remove_node(node)`, `remove_edge(edge)` | Returns the value. A node's edges are removed with it. |
| `set_source(edge, node)`, `set_target(edge, node)` | Moves one end of an edge. |
| `merge_nodes(kept, absorbed)` | Moves every edge of `absorbed` to `kept`, removes `absorbed` and returns its value. Edges between the two become loops. |
| `split_node(node, value, outgoing: edges, incoming: edges)` | Returns a new node that takes over those edges from `node`. A loop's two ends move separately. |
| `subdivide_edge(edge, node_value, edge_value)` | Ends the edge at a new `middle` node, and adds a `second_half` from there to the old target. |
| `compact()` | Frees the slots of what was removed, and replaces **every** handle. The result's `node(old)` and `edge(old)` give the new one, or none if the old one was stale. |
| `clear()` | Drops every node and edge, and gives back their memory. Until you remove something, what you add next is listed in the order that you add it. The old handles stay refused, which they wouldn't if you assigned `Graph.new()`. |

| To read a graph or a view | What it gives |
|-|-|
| `node(node)`, `edge(edge)` | The value, which in a graph you can change in place. |
| `source(edge)`, `target(edge)` | An edge's ends. |
| `nodes()` | An iterator of handles. |
| `edges()`, `outgoing(node)`, `incoming(node)` | An iterator of `Arrow { edge, source, target }`. A node's edges come in the order that they were attached to it. |
| `node_count()`, `edge_count()`, `out_degree(node)`, `in_degree(node)` | A count. |

| To make a view | What it shows |
|-|-|
| `graph.view()` | The whole graph. |
| `view.reversed()` | Every edge turned around. |
| `view.without_nodes(nodes)`, `view.without_edges(edges)` | All but those. Hiding a node hides its edges. |
| `view.filter_nodes((node, value) => …)`, `view.filter_edges((arrow, value) => …)` | Those that pass the test. |

A view's `is_reversed` says whether it has been reversed an odd number of times.

Views and iterators borrow the graph, so the compiler won't let you edit it while one is in use. To edit as you loop, write `for arrow in graph.outgoing(node).list()`.

**Use a handle only with the graph that issued it.** Nothing ties it to one graph, so in another it may name something else. A copy of a graph takes the handles that were issued before it was made, and from then on is another graph.

**To undo, use a history, and don't go back to a copy.** A copy issues the same handles again, so one that's newer than the copy would name whatever is added next.

## Undo and redo
A `History` takes over a graph whose values can be copied, and records its edits in named steps.

```stet
import local/stablegraph { Graph, History }

fn main() {
  var diagram = History.start(Graph<Text, Int>.new(), 100)  // It keeps up to 100 steps.
  pump = diagram.add_node("pump")
  diagram.close_step("Add pump")
  _ = diagram.remove_node(pump)
  diagram.close_step("Delete")

  if diagram.undo() is some(label) { Console.print("Undid {label}") }  // Undid Delete
  Console.print(diagram.graph.node(pump))  // pump

  diagram.set_node_value(pump, "valve")
  diagram.cancel_step()
  Console.print(diagram.graph.node(pump))  // pump
}
```

| With a `History<N, E>` | What it does |
|-|-|
| `History.start(graph, max_steps)`, `stop()` | Takes the graph, and gives it back with any open edits. Neither changes it or its handles. If you go on using the variable that you passed, that's a separate copy. |
| `graph` | The graph, for every read and view. The compiler won't let you change it this way. |
| `add_node`, `add_edge`, `remove_node`, `remove_edge`, `set_source`, `set_target`, `merge_nodes`, `split_node`, `subdivide_edge`, `clear` | The same as in a graph. Each edit that isn't refused joins the open step. |
| `set_node_value(node, value)`, `set_edge_value(edge, value)` | Replaces a value, as an edit. Use these where you'd change a plain graph's value in place. |
| `close_step(label)` | Makes the open edits a step. That forgets all that could be redone, and the oldest step if there are now too many. With no edits, it does nothing. |
| `undo()`, `redo()` | Takes back the latest step, or makes the last undone one again. Returns its label, or none if there's nothing to do. |
| `cancel_step()` | Takes back the open edits for good. Whatever could be redone still can. |
| `undo_labels()`, `redo_labels()`, `has_open_edits()` | For menus. The labels come nearest first. |
| `compact()` | The same as in a graph, and forgets every step both ways. If your values hold handles, see below. |

While the open step has edits, `undo`, `redo` and `compact` are refused with `open_step_has_edits`.

When a removal is taken back, the node or edge returns under its own handle. When an addition is taken back, its handle is refused until you redo it. Whatever you add gets a handle that was never issued before.

### Compacting when values hold handles
`compact` doesn't look inside values, so you have to translate the handles that you keep there. **Don't leave that translation in a step.** Setting a value is an edit like any other, so one undo or cancel would put the old handles back, and break every link. Translate, and then start the history again, which keeps the graph as it is and leaves nothing to undo:

```stet
import local/stablegraph { Compaction, Graph, History, Node }

data Part { name: Text, link: Node? = none }
data Pipe { link: Node? }
type Editor { diagram: History<Part, Pipe> }

// Returns the table, for the handles that are kept outside the graph.
fn Editor.compact(edit self) -> Compaction {
  moved = @diagram.compact()  // If there are open edits, this fails and nothing changes.
  for node in @diagram.graph.nodes().list() {
    part = @diagram.graph.node(node)
    if part.link is some(link) {
      // A link to something that was removed becomes none.
      @diagram.set_node_value(node, Part { ..part, link: moved.node(link) })
    }
  }

  for arrow in @diagram.graph.edges().list() {
    if @diagram.graph.edge(arrow.edge).link is some(link) {
      @diagram.set_edge_value(arrow.edge, Pipe { link: moved.node(link) })
    }
  }

  limit = @diagram.max_steps  // Read this first, so that the next line doesn't copy the graph.
  @diagram = History.start(@diagram.stop(), limit)
  moved
}

fn main() {
  var editor = Editor { diagram: History.start(Graph.new(), 10) }
  group = editor.diagram.add_node(Part { name: "group" })
  pump = editor.diagram.add_node(Part { name: "pump", link: group })
  _ = editor.diagram.add_edge(pump, pump, Pipe { link: group })
  editor.diagram.close_step("Draw")

  _ = editor.compact()
  Console.print(editor.diagram.undo() else "Nothing to undo")  // Nothing to undo

  graph = editor.diagram.graph
  for arrow in graph.edges() {
    part = graph.node(arrow.source)
    pipe = graph.edge(arrow.edge)
    if part.link is some(link) { Console.print(graph.node(link).name) }  // group
    if pipe.link is some(link) { Console.print(graph.node(link).name) }  // group
  }
}
```

## Costs
**A graph.** A lookup, a count, and adding, moving, subdividing or removing an edge take constant time (amortized where something is added), however many edges a node has. Removing, merging or splitting a node takes time for each edge that it removes or moves. Getting the first or the next node or edge takes constant time however many were removed, so you can use a graph as a worklist: taking a million nodes in turn takes about 15 ms (test/taking_the_first_item.stet). What you remove leaves an empty slot until something reuses it, and `compact` and `clear` visit every slot.

**A view** copies nothing of the graph. It keeps a bit for each slot up to the highest that it hides, for nodes and for edges. Its lists also take time for each hidden thing that they step over, and its counts are counted on each call.

| To make a view | It takes |
|-|-|
| `graph.view()`, `reversed()` | Constant time. |
| `without_nodes`, `without_edges` | Time for each handle, and to make room for the bits up to the highest slot among them, even if there's only one. |
| `filter_nodes`, `filter_edges` | Time for every slot, empty or not, and one test for each thing that's shown. |
| Any of those on a view that you go on using | Also the time to copy that view's bits. If you don't use it again, as in `view = view.without_nodes([node])`, they're handed on. |

So making a new view for each node is quadratic, at 64 slots to a step. Hiding each node in a view of its own takes about 0.03 s for 200,000 nodes and 1.6 s for a million, and far longer as JavaScript. Reading a view takes no longer for the number of views that it was stacked on.

**A history** keeps a record of 48 bytes for each node or edge that an edit adds, removes or gives a new value, and for each end that it moves. A value that went out of the graph is kept in an allocation of its own, so a step pays for a value's size only where it keeps one. Recording, undoing, redoing and cancelling take time for just those (amortized), whatever the size of the graph, a node's degree or the other values. Each edit counts, so a step that sets one value 500 times keeps 500 values. A `clear` moves the graph's contents into the step, and their memory stays there until the step is forgotten or undone. A forgotten step releases what it kept. Beside a million parallel edges, removing one and undoing that 100,000 times takes about 10 ms (test/history_scale.stet).

An addition that's taken back leaves no slot behind. Once it can't be redone, because you cancelled it, closed another step or stopped the history, its memory is given back too, unless the graph had grown to no more than about twice its slots. That moves what's left, which is less than what went, and changes no handle or step.

A random graph of a million edges takes about half a second to build, and about 200 MB at the peak of test/graph_scale.stet. The first `stet add` on a machine takes about 70 seconds, since it runs the package's proofs.

## What's proved
- In a plain graph, once a handle has stopped working, no series of edits makes it work again, including those that reuse its slot, or compact or clear the graph.
- Every edge has both of its ends in the graph. It comes exactly once among its source's outgoing edges and once among its target's incoming ones, and those lists have nothing else.
- Each edit adds, removes and moves just what the table above says, and every other handle keeps its value and its ends. An edit is refused exactly when it's given a stale handle, merges a node with itself, or splits off an edge that isn't at that side of the node. It then changes nothing.
- A refusal names a handle that the call was given, and what it says of that handle is true. A view calls a stale handle unknown, and never hidden.
- A view that hides a node also hides its edges. It shows everything that it wasn't told to hide, and its lists give each thing that it shows once, pointing the way that it should. `reversed()` flips its `is_reversed`, and hiding or filtering leaves that alone.
- The table from `compact` has just the handles that worked, and each leads to the same value and the same ends. No old handle works afterward.
- Every count and degree, of a graph or a view, is the length of the matching list.
- A node's edges stay in the order that they were attached. A new or moved end goes last: in its old order for a merge, and in the order given for a split. No edit reorders the others.
- `nodes()` and `edges()` go in the order that their handles sort, which after a removal may not be the order of adding. Compacting keeps the order of every list, and a view's lists are the graph's without what it hides.
- `clear` is never refused, and leaves no node, edge or slot. From then until you remove something or merge two nodes, each node or edge that you add is listed last.
- No call panics or runs forever, and every list comes to an end. So a program that says `must not panic` and `must terminate` can use the package.

With a history:
- Undo and cancel leave the graph exactly as it was before the step, and redo exactly as it was after: the same handles, values and ends, and every list in the same order. It also has as many slots as it had then.
- Only undo, redo and cancel make a refused handle work again, and nothing that you add gets a handle that was issued before. A handle that's refused when you stop the history stays refused.
- Each edit is refused in the same cases as in a plain graph, and otherwise has the effects and the order that are proved above, and joins the open step. Compacting gives the same graph and the same table. A refused call changes neither the graph nor the steps.
- `clear` is an edit like any other, so it's undone, redone and cancelled exactly. What you add after it is listed last, as in a plain graph. That order is proved up to the next undo, redo or cancel, and only tested beyond it. Taking the clear back also brings back the old empty slots, which additions then reuse.
- Starting, stopping and closing a step don't change the graph, apart from freeing spare memory. Closing, undoing, redoing, cancelling and compacting keep just the steps and labels that the table says, and never more than the limit.
- The rules above on ends, lists, counts and views still hold after every call, and no call panics or runs forever.

**Where the proofs stop:**
- They're about one graph and the calls above. A handle from another graph may be accepted, and name something else. Assigning a copy or a new graph or history to its variable can make a stale handle work again.
- A call stops the program if memory runs out, or if a graph has issued 2^63 handles of one kind, which takes centuries. For that second case, `stet needs` lists the opt-out `out_of_memory` in your program.
- Your own code can still panic or hang inside a call, in a filter's test or a value's cleanup.
- They're checked for the value types that this folder uses, such as Text and Int, and for filters whose answer depends only on what they're given. proved.stet has those that take several calls to state.

**Only tested:** which reason a call gives when it has several, how handles and refusals print, that a filter's test runs just once for each thing that's shown, copies of a graph or a history, that the compiler refuses an edit through a history's `graph`, and values of other types, including ones that can't be copied or have a cleanup. Most tests also run as JavaScript. The examples above are run, and the way to translate handles in values is tested. The costs are only measured, and so is the memory that's given back. Scripts in test/ check that for `clear` and for additions that are taken back, and also that listing takes no time for what was removed, and that a step costs nothing for values that it didn't touch. No rule rests on a check at run time, apart from that limit on handles.
