# stablegraph
This package keeps a graph for a Stet program that edits one, such as a diagram editor or a network model. The edges have a direction, and loops and parallel edges are allowed. Each node and edge carries a value of your own. You can merge and split nodes, look at the graph reversed or with parts hidden, and undo and redo your edits.

When you add a node or an edge, you get a *handle*, which is a small token that names it. You can copy a handle, sort it or use it as a Map's key, and it keeps working while the graph is edited. Once the thing is removed, its handle is *stale*: it's refused for good, unless you keep a history and undo the removal.

## Getting started
Add the package to your project, where DIR is this folder. The first time on a machine takes about 70 seconds, since it runs the package's proofs.

    stet add DIR local/stablegraph

This program builds a small road map, edits it and reads it. The comments show what it prints.

```stet
import local/stablegraph { Graph }

fn main() {
  var roads = Graph<Text, Int>.new()  // Nodes have names, and edges have lengths.
  home = roads.add_node("home")
  work = roads.add_node("work")
  commute = roads.add_edge(home, work, 12)

  cafe = roads.subdivide_edge(commute, "cafe", 7).middle
  roads.edge(commute) = 5  // This handle now names the first half.
  for arrow in roads.outgoing(home) {
    Console.print("{roads.edge(arrow.edge)} km to {roads.node(arrow.target)}")  // 5 km to cafe
  }

  closed = roads.view().without_nodes([cafe])
  Console.print("{closed.edge_count()} roads are open")  // 0 roads are open

  _ = roads.remove_node(cafe)
  moved = roads.compact()
  if moved.node(home) is some(new_home) { Console.print(roads.node(new_home)) }  // home
  _ = roads.remove_node(cafe) catch refusal { Console.print("{refusal}") }  // node 2 isn't in the graph
}
```
demo/main.stet is a longer example, with a search that works on any view.

## Calls
A call that's given a stale handle fails with a `Refused`, and changes nothing. `has_node` and `has_edge` test a handle without failing.

A graph keeps each node and each edge in a numbered place, called a *slot*. Removing something leaves its slot empty until a later addition reuses it, under a new handle. Handles sort by their slots, and `nodes()` and `edges()` go in that order, so after a removal it may not be the order of adding.

| To edit a `Graph<N, E>` | What it does |
|-|-|
| `add_node(value)`, `add_edge(source, target, value)` | Returns a new `Node` or `Edge` handle. |
| `remove_node(node)`, `remove_edge(edge)` | Returns the value. A node's edges are removed with it. |
| `set_source(edge, node)`, `set_target(edge, node)` | Moves one end of an edge. |
| `merge_nodes(kept, absorbed)` | Moves every edge of `absorbed` to `kept`, removes `absorbed` and returns its value. Edges between the two become loops. |
| `split_node(node, value, outgoing: edges, incoming: edges)` | Returns a new node that takes over those edges from `node`. A loop's two ends move separately. |
| `subdivide_edge(edge, node_value, edge_value)` | Ends the edge at a new `middle` node, and adds a `second_half` from there to the old target. |
| `compact()` | Frees the slots of what was removed, and replaces **every** handle. The result's `node(old)` and `edge(old)` give the new one, or none if the old one was stale. |
| `clear()` | Drops every node and edge, and gives back their memory. Until you remove something, what you add next is listed in the order that you add it. The old handles stay refused, which they wouldn't if you assigned `Graph.new()`. |

| To read a graph or a view | What it gives |
|-|-|
| `node(node)`, `edge(edge)` | The value, which in a graph you can change in place. |
| `source(edge)`, `target(edge)` | An edge's ends. |
| `nodes()` | An iterator of handles. |
| `edges()`, `outgoing(node)`, `incoming(node)` | An iterator of `Arrow { edge, source, target }`. A node's edges come in the order that they were attached to it. |
| `node_count()`, `edge_count()`, `out_degree(node)`, `in_degree(node)` | A count. |

| To make a view | What it shows |
|-|-|
| `graph.view()` | The whole graph. |
| `view.reversed()` | Every edge turned around. |
| `view.without_nodes(nodes)`, `view.without_edges(edges)` | All but those. Hiding a node hides its edges. |
| `view.filter_nodes((node, value) => …)`, `view.filter_edges((arrow, value) => …)` | Those that pass the test. |

A view's `is_reversed` says whether it has been reversed an odd number of times.

Views and iterators borrow the graph, so the compiler won't let you edit it while one is in use. To edit as you loop, write `for arrow in graph.outgoing(node).list()`.

**Use a handle only with the graph that issued it.** Nothing ties it to one graph, so in another it may name something else. A copy of a graph takes the handles that were issued before it was made, and from then on is another graph.

**To undo, use a history, and don't go back to a copy.** A copy issues the same handles again, so one that's newer than the copy would name whatever is added next.

## Undo and redo
A `History` takes over a graph whose values can be copied, and records its edits in named steps.

```stet
import local/stablegraph { Graph, History }

fn main() {
  var diagram = History.start(Graph<Text, Int>.new(), 100)  // It keeps up to 100 steps.
  pump = diagram.add_node("pump")
  diagram.close_step("Add pump")
  _ = diagram.remove_node(pump)
  diagram.close_step("Delete")

  if diagram.undo() is some(label) { Console.print("Undid {label}") }  // Undid Delete
  Console.print(diagram.graph.node(pump))  // pump

  diagram.set_node_value(pump, "valve")
  diagram.cancel_step()
  Console.print(diagram.graph.node(pump))  // pump
}
```

| With a `History<N, E>` | What it does |
|-|-|
| `History.start(graph, max_steps)`, `stop()` | Takes the graph, and gives it back with any open edits. Neither changes it or its handles. If you go on using the variable that you passed, that's a separate copy. |
| `graph` | The graph, for every read and view. The compiler won't let you change it this way. |
| `add_node`, `add_edge`, `remove_node`, `remove_edge`, `set_source`, `set_target`, `merge_nodes`, `split_node`, `subdivide_edge`, `clear` | The same as in a graph. Each edit that isn't refused joins the open step. |
| `set_node_value(node, value)`, `set_edge_value(edge, value)` | Replaces a value, as an edit. Use these where you'd change a plain graph's value in place. |
| `close_step(label)` | Makes the open edits a step. That forgets all that could be redone, and the oldest step if there are now too many. With no edits, it does nothing. |
| `undo()`, `redo()` | Takes back the latest step, or makes the last undone one again. Returns its label, or none if there's nothing to do. |
| `cancel_step()` | Takes back the open edits for good. Whatever could be redone still can. |
| `undo_labels()`, `redo_labels()`, `has_open_edits()` | For menus. The labels come nearest first. |
| `compact()` | The same as in a graph, and forgets every step both ways. If your values hold handles, see below. |

While the open step has edits, `undo`, `redo` and `compact` are refused with `open_step_has_edits`.

When a removal is taken back, the node or edge returns under its own handle. When an addition is taken back, its handle is refused until you redo it. Whatever you add gets a handle that was never issued before.

### Compacting when values hold handles
`compact` doesn't look inside values, so you have to translate the handles that you keep there. **Don't leave that translation in a step.** Setting a value is an edit like any other, so one undo or cancel would put the old handles back, and break every link. Translate, and then start the history again, which keeps the graph as it is and leaves nothing to undo:

```stet
import local/stablegraph { Compaction, Graph, History, Node }

data Part { name: Text, link: Node? = none }
data Pipe { link: Node? }
type Editor { diagram: History<Part, Pipe> }

// Returns the table, for the handles that are kept outside the graph.
fn Editor.compact(edit self) -> Compaction {
  moved = @diagram.compact()  // If there are open edits, this fails and nothing changes.
  for node in @diagram.graph.nodes().list() {
    part = @diagram.graph.node(node)
    if part.link is some(link) {
      // A link to something that was removed becomes none.
      @diagram.set_node_value(node, Part { ..part, link: moved.node(link) })
    }
  }

  for arrow in @diagram.graph.edges().list() {
    if @diagram.graph.edge(arrow.edge).link is some(link) {
      @diagram.set_edge_value(arrow.edge, Pipe { link: moved.node(link) })
    }
  }

  limit = @diagram.max_steps  // Read this first, so that the next line doesn't copy the graph.
  @diagram = History.start(@diagram.stop(), limit)
  moved
}

fn main() {
  var editor = Editor { diagram: History.start(Graph.new(), 10) }
  group = editor.diagram.add_node(Part { name: "group" })
  pump = editor.diagram.add_node(Part { name: "pump", link: group })
  _ = editor.diagram.add_edge(pump, pump, Pipe { link: group })
  editor.diagram.close_step("Draw")

  _ = editor.compact()
  Console.print(editor.diagram.undo() else "Nothing to undo")  // Nothing to undo

  graph = editor.diagram.graph
  for arrow in graph.edges() {
    part = graph.node(arrow.source)
    pipe = graph.edge(arrow.edge)
    if part.link is some(link) { Console.print(graph.node(link).name) }  // group
    if pipe.link is some(link) { Console.print(graph.node(link).name) }  // group
  }
}
```

## Costs
- Small edits and lookups take constant time, however large the graph is and however many edges a node has.
- A view copies nothing of the graph.
- Undo and redo take time and memory only for what the step touched.

For scale, a random graph of a million edges takes about half a second to build, and test/graph_scale.stet, which goes on to edit it, peaks at about 200 MB. All of the costs here are measured, and not proved.

### A graph
| Call | What it takes |
|-|-|
| A lookup or a count | Constant time. |
| Adding, moving, subdividing or removing an edge | Constant time, on average where something is added. |
| Removing, merging or splitting a node | Time for each edge that it removes or moves. |
| Getting the first or the next node or edge | Constant time, however many were removed. |
| `compact` and `clear` | Time for every slot, empty or not. |

So you can use a graph as a worklist. Taking the first of a million nodes until none is left takes about 15 ms (test/taking_the_first_item.stet). An empty slot keeps its memory until it's reused, or you compact or clear the graph.

### A view
A view keeps one bit for each slot up to the highest that it hides, for nodes and for edges. Its lists take extra time for each hidden thing that they step over, and it works out its counts on each call. Reading a view takes no longer for the number of views that it was stacked on.

| To make a view | What it takes |
|-|-|
| `graph.view()`, `reversed()` | Constant time. |
| `without_nodes`, `without_edges` | Time for each handle, and to make room for the bits up to the highest slot among them, even if there's only one. |
| `filter_nodes`, `filter_edges` | Time for every slot, empty or not, and one test for each thing that's shown. |
| Any of those on a view that you go on using | Also the time to copy that view's bits. If you don't use it again, as in `view = view.without_nodes([node])`, they're handed on. |

**Making a new view for each node takes quadratic time,** though the bits are handled 64 at a time. Hiding each node in a view of its own takes about 0.03 s for 200,000 nodes and 1.6 s for a million, and far longer as JavaScript.

### A history
A history keeps a record of 48 bytes for each node or edge that an edit adds, removes or gives a new value, and for each end that it moves. Recording, undoing, redoing and cancelling take time for just those records, on average. The size of the graph, a node's degree and the other values make no difference. Beside a million parallel edges, removing one and undoing that 100,000 times takes about 10 ms (test/history_scale.stet).

- A value that went out of the graph is kept in an allocation of its own, so a step pays for a value's size only where it keeps one.
- Each edit counts, so a step that sets one value 500 times keeps 500 values.
- A `clear` moves the graph's contents into the step, and their memory stays there until the step is forgotten or undone.
- A forgotten step releases what it kept.
- An addition that's taken back leaves no slot behind. Its memory is given back once it can't be redone, because you cancelled it, closed another step or stopped the history. That moves what's left, which is less than what went, and changes no handle or step. The memory is kept if the graph had grown to no more than about twice its slots.

## What's proved
The compiler proves these main promises, for any graph and any series of calls:
1. **A stale handle stays refused,** even after its slot is reused or the graph is compacted or cleared. Only undo, redo and cancel can make it work again.
2. **The edges and the nodes' lists always agree.** Every edge has both of its ends in the graph. It comes exactly once among its source's outgoing edges and once among its target's incoming ones, and those lists have nothing else.
3. **Each edit does just what the tables above say,** and a refused call changes nothing.
4. **A view that hides a node also hides its edges,** and shows everything that it wasn't told to hide.
5. **Undo and redo are exact.** Undo and cancel leave the graph as it was before the step, and redo as it was after, with the same handles, values and ends, and every list in the same order.
6. **No call panics or runs forever,** and every list comes to an end. So a program that says `must not panic` and `must terminate` can use the package.

### Where the proofs stop
- They're about one graph and the calls above. A handle from another graph may be accepted, and name something else. Assigning a copy or a new graph or history to its variable can make a stale handle work again.
- A call stops the program if memory runs out, or if a graph has issued 2^63 handles of one kind, which takes centuries. For that second case, `stet needs` lists the opt-out `out_of_memory` in your program. No other rule rests on a check at run time.
- Your own code can still panic or hang inside a call, in a filter's test or a value's cleanup.
- They're checked for the value types that this folder uses, such as Text and Int, and for filters whose answer depends only on what they're given.

### Also proved, of graphs and views
- After an edit, every handle that the edit wasn't about keeps its value and its ends.
- An edit is refused exactly when it's given a stale handle, merges a node with itself, or splits off an edge that isn't at that side of the node.
- A refusal names a handle that the call was given, and what it says of that handle is true. A view calls a stale handle unknown, and never hidden.
- Every count and degree, of a graph or a view, is the length of the matching list.
- A node's edges stay in the order that they were attached. A new or moved end goes last: in its old order for a merge, and in the order given for a split. No edit reorders the others.
- `nodes()` and `edges()` go in the order that their handles sort.
- A view's lists are the graph's without what it hides. They give each thing once, pointing the way that it should. `reversed()` flips `is_reversed`, and hiding or filtering leaves that alone.
- The table from `compact` has just the handles that worked, and each leads to the same value and the same ends. No old handle works afterward, and every list keeps its order.
- `clear` is never refused, and leaves no node, edge or slot. From then until you remove something or merge two nodes, each node or edge that you add is listed last.

### Also proved, of histories
- Each edit is refused in the same cases as in a plain graph. Otherwise it has the same effects and order, and joins the open step. A refused call changes neither the graph nor the steps.
- Nothing that you add gets a handle that was issued before. A handle that's refused when you stop the history stays refused.
- After an undo, a redo or a cancel, the graph has as many slots as it had at that point before.
- `clear` is an edit like any other, so it's undone, redone and cancelled exactly. Taking it back also brings back the old empty slots, which additions then reuse. What you add after a clear is listed last, as in a plain graph, but that's only proved up to the next undo, redo or cancel.
- Compacting gives the same graph and the same table as it does without a history.
- Starting, stopping and closing a step don't change the graph, apart from freeing spare memory.
- Closing, undoing, redoing, cancelling and compacting keep just the steps and labels that the table says, and never more than the limit.
- The rules above on ends, lists, counts and views still hold after every call.

## What's only tested
- Which reason a call gives when it has several.
- How handles and refusals print.
- That a filter's test runs just once for each thing that's shown.
- The order of what you add after a clear, once there has been an undo, a redo or a cancel.
- Copies of a graph or a history.
- That the compiler refuses an edit through a history's `graph`.
- Values of other types, including ones that can't be copied or have a cleanup.
- The examples above, and the way to translate the handles in values.
- Time and memory. Scripts check that memory is given back after a `clear` and after additions that are taken back, that listing takes no time for what was removed, and that a step costs nothing for values that it didn't touch.

Most of the tests also run as JavaScript.

## Working on the package
| Where | What's there |
|-|-|
| stablegraph.stet, handles.stet | The graph with its basic edits, and the handles and refusals. Start here. |
| parts/ | The rest of the calls: listing, rewiring, compacting, views and histories. parts/memory.stet says when memory goes back. |
| storage/ | The slots that hold the values, the chains that hold each node's edges, and the proofs' models of both. |
| terms/ | The terms that the claims are written in. Your own claims can use the public ones. terms/edits.stet says what each edit does. |
| lemmas/ | The facts that the proofs need along the way. |
| proved.stet, laws/ | The promises that take several calls to state. |
| proofs/ | Proofs that took a long search, which `stet prove` saves here. |
| tests/ and the other .tests files | The tests, some of which compare the package with a slow, plain model. |
| test/ | Scripts that check time, memory, the examples above, misuse and JavaScript. |
| slow/ | Two checks that a new program can add the package, and promise never to panic or hang. |
| demo/ | A longer example. |

Run the checks from this folder. The first two have to pass before a change lands. They don't include the last two, which can take over a minute each, so run those by hand after you change the code or its claims.

    stet prove --thorough
    stet test --thorough --scripts
    sh slow/import.sh
    sh slow/import_history.sh

NOTES.md lists the rules that must always hold.
