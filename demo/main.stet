// A small water network that's edited, and asked what would happen if parts of it were shut off.

import stablegraph { Graph, Node, View }

data Pipe { width_mm: Int }

// The names of the places that water from `start` can get to. It takes a view, so the same search
// works upstream, or with parts of the network shut.
fn reach(view: View<Text, Pipe>, start: Node) -> Text {
  var seen = Set.of([start]), to_visit: List<Node> = [start], names = List<Text>()
  while to_visit.pop() is some(node) {
    for arrow in view.outgoing(node) {
      if seen.add(arrow.target) {
        to_visit.push(arrow.target)
        names.push(view.node(arrow.target))
      }
    }
  }

  names.sorted().join(", ")
}

fn main() {
  var network = Graph<Text, Pipe>.new()
  well = network.add_node("well")
  pump = network.add_node("pump")
  town = network.add_node("town")
  farm = network.add_node("farm")
  _ = network.add_edge(well, pump, Pipe { width_mm: 300 })
  _ = network.add_edge(well, farm, Pipe { width_mm: 50 })
  main_pipe = network.add_edge(pump, town, Pipe { width_mm: 200 })

  whole = network.view()
  Console.print("The well feeds: {reach(whole, well)}")
  Console.print("With the pump off: {reach(whole.without_nodes([pump]), well)}")
  wide = whole.filter_edges((_, pipe) => pipe.width_mm >= 100)
  Console.print("By wide pipes alone: {reach(wide, well)}")

  // Fit a valve halfway along the main, and then hand the main to a second pump.
  _ = network.subdivide_edge(main_pipe, "valve", Pipe { width_mm: 200 })
  booster = network.split_node(pump, "booster", outgoing: [main_pipe])
  _ = network.add_edge(pump, booster, Pipe { width_mm: 200 })
  Console.print("Upstream of the town: {reach(network.view().reversed(), town)}")

  // The town grows over the farm, and takes on its pipe.
  Console.print("The town absorbs the {network.merge_nodes(town, farm)}")
  Console.print("Pipes into the town: {network.in_degree(town)}")

  // The school gets the farm's slot, but not its handle.
  _ = network.add_node("school")
  _ = network.in_degree(farm) catch refusal { Console.print("Asking about the farm: {refusal}") }

  moved = network.compact()
  new_main = moved.edge(main_pipe) else panic("the main was never removed")
  Console.print("After compacting, the main starts at the {network.node(network.source(new_main))}")
}
