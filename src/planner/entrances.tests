import random
import ../load
import ../model { World }

fn ingot_entrances(file: Str) -> List<Int> {
  network = Network.of(load.read(file))
  [ingot] = find(network, Reach.of(network, _ => true), [NodeId(0)], []) else panic("one was asked")
  ingot.edges.filter_map(edge => network.edges[edge].cut?.line)
}

test "unpacking a block is only an entrance to its ingot if there's another way to the block" {
  file = "gather: ingot\nrecipe: pack\n makes: block\n from: ingot\n"
    + "recipe: unpack\n makes: ingot\n from: block\n"
  expect ingot_entrances(file) == [1]
  expect ingot_entrances("{file}gather: pick\ngather: block\n tools: pick") == [1, 5]
}

test "the entrances are those that playing again without each node finds" (seed: u64) {
  var rng = random.new(seed)

  // Everything is gathered, so that there are enough nodes for a second batch.
  items = List.filled_by(60, number => "item{number}").join(", ")
  network = Network.of(
    load.read("{World.from_seed(seed).file}gather: {items}\n tools: item0\ngather: item0")
  )
  reach = Reach.of(network, edge => network.edges[edge].cut is none or rng.below(8) > 0)
  nodes = reach.order.filter(node => network.nodes[node].part is not :action(_))
  goals = nodes.filter(_ => rng.below(8) == 0)
  found = find(network, reach, nodes, goals)
  expect found.map(each => each.node) == nodes
  is_entrance = all(network, reach)
  for Entrances { node, edges, is_vital } in found {
    edges_in = network.nodes[node].edges_in
    without = Reach.of(network, edge => reach.is_open[edge] and not edges_in.has(edge))
    expect edges
      == edges_in.filter(edge => reach.is_open[edge] and without.has(network.edges[edge].source))
    expect edges == edges_in.filter(edge => is_entrance[edge])
    expect is_vital == goals.any(goal => not without.has(goal))
    expect edges_in.all(edge => edges.has(edge) or not is_plain(network, reach, edge))
  }
}
