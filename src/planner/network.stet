// A pack as a network, for trying thousands of cuts without playing through it again for each.
// Edges lead from an action to what it gives, from a thing to the needs that it meets, and from a
// need to the actions that have it. An action takes all of its edges, and anything else takes one.
import graph { Graph }
import ../cuts { Cut, is_item_reward }
import ../pack { ActionId, NeedId, Pack, StageId, ThingId }
import ../parts { Part }

pub type NodeId = index of Network.nodes
pub type EdgeId = index of Network.edges

pub data Network { nodes: List<Node>, edges: List<Edge> = [] }

pub data Node { part: Part, edges_in: List<EdgeId> = [], edges_out: List<EdgeId> = [] }

// `cut` would take the edge away, if a plan may make one that does.
pub data Edge { source: NodeId, target: NodeId, cut: Cut? }

pub fn Network.of(pack: Pack) -> Network {
  var network = Network {
    nodes: List.filled_by(Part.count(pack), at => Node { part: Part.at(pack, at) }),
  }

  allowed = cuts.allowed(pack)
  for id: NeedId, need in pack.needs {
    node = node_of(pack, :need(id))
    for thing in need.options {
      cut = need.group.map(group => Cut { line: group.line, thing })
      network.add_edge(node_of(pack, :thing(thing)), node, cut, allowed)
    }
  }

  // A cut has just one edge, even if a line gathers its item twice.
  var given = Set<Cut>()
  for id: ActionId, action in pack.actions {
    node = node_of(pack, :action(id))
    for input in action.inputs {
      network.add_edge(node_of(pack, :need(input.need)), node, none, allowed)
    }

    for thing in action.gives {
      cut = Cut { line: action.line, thing }
      if given.add(cut) {
        network.add_edge(node, node_of(pack, :thing(thing)), cut, allowed)
      }
    }
  }

  network
}

fn Network.add_edge(edit self, source: NodeId, target: NodeId, cut: Cut?, allowed: Set<Cut>) {
  @nodes[source].edges_out.push(EdgeId(@edges.size))
  @nodes[target].edges_in.push(EdgeId(@edges.size))
  is_allowed = cut is some(wanted) and allowed.has(wanted)
  @edges.push(Edge { source, target, cut: if is_allowed { cut } else { none } })
}

pub fn Network.thing(self, node: NodeId) -> ThingId? {
  if node.part is :thing(thing) { thing } else { none }
}

pub fn node_of(pack: Pack, part: Part) -> NodeId { NodeId(part.number(pack)) }

pub fn Network.nodes_where(self, is_wanted: fn(NodeId) -> Bool) -> List<NodeId> {
  List.filled_by(@nodes.size, at => NodeId(at)).filter(is_wanted)
}

pub fn Network.edges_where(self, is_wanted: fn(EdgeId) -> Bool) -> List<EdgeId> {
  List.filled_by(@edges.size, at => EdgeId(at)).filter(is_wanted)
}

// Whether a player who skips the stage may go along the edge.
pub fn Network.may_take(self, pack: Pack, edge: EdgeId, skipped: StageId) -> Bool {
  match edge.source.part {
    :thing(thing) => pack.may_use(thing, skipped)
    :need(_) => true
    :action(action) => pack.may_take(action, skipped)
  }
}

// Whether the node is an item that's meant for a later stage than this one.
pub fn Network.is_later(self, pack: Pack, node: NodeId, stage: StageId) -> Bool {
  node.part is :thing(thing) and pack.comes_after(thing, stage)
}

pub fn Network.is_reward(self, pack: Pack, edge: EdgeId) -> Bool {
  (edge.source.part, edge.target.part) is (:action(action), :thing(thing))
    and is_item_reward(pack, pack.actions[action], thing)
}

// Numbers the nodes so that each edge that counts leads to a higher tier, unless it's in a loop.
pub fn Network.tiers(self, counts: fn(EdgeId) -> Bool) -> SideTable<NodeId, u32> {
  sources = Graph.of(@nodes, (sources, node) => {
    for edge in node.edges_in {
      if counts(edge) { sources.add(Int(edge.source)) }
    }
  })

  SideTable { items: sources.strongly_connected_components().labels }
}

// All that a new player can get to, along the edges that are open to them.
pub type Reach {
  pub readonly is_open: SideTable<EdgeId, Bool>,
  pub readonly order: List<NodeId> = [],  // Each node can be had by way of those before it.
  places: SideTable<NodeId, Int?>,        // Where each node is in `order`.
  arrivals: SideTable<NodeId, EdgeId?>,   // The edge that brought each node into reach.
  lacking: SideTable<NodeId, Int>,        // How many more edges it takes. It goes on below 0.
}

pub fn Reach.of(network: Network, is_open: fn(EdgeId) -> Bool) -> Reach {
  var reach = Reach {
    is_open: SideTable { items: List.filled_by(network.edges.size, at => is_open(EdgeId(at))) },
    places: SideTable.filled(network.nodes, none),
    arrivals: SideTable.filled(network.nodes, none),
    lacking: SideTable.filled_by(network.nodes, node => {
      if node.part is :action(_) { node.edges_in.size } else { 1 }
    }),
  }

  for node: NodeId, _ in network.nodes { reach.add_if_ready(node, none) }
  _ = reach.spread(network, 0, _ => false)
  reach
}

// The reach of a player who skips the stage, once the cuts are made.
pub fn Reach.past(
  pack: Pack,
  network: Network,
  stage: StageId,
  is_cut: SideTable<EdgeId, Bool>,
) -> Reach {
  Reach.of(network, edge => not is_cut[edge] and network.may_take(pack, edge, stage))
}

pub fn Reach.has_early_item(self, pack: Pack, network: Network, skipped: StageId) -> Bool {
  @order.any(node => network.is_later(pack, node, skipped))
}

pub fn Reach.has(self, node: NodeId) -> Bool { @places[node] is not none }

pub fn Reach.place(self, node: NodeId) -> Int { @places[node] else panic("the node is in reach") }

// Whether the player gets to the edge and goes along it.
pub fn Reach.takes(self, network: Network, edge: EdgeId) -> Bool {
  @is_open[edge] and @has(edge.source)
}

// The nodes on one quickest way to each of the goals, with the last to be reached first.
pub fn Reach.route(self, network: Network, goals: [NodeId]) -> List<NodeId> {
  var is_needed = SideTable<NodeId, Bool>.filled(network.nodes, false)
  for goal in goals { is_needed[goal] = true }
  for _, node in reverse @order {
    if not is_needed[node] { continue }
    for edge in node.edges_in {
      if @came_by(network, edge) { is_needed[edge.source] = true }
    }
  }

  @order.filter(node => is_needed[node]).reversed()
}

// The edges by which the things and needs among these nodes were reached.
pub fn Reach.ways_in(self, network: Network, nodes: [NodeId]) -> List<EdgeId> {
  nodes.filter(node => node.part is not :action(_)).filter_map(node => @arrivals[node])
}

// Whether the edge's target, which has to be in reach, was first had by way of it.
pub fn Reach.came_by(self, network: Network, edge: EdgeId) -> Bool {
  edge.target.part is :action(_) or @arrivals[edge.target] == edge
}

// Opens an edge that's shut.
pub fn Reach.open(edit self, network: Network, edge: EdgeId) {
  _ = @open_until(network, edge, _ => false)
}

// The nodes that opening the edge would add, or just some of them once they include one that's
// enough. It leaves the reach as it found it.
pub fn Reach.gains_by(
  edit self,
  network: Network,
  edge: EdgeId,
  is_enough: fn(NodeId) -> Bool,
) -> List<NodeId> {
  known = @order.size
  was_reached = @has(edge.source)
  followed = @open_until(network, edge, is_enough) - known
  @is_open[edge] = false
  if was_reached { @lacking[edge.target] += 1 }

  gains = @order.split_off(known)
  for node in gains {
    @places[node] = none
    @arrivals[node] = none
  }

  for node in gains[..followed] {
    for onward in node.edges_out {
      if @is_open[onward] { @lacking[onward.target] += 1 }
    }
  }

  gains
}

fn Reach.open_until(
  edit self,
  network: Network,
  edge: EdgeId,
  is_enough: fn(NodeId) -> Bool,
) -> Int {
  require not @is_open[edge]

  known = @order.size
  @is_open[edge] = true
  if @has(edge.source) { @arrive(network, edge) }
  @spread(network, known, is_enough)
}

// Follows the edges out of each node from `start` on, and returns the place where it stopped.
fn Reach.spread(edit self, network: Network, start: Int, is_enough: fn(NodeId) -> Bool) -> Int {
  var done = start
  while done < @order.size {
    node = @order[done]
    if is_enough(node) { break }
    for edge in node.edges_out {
      if @is_open[edge] { @arrive(network, edge) }
    }

    done += 1
  }

  done
}

fn Reach.arrive(edit self, network: Network, edge: EdgeId) {
  @lacking[edge.target] -= 1
  @add_if_ready(edge.target, edge)
}

fn Reach.add_if_ready(edit self, node: NodeId, arrival: EdgeId?) {
  if @lacking[node] != 0 { return }
  @places[node] = @order.size
  @arrivals[node] = arrival
  @order.push(node)
}
