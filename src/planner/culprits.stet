// Finds a few cuts that many shortcuts have in common, as faulty recipes are.
//
// Every route to an early item has a fault on it somewhere. So it collects routes, cuts the edges
// that the most of them go along, and looks for routes that avoid those. A sound recipe is soon
// gone around, while a faulty one is on more of the routes each time. A deep pack has thousands of
// sound recipes on each route, so those that no plan could put off are left out from the start.
import graph
import parallel
import ../pack { Pack, StageId }
import ./duties { Duty, may_be_put_off }
import ./network { EdgeId, Network, NodeId, Reach }

// These five are round numbers, and nothing derives them. Any one can be four times as large or as
// small, and the packs with a dozen faults that test/ generates get plans that are just as short.
// But a change to one changes which plan some packs get.

// If a few cuts won't do, the search could go on for long, so it's limited to so many plays through
// the pack. A pack of 20 stages with a dozen faults and recycling takes 50 to 400, of about 1,000.
const plays_per_search = 400
const plays_per_stage = 40

// More routes from each play save plays, but each route has to be walked and counted.
const routes_per_play = 16

// Counting the blame along this many edges is charged as a play. It only tells in a deep pack whose
// routes stay long, where ten times as many nearly doubles the time.
const route_edges_per_play = 250_000

// A recipe gets this many times the blame of something that takes nothing, to spare the basics. At
// 1, the gravel that a faulty recipe takes would be blamed as much as that recipe, and come first.
const recipe_weight = 16

// Returns cuts that lose nothing, with the most to blame first. Some may be needless.
pub fn find(pack: Pack, network: Network, duties: [Duty], stages: [StageId]) -> List<EdgeId> {
  var search = Search {
    pack,
    network,
    duties,
    may_wait: Map.of_pairs(
      parallel.map(stages, stage => (stage, may_be_put_off(pack, network, stage)))
    ),
    is_cut: SideTable.filled(network.edges, false),
    is_spared: SideTable.filled_by(network.edges, edge => {
      edge.cut is none or network.nodes[edge.target].edges_in.size == 1
    }),
  }

  // A stage with no routes is left alone until the others have none, and then tried again.
  var leaking = copy stages
  while search.plays < plays_per_search + plays_per_stage * stages.size {
    is_every_stage = leaking.size == stages.size
    leaking = search.add_routes(leaking)
    if leaking.is_empty() {
      if is_every_stage and not search.spare_harmful() { return search.culprits }

      leaking = copy stages
    }

    search.cut_most_blamed()
  }

  _ = search.spare_harmful()
  search.culprits
}

type Search {
  pack: read Pack,
  network: read Network,
  duties: [Duty],
  may_wait: Map<StageId, SideTable<NodeId, Bool>>,
  routes: List<List<EdgeId>> = [],
  culprits: List<EdgeId> = [],
  is_cut: SideTable<EdgeId, Bool>,     // Whether each edge is one of `culprits`.
  is_spared: SideTable<EdgeId, Bool>,  // A plan may not cut it, or would lose something by that.
  plays: Int = 0,
}

// Returns the stages that still have routes past them.
fn Search.add_routes(edit self, stages: [StageId]) -> List<StageId> {
  @plays += stages.size
  var leaking = List<StageId>()
  for at, routes in parallel.map(stages, stage => @routes_past(stage)) {
    if not routes.is_empty() { leaking.push(stages[at]) }
    @routes += routes
  }

  leaking
}

// A player who skips the stage gets a `certain` node whatever is cut, and a `stoppable` one by a
// way that a plan might cut. A route to a node that's `beyond` would only repeat one to an early
// item before it.
type Standing = certain | stoppable | beyond

// A route has the edges that lead on from what's certain, in the order that they're taken.
fn Search.routes_past(self, stage: StageId) -> List<List<EdgeId>> {
  reach = Reach.past(@pack, @network, stage, @is_cut)
  if not reach.has_early_item(@pack, @network, stage) { return [] }

  may_wait = @may_wait[stage]
  var standings = SideTable<NodeId, Standing>.filled(@network.nodes, :certain)
  var routes = List<List<EdgeId>>()
  for node in reach.order {
    if not may_wait[node] { continue }

    standings[node] = @standing_of(node, reach, standings)
    if standings[node] == :stoppable and @network.is_later(@pack, node, stage) {
      standings[node] = :beyond
      routes.push(@route_to(node, reach, standings))
      if routes.size == routes_per_play { break }
    }
  }

  routes
}

fn Search.standing_of(
  self,
  node: NodeId,
  reach: Reach,
  standings: SideTable<NodeId, Standing>,
) -> Standing {
  var standing = Standing.certain
  for edge in @network.nodes[node].edges_in {
    if not reach.came_by(@network, edge) { continue }
    before = standings[@network.edges[edge].source]
    if before == :beyond { return :beyond }
    if before == :stoppable or not @is_spared[edge] { standing = :stoppable }
  }

  standing
}

fn Search.route_to(
  self,
  item: NodeId,
  reach: Reach,
  standings: SideTable<NodeId, Standing>,
) -> List<EdgeId> {
  nodes = graph.reachable([item], node => {
    edges = @network.nodes[node].edges_in.filter(edge => reach.came_by(@network, edge))
    edges.map(edge => @network.edges[edge].source).filter(source => standings[source] == :stoppable)
  })

  reach.ways_in(@network, nodes.keys().sorted_by(node => reach.place(node)))
}

// Starts afresh, and cuts the edge that's on the most routes, then the one on the most of the rest,
// and so on. A tie goes to the edge that comes first, since all after a fault are on its routes
// too.
fn Search.cut_most_blamed(edit self) {
  @plays += @routes.sum(route => route.size) / route_edges_per_play
  var routes_along = Map<EdgeId, List<Int>>()
  for at, route in @routes {
    for edge in route {
      if not @is_spared[edge] { routes_along.get_or_insert(edge, []).push(at) }
    }
  }

  for edge in @culprits { @is_cut[edge] = false }
  @culprits.clear()

  // Blame only falls, so it's enough to count again when an edge comes to the top.
  var queue = Heap<Suspect>(), is_broken = List.filled(@routes.size, false)
  for place, edge in routes_along.keys() {
    queue.push(Suspect { edge, place, blame: Int.max_value() }, comes_first)
  }

  while queue.pop(comes_first) is some(suspect) {
    routes = routes_along[suspect.edge]
    weight = if @network.nodes[@network.edges[suspect.edge].source].edges_in.is_empty() {
      1
    } else {
      recipe_weight
    }

    blame = weight * routes.count(route => not is_broken[route])
    if blame == suspect.blame {
      @culprits.push(suspect.edge)
      @is_cut[suspect.edge] = true
      for route in routes { is_broken[route] = true }
    } else if blame > 0 {
      queue.push(Suspect { ..suspect, blame }, comes_first)
    }
  }
}

data Suspect { edge: EdgeId, place: Int, blame: Int }

fn comes_first(a: Suspect, b: Suspect) -> Bool { (-a.blame, a.place) < (-b.blame, b.place) }

// Gives up cuts for good until the rest lose nothing, and returns whether it had to. The least to
// blame are put back first. Only the last of those is sure to be needed, so only that one is
// spared.
fn Search.spare_harmful(edit self) -> Bool {
  count = @culprits.size
  for duty in @duties {
    loop {
      @plays += 1
      way = Set.of(duty.way_back(@network, @is_cut, @culprits.reversed()))
      at = @culprits.find_where(edge => way.has(edge)) else break
      edge = @culprits.remove(at)
      @is_cut[edge] = false
      @is_spared[edge] = true
    }
  }

  @culprits.size < count
}
