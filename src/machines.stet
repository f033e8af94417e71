// Chooses the machine that a loop is named for: the tool that would open the most of it, if a
// player were handed that one. Recycling can draw a tool into a loop that it can do nothing about.
import graph { Graph }
import random
import ./pack { Pack, ThingId }
import ./parts { Part }

// It's the first of `tools` unless another would open more, and none if there are no tools.
pub fn choose(pack: Pack, blocked: Graph, parts: [Part], take tools: List<ThingId>) -> ThingId? {
  if tools.size < 2 { return tools.first() }

  // In the file's order, a chain of tools that's listed backwards would be walked once for each.
  var rng = random.new(0)
  rng.shuffle(edit tools[1..])

  // The loop gets a graph of its own, so that a small one is quick even in a large pack.
  var places = Map<Int, Int>()
  for place, part in parts { places[part.number(pack)] = place }
  causes = Graph.of(parts, (edges, part) => {
    for cause in blocked.successors(part.number(pack)) { edges.add(places[Int(cause)]) }
  })

  tools[most_opening(causes, parts, tools.map(tool => places[Part.thing(tool).number(pack)]))]
}

// Returns the place of the first tool that would free the most things. `causes` leads from each
// node to those that it waits for.
fn most_opening(causes: Graph, parts: [Part], tools: [Int]) -> Int {
  var trial = Trial {
    causes,
    effects: causes.reversed(),
    parts,
    freed_by: List.filled(parts.size, u64(0)),
    is_due: List.filled(parts.size, false),
    was_freed: List.filled(parts.size, false),
  }

  var best = 0, most = 0, next = 0
  while next < tools.size {
    // A tool that an earlier one frees can't open more than that one did.
    var batch = List<Int>()
    while next < tools.size and batch.size < 64 {
      if not trial.was_freed[tools[next]] { batch.push(next) }
      next += 1
    }

    for at, count in trial.count_freed(batch.map(place => tools[place])) {
      if count > most {
        best = batch[at]
        most = count
      }
    }
  }

  best
}

// Thousands of hammers can each free nearly all of a loop, so up to 64 tools are tried at once.
type Trial {
  causes: read Graph,
  effects: Graph,
  parts: [Part],
  freed_by: List<u64>,  // A node has bit n if the batch's nth tool frees it.
  freed: List<Int> = [],
  due: Deque<Int> = Deque(),  // The nodes with bits that they haven't passed on yet.
  is_due: List<Bool>,
  was_freed: List<Bool>,  // Whether a tool of an earlier batch did.
}

// How many things each tool frees. It only visits those and their neighbors, since a large loop may
// have many tools that each free little.
fn Trial.count_freed(edit self, batch: [Int]) -> List<Int> {
  for bit, tool in batch { @free(tool, u64(1) << bit) }
  while @due.pop_front() is some(node) {
    @is_due[node] = false
    for edge in @effects.first_edge(node)..@effects.first_edge(node + 1) {
      effect = Int(@effects.targets[edge])
      @free(effect, @passed_on(node, effect))
    }
  }

  var things_by_bits = Map<u64, Int>()
  while @freed.pop() is some(node) {
    if @parts[node] is :thing(_) { things_by_bits.increment(@freed_by[node]) }
    @freed_by[node] = 0
    @was_freed[node] = true
  }

  var counts = List.filled(batch.size, 0)
  for bits, things in things_by_bits {
    for bit, edit count in counts {
      if ((bits >> bit) & 1) == 1 { count += things }
    }
  }

  counts
}

fn Trial.passed_on(self, node: Int, effect: Int) -> u64 {
  var bits = @freed_by[node]
  if @parts[effect] is not :action(_) { return bits }

  for cause in @causes.successors(effect) {
    bits &= @freed_by[cause]
    if bits == 0 { break }
  }

  bits
}

fn Trial.free(edit self, node: Int, bits: u64) {
  if (bits & ~@freed_by[node]) == 0 { return }
  if @freed_by[node] == 0 { @freed.push(node) }
  @freed_by[node] |= bits
  if @is_due[node] { return }

  // A chain is followed to its end first, so that the tools tend to reach a fork together.
  @is_due[node] = true
  if @effects.successors(node).size == 1 { @due.push_front(node) } else { @due.push_back(node) }
}
