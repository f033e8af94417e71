import random

fn things_freed_by(causes: [List<Int>], roles: [Role], tool: Int) -> Int {
  var freed = Set.of([tool])
  loop {
    known = freed.size
    for node, own in causes {
      freed_causes = own.count(cause => freed.has(cause))
      if freed_causes >= if roles[node] is :action { own.size } else { 1 } { freed.add(node) }
    }

    if freed.size == known { return freed.count(node => roles[node] is :thing) }
  }
}

test "the first tool that frees the most is found, even among more than 64" (seed: u64) {
  var rng = random.new(seed)
  size = 1 + rng.below(200)
  action_odds = 1 + rng.below(8)
  roles = List.filled_by(size, node => {
    if node > 0 and rng.below(action_odds) > 0 {
      Role.all[1 + min(rng.below(6), 1)]
    } else {
      :thing
    }
  })

  causes = roles.map(role => {
    List.filled_by(
      1 + rng.below(if role is :action { 3 } else { 1 + Int(seed % 2) }),
      _ => rng.below(size),
    )
  })

  things = List.filled_by(size, node => node).filter(node => roles[node] is :thing)
  counts = Map.of(things, thing => (thing, things_freed_by(causes, roles, thing)))
  tools = List.filled_by(1 + rng.below(200), _ => things[rng.below(things.size)])
  expect most_opening(Graph.of_lists(causes), roles, tools)
    == tools.find_max_by(tool => counts[tool])
}
