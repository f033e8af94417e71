import ./pack { ActionId, NeedId }

fn things_freed_by(causes: [List<Int>], parts: [Part], tool: Int) -> Int {
  var freed = Set.of([tool])
  loop {
    known = freed.size
    for node, own in causes {
      freed_causes = own.count(cause => freed.has(cause))
      if freed_causes >= if parts[node] is :action(_) { own.size } else { 1 } { freed.add(node) }
    }

    if freed.size == known { return freed.count(node => parts[node] is :thing(_)) }
  }
}

test "the first tool that frees the most is found, even among more than 64" (seed: u64) {
  var rng = random.new(seed)
  size = 1 + rng.below(200)
  action_odds = 1 + rng.below(8)
  parts = List.filled_by(size, node => {
    if node == 0 or rng.below(action_odds) == 0 { return Part.thing(ThingId(node)) }
    if rng.below(6) == 0 { Part.need(NeedId(node)) } else { Part.action(ActionId(node)) }
  })

  causes = parts.map(part => {
    List.filled_by(
      1 + rng.below(if part is :action(_) { 3 } else { 1 + Int(seed % 2) }),
      _ => rng.below(size),
    )
  })

  things = List.filled_by(size, node => node).filter(node => parts[node] is :thing(_))
  counts = Map.of(things, thing => (thing, things_freed_by(causes, parts, thing)))
  tools = List.filled_by(1 + rng.below(200), _ => things[rng.below(things.size)])
  expect most_opening(Graph.of_lists(causes), parts, tools)
    == tools.find_max_by(tool => counts[tool])
}
