import ../load
import ../model { Snip, World }
import ../snips { snips_along }

fn culprits_in(file: Str) -> List<Snip> {
  pack = load.read(file)
  network = Network.of(pack)
  edges = find(pack, network, duties.all(pack, network), pack.skippable_stages())
  snips_along(pack, network, edges)
}

const leaking_dust = """
  recipe: faulty
    makes: dust
    from: gravel
  stage: Bronze
    key: bronze
  stage: Iron
    items: iron, gold, lead
  gather: gravel, bronze
  gather: gravel, dust, iron, gold, lead
    tools: bronze
  recipe: smelt
    makes: iron, gold, lead
    from: dust
  """

test "the recipe that all the routes share is blamed, and not what's before it or after it" {
  expect culprits_in(leaking_dust) == [Snip { line: 1, name: "dust" }]
}

test "a cut that would lose something is given up for those after it" {
  cuts = culprits_in(leaking_dust.replace("gravel, bronze", "gravel\ngather: bronze\n tools: dust"))
  expect cuts.map(cut => cut.name).sorted() == ["gold", "iron", "lead"]
}

test "the culprits may all be cut, and lose nothing" (seed: u64) {
  for world in [World.from_seed(seed), World.layered(seed, has_loops: true)] {
    snips = culprits_in(world.file)
    expect Set.of(world.allowed_snips()).has_all(Set.of(snips))
    expect not world.snipped(snips).loses(world)
  }
}
