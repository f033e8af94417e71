import ./load
import ./model { Errand, Kind, Snip, World, sample }
import ./printed { Printed, bare_name, between, spoken_card, spoken_list, spoken_name }
import ./snips { snips_of }

// A plan, in the model's terms.
data ModelPlan { snips: List<Snip>, reopens: List<Set<Text>>, left: Set<(Text, Int)> }

fn plan_for(file: Str) -> ModelPlan {
  pack = load.read(file)
  plan = find(pack, shortcuts.find(pack))
  ModelPlan {
    snips: snips_of(pack, plan.fixes.map(fix => fix.cut)),
    reopens: plan.fixes.map(fix => Set.of(fix.reopens.map(item => pack.things[item].name))),
    left: Set.of(plan.still_early.flat_map(early => {
      early.stages.map(stage => (pack.things[early.item].name, Int(stage)))
    })),
  }
}

fn worlds(seed: u64) -> List<World> {
  [
    World.from_seed(seed),
    World.layered(seed, has_loops: false),
    World.layered(seed, has_loops: true),
    World.layered(seed, has_loops: seed % 2 == 0, has_open_quest: true),
  ]
}

test "a plan loses nothing, and leaves early just what it says" (seed: u64) {
  for world in worlds(seed) {
    plan = plan_for(world.file)
    mended = world.snipped(plan.snips)
    expect Set.of(world.allowed_snips()).has_all(Set.of(plan.snips))
    expect mended.holdings() == world.holdings()
    expect Set.of(mended.skips()) == plan.left
  }
}

test "a quest or a named item that could be had past a later stage still can" (seed: u64) {
  for world in worlds(seed) {
    expect world.snipped(plan_for(world.file).snips).timely() == world.timely()
  }
}

test "putting back any one cut reopens something, and just what the plan says" (seed: u64) {
  for world in worlds(seed) {
    plan = plan_for(world.file)
    for at, snip in plan.snips {
      skips = world.snipped(plan.snips.filter(other => other != snip)).skips()
      reopened = skips.filter(skip => not plan.left.has(skip)).map(skip => skip.0)
      expect not reopened.is_empty() and Set.of(reopened) == plan.reopens[at]
    }
  }
}

test "no single further cut would close an item past a stage without loss" (seed: u64) {
  for world in worlds(seed) {
    plan = plan_for(world.file)
    if plan.left.is_empty() { continue }
    mended = world.snipped(plan.snips)
    for snip in mended.allowed_snips() {
      further = mended.snipped([snip])
      expect Set.of(further.skips()) == plan.left or further.loses(world)
    }
  }
}

// Whether any set of these cuts would stop the errand, and be harmless. Such a set has to break
// each way to the name, so it finds one way, and tries each cut along it.
fn can_stop(world: World, snips: [Snip], errand: Errand, is_harmless: fn(World) -> Bool) -> Bool {
  if not world.allows(errand) { return true }

  var aside = List<Snip>(), along = List<Snip>()
  for snip in snips {
    edit side = if world.snipped(aside + [snip]).allows(errand) { aside } else { along }
    side.push(snip)
  }

  along.retain(snip => is_harmless(world.snipped([snip])))
  while along.pop() is some(snip) {
    if can_stop(world.snipped([snip]), aside + along, errand, is_harmless) { return true }
  }

  false
}

fn can_stop_any(world: World, errands: [Errand], is_harmless: fn(World) -> Bool) -> Bool {
  harmless = world.allowed_snips().filter(snip => is_harmless(world.snipped([snip])))
  errands.any(errand => can_stop(world, harmless, errand, is_harmless))
}

fn can_close_more(world: World) -> Bool {
  (holdings, timely) = (world.holdings(), world.timely())
  errands = world.skips().map(((name, skipped)) => Errand { name, skipped })
  can_stop_any(world, errands, cut => cut.holdings() == holdings and cut.timely() == timely)
}

// Whether some cuts are only forbidden because they'd make a stage wait for a later one.
fn can_delay(world: World) -> Bool {
  holdings = world.holdings()
  can_stop_any(world, world.timely().keys(), cut => cut.holdings() == holdings)
}

test "where nothing helps to obtain itself, no further cuts could close an item" (seed: u64) {
  world = World.layered(seed, has_loops: false)
  plan = plan_for(world.file)
  expect not can_close_more(world.snipped(plan.snips)) or can_delay(world)
  expect plan.snips.is_empty() or can_close_more(world.snipped(plan.snips[1..]))
}

// This is more than a plan promises, but it shows that several cuts are still looked for.
test "where some cuts would make a stage wait, these packs still get all that could be closed" {
  set_time_limit(120s)
  delicate = sample(:layered, 50).filter(world => can_delay(world))
  expect 10 <= delicate.size <= 25
  expect not delicate.any(world => can_close_more(world.snipped(plan_for(world.file).snips)))
}

test "the layered packs often need several cuts, and often keep an early item" {
  plans = sample(each(Kind.layered, Kind.with_loops), 50).map(world => plan_for(world.file))
  expect plans.count(plan => plan.snips.size >= 2) >= 10
  expect plans.count(plan => not plan.snips.is_empty() and not plan.left.is_empty()) >= 10
}

fn printed_snips(printed: Printed) -> List<Snip> {
  printed.lines("FIXES").filter(line => line.starts_with("Cut ")).map(line => Snip {
    line: between(line, "(line ", ")").to_int() else panic("a cut has a line: {line}"),
    name: bare_name(between(line, "Cut ", " from ")),
  })
}

// What FIXES should say of these cuts, with items in the order of `early`.
fn spoken_plan(world: World, snips: [Snip], early: [Text]) -> List<Text> {
  left = world.snipped(snips).skips()
  var lines = snips.sorted_by(snip => (snip.line, snip.name[..])).map(snip => {
    source = if world.groups.first_where(group => group.line == snip.line) is some(group) {
      "the group \"{group.label.trim_prefix("any ")}\" (line {group.line})"
    } else {
      spoken_card(world.card_at(snip.line))
    }

    skips = world.snipped(snips.filter(other => other != snip)).skips()
    reopened = early.filter(item => skips.any(skip => skip.0 == item and not left.has(skip)))
    "Cut {spoken_name(snip.name)} from {source}, for {spoken_list(reopened)}"
  })

  for item in early {
    stages = left.filter(skip => skip.0 == item).map(skip => "stage{skip.1}")
    if stages.is_empty() { continue }
    own_stage = world.stage_of(item) else panic("an early item has a stage")
    lines.push("Still early: {item} (stage{own_stage}), past {spoken_list(stages)}")
  }

  if left.is_empty() and not early.is_empty() { lines.push("No shortcuts would be left.") }
  lines
}

test "a printed plan is the model's, line for line, and nothing else changes" (seed: u64) {
  for world in [World.from_seed(seed), World.layered(seed, has_loops: true)] {
    var printed = Printed.of(world.file, shows_fixes: true)
    early = Set.of(printed.early_items().map(each => each.item)).keys()
    expect printed.lines("FIXES") == spoken_plan(world, printed_snips(printed), early)

    headings = printed.sections.keys()
    expect headings.find("FIXES") == headings.find("SHORTCUTS").map(at => at + 1)
    _ = printed.sections.swap_remove("FIXES")
    expect printed == Printed.of(world.file)
  }
}

// Whether one of README.md's two limits applies, so that several further cuts might close more.
fn is_under_a_limit(world: World) -> Bool { world.has_loop() or can_delay(world) }

// Returns how many cuts a second plan makes, once the first one's are made in the file.
fn check_mended_file(world: World) -> Int {
  before = Printed.of(world.file, shows_fixes: true)
  after = Printed.of(world.snipped_file(printed_snips(before)), shows_fixes: true)
  left = before.lines("FIXES").filter(line => line.starts_with("Still early: ")).sorted()
  expect as_still_early(after) == left
  expect obtained_in(after) == obtained_in(before)

  further = printed_snips(after).size
  is_excused = further >= 2 and is_under_a_limit(world)
  if not is_excused { expect after.lines("FIXES").sorted() == left }
  further
}

// What FIXES would say of the report's shortcuts, if it made no cut.
fn as_still_early(printed: Printed) -> List<Text> {
  var skips = Map<Text, Set<Text>>()
  for early in printed.early_items() {
    stages = early.skips.map(skip => "{skip[.."stage0".size]}")
    skips.get_or_insert("{early.item} ({early.stage})", Set()).extend(stages)
  }

  skips
    .map((item, stages) => "Still early: {item}, past {spoken_list(stages.keys().sorted())}")
    .sorted()
}

test "once a plan's cuts are made in the file, just what it calls still early is left" (seed: u64) {
  for world in worlds(seed) { _ = check_mended_file(world) }
}

test "the layered packs are often under neither limit, and only have a loop if they're meant to" {
  expect sample(:layered, 20).count(world => not is_under_a_limit(world)) >= 10
  expect not sample(:layered).any(world => world.has_loop())
  expect sample(:with_loops).count(world => world.has_loop()) >= 50
}

// This is more than a plan promises, but it shows that several cuts are still looked for.
test "a second plan hardly ever finds more to cut, even in a pack with loops" {
  expect sample(:with_loops, 200).count(world => check_mended_file(world) > 0) <= 1

  // This is one of the few where it has.
  _ = check_mended_file(World.from_seed(832))
}

fn obtained_in(printed: Printed) -> Set<Text> {
  Set.of(printed.lines("ROUNDS").flat_map(line => {
    between(line, ": ", "\n").split_text(", ").map(name => "{name}")
  }))
}
