"""Generates large packs for the scripts beside this file. Each is a list of entries."""
import random
import re


def chain(length):
    """Each link is made from the one before. The last comes first, which is the slowest order."""
    return [f"recipe: r{n}\n makes: link{n + 1}\n from: link{n}" for n in reversed(range(length))]


def tiers(first_machine_from, size=2500):
    """20 stages, each with a machine, 2,500 items, a group of 500, 10,000 recipes and 200 quests.
    A smaller size has fewer of each."""
    rng = random.Random(1)
    lines = ["gather: base", f"recipe: start\n makes: machine0\n from: {first_machine_from}"]
    for tier in range(20):
        items = [f"item{tier}_{n}" for n in range(size)]
        lines.append(f"stage: tier{tier}\n items: machine{tier}")
        lines.append(f"group: group{tier}\n members: {', '.join(items[:size // 5])}")
        lines.append(f"recipe: first\n makes: {items[0]}\n tools: machine{tier}")
        lines.append(f"recipe: next\n makes: machine{tier + 1}\n from: {items[-1]}")
        for n in range(1, size):
            for _ in range(4):
                parts = ", ".join(items[rng.randrange(n)] for _ in range(3))
                lines.append(f"recipe: r\n makes: {items[n]}\n from: {parts}, any group{tier}")
        for n in range(size * 2 // 25):
            lines.append(f"quest: q{tier}_{n}\n stage: tier{tier}\n needs: {rng.choice(items)}")
    return lines


def recycling(size, seed):
    """20 stages with keys, each with `size` items. A third of the recipes recycle an item into one
    of the same or an earlier stage. Deleting the 12 faulty ones leaves no shortcut."""
    rng = random.Random(seed)
    entries = ["gather: " + ", ".join(f"i0_{n}" for n in range(size))]

    def item(stage):
        return f"i{stage}_{rng.randrange(size)}"

    def recipe(name, makes, *parts):
        entries.append(f"recipe: {name}\n makes: {makes}\n from: {', '.join(parts)}")

    for s in range(1, 21):
        entries.append(f"stage: s{s}\n key: m{s}")
        recipe("machine", f"m{s}", item(s - 1))
        for n in range(size):
            for _ in range(2):
                base = f"i{s}_{rng.randrange(n)}" if n and rng.random() < 0.7 else f"m{s}"
                recipe("make", f"i{s}_{n}", base, item(rng.randrange(s)))
            recipe("recycle", item(rng.randint(1, s)), item(s))
            if n % 10 == 0:
                entries.append(f"quest: q{s}_{n}\n stage: s{s}\n needs: {item(s)}")
    for _ in range(12):
        s = rng.randint(3, 20)
        recipe("faulty", item(s), item(rng.randint(1, s - 2)))
    return entries


def deep(recipes, seed):
    """Ten stages with keys, where an item is made from one of its own stage and two earlier ones, so
    it rests on thousands of others. Some have a second recipe, or a block that turns back into them.
    Deleting the 12 faulty recipes leaves no shortcut."""
    rng = random.Random(seed)
    older = [f"raw{n}" for n in range(20)]
    entries = ["gather: " + ", ".join(older)]
    tiers, count = [], 0

    def recipe(name, makes, parts):
        nonlocal count
        count += 1
        entries.append(f"recipe: {name}\n makes: {makes}\n from: {', '.join(parts)}")

    for s in range(10):
        own = [f"key{s}"]
        entries.append(f"stage: S{s}\n key: key{s}")
        recipe(f"key{s}", f"key{s}", rng.sample(tiers[-1] if tiers else older, 2))
        while count < recipes * (s + 1) // 10:
            item = f"i{count}"
            for _ in range(rng.choice([1, 1, 1, 2])):
                recipe(f"r{count}", item, [rng.choice(own), rng.choice(older), rng.choice(older)])
            if rng.random() < 0.05:
                recipe(f"r{count}", f"block of {item}", [item])
                recipe(f"r{count}", item, [f"block of {item}"])
            own.append(item)
        tiers.append(own[1:])
        older += own[1:]
        for item in rng.sample(own, min(len(own), recipes // 400)):
            entries.append(f"quest: q{item}\n stage: S{s}\n needs: {item}")
    for n in range(12):
        s = rng.randrange(2, 10)
        item = rng.choice([f"key{s}", rng.choice(tiers[s][:20])])
        recipe(f"faulty{n}", f"{item}, dust", [rng.choice(tiers[0])])
    return entries


def with_recycling(entries, count, seed):
    """A deep pack with some more recipes, which each turn an item into any earlier one."""
    rng = random.Random(seed)
    items = list(dict.fromkeys(re.findall(r"makes: (i\d+)$", "\n".join(entries), re.MULTILINE)))
    pairs = [sorted(rng.sample(range(len(items)), 2)) for _ in range(count)]
    return entries + [f"recipe: recycle\n makes: {items[a]}\n from: {items[b]}" for a, b in pairs]


def with_open_quests(entries):
    """A deep pack where each two quests are one, which takes either of their items."""
    quests = [entry for entry in entries if entry.startswith("quest:")]
    entries = [entry for entry in entries if not entry.startswith("quest:")]
    for n, pair in enumerate(zip(quests[::2], quests[1::2])):
        members = ", ".join(quest.split("needs: ")[1] for quest in pair)
        entries.append(f"group: g{n}\n members: {members}")
        entries.append(re.sub("needs: .*", f"needs: any g{n}", pair[0]))
    return entries


def hammers(parts, count, tool="any hammer"):
    """The anvil is made of steel, which needs the anvil. Each metal's hammer is made on the anvil,
    and parts are made with the tool, and can be recycled."""
    rng = random.Random(1)
    entries = [
        "gather: part0, " + ", ".join(f"metal{n}" for n in range(count)),
        "group: hammer\n members: " + ", ".join(f"hammer{n}" for n in range(count)),
    ]

    def part(n):
        return f"part{rng.randrange(n)}"

    def recipe(makes, source, tool=""):
        entries.append(f"recipe: r\n makes: {makes}\n from: {source}" + (tool and f"\n tools: {tool}"))

    for n in range(1, parts):
        recipe(f"part{n}", part(n), tool)
        recipe(f"part{n}", f"{part(n)}, {part(n)}", tool)
        recipe(part(n), f"part{n}")
    for n in range(count):
        recipe(f"hammer{n}", f"metal{n}", "anvil")
    recipe("steel", "part1", "anvil")
    recipe("anvil", "steel")
    return entries


def disguised(entries, seed):
    """The same pack with one name for all its recipes, and all but its stages in another order."""
    stages = [entry for entry in entries if entry.startswith("stage:")]
    others = [entry for entry in entries if not entry.startswith("stage:")]
    random.Random(seed).shuffle(others)
    return stages + [re.sub(r"^recipe: \w+", "recipe: r", entry) for entry in others]
