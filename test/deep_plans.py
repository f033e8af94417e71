#!/usr/bin/env python3
"""A plan for a deep pack with a dozen faults is short, and takes a few times the report's work."""
import resource
from packs import deep, disguised, with_open_quests, with_recycling
from runner import plan, report


def cpu_seconds():
    usage = resource.getrusage(resource.RUSAGE_CHILDREN)
    return usage.ru_utime + usage.ru_stime


def check(name, entries, early=0, limit=20):
    """Processor time is compared, so that it's as strict on a fast machine as on a busy one."""
    start = cpu_seconds()
    report(f"{name}, the report", entries)
    middle = cpu_seconds()
    cuts, still_early = plan(name, entries)
    ratio = (cpu_seconds() - middle) / (middle - start)
    print(f"{name}: {ratio:.1f} times the report's work")
    assert len(cuts) <= 12 and len(still_early) == early, (name, cuts, still_early)
    assert ratio < limit, (name, ratio)


for recipes, seed in [(20_000, 3), (60_000, 1), (60_000, 3), (200_000, 2)]:
    check(f"{recipes:,} recipes, seed {seed}", deep(recipes, seed))

# Whatever else is in the pack, and even if something has to stay early.
late_quest = "quest: extra\n stage: S8\n needs: "
for seed in range(4, 7):
    entries = deep(20_000, seed)
    for name, pack, early in [
        ("disguised", disguised(entries, seed), 0),
        ("with no keys", [entry.replace(" key: ", " items: ") for entry in entries], 0),
        ("with a little recycling", with_recycling(entries, 10, seed), 0),
        ("with more recycling", with_recycling(entries, 200, seed), 0),
        ("with quests for groups", with_open_quests(entries), 0),
        ("with a reward", entries + [f"{late_quest}key8\n rewards: raw0"], 0),
        ("with an item that stays early", entries + ["gather: water", f"{late_quest}water"], 1),
    ]:
        check(f"20,000 recipes, seed {seed}, {name}", pack, early)

# Here the routes stay long, so the search for a few cuts has to give up in good time.
pack = with_recycling(with_open_quests(deep(60_000, 1)), 600, 1)
check("60,000 recipes, with recycling and quests for groups", pack, limit=40)
