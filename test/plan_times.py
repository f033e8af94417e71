#!/usr/bin/env python3
"""Plans for large packs with a dozen faults come in good time."""
import random
import resource
from concurrent.futures import ProcessPoolExecutor
from packs import chain, deep, disguised, recycling, tiers, with_open_quests, with_recycling
from runner import check, plan, plan_in, report


def packs_with_recycling():
    """Even a very large one gets its plan within a minute."""
    for seed in [1, 2]:
        plan(f"200,000 recipes, seed {seed}", recycling(3333, seed), seconds=60)

    # Whatever else is in the pack, and even if something has to stay early.
    late_quest = "quest: extra\n stage: s18\n needs: "
    for seed in [4, 5]:
        entries = recycling(1000, seed)
        for name, pack in [
            ("disguised", disguised(entries, seed)),
            ("with a reward", entries + [f"{late_quest}i18_1\n rewards: i2_5"]),
            ("with faulty gathering", entries + ["gather: i9_7, i15_3, i18_100"]),
            ("with an item that stays early", entries + ["gather: water", f"{late_quest}water"]),
        ]:
            plan(f"60,000 recipes, seed {seed}, {name}", pack, seconds=20)


def cpu_seconds():
    usage = resource.getrusage(resource.RUSAGE_CHILDREN)
    return usage.ru_utime + usage.ru_stime


def check_work(name, entries, early=0, limit=20):
    """Processor time is compared, so that it's as strict on a fast machine as on a busy one."""
    start = cpu_seconds()
    report(f"{name}, the report", entries)
    middle = cpu_seconds()
    cuts, still_early = plan(name, entries)
    ratio = (cpu_seconds() - middle) / (middle - start)
    print(f"{name}: {ratio:.1f} times the report's work")
    assert len(cuts) <= 12 and len(still_early) == early, (name, cuts, still_early)
    assert ratio < limit, (name, ratio)


def deep_packs():
    """Each gets a short plan, for a few times the work of its report."""
    for recipes, seed in [(20_000, 3), (60_000, 1), (60_000, 3), (200_000, 2)]:
        check_work(f"{recipes:,} recipes, seed {seed}", deep(recipes, seed))

    # Whatever else is in the pack, and even if something has to stay early.
    late_quest = "quest: extra\n stage: S8\n needs: "
    for seed in range(4, 7):
        entries = deep(20_000, seed)
        for name, pack, early in [
            ("disguised", disguised(entries, seed), 0),
            ("with no keys", [entry.replace(" key: ", " items: ") for entry in entries], 0),
            ("with a little recycling", with_recycling(entries, 10, seed), 0),
            ("with more recycling", with_recycling(entries, 200, seed), 0),
            ("with quests for groups", with_open_quests(entries), 0),
            ("with a reward", entries + [f"{late_quest}key8\n rewards: raw0"], 0),
            ("with an item that stays early", entries + ["gather: water", f"{late_quest}water"], 1),
        ]:
            check_work(f"20,000 recipes, seed {seed}, {name}", pack, early)

    # Here the routes stay long, so the search for a few cuts has to give up in good time.
    pack = with_recycling(with_open_quests(deep(60_000, 1)), 600, 1)
    check_work("60,000 recipes, with recycling and quests for groups", pack, limit=40)


def check_twice(name, entries, expected):
    """Returns the cuts of a plan that took seconds, and is the same on a second run."""
    text = check(name, entries, expected, option="--fixes", seconds=30)
    assert text == check(f"{name}, again", entries, option="--fixes"), name
    return plan_in(text)[0]


def packs_with_known_faults():
    """Each plan takes seconds, and cuts just the faulty recipes where it can."""
    rng = random.Random(2)
    faulty = [f"item{tier}_0" for tier in range(3, 15)]
    leaky = tiers("base", 250) + [f"recipe: leak\n makes: {item}\n from: base" for item in faulty]
    recycled = [
        f"recipe: recycle\n makes: item{rng.randrange(tier + 1)}_{rng.randrange(250)}\n"
        f" from: item{tier}_{rng.randrange(250)}"
        for tier in list(range(20)) * 150
    ]
    looped = leaky + recycled
    for name, pack in [("a plan for a dozen leaks", leaky), ("the same, in one loop", looped)]:
        cuts = check_twice(name, pack, "No shortcuts would be left.")
        assert cuts == [(item, 'the recipe "leak"') for item in faulty], (name, cuts)

    check_twice(
        "a plan for a pack in one loop, with a leak that's the only way on",
        [line.replace("machine10\n from: item9_249", "machine10\n from: base") for line in leaky]
        + recycled,
        "Still early: machine10 (tier10), past tier0, tier1, ",
    )
    cuts = check_twice(
        "a plan for a long chain that can be walked both ways",
        ["gather: link0"]
        + [f"stage: s{n}\n items: link{n * 500 + 5}" for n in range(20)]
        + chain(10_000)
        + [f"recipe: back\n makes: link{n}\n from: link{n + 1}" for n in range(10_000)]
        + [f"recipe: leak\n makes: link{n * 800}\n from: link0" for n in range(1, 13)],
        "No shortcuts would be left.",
    )
    assert cuts == [(f"link{n * 800}", 'the recipe "leak"') for n in range(1, 13)], cuts


# One after another, these would take over a minute.
if __name__ == "__main__":
    subjects = [packs_with_recycling, deep_packs, packs_with_known_faults]
    with ProcessPoolExecutor(len(subjects)) as pool:
        for run in [pool.submit(subject) for subject in subjects]:
            run.result()
