#!/usr/bin/env python3
"""Runs the built program on packs that are larger and deeper than any real one."""
import os
import random
import re
import subprocess
import time


def check(name, lines, exit_code, *expected, option="--rounds"):
    with open("large.pack", "w") as pack:
        pack.write("\n".join(lines))
    start = time.monotonic()
    run = subprocess.run(
        [os.environ["PROGRAM"], option, "large.pack"], capture_output=True, text=True, timeout=60
    )
    print(f"{name}: {time.monotonic() - start:.1f} s, {len(run.stdout):,} characters")
    assert (run.returncode, run.stderr) == (exit_code, ""), (name, run.returncode, run.stderr)
    assert len(run.stdout) < 30 * os.path.getsize("large.pack"), (name, len(run.stdout))
    for text in expected:
        assert text in run.stdout, (name, text, run.stdout[:500])
    return run.stdout


def chain(length):
    """Each link is made from the one before. The last comes first, which is the slowest order."""
    return [f"recipe: r{n}\n makes: link{n + 1}\n from: link{n}" for n in reversed(range(length))]


def tiers(first_machine_from, size=2500):
    """20 stages, each with a machine, 2,500 items, a group of 500, 10,000 recipes and 200 quests.
    A smaller size has fewer of each."""
    rng = random.Random(1)
    lines = ["gather: base", f"recipe: start\n makes: machine0\n from: {first_machine_from}"]
    for tier in range(20):
        items = [f"item{tier}_{n}" for n in range(size)]
        lines.append(f"stage: tier{tier}\n items: machine{tier}")
        lines.append(f"group: group{tier}\n members: {', '.join(items[:size // 5])}")
        lines.append(f"recipe: first\n makes: {items[0]}\n tools: machine{tier}")
        lines.append(f"recipe: next\n makes: machine{tier + 1}\n from: {items[-1]}")
        for n in range(1, size):
            for _ in range(4):
                parts = ", ".join(items[rng.randrange(n)] for _ in range(3))
                lines.append(f"recipe: r\n makes: {items[n]}\n from: {parts}, any group{tier}")
        for n in range(size * 2 // 25):
            lines.append(f"quest: q{tier}_{n}\n stage: tier{tier}\n needs: {rng.choice(items)}")
    return lines


check("a sound pack", tiers("base"), 0, "finish 4,000 of 4,000 quests", "0 loops and 0 shortcuts")
check(
    "a pack with one leak",
    tiers("base") + ["recipe: leak\n makes: machine3\n from: base"],
    1,
    "0 loops and 1 shortcut.",
    "machine3 (tier3) can be had by skipping tier0, tier1 and tier2\n",
)
check(
    "a pack with a key for every stage, and one leak",
    [re.sub(r"items: (machine)", r"key: \1", line) for line in tiers("base")]
    + ["stage: last\n items: prize", "recipe: win\n makes: prize\n from: item19_0"]
    + ["recipe: leak\n makes: prize\n from: machine3"],
    1,
    "0 loops and 1 shortcut.",
    "prize (last) can be had by skipping tier4's key \"machine4\", ",
)
ores = ", ".join(f"ore{n}" for n in range(200_000))
check(
    "a key that's a large group",
    ["stage: a\n key: any ore", "stage: b\n items: bar", f"group: ore\n members: {ores}"]
    + [f"gather: {ores}", "recipe: smelt\n makes: bar\n from: any ore"],
    0,
    "0 loops and 0 shortcuts",
)
check(
    "a pack that's all blocked",
    tiers("item19_2499"),
    1,
    "4,000 impossible quests, 1 loop and",
    "[1] machine0 needs its own product",
)
check(
    "many quests, each behind many links",
    ["stage: s", f"group: ore\n members: {', '.join(f'absent mod{n}:ore' for n in range(10_000))}"]
    + [f"quest: Find some ore {n}\n stage: s\n needs: any ore" for n in range(4000)],
    1,
    "[50] absent mod49:ore and 9,950 more\n",
)

goal = ["stage: a\n items: other", "stage: b", "quest: end\n stage: b\n needs: link200000"]
check("a long shortcut", goal + chain(200_000) + ["gather: link0"], 1, "200001. Make link200000")
check(
    "a long shortcut, with gathering all along it that moves or has to wait",
    goal
    + [f"{recipe}, ore{n}, gem{n}" for n, recipe in enumerate(reversed(chain(200_000)))]
    + [f"gather: ore{n}\ngather: gem{n}\n tools: link{n}" for n in range(200_000)]
    + ["gather: link0"],
    1,
    "    3. Gather gem0 using link0 [",
    "    200002. Gather ore199999 [",
    "    200003. Make link1 from",
    "    200004. Gather gem1 using link1 [",
    "    600001. Make link200000",
)
check(
    "a shortcut with many headings, each with a tool from the one before",
    ["stage: a\n items: other", f"stage: b\n items: {', '.join(f'bar{n + 1}' for n in range(50_000))}"]
    + [f"recipe: r\n makes: mold{n}\ngather: ore{n}\n tools: bar{n}" for n in range(50_000)]
    + [f"recipe: r\n makes: bar{n + 1}\n from: mold{n}, ore{n}" for n in range(50_000)]
    + ["gather: bar0"],
    1,
    "0 loops and 1 shortcut.",
    "Then bar50000 (b) can be had by skipping a\n    149999. Gather ore49999 using bar49999 [",
)
check("a long trail", goal + chain(200_000), 1, "Missing links: [1] link0\n")
check(
    "a long loop",
    goal + chain(200_000) + ["recipe: back\n makes: link0\n tools: link200000"],
    1,
    "[1] link200000 needs its own product",
)
check(
    "a long loop of machines, which only the last in the file would open",
    [line.replace("from", "tools") for line in chain(200_000)]
    + ["recipe: back\n makes: link0\n from: link0, link200000"],
    1,
    "[1] link0 needs its own product",
)
check(
    "many loops, each behind the next",
    [f"recipe: r\n makes: seed{n + 1}\n from: seed{n + 1}, seed{n}" for n in range(50_000)],
    1,
    "50,000 loops",
)


def check_plan(name, lines, *expected):
    """Returns the cuts of a plan that took seconds, and is the same on a second run."""
    start = time.monotonic()
    report = check(name, lines, 1, *expected, option="--fixes")
    assert time.monotonic() - start < 30, name
    assert report == check(f"{name}, again", lines, 1, option="--fixes"), name
    return re.findall(r"^Cut (\S+) from (.*) \(line", report, re.MULTILINE)


rng = random.Random(2)
faulty = [f"item{tier}_0" for tier in range(3, 15)]
leaky = tiers("base", 250) + [f"recipe: leak\n makes: {item}\n from: base" for item in faulty]
recycling = [
    f"recipe: recycle\n makes: item{rng.randrange(tier + 1)}_{rng.randrange(250)}\n"
    f" from: item{tier}_{rng.randrange(250)}"
    for tier in list(range(20)) * 150
]
for name, pack in [("a plan for a dozen leaks", leaky), ("the same, in one loop", leaky + recycling)]:
    cuts = check_plan(name, pack, "No shortcuts would be left.")
    assert cuts == [(item, 'the recipe "leak"') for item in faulty], (name, cuts)

check_plan(
    "a plan for a pack in one loop, with a leak that's the only way on",
    [line.replace("machine10\n from: item9_249", "machine10\n from: base") for line in leaky]
    + recycling,
    "Still early: machine10 (tier10), past tier0, tier1, ",
)
cuts = check_plan(
    "a plan for a long chain that can be walked both ways",
    ["gather: link0"]
    + [f"stage: s{n}\n items: link{n * 500 + 5}" for n in range(20)]
    + chain(10_000)
    + [f"recipe: back\n makes: link{n}\n from: link{n + 1}" for n in range(10_000)]
    + [f"recipe: leak\n makes: link{n * 800}\n from: link0" for n in range(1, 13)],
    "No shortcuts would be left.",
)
assert cuts == [(f"link{n * 800}", 'the recipe "leak"') for n in range(1, 13)], cuts
