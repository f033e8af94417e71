#!/usr/bin/env python3
"""Quests and shortcuts are reported in packs that are larger and deeper than any real one."""
import re
from packs import chain, tiers
from runner import check

check(
    "a sound pack",
    tiers("base"),
    "finish 4,000 of 4,000 quests",
    "0 loops and 0 shortcuts",
    exit_code=0,
)
check(
    "a pack with one leak",
    tiers("base") + ["recipe: leak\n makes: machine3\n from: base"],
    "0 loops and 1 shortcut.",
    "machine3 (tier3) can be had by skipping tier0, tier1 and tier2\n",
)
check(
    "a pack with a key for every stage, and one leak",
    [re.sub(r"items: (machine)", r"key: \1", line) for line in tiers("base")]
    + ["stage: last\n items: prize", "recipe: win\n makes: prize\n from: item19_0"]
    + ["recipe: leak\n makes: prize\n from: machine3"],
    "0 loops and 1 shortcut.",
    "prize (last) can be had by skipping tier4's key \"machine4\", ",
)
ores = ", ".join(f"ore{n}" for n in range(200_000))
check(
    "a key that's a large group",
    ["stage: a\n key: any ore", "stage: b\n items: bar", f"group: ore\n members: {ores}"]
    + [f"gather: {ores}", "recipe: smelt\n makes: bar\n from: any ore"],
    "0 loops and 0 shortcuts",
    exit_code=0,
)
check(
    "a pack that's all blocked",
    tiers("item19_2499"),
    "4,000 impossible quests, 1 loop and",
    "[1] machine0 needs its own product",
)
check(
    "many quests, each behind many links",
    ["stage: s", f"group: ore\n members: {', '.join(f'absent mod{n}:ore' for n in range(10_000))}"]
    + [f"quest: Find some ore {n}\n stage: s\n needs: any ore" for n in range(4000)],
    "[50] absent mod49:ore and 9,950 more\n",
)

goal = ["stage: a\n items: other", "stage: b", "quest: end\n stage: b\n needs: link200000"]
check("a long shortcut", goal + chain(200_000) + ["gather: link0"], "200001. Make link200000")
check(
    "a long shortcut, with gathering all along it that moves or has to wait",
    goal
    + [f"{recipe}, ore{n}, gem{n}" for n, recipe in enumerate(reversed(chain(200_000)))]
    + [f"gather: ore{n}\ngather: gem{n}\n tools: link{n}" for n in range(200_000)]
    + ["gather: link0"],
    "    3. Gather gem0 using link0 [",
    "    200002. Gather ore199999 [",
    "    200003. Make link1 from",
    "    200004. Gather gem1 using link1 [",
    "    600001. Make link200000",
)
check(
    "a shortcut with many headings, each with a tool from the one before",
    ["stage: a\n items: other", f"stage: b\n items: {', '.join(f'bar{n + 1}' for n in range(50_000))}"]
    + [f"recipe: r\n makes: mold{n}\ngather: ore{n}\n tools: bar{n}" for n in range(50_000)]
    + [f"recipe: r\n makes: bar{n + 1}\n from: mold{n}, ore{n}" for n in range(50_000)]
    + ["gather: bar0"],
    "0 loops and 1 shortcut.",
    "Then bar50000 (b) can be had by skipping a\n    149999. Gather ore49999 using bar49999 [",
)
check("a long trail", goal + chain(200_000), "Missing links: [1] link0\n")
