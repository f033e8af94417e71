#!/usr/bin/env python3
"""A plan for a very large pack with recycling and a dozen faults comes within a minute."""
from packs import disguised, recycling
from runner import plan

for seed in [1, 2]:
    plan(f"200,000 recipes, seed {seed}", recycling(3333, seed), seconds=60)

# Whatever else is in the pack, and even if something has to stay early.
late_quest = "quest: extra\n stage: s18\n needs: "
for seed in [4, 5]:
    entries = recycling(1000, seed)
    for name, pack in [
        ("disguised", disguised(entries, seed)),
        ("with a reward", entries + [f"{late_quest}i18_1\n rewards: i2_5"]),
        ("with faulty gathering", entries + ["gather: i9_7, i15_3, i18_100"]),
        ("with an item that stays early", entries + ["gather: water", f"{late_quest}water"]),
    ]:
        plan(f"60,000 recipes, seed {seed}, {name}", pack, seconds=20)
