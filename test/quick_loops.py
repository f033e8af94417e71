#!/usr/bin/env python3
"""A very large loop with many tools is named for the right machine within seconds."""
from packs import disguised, hammers
from runner import report


def check(name, entries, expected="[1] anvil needs its own product"):
    assert expected in report(name, entries, seconds=20).splitlines(), name


for count in [300, 1000, 1500, 2000, 10_000]:
    check(f"{count:,} hammers", hammers(66_000, count))

pack = hammers(66_000, 1500)
check("in another order", disguised(pack, 1))
check(
    "with a way in that's blocked",
    pack + ["recipe: import\n makes: anvil\n from: alien ore"],
    "anvil needs its own product, until the missing links are mended",
)
check(
    "with a recipe for each hammer, and no group",
    hammers(66_000, 1500, tool="plate")
    + [f"recipe: r\n makes: plate\n tools: hammer{n}" for n in range(1500)],
)
check(
    "with a chain of up to 30 recipes from each hammer to the parts",
    hammers(66_000, 1500, tool="plate")
    + [f"recipe: r\n makes: plate{n}_{n % 30}\n tools: hammer{n}" for n in range(1500)]
    + [
        f"recipe: r\n makes: {f'plate{n}_{step - 1}' if step else 'plate'}\n from: plate{n}_{step}"
        for n in range(1500)
        for step in range(n % 30 + 1)
    ],
)
check(
    "with hammers that are all equally to blame",
    [entry.replace("from: metal", "from: part1, metal") for entry in pack],
    "[1] hammer0 needs its own product",
)
