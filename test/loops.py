#!/usr/bin/env python3
"""Very large loops, and very many, are named for the right machines in good time."""
from packs import chain, disguised, hammers
from runner import check, report


def check_machine(name, entries, expected="[1] anvil needs its own product"):
    """However many tools a loop has, its report takes seconds."""
    assert expected in report(name, entries, seconds=20).splitlines(), name


check(
    "a long loop",
    ["stage: a\n items: other", "stage: b", "quest: end\n stage: b\n needs: link200000"]
    + chain(200_000)
    + ["recipe: back\n makes: link0\n tools: link200000"],
    "[1] link200000 needs its own product",
)
check(
    "a long loop of machines, which only the last in the file would open",
    [line.replace("from", "tools") for line in chain(200_000)]
    + ["recipe: back\n makes: link0\n from: link0, link200000"],
    "[1] link0 needs its own product",
)
check(
    "many loops, each behind the next",
    [f"recipe: r\n makes: seed{n + 1}\n from: seed{n + 1}, seed{n}" for n in range(50_000)],
    "50,000 loops",
)

for count in [300, 1000, 1500, 2000, 10_000]:
    check_machine(f"{count:,} hammers", hammers(66_000, count))

pack = hammers(66_000, 1500)
check_machine("in another order", disguised(pack, 1))
check_machine(
    "with a way in that's blocked",
    pack + ["recipe: import\n makes: anvil\n from: alien ore"],
    "anvil needs its own product, until the missing links are mended",
)
check_machine(
    "with a recipe for each hammer, and no group",
    hammers(66_000, 1500, tool="plate")
    + [f"recipe: r\n makes: plate\n tools: hammer{n}" for n in range(1500)],
)
check_machine(
    "with a chain of up to 30 recipes from each hammer to the parts",
    hammers(66_000, 1500, tool="plate")
    + [f"recipe: r\n makes: plate{n}_{n % 30}\n tools: hammer{n}" for n in range(1500)]
    + [
        f"recipe: r\n makes: {f'plate{n}_{step - 1}' if step else 'plate'}\n from: plate{n}_{step}"
        for n in range(1500)
        for step in range(n % 30 + 1)
    ],
)
check_machine(
    "with hammers that are all equally to blame",
    [entry.replace("from: metal", "from: part1, metal") for entry in pack],
    "[1] hammer0 needs its own product",
)
