#!/usr/bin/env python3
"""Where deleting a dozen recipes would close everything, a plan is short enough to make by hand."""
from packs import disguised, recycling
from runner import plan

failures = []


def check(name, entries):
    cuts, still_early = plan(name, entries)
    if len(cuts) > 50 or still_early:
        failures.append(f"{name}: {len(cuts)} cuts, and {len(still_early)} still early")


for size, seeds in [(33, 40), (100, 20), (333, 24)]:
    for seed in range(1, seeds + 1):
        entries = recycling(size, seed)
        check(f"size {size}, seed {seed}", entries)
        check(f"size {size}, seed {seed}, disguised", disguised(entries, seed))

assert not failures, "\n".join([f"{len(failures)} failed", *failures])
