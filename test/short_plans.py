#!/usr/bin/env python3
"""Where deleting a dozen recipes would close everything, a plan is short enough to make by hand."""
from generators import plan, recycling

failures = []


def check(name, entries):
    cuts, still_early = plan(name, entries)
    if cuts > 50 or still_early > 0:
        failures.append(f"{name}: {cuts} cuts, and {still_early} still early")


check("size 333, seed 22", recycling(333, 22))
check("size 33, seed 7", recycling(33, 7))

assert not failures, "\n".join([f"{len(failures)} failed", *failures])
