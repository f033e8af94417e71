#!/usr/bin/env python3
"""A plan for a deep pack with a dozen faults is short, and takes a few times the report's work."""
import resource
from generators import deep, plan, report


def cpu_seconds():
    usage = resource.getrusage(resource.RUSAGE_CHILDREN)
    return usage.ru_utime + usage.ru_stime


def check(name, entries, early=0):
    """Processor time is compared, so that it's as strict on a fast machine as on a busy one."""
    start = cpu_seconds()
    report(f"{name}, the report", entries, 60)
    middle = cpu_seconds()
    cuts, still_early = plan(name, entries)
    ratio = (cpu_seconds() - middle) / (middle - start)
    print(f"{name}: {ratio:.1f} times the report's work")
    assert cuts <= 12 and still_early == early, (name, cuts, still_early)
    assert ratio < 20, (name, ratio)


for recipes, seed in [(20_000, 3), (60_000, 1), (60_000, 3), (200_000, 2)]:
    check(f"{recipes:,} recipes, seed {seed}", deep(recipes, seed))
