#!/usr/bin/env python3
"""A very large loop with many tools is named for the right machine within seconds."""
from generators import hammers, report


def check(name, entries, expected="[1] anvil needs its own product"):
    assert expected in report(name, entries, seconds=20), name


check("1,500 hammers", hammers(66_000, 1500))
