#!/usr/bin/env python3
"""A plan for a very large pack with recycling and a dozen faults comes within a minute."""
from generators import plan, recycling

for seed in [1, 2]:
    plan(f"200,000 recipes, seed {seed}", recycling(3333, seed), seconds=60)
