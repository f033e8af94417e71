# Reviews

## 2027-01-09, at f617f9c

One bug, of speed. I saw no wrong verdict, no shortcut that couldn't be followed, and no crash.

### What I tried

- About 7,000 random packs with keys, gates, groups, rewards, unlocks and common items, with and
  without loops, against a model of my own. I checked the impossible quests and their links,
  followed each printed shortcut and the place of its gathering, made each plan's cuts, put each one
  back, and tried further ones.
- Odd names, quantities and comments, CRLF, UTF-16, a pack joined to itself, a report piped back in,
  a link, a folder, a full disk and a closed output.
- About 480 generated packs of 20,000 to 200,000 recipes, most with recycling, with `--fixes`.

### Bug: `--fixes` takes minutes on a large pack with recycling

**Input.** `python3 gen.py 3333 2 > big.pack`, and then `packcheck --fixes big.pack`. That's 200,012
recipes in 20 stages. A dozen are faulty, and a third recycle an item into one of the same or an
earlier stage.

```python
import random, sys
size, seed = map(int, sys.argv[1:])
rng = random.Random(seed)
def item(stage): return f"i{stage}_{rng.randrange(size)}"
def recipe(name, makes, *parts): print(f"recipe: {name}\n makes: {makes}\n from: {', '.join(parts)}")
print("gather:", ", ".join(f"i0_{n}" for n in range(size)))
for s in range(1, 21):
    print(f"stage: s{s}\n key: m{s}")
    recipe("machine", f"m{s}", item(s - 1))
    for n in range(size):
        for _ in range(2):
            base = f"i{s}_{rng.randrange(n)}" if n and rng.random() < 0.7 else f"m{s}"
            recipe("make", f"i{s}_{n}", base, item(rng.randrange(s)))
        recipe("recycle", item(rng.randint(1, s)), item(s))
        if n % 10 == 0: print(f"quest: q{s}_{n}\n stage: s{s}\n needs: {item(s)}")
for _ in range(12):
    s = rng.randint(3, 20)
    recipe("faulty", item(s), item(rng.randint(1, s - 2)))
```

**The right answer** is a plan in about half a minute, which is what README.md gave for 200,000
recipes. The report without `--fixes` takes a second. With the "recycle" recipes taken out, the plan
for the 133,352 that are left takes 3 seconds.

**What it did.** It printed nothing for 10 minutes, and then gave its report and plan.

| `gen.py` arguments | Recipes | Without `--fixes` | With it | Cuts |
|-|-|-|-|-|
| `3333 2` | 200,012 | 1.3 s | 600 s | 9,291 |
| `3333 1` | 200,012 | 1.0 s | 235 s | 11 |
| `1000 4` | 60,032 | 0.3 s | 67 s | 4,090 |
| `333 22` | 20,012 | 0.1 s | 7 s | 1,857 |

So a short plan can be slow too. Up to three runs shared four cores. The ticket only asked for
seconds at 20,000 recipes with a dozen faulty. Of about 450 such packs, three took over 10 seconds,
and the slowest took 34.

### For the owner to decide

README.md or NOTES.md allows each of these, but each could hurt a curator. I saw them all.

1. **A plan can cut thousands of sound recipes where a dozen cuts would do.** For `gen.py 333 22`
   it has 1,857 cuts, and only 6 are from faulty recipes. Deleting the 12 faulty ones instead leaves
   no shortcut, and every item and quest can still be had. Of seeds 1 to 24 at that size, 11 got over
   400 cuts. In another such pack, 1,307 cuts left 12 items "Still early", and deleting the 12 faulty
   recipes left none. So "Still early" doesn't mean that an item can't be closed. Should a plan have
   to be near the shortest?
2. **A slip in `makes` hides a shortcut, with exit code 0 and no warning.** If steel is a later
   stage's item, a recipe that makes it from log isn't reported when it's written `steel# leak`,
   `steel // x`, `4x steel`, `steel x4`, `144mb steel`, `½ steel` or `1 000 steel`, or has a
   zero-width space after it. Each is a new item. Should items that nothing uses be listed after all?
3. **A name that starts with a number can hide an impossible quest.** `gather: 9 volt battery`
   finishes a quest that needs `12 volt battery`, with exit code 0.
4. **A shortcut can go unreported past a stage with no key or gate,** as README.md warns: adding
   `any fuel` to "First Alloy" hides the sample's sieve. So does taking iron ore out of "Iron Vein",
   since it then has no stage.
5. **A heading can have steps that are no use to it.** If an earlier heading gave a pick on the side,
   a later one can read "4. Gather gem using iron and pick" and then "5. Make pick from log", when
   the gem is all that it's for. The ticket says that no step may be lost. May this one be?
