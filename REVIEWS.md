# Reviews

## 2027-01-09, at f617f9c

One bug, of speed. I saw no wrong verdict, no shortcut that couldn't be followed, and no crash.

### What I tried

- About 7,000 random packs with keys, gates, groups, rewards, unlocks and common items, with and
  without loops, against a model of my own. I checked the impossible quests and their links,
  followed each printed shortcut and the place of its gathering, made each plan's cuts, put each one
  back, and tried further ones.
- Odd names, quantities and comments, CRLF, UTF-16, a pack joined to itself, a report piped back in,
  a link, a folder, a full disk and a closed output.
- About 480 generated packs of 20,000 to 200,000 recipes, most with recycling, with `--fixes`.

### Bug: `--fixes` takes minutes on a large pack with recycling

**Input.** `python3 gen.py 3333 2 > big.pack`, and then `packcheck --fixes big.pack`. That's 200,012
recipes in 20 stages. A dozen are faulty, and a third recycle an item into one of the same or an
earlier stage.

```python
import random, sys
size, seed = map(int, sys.argv[1:])
rng = random.Random(seed)
def item(stage): return f"i{stage}_{rng.randrange(size)}"
def recipe(name, makes, *parts): print(f"recipe: {name}\n makes: {makes}\n from: {', '.join(parts)}")
print("gather:", ", ".join(f"i0_{n}" for n in range(size)))
for s in range(1, 21):
    print(f"stage: s{s}\n key: m{s}")
    recipe("machine", f"m{s}", item(s - 1))
    for n in range(size):
        for _ in range(2):
            base = f"i{s}_{rng.randrange(n)}" if n and rng.random() < 0.7 else f"m{s}"
            recipe("make", f"i{s}_{n}", base, item(rng.randrange(s)))
        recipe("recycle", item(rng.randint(1, s)), item(s))
        if n % 10 == 0: print(f"quest: q{s}_{n}\n stage: s{s}\n needs: {item(s)}")
for _ in range(12):
    s = rng.randint(3, 20)
    recipe("faulty", item(s), item(rng.randint(1, s - 2)))
```

**The right answer** is a plan in about half a minute, which is what README.md gave for 200,000
recipes. The report without `--fixes` takes a second. With the "recycle" recipes taken out, the plan
for the 133,352 that are left takes 3 seconds.

**What it did.** It printed nothing for 10 minutes, and then gave its report and plan.

| `gen.py` arguments | Recipes | Without `--fixes` | With it | Cuts |
|-|-|-|-|-|
| `3333 2` | 200,012 | 1.3 s | 600 s | 9,291 |
| `3333 1` | 200,012 | 1.0 s | 235 s | 11 |
| `1000 4` | 60,032 | 0.3 s | 67 s | 4,090 |
| `333 22` | 20,012 | 0.1 s | 7 s | 1,857 |

So a short plan can be slow too. Up to three runs shared four cores. The ticket only asked for
seconds at 20,000 recipes with a dozen faulty. Of about 450 such packs, three took over 10 seconds,
and the slowest took 34.

### For the owner to decide

README.md or NOTES.md allows each of these, but each could hurt a curator. I saw them all.

1. **A plan can cut thousands of sound recipes where a dozen cuts would do.** For `gen.py 333 22`
   it has 1,857 cuts, and only 6 are from faulty recipes. Deleting the 12 faulty ones instead leaves
   no shortcut, and every item and quest can still be had. Of seeds 1 to 24 at that size, 11 got over
   400 cuts. In another such pack, 1,307 cuts left 12 items "Still early", and deleting the 12 faulty
   recipes left none. So "Still early" doesn't mean that an item can't be closed. Should a plan have
   to be near the shortest?
2. **A slip in `makes` hides a shortcut, with exit code 0 and no warning.** If steel is a later
   stage's item, a recipe that makes it from log isn't reported when it's written `steel# leak`,
   `steel // x`, `4x steel`, `steel x4`, `144mb steel`, `½ steel` or `1 000 steel`, or has a
   zero-width space after it. Each is a new item. Should items that nothing uses be listed after all?
3. **A name that starts with a number can hide an impossible quest.** `gather: 9 volt battery`
   finishes a quest that needs `12 volt battery`, with exit code 0.
4. **A shortcut can go unreported past a stage with no key or gate,** as README.md warns: adding
   `any fuel` to "First Alloy" hides the sample's sieve. So does taking iron ore out of "Iron Vein",
   since it then has no stage.
5. **A heading can have steps that are no use to it.** If an earlier heading gave a pick on the side,
   a later one can read "4. Gather gem using iron and pick" and then "5. Make pick from log", when
   the gem is all that it's for. The ticket says that no step may be lost. May this one be?

## 2027-01-09, a second look, at 70bba61

One more bug of speed, which needs no option. I saw no wrong verdict, broken promise of a plan, or
crash. The bug and the questions above still stand, since the code hasn't changed.

### What I tried

- 1,500 random packs of 12 to 400 items against a model of my own, over 300 of them with more than
  64 impossible quests. I checked the early items, supplied each quest's missing links, and compared
  each link's count of quests. I made each plan's cuts in the file's text, as a curator would, and
  ran it again. I also put each cut back and tried every further one, and sets of them where there's
  no loop.
- About 35 packs of 20,000 to 240,000 recipes, most without `--fixes`: blocked by one early fault,
  with thousands of absent items or of ingots and blocks, with large groups of tools, or with up to
  1,000 stages. Apart from the bug below, the slowest took 19 seconds, and had 1,000 stages.
- The sample cut short at every byte, and damaged in 5,000 ways. Named pipes, `<(…)`, input that's
  slow, non-blocking or closed, odd file names, wrong options, and names in other languages.

### Bug: one machine that needs its own product can take minutes to report

**Input.** `python3 hammers.py 66000 1500 > big.pack`, and then `packcheck big.pack`. That's 199,499
recipes with one fault: the anvil is made of steel, which needs the anvil. Each metal's hammer is
made on the anvil, parts are made with any hammer, and parts can be recycled.

```python
import random, sys
parts, hammers = map(int, sys.argv[1:])
rng = random.Random(1)
def part(n): return f"part{rng.randrange(n)}"
def recipe(makes, source, tool=""):
    print(f"recipe: r\n makes: {makes}\n from: {source}" + (tool and f"\n tools: {tool}"))
print("gather: part0,", ", ".join(f"metal{n}" for n in range(hammers)))
print("group: hammer\n members:", ", ".join(f"hammer{n}" for n in range(hammers)))
for n in range(1, parts):
    recipe(f"part{n}", part(n), "any hammer")
    recipe(f"part{n}", f"{part(n)}, {part(n)}", "any hammer")
    recipe(part(n), f"part{n}")  # recycling
for n in range(hammers): recipe(f"hammer{n}", f"metal{n}", "anvil")
recipe("steel", "part1", "anvil")
recipe("anvil", "steel")
```

**The right answer** is "anvil needs its own product", within a few seconds. README.md gives about a
second for 200,000 recipes. Its exceptions are long shortcuts, thousands of nested loops and plans,
and this pack has one loop and no shortcut. It takes 0.3 s if the anvil is made from `metal0`
instead, and 0.2 s with the fault left in and the recycling taken out.

**What it did.** It gave that answer after nearly three minutes, on both of two runs, with nothing
else running.

| `hammers.py` arguments | Recipes | Hammers | Time |
|-|-|-|-|
| `66000 1500` | 199,499 | 1,500 | 173 s and 171 s |
| `66000 1000` | 198,999 | 1,000 | 82 s |
| `66000 2000` | 199,999 | 2,000 | 29 s |
| `66000 300` | 198,299 | 300 | 18 s |
| `6600 1000` | 20,799 | 1,000 | 1.6 s |

So it takes a very large pack, with hundreds of tools that can stand in for each other, and the time
doesn't grow evenly with their number.

### For the owner to decide

Nothing in README.md or NOTES.md rules these out, but each could hurt a curator. I saw them all.

6. **A plan can make the first stage wait for a later one, with no warning.** Here it says
   `Cut planks from the recipe "saw"` and "No shortcuts would be left." After that cut, the Stone
   quest can't be finished without Bronze's key, and the pack passes with exit code 0. Nothing is
   lost as README.md defines it. Should a plan have to keep each stage playable without later ones?

   ```
   stage: Stone
   stage: Bronze
     key: bronze
   stage: Iron
     items: iron
   gather: log, copper
   recipe: saw
     makes: planks
     from: log
   recipe: alloy
     makes: bronze
     from: copper, log
   recipe: sawmill
     makes: planks
     from: log
     tools: bronze
   recipe: sift
     makes: iron
     from: planks
   quest: First Planks
     stage: Stone
     needs: planks, log
   ```

7. **A loop can be shown by a detour that leaves out the recipe to mend.** A furnace is made of
   steel, and "smelt" needs the furnace to make steel. Higher in the file, glass needs the furnace,
   a lamp is made from glass and steel, and "scrap a lamp" gives steel. The report goes around by
   furnace, steel, lamp and glass. With no quest behind the loop, it never names "smelt". Making
   glass without the furnace mends nothing, and only then is "smelt" shown. Should it show the
   shortest way around?
8. **Some text that isn't English hides a shortcut, with exit code 0,** much as in 2 above. A
   full-width comma doesn't separate names, so `makes: 钢，矿渣` doesn't make `钢`. Though case
   "doesn't matter", Turkish `IŞIK` isn't `ışık`, and `İnci` isn't `inci`. Nor is `smith’s steel`,
   with a curly apostrophe, `smith's steel`. Should a full-width comma be refused?
9. **A large pack with no keys or gates can get a report that's too large to read,** as README.md
   warns. An 11 MB pack of 185,000 recipes and 8,000 quests got 2,577 shortcuts in 716 MB, and took
   2.5 GB of memory. Should there be a limit, as there is on the links named under a quest?
