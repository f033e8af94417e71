# packcheck

Players of sandbox games often combine many add-ons, called mods, into one mod pack. The person who
puts a pack together is its curator, and means it to be played in stages, such as a bronze age and
then an iron age. But the mods weren't written for each other. Together they can leave a furnace
that's made of a metal which only that furnace can make, or a cheap recipe that lets a player skip a
whole age.

packcheck is for curators who want to find such faults before their players do. You describe your
pack in a text file, and it plays through the pack on paper, as a new player who starts with
nothing. It tells you which quests nobody can finish and why, which machines need their own
products, and which items can be had too soon, with the steps that get them.

## Checking a pack

This small pack is in [examples/small.pack](examples/small.pack). Its `key` line says that nothing
from a later stage should be possible without using bronze.

```
stage: Bronze Age
  key: bronze
stage: Iron Age
  items: iron

gather: copper, gravel
gather: iron
  tools: bronze

recipe: alloy
  makes: bronze
  from: copper
recipe: sift
  makes: iron
  from: gravel
recipe: build a furnace
  makes: furnace
  from: 4 steel
recipe: smelt
  makes: steel
  from: iron
  tools: furnace

quest: Steelworks
  stage: Iron Age
  needs: steel
```

From the top of this project, build the program with the Stet compiler, and then check the pack.

```
stet build -o tmp/packcheck
tmp/packcheck examples/small.pack
```

The second command prints this report.

```
In 2 rounds, a new player can obtain 4 of 6 items and finish 0 of 1 quest.
Found 1 impossible quest, 1 loop and 1 shortcut.

MISSING LINKS

[1] furnace needs its own product
  furnace: the recipe "build a furnace" (line 16) needs steel
  steel: the recipe "smelt" (line 19) needs furnace as a tool
  It stands behind 1 impossible quest.

IMPOSSIBLE QUESTS

"Steelworks" (Iron Age, line 24) lacks steel
  steel: the recipe "smelt" (line 19) lacks furnace as a tool
  furnace: the recipe "build a furnace" (line 16) lacks steel
  Missing links: [1] furnace

SHORTCUTS

iron (Iron Age) can be had by skipping Bronze Age's key "bronze"
    1. Gather gravel [line 6]
    2. Make iron from gravel [recipe "sift", line 13]

ITEMS NOBODY CAN MAKE

furnace (line 17)
steel (line 18)
```

The furnace and its steel each need the other, which is called a loop. That loop is the missing link
behind the quest, which means that it's the fault to mend. Sifting gravel gives iron without any
bronze, which is called a shortcut.

- Add `--fixes` to get a plan for closing the shortcuts. Here it says to cut iron from "sift".
- Add `--rounds` to see what a player gains in each round of play.
- Give `-` in place of the file's name to read the pack from standard input.

The exit code is 1 if there's an impossible quest, a loop or a shortcut, 2 if the pack is empty or
couldn't be checked, and otherwise 0. There's a larger pack in
[examples/ironworks.pack](examples/ironworks.pack), and its report is in
[examples/ironworks.report](examples/ironworks.report).

## Writing a pack

A pack is a list of entries. Each starts at the margin, and has its fields indented below it.

```
# Stages are in the order that they're meant to be played. All else can be in any order.
stage: Stone Age
  gate: Fire It Up
stage: Bronze Age

group: fuel
  members: coal, log

gather: log, cobblestone
gather: coal, copper ore, tin ore
  tools: pickaxe

recipe: stone pickaxe
  makes: pickaxe
  from: 3 cobblestone, log
recipe: build a kiln
  makes: kiln
  from: 8 cobblestone
recipe: alloy bronze
  makes: 4 bronze ingot
  from: 3 copper ore, tin ore, any fuel
  tools: kiln
  requires: alloying  # Without this line, bronze is a shortcut past the gate.

quest: Fire It Up
  stage: Stone Age
  needs: kiln
  unlocks: alloying
quest: First Alloy
  stage: Bronze Age
  needs: bronze ingot
```

| Entry | Its indented fields |
|-|-|
| `stage: NAME` | `items` that are meant for it, and one `key` item or one `gate` quest |
| `group: NAME` | `members`, which are items |
| `gather: ITEMS` | `tools`, `requires`, `after` |
| `recipe: NAME` | `makes`, `from`, `tools`, `unlocks`, `requires`, `after` |
| `quest: NAME` | `stage`, which it has to have, `needs`, `rewards`, `unlocks`, `requires`, `after` |
| `common: ITEMS` | none |

- `unlocks` grants unlocks, `requires` asks for them, and `after` asks for finished quests.
- In `from`, `tools`, `needs` and `key`, `any fuel` means any one member of the group `fuel`.
  In `common`, it means all of them.
- Names are separated by commas, and a field can be repeated. Case doesn't matter. A name can have
  spaces and colons in it, as in `minecraft:iron_ingot`.
- A whole number before an item is a quantity, and is ignored. Other numbers, such as `1,200`, `0.5`
  and `50%`, are refused. `4x` isn't a number, so it stays in the name.
- If a name starts with a number, always put a quantity before it, as in `1 9 volt battery`.
  Without one, `9 volt battery` and `12 volt battery` are the same item.
- A comment is a line that starts with `#`, or the rest of a line from a `#` that stands alone.
  In a name, a word can only start with `#` if a digit is next, as in `Chest #2`. So `steel #leak`
  is refused.
- Files can be joined, as with `cat`, if each ends its last line. One byte-order mark at the start
  of a line is ignored, and one anywhere else is refused, even in a comment.

An item exists by being mentioned, so some mistakes can't be told from a new item:

- **A slip in `makes`, such as `4x steel` or `stel`, is a new item.** It gets no warning, and can
  hide a shortcut. A recipe that makes `4x steel` from a log isn't reported, however late steel is
  meant to come.
- **A full-width comma doesn't separate names,** so `钢，矿渣` is one item.
- **Names that look alike can still differ.** A curly apostrophe, a zero-width space or a change of
  case in Turkish's dotted or dotless I makes a different name. So `smith’s steel` isn't
  `smith's steel`, and `IŞIK` isn't `ışık`.

## What counts as a shortcut

An item is meant for the stage that lists it under `items` or has it as its `key`, alone or in a
group. Only one stage can do so. Failing that, it's the earliest stage with a quest that needs it by
name, and failing that, the earliest with one that needs its group.

A shortcut gets an item while skipping an earlier stage: it finishes none of that stage's quests
and uses none of its items.

**So one cheap item can hide a shortcut past a stage that has no key or gate.** If "First Alloy" in
examples/ironworks.pack also needed `any fuel`, coal would be a Bronze Age item. The sieve burns
coal, so it would no longer be reported, though it still gives iron without any bronze. To make the
check stricter, give the stage a key or a gate. It can't have both.

- **Choose a `key` if the pack is paced by items,** so that later things are made from or with one
  material or machine. Write `key: bronze ingot`, or `key: any bronze` for a group. Any way to a
  later item that never uses the key, or any member, as an ingredient, a tool or a quest's need is
  a shortcut. It may finish the stage's quests and use its other items, and being handed the key
  isn't using it.
- **Choose a `gate` if the pack is paced by quests,** so that later things wait for one quest, by
  `after`, an unlock or a reward. Any way to a later item that leaves that quest unfinished is a
  shortcut. In a pack that's paced by items, nothing makes a player finish it, so a gate would call
  every later item early.

If a late quest asks for something harmless, such as water, it shows up as a shortcut. To accept it,
write `common: water`, or `common: any fuel` for a group's members. A common item belongs to no
stage, whichever quests need it. So it's never early, and using it never counts as playing a stage,
which also stops a cheap item from hiding a shortcut. No stage can list it under `items` or `key`.

## The order of a shortcut's steps

The top of a shortcut reads as a shopping list: its gathering comes first, and then its recipes and
quests. Where it carries on with "Then", each heading has its own steps, with its own gathering at
the top of those, so you can stop at any item. The numbers run straight through.

    iron ore (Steel Age) can be had by skipping Bronze Age
        1. Gather gravel [line 12]
        2. Gather cobblestone [line 12]
        3. Gather log [line 12]
        4. Make stone pickaxe from cobblestone and log [recipe "stone pickaxe", line 18]
        5. Gather coal using stone pickaxe (for any pickaxe) [line 13]
        6. Make sieve from log [recipe "sieve", line 47]
        7. Make iron ore from gravel and coal (for any fuel) using sieve [recipe "sift gravel", line 50]

- **A gathering stays among the recipes and quests if it has to wait for one of them,** as the coal
  waits for its pickaxe. One whose tools, unlocks and quests you already have, from an earlier
  heading or from the list itself, goes to the top with the rest.
- At the top and below it, steps are in the order that they're called for, whatever their lines in
  the pack: all that's left to do for a step's first need, then for its second, and then the step.
- **A heading can keep a step that's of no use to it.** To take the fewest rounds, a route may fetch
  something that a slower step also gives on the side. So a heading may make a pick that the player
  already has, even after the gathering that the pick was for.

## A plan of cuts

If there are shortcuts, `--fixes` adds a section FIXES after them. The rest of the report and the
exit code stay the same.

    Cut ore from the recipe "sift" (line 24), for iron and steel
    Still early: water (Iron), past Stone and Bronze

A cut takes one item or unlock out of what one recipe, gathering or quest gives, or one member out
of a group. If that leaves a recipe or a gathering with nothing to give, delete it. After "for" come
the items that would be early again, past some stage, if you left that cut out. "Still early" names
each item that the plan can't close, with every stage that it could still be had past.

- **The plan loses nothing.** Every item, unlock, quest and group that could be had still can.
  Rewards come only once, so whatever could be had without item rewards still can be, too.
- **It makes no stage wait for a later one,** since that's a loss as well. Take any quest, any item
  that a stage lists under `items` or as its key, alone or in a group, or any item that a quest
  needs by name and that isn't common. If it could be had by skipping some later stage than its own,
  it still can, with item rewards and without them.
- **That holds even if it only gets past the later stage by a shortcut, which then stays early.** If
  Stone lists the iron pickaxe, and only a faulty recipe gives iron without Bronze, that recipe
  isn't cut, and iron is "Still early". Move the item or the quest to a later stage, and run again.
- **Anything else may be put off,** so long as no such quest or item is: unlocks, groups, items with
  no stage, and items that only have one because a quest needs a group that they're in. So a Stone
  quest for `any pickaxe` keeps a way to some pickaxe, but the iron one may have to wait. A common
  item has no stage, so it may be put off even if a quest needs it by name.
- **Every cut is needed.** Putting any one back reopens some item past some stage.
- **No further cuts could close an item past a stage without loss, with two limits.** One is a pack
  where something helps to obtain itself, as ingots and blocks do. The other is a pack where some
  cuts are only forbidden because they'd make a stage wait. In both, it still looks for several
  cuts, but only promises that no single further cut would.
- **If several plans fit, you get any one of them, but always the same one.** It first looks for a
  few cuts that many shortcuts have in common, so a dozen faulty recipes usually get about a dozen
  cuts. But it needn't be the shortest, there's no bound on its length that holds for every pack,
  and it may cut a recipe that you like. Hundreds of faults, or one that can't be cut, can still get
  thousands of cuts.
- **`common` protects an item from cuts.** So if the plan takes away gravel, write `common: gravel`
  and run it again. A group that's a key, or that a quest needs, is never cut either.

## What's proved, and what's only tested

In short, it's proved that packcheck finds just the impossible quests, misses no early item, and
only shows shortcuts that a player can follow. Reading your file, finding the missing links and
loops, choosing a plan's cuts and wording the report are only tested.

### What's proved

The compiler proves these for every pack, as it stands once it has been read. The terms that the
proofs use are defined in src/meaning.stet.

**What can be had**

- The play-through obtains a thing exactly when one recipe, quest or way of gathering gives it and
  has all its needs already obtainable, where any one member satisfies a group. It does so in the
  earliest round possible.
- Every impossible quest is found, once, and no other is.
- The trail under an impossible quest goes through all that it lacks, and all that those lack. For
  each, it has every way to get it and every member of a group, or points to an earlier trail that
  does. Nobody can get any of them. If it lacks another quest, that one has its own trail.

**Shortcuts**

An item is *early* if it can be had by skipping an earlier stage, as "What counts as a shortcut"
describes. So an item with no stage is never early, and one cheap item can still hide a shortcut.

- Every early item is in a shortcut, for each earlier stage that it can be had past. For a stage
  with a key, that's every later item that can be had without using the key. A stage with no quests
  and no items doesn't count, and no shortcut names one.
- A player with empty hands can follow every shortcut in the order given.
- Each heading names at least one earlier stage. The steps up to the end of that heading get its
  item, and keep out of the stages that it names. A later "Then" may use those stages.
- For at least one of those stages, no way to the item past it takes fewer rounds. Another way may
  have fewer steps, or be quicker past another of them.
- Bringing a heading's gathering forward adds, loses and repeats no step, and leaves the headings
  above it alone.
- Making some of a stage's own items its key, where it had no key or gate, hides no early item.
  Making some items common, where no stage lists them, hides no other early item. In both cases, if
  nothing else changes, each is still reported for every stage that it could be had past.

**Plans and exit codes**

- With all of a plan's cuts made, just the items that it calls still early are early, past just the
  stages named. A different plan might close them.
- Every plan is checked as it's made, and the program would crash rather than print one that loses
  something. The check is that all that could be had still can, and that no quest has to wait for a
  later stage than its own. Nor does an item that a stage lists or a quest names, unless it's
  common. All of that goes with item rewards and without them.
- The whole input goes to be checked, and a pack that's refused gets no report.
- A pack with an impossible quest or an early item exits with 1 once its report is printed. No pack
  exits with 0 or 1 unless all of its report was printed.

### What's only tested

The proofs start after the file is read, and stop before the findings are put into words. So they
can't tell that a misspelled name was meant for another item. They're about runs that finish, and
don't rule out a crash. The rest is only tested, mostly by reading the printed report back and
comparing it with a slow model, on small random packs.

- **Reading the file** is tested. That takes in refusing an empty pack or a mistake at its line, and
  working out an item's stage and which items a key stands for. So it's also only tested that
  writing a `key` line for one of a stage's own items, or a `common` line, changes nothing else that
  could hide an early item, and that a common item is never early.
- **The missing links** are tested to be real, with none left out. A quest has to name or count just
  those behind it, and supplying them, with every member of a loop, has to make it possible. Every
  run also checks that each impossible quest has one, and would crash without it.
- **A loop with tools in it** is tested to be named for the right machine, and shown by a way around
  with the fewest lines. The tests also cover the loops whose way in is blocked, and check that any
  loop exits with 1 and a sound pack with 0.
- **A shortcut** is tested to name every earlier stage that its steps skip, and to be the quickest
  past the right one. Each heading's gathering has to be at its top unless it has to wait, and the
  steps that move and those that stay each have to keep their order.
- **A plan** is tested to be found, and to leave common items and protected groups alone. Every cut
  has to be needed, for just the items named, and no further cuts may close more. The model tries
  every single further cut, and every set of them where neither limit applies.
- **Plans are tested to be short.** On 84 generated packs of 2,000 to 20,000 recipes, with recycling
  and a dozen faulty ones, a plan has to close everything with at most 50 cuts, in two orders of the
  file. On 26 deep packs of 20,000 to 200,000 recipes, it has to close all that can be with at most
  12.
- **The report's text** is tested for its counts, its rounds, the order of its quests and every line
  of a trail or a plan. Each step of a shortcut has to name all that it needs.

## How long it takes

These times were measured on four cores.

- A pack of 200,000 recipes, 20 stages and 4,000 quests takes about a second. So does one that's all
  one loop, with 300 to 2,000 tools that stand in for each other, and 10,000 such tools take two or
  three seconds.
- Each shortcut is printed from its first step, so thousands that each take thousands of steps need
  gigabytes, and thousands of loops that are nested in one another take several seconds.
- With recycling and a dozen faulty recipes, a plan takes under a second for 20,000 recipes, and six
  to twelve seconds for 200,000, or twenty to forty if some item has to stay early.
- In a deep pack, where an item rests on thousands of others, such a plan takes about half a second
  for 20,000 recipes, two or three seconds for 60,000 and seven to eleven for 200,000, or twenty if
  some item has to stay early. If it also has recycling, and its quests all take groups, 60,000
  recipes take about eight seconds.
- A plan that runs to thousands of cuts is much slower. With recycling, and a fault that's the only
  way to a stage's key, it takes five to ten seconds for 20,000 recipes, and a minute or more for
  60,000. One for 200,000 was stopped after a quarter of an hour.
