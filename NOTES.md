# Notes

## Rules that must always hold

1. A thing is called obtainable just when one recipe, quest or gathering gives it and has all of its
   ingredients, tools and unlocks already obtainable. Any one member of an ingredient group
   satisfies that group. So nothing that a player could obtain is called impossible.
2. Every item that can be had by skipping an earlier stage is reported, by a shortcut that a new
   player can follow from top to bottom, and that really skips the stages that it says it does. Past
   a stage with a key, that's every later item that a player can get without using the key.
3. Making one of a stage's own items its key, where it had no key or gate, never hides an early
   item. Nor does calling another item common.
4. Bringing gathering forward leaves each heading of a shortcut with just the steps that it had,
   with none added, lost or repeated.
5. Every impossible quest is shown with a missing link behind it, and every missing link is real.
6. A loop that's named for a machine is shown by a shortest way around, from the machine to
   something that needs it as a tool, alone or in a group. Every line of it is true.
7. With all of a plan's cuts made, a player loses nothing, with item rewards or without them. Every
   item, unlock, quest and group that could be had still can. A quest, or an item that a stage lists
   or that a quest names and that isn't common, can still be had past each later stage that it could
   before, even if it only gets past by a shortcut.
8. With all of a plan's cuts made, just the items that it calls still early are early, past just the
   stages named. Every cut is needed: putting any one back reopens some item past some stage.
9. A pack that can't be understood is refused, with the line at fault. It is never half checked.

## Other rules

### Playing

- A player starts with nothing, and nothing is ever used up. Gathering takes a round, as a recipe or
  a quest does. A group takes none.
- A quest's stage doesn't lock it. Only its `needs`, `requires` and `after` do.

### Reading a pack

- Items, unlocks, quests, groups and stages each have their own names. Two recipes may share a name.
- A stage, group or quest that's undeclared or declared twice is a mistake in the file, and so is a
  group inside a group. An item or an unlock that nothing provides is a missing link instead.
- `common` may name an item twice, or an empty group. It mentions an item as any entry does, so one
  that nothing provides is counted, and listed as one that nobody can make.
- A quantity of 0 or with no item after it, a name with a comma, a control character and a recipe
  that gives nothing are refused. Only one mistake is reported at a time.
- Where two lines clash, the later one is refused. That goes for an item that two stages list, a
  listed item that's also common, a stage's second key or gate, and a quest's second stage, even if
  it's the same one again. Of several such lines for common items, it's the first.
- A key whose group is empty or undeclared, and a gate that isn't one of its stage's own quests, are
  refused at that field's line. A quest with no stage is refused at its own first line.
- A pack with no entries is refused as empty, at line 1. Comments and blank lines aren't entries.
- An item that starts with `#`, as in `#logs` or `4 #logs`, is refused with advice to write a group.
  The digit that lets any other word start with `#` is one of 0 to 9, as in a quantity.

### Missing links and loops

- An unobtainable item that blocks no quest and is in no loop is still listed.
- A quest has every missing link behind any way to what it lacks, so mending some may be enough. It
  names the 50 that are behind the most quests, and counts the rest, which its trail leads to.
- Each lack is traced under the first quest that leads to it.
- A loop is a missing link only if it would stay stuck with everything outside it supplied. One that
  would open is listed apart if it has a tool in it, and otherwise isn't listed. Loops that share a
  member are one loop, except that a missing link's members are never counted in another.
- A loop with tools in it is named for the one that would open the most of it, if a player had it.
  So a tangle of machines is one link, and another of them gets its own once the first is mended.
- Of a machine's shortest ways around, the one to its first use in the file is shown, if that's one
  of them. Where loops are in order of line, it's that way's first line that counts, even if a
  shorter way is shown. A loop with no tool may be shown by a longer way than it has to be.
- A missing link's way around doesn't go through a group that has a member outside the loop, even
  if that would save a line.

### Shortcuts

- Being handed one of a skipped stage's items, as a by-product or a reward, isn't using it.
- One route is shown for an item and a stage that it skips, and a route that skips several stages is
  shown once for them all. Take the earliest of those that the item hasn't been shown for yet: no
  way past that stage takes fewer rounds. A quicker way past just a later one, like any second way
  to the same item, may only show up once the first is mended.
- A by-product from an earlier heading lets a gathering move to the top of its own. But a step never
  changes its group member in order to move, even if the player has another one.
- An item's name isn't quoted in a step, even if it reads as two, as `flint and steel` does.

### Plans

- The search for a few cuts that many shortcuts share stops after a fixed amount of work for each
  stage, never after a time. What it leaves open is then closed by longer ways, where it can be.
- If a `gather` line names an item twice, one cut takes out both.
- FIXES has the cuts by line and then by name, and then what's still early. Case doesn't count in
  that order, accented letters come after z, and an item comes before an unlock of the same name.
- In FIXES, early items are in the order that SHORTCUTS first calls them early, and a stage is named
  without its key or gate.

### Exit codes

- If the report can't be written, the exit code is 2, or 141 for a closed pipe, as with `| head`.
