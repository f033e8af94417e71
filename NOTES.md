# Notes

## Open questions

- **May a plan put off a common item that a quest needs by name?** As built it may, since a common
  item has no stage for another to be later than. The quest itself is never put off, so this only
  happens past a stage that the quest already waits for, or that's no later than its own.

## Rules that must always hold

1. Nothing is called obtainable unless one recipe has all of its ingredients, tools and unlocks
   already obtainable.
2. Nothing that a player could obtain is called impossible. Any one member of an ingredient group
   satisfies that group.
3. A new player can follow every shortcut from top to bottom, and it really skips the stages that
   it says it does.
4. No item that can be had by skipping an earlier stage goes unreported.
5. Every impossible quest is shown with a missing link behind it, and every missing link is real.
6. A pack that can't be understood is refused, with the line at fault. It is never half checked.
7. Every later item that a player can get without using an earlier stage's key is reported, by a
   route that a new player can follow without it.
8. Making one of a stage's own items its key never hides an early item that was reported when the
   stage had no key or gate.
9. With all of a plan's cuts made, a player loses nothing, and just the items that it calls still
   early are early, past just the stages named. Every item, unlock, quest and group that could be
   had still can, and so can every one that could be had without item rewards.
10. Every cut in a plan is needed: putting any one back reopens some item past some stage.
11. Calling an item common never hides another early item.
12. Bringing gathering forward leaves each heading of a shortcut with just the steps that it had,
    with none added, lost or repeated.
13. After a plan's cuts, a quest, or an item that a stage lists or a quest names, that could be had
    past a later stage still can, with item rewards and without them. That holds even if it only
    gets past by a shortcut.
14. A loop that's named for a machine is shown by a shortest way around, from the machine to
    something that needs it as a tool, alone or in a group. Every line of it is true.

## Other rules

- A player starts with nothing, and nothing is ever used up. Gathering takes a round, as a recipe or
  a quest does. A group takes none.
- A quest's stage doesn't lock it. Only its `needs`, `requires` and `after` do.
- An item's stage is where it's listed, or else the earliest that asks for it. A common item has
  none, whichever quests need it. An item with no stage is never early.
- An item that's common and that a stage lists, under `items` or `key`, alone or in a group, is
  refused at the later of the two lines. If there are several such lines, it's the first.
- `common` may name an item twice, or an empty group. It mentions an item as any entry does, so one
  that nothing provides is counted, and listed as one that nobody can make.
- A stage's key, or each member of its key's group, counts as listed by that stage. If two stages
  list an item, in either way, the later of the two lines is refused.
- A route skips a stage with a key if it never uses the key, or any member, as an ingredient, a tool
  or a quest's need. It may finish that stage's quests and use its other items.
- A second key, or a key and a gate on one stage, is refused at the later of the two lines. A key
  whose group is empty or undeclared is refused at the key's line.
- A gate that isn't one of its stage's own quests is refused at the gate's line.
- A quest's second stage is refused at that field's line, even if it's the same stage again. A quest
  with no stage is refused at its own first line.
- A leading whole number is always a quantity, so `9 volt battery` meets a need for
  `12 volt battery`.
- An item that nothing uses isn't listed, so a slip in `makes`, such as `stel`, gets no warning.
- An item's name isn't quoted in a step, even if it reads as two, as `flint and steel` does.
- Items, unlocks, quests, groups and stages each have their own names. Two recipes may share a name.
- A stage, group or quest that's undeclared or declared twice is a mistake in the file, and so is a
  group inside a group. An item or an unlock that nothing provides is a missing link instead.
- A quantity of 0 or with no item after it, a name with a comma, a control character and a recipe
  that gives nothing are refused. Only one mistake is reported at a time.
- A pack with no entries is refused as empty, at line 1. Comments and blank lines aren't entries.
- An item that starts with `#`, as in `#logs` or `4 #logs`, is refused with advice to write a group.
  The digit that lets any other word start with `#` is one of 0 to 9, as in a quantity.
- An unobtainable item that blocks no quest and is in no loop is listed, but the exit code stays 0.
- If the report can't be written, the exit code is 2, or 141 for a closed pipe, as with `| head`.
- A loop is a missing link only if it would stay stuck with everything outside it supplied. One that
  would open is listed apart if it has a tool in it, and otherwise isn't listed. Loops that share a
  member are one loop, except that a missing link's members are never counted in another.
- A loop with tools in it is named for the one that would open the most of it, if a player had it.
  So a tangle of machines is one link, and another of them gets its own once the first is mended.
- Of a machine's shortest ways around, the one to its first use in the file is shown, if that's one
  of them. Where loops are in order of line, it's that way's first line that counts, even if a
  shorter way is shown. A loop with no tool may be shown by a longer way than it has to be.
- A missing link's way around doesn't go through a group that has a member outside the loop, even
  if that would save a line.
- A quest has every missing link behind any way to what it lacks, so mending some may be enough. It
  names the 50 that are behind the most quests, and counts the rest, which its trail leads to.
- Each lack is traced under the first quest that leads to it, and later quests point there.
- Being handed a skipped stage's item or key, as a by-product or a reward, isn't using it.
- One route is shown for an item and a stage that it skips.
- A route that skips several stages is shown once for them all. Take the earliest of those that the
  item hasn't been shown for yet: no way past that stage takes fewer rounds. A quicker way past just
  a later one, like any second way to the same item, may only show up once the first is mended.
- To take the fewest rounds, a route may fetch something that a slower step also gives on the side.
- A gathering moves to the top of its heading if the player has, by then, every tool, unlock and
  quest that its step names: from an earlier heading, even as a by-product, or from a gathering that
  moved. The steps that move keep their order, and so do those that stay.
- A step never changes its group member in order to move, even if the player has another one.
- A plan never cuts a common item, or any member of a group that's a key or that a quest needs.
- A pack always gets the same plan. It needn't be the shortest, or close the most.
- The search for a few cuts that many shortcuts share stops after a fixed amount of work for each
  stage, never after a time. What it leaves open is then closed by longer ways, where it can be.
- If a `gather` line names an item twice, one cut takes out both.
- FIXES has the cuts by line and then by name, and then what's still early. Items are in the order
  that SHORTCUTS first calls them early, and a stage is named without its key or gate.
- A cut is sorted by its name alone, whatever its case, and an item comes before an unlock of the
  same name. Accented letters come after z.
