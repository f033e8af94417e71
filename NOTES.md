# Notes

## Open questions

- **When is an item "early"?** The spec speaks of shortcuts that skip whole stages. So an item is
  early if a player can get it while finishing none of an earlier stage's quests and using none of
  that stage's items. A route that only cuts a stage short isn't reported, unless the curator names
  the stage's `gate`: the one quest that nobody should get past it without. So one cheap item can
  hide a shortcut. If the example's "First Alloy" also needed `any fuel`, coal would be a Bronze Age
  item, and the sieve wouldn't be reported. Should every quest of a stage count as a gate?
- **Which stage is an item meant for?** The spec gives stages to quests alone. An item takes the
  earliest stage whose quests ask for it, unless a stage lists it. An item that no quest asks for
  and no stage lists is never called early.
- **Should a tangle list every machine in it?** If recycling ties two machines' loops together, they
  are one missing link, named for one machine. The other is only named as a member, and gets its
  own link once the first is mended. Listing both would take fewer runs, and more links.
- **Should a quantity be marked, as in `log x3`?** A leading number is always taken for one, so
  `9 volt battery` meets a need for `12 volt battery`, and nothing warns of it.
- **Should an item that nothing uses be listed?** A slip in `makes`, such as `stel` or
  `steel #leak`, is an item of its own, so it can hide a shortcut, and nothing warns of it.
- **Should an empty pack be refused?** It exits with 0, even if a program that fed it had failed.
- **Should names be quoted?** In a step, the one item `flint and steel` reads as two.

## Rules that must always hold

1. Nothing is called obtainable unless one recipe has all of its ingredients, tools and unlocks
   already obtainable.
2. Nothing that a player could obtain is called impossible. Any one member of an ingredient group
   satisfies that group.
3. A new player can follow every shortcut from top to bottom, and it really skips the stages that
   it says it does.
4. No item that can be had by skipping an earlier stage goes unreported.
5. Every impossible quest is shown with a missing link behind it, and every missing link is real.
6. A pack that can't be understood is refused, with the line at fault. It is never half checked.

## Other rules

- A player starts with nothing, and nothing is ever used up. Gathering takes a round, as a recipe or
  a quest does. A group takes none.
- A quest's stage doesn't lock it. Only its `needs`, `requires` and `after` do.
- Items, unlocks, quests, groups and stages each have their own names. Two recipes may share a name.
- A stage, group or quest that's undeclared or declared twice is a mistake in the file, and so is a
  group inside a group. An item or an unlock that nothing provides is a missing link instead.
- A quantity of 0 or with no item after it, a name with a comma, a control character and a recipe
  that gives nothing are refused. Only one mistake is reported at a time.
- An unobtainable item that blocks no quest and is in no loop is listed, but the exit code stays 0.
- If the report can't be written, the exit code is 2, or 141 for a closed pipe, as with `| head`.
- A loop is a missing link only if it would stay stuck with everything outside it supplied. One that
  would open is listed apart if it has a tool in it, and otherwise isn't listed. Loops that share a
  member are one loop, except that a missing link's members are never counted in another.
- A loop with tools in it is named for the one that would open the most of it, if a player had it.
- A quest has every missing link behind any way to what it lacks, so mending some may be enough. It
  names the 50 that are behind the most quests, and counts the rest, which its trail leads to.
- Each lack is traced under the first quest that leads to it, and later quests point there.
- Being handed a skipped stage's item, as a by-product or a reward, doesn't count as using it.
- A route that skips several stages is shown once for them all. Take the earliest of those that the
  item hasn't been shown for yet: no way past that stage takes fewer rounds. A quicker way past just
  a later one, like any second way to the same item, may only show up once the first is mended.
- To take the fewest rounds, a route may fetch something that a slower step also gives on the side.
