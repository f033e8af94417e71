# Notes

## Open questions

- **When is an item "early"?** The spec speaks of shortcuts that skip whole stages. So an item is
  early if a player can get it while finishing none of an earlier stage's quests and using none of
  that stage's items. A route that only cuts a stage short isn't reported, unless the curator names
  the stage's `gate`: the one quest that nobody should get past it without.
- **Which stage is an item meant for?** The spec gives stages to quests alone. An item takes the
  earliest stage whose quests ask for it, unless a stage lists it. An item that no quest asks for
  and no stage lists is never called early.

## Rules that must always hold

1. Nothing is called obtainable unless one recipe has all of its ingredients, tools and unlocks
   already obtainable.
2. Nothing that a player could obtain is called impossible. Any one member of an ingredient group
   satisfies that group.
3. A new player can follow every shortcut from top to bottom, and it really skips the stages that
   it says it does.
4. No item that can be had by skipping an earlier stage goes unreported.
5. Every impossible quest is shown with a missing link behind it, and every missing link is real.
6. A pack that can't be understood is refused, with the line at fault. No part of it is ignored.
