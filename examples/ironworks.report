In 6 rounds, a new player can obtain 13 of 17 items and finish 3 of 4 quests.
Found 1 impossible quest, 1 loop and 1 shortcut.

MISSING LINKS

[1] blast furnace needs its own product
  blast furnace: the recipe "blast furnace" (line 38) needs steel ingot
  steel ingot: the recipe "blast steel" (line 41) needs blast furnace as a tool
  It stands behind 1 impossible quest.

[2] nothing provides firebrick (line 58)
  It stands behind 1 impossible quest.

IMPOSSIBLE QUESTS

"Steelworks" (Steel Age, line 71) lacks steel ingot and crucible
  steel ingot: the recipe "blast steel" (line 41) lacks blast furnace as a tool
  crucible: the recipe "crucible" (line 56) lacks firebrick
  blast furnace: the recipe "blast furnace" (line 38) lacks steel ingot
  firebrick: nothing provides it
  Missing links: [1] blast furnace, [2] firebrick

SHORTCUTS

iron ore (Steel Age) can be had by skipping Bronze Age
    1. Gather gravel [line 12]
    2. Gather cobblestone [line 12]
    3. Gather log [line 12]
    4. Make stone pickaxe from cobblestone and log [recipe "stone pickaxe", line 18]
    5. Gather coal using stone pickaxe (for any pickaxe) [line 13]
    6. Make sieve from log [recipe "sieve", line 47]
    7. Make iron ore from gravel and coal (for any fuel) using sieve [recipe "sift gravel", line 50]

ITEMS NOBODY CAN MAKE

blast furnace (line 39)
steel ingot (line 40)
crucible (line 57)
firebrick (line 58)
