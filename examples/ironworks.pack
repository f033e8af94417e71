# A small pack with three faults in it.

stage: Stone Age
stage: Bronze Age
stage: Steel Age

group: fuel
  members: coal, charcoal
group: pickaxe
  members: stone pickaxe, bronze pickaxe

gather: log, cobblestone, gravel
gather: coal, copper ore, tin ore
  tools: any pickaxe
gather: iron ore
  tools: bronze pickaxe

recipe: stone pickaxe
  makes: stone pickaxe
  from: 3 cobblestone, log
recipe: kiln
  makes: kiln
  from: 8 cobblestone
recipe: char logs
  makes: charcoal
  from: log
  tools: kiln
recipe: alloy bronze
  makes: 4 bronze ingot
  from: 3 copper ore, tin ore, any fuel
  tools: kiln
  requires: alloying
recipe: bronze pickaxe
  makes: bronze pickaxe
  from: 3 bronze ingot, log

# The only source of steel is a furnace that's made of steel.
recipe: blast furnace
  makes: blast furnace
  from: 4 steel ingot, kiln
recipe: blast steel
  makes: steel ingot
  from: iron ore, any fuel
  tools: blast furnace

# Another mod's sieve gives iron without any bronze.
recipe: sieve
  makes: sieve
  from: log
recipe: sift gravel
  makes: iron ore
  from: gravel, any fuel
  tools: sieve

# Nothing makes firebrick.
recipe: crucible
  makes: crucible
  from: firebrick, bronze ingot

quest: Fire It Up
  stage: Stone Age
  needs: log, kiln, stone pickaxe
  unlocks: alloying
quest: First Alloy
  stage: Bronze Age
  after: Fire It Up
  needs: bronze ingot, bronze pickaxe
quest: Iron Vein
  stage: Steel Age
  needs: iron ore
quest: Steelworks
  stage: Steel Age
  needs: steel ingot, crucible
