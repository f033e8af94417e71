stage: Bronze Age
  key: bronze
stage: Iron Age
  items: iron

gather: copper, gravel
gather: iron
  tools: bronze

recipe: alloy
  makes: bronze
  from: copper
recipe: sift
  makes: iron
  from: gravel
recipe: build a furnace
  makes: furnace
  from: 4 steel
recipe: smelt
  makes: steel
  from: iron
  tools: furnace

quest: Steelworks
  stage: Iron Age
  needs: steel
