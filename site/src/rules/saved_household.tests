import json
import ./bag_record { PartRecord }
import ./helpers { food_of }

// Its grains have had a decline and a minus, and an arrival has held its fruit still.
const every_field: Text = [
  `{"ticket":1,"people":6,"diets":["no_soy"],"arrived":4,`,
  `"declined":[1],"limits":[[3,0]],"offers":[[2,2],[3,1],[4,2]],`,
  `"offered_in_all":[["grains",3],["fruit",2]],"noted_firsts":[["fruit",[4]]],`,
  `"before_mark":[["grains",[[2,{"kept":2,"offered":2}],[3,{"kept":0,"offered":1}]]]],`,
  `"declined_counts":[[1,1]],`,
  `"places":[["grains",[{"food":2,"declined":[]},{"food":2,"declined":[1]}]]]}`,
].join("")

test "each field of a saved household is read into its record, and is written back as it was" {
  household = json.decode<Household>(every_field)
  expect household.bag.declines.get(1) == Decline { offered: 1 }
  expect household.bag.limits.get(3) == 0 and household.bag.offers.values() == [2, 1, 2]
  expect household.bag.part(:fruit) == PartRecord { cause: :arrival([4]), size: 2 }
  expect household.bag.part(:dairy) == PartRecord {}

  grains = household.bag.part(:grains)
  expect grains.cause == :minus and grains.size == 3
  expect grains.last_shown.get(3) == Offer { kept: 0, offered: 1 }
  expect grains.pockets?.map(pocket => pocket.is_substitute()) == [false, true]
  expect json.encode(household) == every_field
}

test "a decline and a minus that the first version saved still stand, with no part on record" {
  saved = `{"ticket":1,"people":6,"diets":[],"arrived":0,"declined":[1],"limits":[[3,0]]}`
  bag = json.decode<Household>(saved).bag
  expect bag.declines.get(1) == Decline { offered: none } and bag.parts.is_empty()
  expect bag.has_had_minus(:grains, [food_of(3, "Rice", 9)])
  expect not bag.has_had_minus(:fruit, [food_of(4, "Apples", 9)])
}
