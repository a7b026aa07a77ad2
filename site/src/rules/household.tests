import ./diet { Ingredient }
import ./food { Label }
import ./helpers { declining }

fn food_with(contains: List<Ingredient>, left: Count = 1) -> Food {
  Food { id: 7, label: Label { name: "Stew", emoji: "", contains }, left }
}

fn avoided_by(diets: List<Diet>) -> List<Ingredient> {
  household = Household { ticket: 1, people: 2, diets }
  Ingredient.all.filter(ingredient => not household.can_eat(food_with([ingredient])))
}

test "each restriction rules out just what its name says" {
  expect avoided_by([]).is_empty()
  expect avoided_by([:vegetarian]) == [:meat, :pork, :fish]
  expect avoided_by([:no_pork]) == [:pork]
  expect avoided_by([:no_fish]) == [:fish]
  expect avoided_by([:no_dairy]) == [:dairy]
  expect avoided_by([:no_egg]) == [:egg]
  expect avoided_by([:no_gluten]) == [:gluten]
  expect avoided_by([:no_nuts]) == [:nuts]
  expect avoided_by([:no_soy]) == [:soy]
}

test "restrictions add up, and one ingredient is enough to rule a food out" {
  expect avoided_by([:no_nuts, :no_pork]) == [:pork, :nuts]
  household = Household { ticket: 1, people: 2, diets: [:no_egg] }
  expect not household.can_eat(food_with([:gluten, :egg]))
}

test "a household has no use for food that it declined, or that's gone" {
  household = Household { ticket: 1, people: 2 }
  expect household.accepts_any([food_with([])])
  expect not household.accepts_any([food_with([], left: 0)])
  expect not declining(household, 7).accepts_any([food_with([])])
}
