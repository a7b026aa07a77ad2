// What a food can contain, and which dietary restrictions rule that out.

pub table Ingredient | label: Str {
  meat               | "Meat"
  pork               | "Pork"
  fish               | "Fish"
  dairy              | "Dairy"
  egg                | "Egg"
  gluten             | "Gluten"
  nuts               | "Nuts"
  soy                | "Soy"
}

pub table Diet | label: Str {
  vegetarian   | "Vegetarian"
  no_pork      | "No pork"
  no_fish      | "No fish"
  no_dairy     | "No dairy"
  no_egg       | "No egg"
  no_gluten    | "No gluten"
  no_nuts      | "No nuts"
  no_soy       | "No soy"
}

pub table forbids(diet: Diet, ingredient: Ingredient) -> Bool {
  :vegetarian | :meat or :pork or :fish => true
  :no_pork    | :pork                   => true
  :no_fish    | :fish                   => true
  :no_dairy   | :dairy                  => true
  :no_egg     | :egg                    => true
  :no_gluten  | :gluten                 => true
  :no_nuts    | :nuts                   => true
  :no_soy     | :soy                    => true
  _           | _                       => false
}

// No restriction is an empty promise, and no ingredient is asked about for nothing.
claim every diet: Diet {
  any ingredient: Ingredient { forbids(diet, ingredient) }
}

claim every ingredient: Ingredient {
  any diet: Diet { forbids(diet, ingredient) }
}
