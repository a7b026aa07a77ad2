import ./helpers { declining, food_of, home }

fn grains(bread: Count, rice: Count, rate: Rate = :per_two) -> Shelf {
  foods = [food_of(0, "Bread", bread, contains: [:gluten]), food_of(1, "Rice", rice)]
  Shelf { group: :grains, foods, basic: :per_two, rate }
}

test "a household gets its portion, or what's left if that's less" {
  expect grains(20, 20).suggest(home(1, 4), []) == [1, 1]
  expect grains(1, 1).suggest(home(1, 8), []) == [1, 1]
  expect grains(0, 0).suggest(home(1, 8), []) == [0, 0]
}

test "a restriction gets a substitute, or nothing if none is safe" {
  celiac = home(1, 4, diets: [:no_gluten])
  expect grains(20, 20).suggest(celiac, []) == [0, 2]
  expect grains(20, 0).suggest(celiac, []) == [0, 0]
  expect grains(20, 20).suggest(declining(celiac, 1), []) == [0, 0]
}

test "extras are whatever is over once the line's basic shares are set aside" {
  others = [home(2, 4), home(3, 3)]
  expect grains(8, 0, rate: :per_person).suggest(home(1, 4), others) == [4, 0]
  expect grains(7, 0, rate: :per_person).suggest(home(1, 4), others) == [3, 0]
  expect grains(6, 0, rate: :per_person).suggest(home(1, 4), others) == [2, 0]
}

test "there are no extras while someone waiting is short, however much else there is" {
  others = [home(2, 4, diets: [:no_gluten])]
  expect grains(50, 1, rate: :per_person).suggest(home(1, 4), others) == [2, 0]
  expect grains(50, 2, rate: :per_person).suggest(home(1, 4), others) == [4, 0]
}

test "a household that can eat nothing on the shelf doesn't hold up the extras" {
  others = [home(2, 4, diets: [:no_gluten])]
  expect grains(50, 0, rate: :per_person).suggest(home(1, 4), others) == [4, 0]
}

test "a substitute isn't taken from what a waiting household depends on" {
  picky = declining(home(1, 4), 0)
  expect grains(50, 4).suggest(picky, [home(2, 4, diets: [:no_gluten])]) == [0, 2]
  expect grains(50, 3).suggest(picky, [home(2, 2, diets: [:no_gluten])]) == [0, 2]
}

test "declined food stays in stock, and its substitute leaves" {
  var shelf = grains(20, 20), household = home(1, 8)
  household.bag.decline(0, 2)
  expect shelf.hand_out(household, []) == 4
  expect shelf.foods.map(food => (food.left, food.given, food.declined)) == [(20, 0, 2), (16, 4, 0)]
}

test "an item that's handed back gets no substitute" {
  var shelf = grains(20, 20), household = home(1, 8)
  household.bag.limits[1] = 1
  expect shelf.hand_out(household, []) == 3
  expect shelf.foods.map(food => (food.left, food.given, food.declined)) == [(18, 2, 0), (19, 1, 1)]
}

test "a marked food is still set aside for a waiting household that can eat nothing else" {
  var shelf = grains(50, 3)
  shelf.foods[1].is_marked = true
  expect shelf.suggest(home(1, 6), [home(2, 4)]) == [0, 3]
  expect shelf.suggest(home(1, 6), [home(2, 4, diets: [:no_gluten])]) == [2, 1]
}
