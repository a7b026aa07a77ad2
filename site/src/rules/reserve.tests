import ./diet { Diet, Ingredient }
import ./helpers { food_of, home }

fn bread_and_rice(bread: Count, rice: Count) -> List<Food> {
  [food_of(0, "Bread", bread, contains: [:gluten]), food_of(1, "Rice", rice)]
}

test "the rice is kept for the household that can't eat bread, wherever it stands" {
  line = [home(1, 4), home(2, 4, diets: [:no_gluten])]
  var reserve = set_aside(bread_and_rice(2, 2), line, [2, 2])
  expect reserve.held == [[2, 0], [0, 2]]
  reserve.pack(0, 4)
  expect reserve.held == [[2, 0], [0, 2]]
}

test "households that need the same scarce food each get some" {
  line = [home(1, 6, diets: [:no_gluten]), home(2, 6, diets: [:no_gluten]), home(3, 6)]
  expect set_aside(bread_and_rice(9, 3), line, [3, 3, 3]).held == [[0, 2], [0, 1], [3, 0]]
}

test "a bag has a mix, and leans to the food that has been given out least" {
  var foods = bread_and_rice(50, 50)
  expect set_aside(foods, [home(1, 8)], [4]).held == [[2, 2]]
  foods[0].given = 50
  expect set_aside(foods, [home(1, 8)], [4]).held == [[0, 4]]
}

test "an empty line and an empty table are no trouble" {
  expect set_aside(bread_and_rice(1, 2), [], []).free == [1, 2]
  expect set_aside([], [home(1, 2)], [1]).held[0].is_empty()
}

type Few = Int where 0 <= it <= 4
data Three { gluten: Bool, nuts: Bool, soy: Bool }

fn Three.pick<T: Copy>(self, all: [T]) -> List<T> {
  var picked = List<T>()
  for at, is_picked in [@gluten, @nuts, @soy] {
    if is_picked { picked.push(all[at]) }
  }

  picked
}

// By the max-flow min-cut theorem, the most that can be handed out is the least, over every set of
// foods, of its stock plus as much of each household's share as it would take from outside it.
fn most_possible(foods: [Food], line: [Household], shares: [Count]) -> Int {
  var least = Int.max_value()
  for chosen in 0..(1 << foods.size) {
    var cut = foods.sum(food => if (chosen >> food.id) & 1 == 1 { food.left } else { 0 })
    for place, household in line {
      outside = foods.filter(food => (chosen >> food.id) & 1 == 0)
      cut += min(shares[place], outside.sum(food => household.takes(food, shares[place])))
    }

    least = min(least, cut)
  }

  least
}

test "as much is set aside as any arrangement could manage" (
  stock: [(Three, Few); 5],
  homes: [(Three, Few); 6],
  limits: List<(Few, Few, Few)>,
) {
  var foods = List<Food>(), line = List<Household>(), shares = List<Count>()
  for id, (three, left) in stock {
    foods.push(food_of(id, "Food", left, contains: three.pick([Ingredient.gluten, :nuts, :soy])))
  }

  for place, (three, share) in homes {
    line.push(home(place + 1, 1, diets: three.pick([Diet.no_gluten, :no_nuts, :no_soy])))
    shares.push(share)
  }

  for (place, id, kept) in limits { line[place].bag.limits[id] = kept }

  var reserve = set_aside(foods, line, shares)
  expect reserve.held.sum(row => row.sum()) == most_possible(foods, line, shares)

  // Packing the first bag with all that it can get finds every item that the others can spare.
  var greedy: List<Count> = reserve.held.map(row => row.sum())
  greedy[0] = 99
  reserve.pack(0, 99)
  expect reserve.held.sum(row => row.sum()) == most_possible(foods, line, greedy)
}
