import ./diet { Ingredient }
import ./food { Food }
import ./helpers { food_of, home }

type Few = Int where 0 <= it <= 3

const marks: List<List<Ingredient>> = [[], [:meat, :pork], [:fish], [:nuts], [:egg]]
const restrictions: List<Diet> = [:no_soy, :no_fish, :no_nuts, :no_egg]

fn protein(stock: [Int]) -> Shelf {
  foods =
    List<Food>.filled_by(marks.size, id => food_of(id, "Food", stock[id], contains: marks[id]))
  Shelf { group: :protein, foods, basic: :per_two, rate: :per_two }
}

fn warnings(shelf: Shelf, line: [Household]) -> Supply {
  supply_of(shelf, Crowd { waiting: line, to_come: 0 }, line)
}

// By Hall's theorem, someone has to go short just if some set of foods has too little for the
// households that can eat nothing else.
fn must_go_short(foods: [Food], line: [Household]) -> Bool {
  for chosen in 0..(1 << foods.size) {
    inside = foods.filter(food => (chosen >> food.id) & 1 == 1)
    outside = foods.filter(food => (chosen >> food.id) & 1 == 0)
    confined = line.filter(household => not household.accepts_any(outside))
    if confined.sum(each => (each.people + 1) / 2) > inside.sum(food => food.left) { return true }
  }

  false
}

// There's plenty of ham, which none of them can eat, so the count alone never shows a shortage.
test "there's a warning just if the line can't all have a basic share that it can eat" (
  stock: [Few; 4],
  homes: [(Few, Few); 3],
) {
  shelf = protein([stock[0], 50, stock[1], stock[2], stock[3]])
  line = List<Household>.filled_by(homes.size, place => {
    (more, choice) = homes[place]
    home(place + 1, 1 + more, diets: [:no_pork, restrictions[choice]])
  })

  supply = warnings(shelf, line)
  expect supply.gaps.is_empty() != must_go_short(shelf.foods, line)
}

test "households that each have a choice can still be short together" {
  line = [home(1, 4, diets: [:no_pork, :no_fish]), home(2, 4, diets: [:no_pork, :no_nuts])]
  gaps = warnings(protein([1, 50, 1, 1, 0]), line).gaps
  expect gaps.map(gap => (gap.suitable, gap.needed)) == [(3, 4)]
}
