// A made-up day to practice on. More people come than were expected, and the truck is short of
// some things and long on others, so that everything the page does gets its turn.
import random
import ./catalog { common_foods }
import ./day { Day }
import ./diet { Diet }
import ./food { Group, Stock }
import ./forecast { Outlook }
import ./household { Minute, People }

// How many came of each of the group's first few common foods.
fn truck(group: Group) -> List<Stock> {
  match group {
    :protein => [44, 48, 26, 14]
    :grains => [76, 70, 12]
    :vegetables => [80, 110, 60]
    :fruit => [70, 52]
    :dairy => [42, 20, 8]
  }
}

const opening_line: List<(People, List<Diet>)> = [
  (4, []),
  (2, [:vegetarian]),
  (6, []),
  (1, []),
  (3, [:no_gluten]),
  (5, [:no_pork]),
  (2, []),
  (4, [:no_dairy, :no_nuts]),
]

fn loaded_day() -> Day {
  var day = Day()
  day.set_outlook(Outlook { households: 60, minutes: 120 }, 0)
  for group in Group.all {
    for at, count in truck(group) { day.add_food(group, common_foods(group)[at], count, 0) }
  }

  day
}

pub fn opening_day() -> Day {
  var day = loaded_day()
  day.open()
  for (people, diets) in opening_line { day.arrive(people, diets, 0) }
  day
}

const sizes: List<People> = [1, 1, 1, 2, 2, 2, 3, 3, 4, 4, 4, 5, 5, 6, 8]

// This one brings about a third more households than were expected.
const usual_seed: u64 = 4

// Lets a minute go by, in which households come and are served with no help from the volunteer.
// Another seed gives another day.
pub fn pass_minute(edit day: Day, now: Minute, seed: u64 = usual_seed) {
  var dice = random.new(seed * 10_000 + u64(now))
  is_arriving = now < day.outlook.minutes and not day.outlook.is_line_closed

  for _ in 0..2 {
    if is_arriving and dice.below(100) < 29 {
      diets: List<Diet> = if dice.below(4) == 0 {
        [Diet.all[dice.below(Diet.all.size)]]
      } else {
        []
      }

      day.arrive(sizes[dice.below(sizes.size)], diets, now)
    }
  }

  ticket = day.line.first()?.ticket else return
  if dice.below(100) >= 58 and is_arriving { return }

  foods = day.shelves.flat_map(shelf => shelf.foods.map(food => food.id))
  if dice.below(3) == 0 and not foods.is_empty() {
    unwanted = foods[dice.below(foods.size)]
    day.decline(ticket, unwanted)
  }

  day.serve(ticket, now)
}
