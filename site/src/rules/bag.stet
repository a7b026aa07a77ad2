// A household's bag as the volunteer sees it: what to pack, what stands in for what, and why a part
// of it is short. The counts are the shelves' own suggestions, and nothing here changes them.
import ./day { Day }
import ./food { Count, Food, Group }
import ./household { Household }
import ./shelf { Shelf }

// `count` is less than `offered` when the household has handed some back.
pub data Item { food: Food, count: Count, offered: Count, is_substitute: Bool }

pub table Shortfall | reason: Str {
  all_gone          | "All gone."
  not_their_turn    | "There isn't one for every household, and it's another's turn."
  nothing_else      | "There's nothing else here for them."
  set_aside         | "What's left is set aside for others in line."
}

pub data Part {
  key group: Group,
  items: List<Item>,
  declined: List<Food>,
  // The foods in stock that the household can't eat.
  unsafe: List<Food>,
  extras: Count,
  shortfall: Shortfall?,
}

// The bag for the household at the front of the line, with a part for each group on the truck.
pub fn front_bag(day: Day) -> List<Part> {
  household = day.line.first() else return []
  others = day.others(0)
  day.stocked_shelves().map(shelf => part_for(shelf, household, others))
}

fn part_for(shelf: Shelf, household: Household, others: [Household]) -> Part {
  taken = shelf.suggest(household, others)
  offered = shelf.plan(household, others).held[0]
  usual = shelf.first_offer(Household { ..household, diets: [] }, others)

  var items = List<Item>(), is_replacing = false
  for at, food in shelf.foods {
    if usual[at] > 0 and not household.accepts(food) { is_replacing = true }
  }

  for at, food in shelf.foods {
    if offered[at] == 0 { continue }
    is_substitute = is_replacing and taken[at] > usual[at]
    items.push(Item { food, count: taken[at], offered: offered[at], is_substitute })
  }

  Part {
    group: shelf.group,
    items,
    declined: shelf.foods.filter(
      food => household.can_eat(food) and household.declined.has(food.id)
    ),
    unsafe: shelf.foods.filter(food => food.left > 0 and not household.can_eat(food)),
    extras: max(0, taken.sum() - shelf.basic_share(household)),
    shortfall: shortfall_of(shelf, household, offered.sum()),
  }
}

fn shortfall_of(shelf: Shelf, household: Household, offered: Int) -> Shortfall? {
  portion = shelf.portion(household)
  acceptable = shelf.foods.sum(food => if household.accepts(food) { food.left } else { 0 })

  if shelf.left() == 0 { return :all_gone }
  if portion == 0 { return :not_their_turn }
  if offered == portion { return none }
  if offered == acceptable { :nothing_else } else { :set_aside }
}
