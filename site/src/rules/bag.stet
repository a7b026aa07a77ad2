// A household's bag as the volunteer sees it: what to pack, what stands in for what, and why a part
// of it is short. The counts are the shelves' own suggestions, and nothing here changes them.
import ./day { Day }
import ./diet { forbids }
import ./food { Count, Food, Group, are_distinct }
import ./household { Household, Minute }
import ./packed { count_in_bag, packed }
import ./plan { Plan }
import ./pockets { keeps_substitute, pockets_in }
import ./rate { full_turns }
import ./reserve { a_full_bag_leaves_none_free }
import ./shelf { Shelf }

// `count` is less than `offered` when the household has handed some back. `can_add` is true then,
// and also in a short bag whose household could lift its limit on the food.
pub data Item { food: Food, count: Count, offered: Count, can_add: Bool, is_substitute: Bool }

pub table Shortfall | reason: Str {
  all_gone          | "All gone."
  not_their_turn    | "There may not be one for everyone, and it's another's turn."
  nothing_else      | "There's nothing else here for them."
  set_aside         | "What's left is set aside for others in line."
  extras_wait       | "No extras while someone in line is short of a basic share."
  not_made_up       | "What was handed back isn't made up."
}

pub data Part {
  key group: Group,
  items: List<Item>,
  declined: List<Food>,
  // The foods in stock that the household can't eat.
  unsafe: List<Food>,
  extras: Count,
  shortfall: Shortfall?,
}

// The bag for the household at the front of the line, with a part for each group on the truck.
pub fn front_bag(day: Day) -> List<Part> {
  // Nothing that's shown breaks one of the household's restrictions, or has been declined.
  claim every part in result {
    every item in part.items { day.line.size > 0 and is_safe_for(day.line[0], item.food) }
  }

  // Each group on the truck has a part, which shows the bag that's planned against the rest of the
  // line.
  claim if day.line.size > 0 {
    stocked = day.shelves.filter(shelf => not shelf.foods.is_empty())
    result.size == stocked.size and every at, shelf in stocked {
      result[at].shows_plan(shelf, day.line[0], day.line.without(0))
        and result[at].is_truthful(shelf, day.line[0], day.line.without(0))
    }
  }

  household = day.line.first() else return []
  others = day.others(0)
  day.stocked_shelves().map(shelf => part_for(shelf, household, others))
}

pub data Change { key food_id: Int, name: Text, was: Count, now: Count }

// What arrivals have done to the bag at the front of the line.
pub fn bag_changes(day: Day) -> List<Change> {
  claim if packed(day.shelves, day.line) returns packing {
    every id, was in day.bag_was {
      now = count_in_bag(packing, id)
      now == was.count or any change in result {
        (change.food_id, change.was, change.now) == (id, was.count, now)
      }
    }
  }

  if day.bag_was.is_empty() { return [] }

  packing = packed(day.shelves, day.line)
  day.bag_was
    .map((food_id, was) => {
      name = packing.get(food_id)?.name else was.name
      Change { food_id, name, was: was.count, now: count_in_bag(packing, food_id) }
    })
    .filter(change => change.now != change.was)
}

spec fn is_safe_for(household: Household, food: Food) -> Bool {
  not household.bag.declines.has(food.id) and every diet in household.diets {
    every ingredient in food.label.contains { not forbids(diet, ingredient) }
  }
}

spec fn count_in(items: [Item], food_id: Int) -> Int {
  items.sum(item => if item.food.id == food_id { item.count } else { 0 })
}

spec fn Part.shows_plan(self, shelf: Shelf, household: Household, others: [Household]) -> Bool {
  opaque

  @group == shelf.group
    and shelf.suggest(household, others) returns _
    and (every item in @items { shelf.foods.has(item.food) })
    and if shelf.suggest(household, others) returns bag {
      every at, food in shelf.foods { count_in(@items, food.id) == bag[at] }
    }
}

// Minus and plus send these two numbers, so the difference has to be what was handed back.
spec fn Item.is_from(self, plan: Plan) -> Bool {
  plan.reserve.line.size > 0
    and plan.handed_back.size == plan.reserve.foods.size
    and any at, food in plan.reserve.foods {
      @food == food
        and @count == plan.reserve.held[0][at]
        and @offered == @count + plan.handed_back[at]
    }
}

spec fn Part.is_truthful(self, shelf: Shelf, household: Household, others: [Household]) -> Bool {
  opaque

  shelf.plan(household, others) returns _
    and if shelf.plan(household, others) returns plan {
      (every item in @items { item.is_from(plan) })
        and explains(@shortfall, shelf, household, plan)
        and (if @shortfall == :extras_wait {
          plan.allowed == shelf.basic_share(household) and shelf.leaves_short(plan.reserve, others)
        })
        and if @shortfall == :not_made_up { plan.handed_back.sum() > 0 }
    }
}

// What each reason says about the table, and what it says to give none.
spec fn explains(shortfall: Shortfall?, shelf: Shelf, household: Household, plan: Plan) -> Bool {
  require identical(plan.reserve.foods, shelf.foods) and plan.reserve.line.size > 0

  (bag, portion) = (plan.reserve.held[0], shelf.portion(household))
  offered = bag.sum() + plan.handed_back.sum()
  is_more_there = any at, food in shelf.foods {
    household.wants_more(food, bag[at]) and bag[at] < food.left
  }

  is_more_free = any at, food in shelf.foods {
    household.wants_more(food, bag[at]) and plan.reserve.free[at] > 0
  }

  reason = shortfall else return offered == portion
  match reason {
    :all_gone => shelf.foods.sum(food => food.left) == 0
    :not_their_turn => portion == 0 and shelf.rate.turns < full_turns
    :nothing_else => offered < portion and not is_more_there
    :set_aside => offered < portion and is_more_there and not is_more_free
    :extras_wait => offered < portion and offered == plan.allowed
    :not_made_up => offered < plan.allowed and is_more_free
  }
}

// The bag on the screen is just what leaves the stock when Served is tapped. A claim can't call
// `serve`, so this function does, and it's proved for every day.
pub fn what_is_shown_is_handed_out(day: Day, now: Minute) -> ProofOnly<Bool> {
  require day.phase == :open and day.line.size > 0
  claim succeeds and result

  parts = front_bag(day)
  var served = copy day
  served.serve(day.line[0].ticket, now)
  proof_only(
    every part in parts {
      every at, food in day.shelf(part.group).foods {
        served.shelf(part.group).foods[at].has_given(food, count_in(part.items, food.id))
      }
    }
  )
}

// Decline on any row of the bag records just what that row was offering.
pub fn what_is_shown_is_declined(day: Day, item: Item) -> ProofOnly<Bool> {
  require day.phase == :open and day.line.size > 0
  claim succeeds and result

  parts = front_bag(day)
  var declined = copy day
  declined.decline(day.line[0].ticket, item.food.id)
  proof_only(
    every part in parts {
      not part.items.has(item)
        or declined.line[0].bag.declines.get(item.food.id)?.offered == item.offered
    }
  )
}

fn part_for(shelf: Shelf, household: Household, others: [Household]) -> Part {
  claim every item in result.items {
    shelf.foods.has(item.food) and is_safe_for(household, item.food)
  }

  claim if are_distinct(shelf.foods) { result.shows_plan(shelf, household, others) }
  claim result.is_truthful(shelf, household, others)

  // A part that gives no reason has the whole portion, but for what the household handed back.
  claim if result.shortfall is none {
    result.items.sum(item => item.count) + shelf.foods.sum(food => household.handed_back(food))
      >= shelf.portion(household)
  }

  taken = shelf.suggest(household, others)
  plan = shelf.plan(household, others)
  shortfall = shortfall_of(shelf, household, plan)
  proof a_full_bag_leaves_none_free(plan.reserve, 0, household)

  // What it would have had with no restriction, and with nothing turned down.
  usual = shelf.suggest(Household { ..household.on_arrival(), diets: [] }, others)

  // After a minus, the substitutes for a declined food are those that Offer again would take out.
  has_had_minus = household.bag.has_had_minus(shelf.group, shelf.foods)
  pockets = if has_had_minus { pockets_in(plan, household, shelf.group) } else { none }

  var items = List<Item>(), is_replacing = false
  for at, food in shelf.foods {
    is_replaced = if pockets is none {
      not household.accepts(food)
    } else {
      not household.can_eat(food)
    }

    if usual[at] > 0 and is_replaced { is_replacing = true }
  }

  for at, food in shelf.foods {
    invariant items.sum(item => item.count) == taken[..at].sum()
    invariant if are_distinct(shelf.foods) {
      every each, other in shelf.foods {
        count_in(items, other.id) == if each < at { taken[each] } else { 0 }
      }
    }

    invariant plan.handed_back[..at].sum()
      <= shelf.foods[..at].sum(each => household.handed_back(each))

    offered = taken[at] + plan.handed_back[at]
    is_held_down = plan.missing > 0 and household.bag.limits.get(food.id) == taken[at]
    can_add = taken[at] < offered or (is_held_down and taken[at] < food.left)
    if not household.accepts(food) or (taken[at] == 0 and not can_add) { continue }
    is_substitute = (is_replacing and taken[at] > usual[at])
      or (pockets is some(recorded) and keeps_substitute(recorded, food.id, taken[at]))
    items.push(Item { food, count: taken[at], offered, can_add, is_substitute })
  }

  Part {
    group: shelf.group,
    items,
    declined: shelf.foods.filter(
      food => household.can_eat(food) and household.bag.declines.has(food.id)
    ),
    unsafe: shelf.foods.filter(food => food.left > 0 and not household.can_eat(food)),
    extras: max(0, taken.sum() - shelf.basic_share(household)),
    shortfall,
  }
}

fn shortfall_of(shelf: Shelf, household: Household, plan: Plan) -> Shortfall? {
  proved require identical(plan.reserve.foods, shelf.foods) and plan.reserve.line.size > 0
  spec counted = plan.reserve.held[0].sum() + plan.handed_back.sum()
  proved require counted <= plan.allowed <= shelf.portion(household)
  claim explains(result, shelf, household, plan)

  portion = shelf.portion(household)
  bag = plan.reserve.held[0]
  offered = bag.sum() + plan.handed_back.sum()

  if shelf.left() == 0 { return :all_gone }
  if portion == 0 { return :not_their_turn }
  if offered == portion { return none }

  var reason = Shortfall.nothing_else
  for at, food in shelf.foods {
    if bag[at] == food.left or not household.wants_more(food, bag[at]) { continue }
    if plan.reserve.free[at] > 0 {
      return if offered == plan.allowed { :extras_wait } else { :not_made_up }
    }

    reason = :set_aside
  }

  reason
}
