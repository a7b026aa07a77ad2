// Which items in a part of a bag are substitutes, and for what. Foods are known here by their ids.
import ./bag_record { Offer }
import ./food { Count, Group }
import ./household { Household }
import ./plan { Plan }
import ./shelf { Shelf }

// Room for one item. `food` is what's in it, even if that was handed back, and `declined` has the
// foods that were in it until they were declined, earliest first.
pub data Pocket { food: Int?, declined: List<Int> = [] }

pub fn Pocket.is_substitute(self) -> Bool { not @declined.is_empty() }

// Of a food's items, a substitute is the first to be lost or handed back. A pocket that was already
// empty is the last to be filled.
fn Pocket.rank(self) -> (Bool, Bool) { (@food is none, @is_substitute()) }

// The pockets in this bag. Each keeps its food if it can, and any that can't gets one of the items
// that are over. If there are too few, it's a substitute that's missing.
pub fn refilled(pockets: [Pocket], bag: Map<Int, Offer>) -> List<Pocket> {
  ranked = pockets.sorted_by(pocket => pocket.rank())
  var filled = List<Pocket>(), over = List<Int>()
  for at, pocket in ranked {
    offer = pocket.food.map(id => bag.get(id) else Offer {}) else Offer {}
    is_kept = count_holding(ranked[..at], pocket.food) < offer.kept
    is_handed_back = count_holding(ranked[at + 1..], pocket.food) < offer.offered - offer.kept
    filled.push(if is_kept or is_handed_back { pocket } else { Pocket { ..pocket, food: none } })
  }

  for id, offer in bag { over.grow_by(offer.offered - count_holding(filled, id), id) }
  for edit pocket in filled {
    if pocket.food is none and not over.is_empty() { pocket.food = over.remove(0) }
  }

  filled.retain(pocket => pocket.food is not none or pocket.is_substitute())
  filled + over.map(id => Pocket { food: id })
}

fn count_holding(pockets: [Pocket], food: Int?) -> Count {
  pockets.count(pocket => pocket.food == food)
}

// Whether there's a substitute among this many items of a food that the household has kept.
pub fn keeps_substitute(pockets: [Pocket], food_id: Int, kept: Count) -> Bool {
  kept > pockets.count(pocket => pocket.food == food_id and not pocket.is_substitute())
}

// Empties the pockets of a food that has been declined, but for this many that were handed back.
fn vacate(edit pockets: List<Pocket>, food_id: Int, handed_back: Count) {
  var due = count_holding(pockets, food_id) - handed_back
  pockets.sort_by(pocket => pocket.rank())
  for edit pocket in pockets {
    if pocket.food != food_id or due <= 0 { continue }
    pocket = Pocket { food: none, declined: pocket.declined + [food_id] }
    due -= 1
  }
}

// What each item in this part stands in for, if that's on record.
pub fn pockets_in(plan: Plan, household: Household, group: Group) -> List<Pocket>? {
  claim (result is none) == (household.bag.part(group).pockets is none)

  pockets = try household.bag.part(group).pockets
  if pockets.size <= plan.allowed or household.bag.has_had_minus(group, plan.reserve.foods) {
    return refilled(pockets, plan.offers())
  }

  // With no minus, a smaller portion is packed afresh, so it may have substitutes of its own.
  var afresh = List<Pocket>()
  for at, food in plan.reserve.foods {
    afresh.grow_by(plan.first_offer[at], Pocket { food: food.id })
    if household.bag.declines.has(food.id) { vacate(edit afresh, food.id, 0) }
  }

  has_substitute = afresh.any(pocket => pocket.is_substitute())
  refilled(if has_substitute { afresh } else { pockets }, plan.offers())
}

// The pockets that Decline or Offer again starts from. They aren't known while a decline stands
// that an earlier version saved.
pub fn pockets_before_tap(
  shelf: Shelf,
  household: Household,
  others: [Household],
) -> List<Pocket>? {
  if household.bag.has_declined(shelf.foods) and household.bag.part(shelf.group).pockets is none {
    return none
  }

  plan = shelf.plan(household, others)
  pockets_in(plan, household, shelf.group) else refilled([], plan.offers())
}

// The pockets once declining this food has taken the household from `before` to `after`.
pub fn pockets_after_decline(
  shelf: Shelf,
  before: Household,
  after: Household,
  food_id: Int,
  others: [Household],
) -> List<Pocket>? {
  var pockets = try pockets_before_tap(shelf, before, others)
  bag = shelf.plan(after, others).offers()
  vacate(edit pockets, food_id, bag.get(food_id)?.offered else 0)
  refilled(pockets, bag)
}
