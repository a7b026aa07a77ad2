// Offer again, which takes back a decline and the substitutes that were given for it.
import ./food { Group, are_distinct }
import ./household { Household }
import ./noting { note_part }
import ./plan { Plan }
import ./pockets { Pocket, pockets_before_tap, pockets_in, refilled }
import ./shelf { Shelf }

// The household once it has been offered this food again.
pub fn offered_again(
  shelf: Shelf,
  household: Household,
  food_id: Int,
  others: [Household],
) -> Household {
  proved require are_distinct(shelf.foods) and shelf.has_food(food_id)
  claim result.is_same_as(household) and result.bag.has_taken_back(household.bag, food_id)
  claim result.bag.has_undone_no_minus(household.bag)
  claim every id: Int {
    shelf.has_food(id) or result.bag.has_same_note(household.bag, id)
  }

  claim every other: Group {
    other == shelf.group or result.bag.has_same_part(household.bag, other)
  }

  var after = household.without_decline(food_id)
  if household.bag.has_had_minus(shelf.group, shelf.foods) {
    swap_substitutes(shelf, household, edit after, food_id, others)
  } else if pockets_before_tap(shelf, household, others) is some(earlier) {
    // With no minus, the part is packed afresh, and its pockets only have to follow.
    var pockets = copy earlier
    for edit pocket in pockets { take_back(edit pocket, food_id, is_back: true) }
    bag = shelf.plan(after, others).offers()
    after.bag.edit_part(shelf.group).pockets = refilled(pockets, bag)
  }

  after
}

// In a part that has had a minus, the food replaces its substitutes, and the part stays as large.
// That's then noted, so that nothing that gave way can come back later.
fn swap_substitutes(
  shelf: Shelf,
  before: Household,
  edit after: Household,
  food_id: Int,
  others: [Household],
) {
  proved require are_distinct(shelf.foods) and shelf.has_food(food_id)
  proved require identical(after.bag.limits, before.bag.limits)
  claim after.differs_only_in_notes(old after)
  claim after.bag.has_undone_no_minus(before.bag)
  claim every id: Int {
    shelf.has_food(id) or after.bag.has_same_note(old after.bag, id)
  }

  claim every other: Group {
    other == shelf.group or after.bag.has_same_part(old after.bag, other)
  }

  var plan = shelf.plan(before, others)
  size = plan.size() + plan.missing
  if pockets_in(plan, before, shelf.group) is some(pockets) {
    after.bag.edit_part(shelf.group).pockets = put_back(edit plan, after, food_id, pockets)
    note_part(plan, edit after, shelf.group)
  } else {
    // An earlier version saved this decline, so which items are its substitutes isn't known.
    _ = after.bag.offers.get_or_insert(food_id, before.bag.declines.get(food_id)?.offered else 0)
    after.bag.edit_part(shelf.group).last_shown.clear()
  }

  after.bag.edit_part(shelf.group).size = max(size, after.bag.part(shelf.group).size)
  note_part(shelf.plan(after, others), edit after, shelf.group)
}

// What a pocket has. If only some of a food can come back, it goes to the pockets in this order.
type Contents = handed_back | empty | kept

fn contents_of(pocket: Pocket, plan: Plan) -> Contents {
  id = pocket.food else return :empty
  if plan.handed_back[position(plan, id)] > 0 { :handed_back } else { :kept }
}

// Puts a food back in each pocket that it was declined from, as far as it can be, and returns the
// pockets.
fn put_back(
  edit plan: Plan,
  household: Household,
  food_id: Int,
  pockets: [Pocket],
) -> List<Pocket> {
  claim identical(plan.reserve.foods, old plan.reserve.foods)
  claim plan.handed_back.size == old plan.handed_back.size
  claim if old plan.is_within_limits(household) { plan.is_within_limits(household) }

  (before, food) = (plan.offers(), position(plan, food_id))
  var sorted = pockets.sorted_by(pocket => Int(contents_of(pocket, plan)))
  for edit pocket in sorted {
    if not pocket.declined.has(food_id) { continue }
    is_back = exchange(edit plan, household, pocket.food.map(id => position(plan, id)), food)
    take_back(edit pocket, food_id, is_back)
  }

  // Giving up a substitute can free something that the household kept, and then lost to the line.
  for at in 0..plan.reserve.foods.size {
    if at == food { continue }
    id = plan.reserve.foods[at].id
    for _ in (before.get(id)?.offered else 0)..(household.bag.offers.get(id) else 0) {
      _ = exchange(edit plan, household, none, at)
    }
  }

  sorted
}

// Adds an item of a food to the bag, in place of one of `given_up` or else in room that's empty.
// One that was handed back is given up before one that was kept.
fn exchange(edit plan: Plan, household: Household, given_up: Size?, food: Size) -> Bool {
  if not household.wants_more(plan.reserve.foods[food], plan.reserve.held[0][food]) { return false }
  other = given_up else return plan.size() < plan.allowed and plan.reserve.exchange(0, none, food)
  if plan.handed_back[other] == 0 { return plan.reserve.exchange(0, other, food) }
  if not plan.reserve.exchange(0, none, food) { return false }
  plan.handed_back[other] -= 1
  true
}

// The pocket no longer stands in for this food. If the food is back in it, whatever stood in for
// that has gone.
fn take_back(edit pocket: Pocket, food_id: Int, is_back: Bool) {
  at = pocket.declined.find(food_id) else return
  if is_back {
    pocket.food = food_id
    pocket.declined.truncate(at)
  } else {
    _ = pocket.declined.remove(at)
  }
}

fn position(plan: Plan, food_id: Int) -> Size {
  plan.reserve.foods.find_where(food => food.id == food_id) else panic("the food is on this shelf")
}
