// Puts a part of a bag on record as it stands. From then on it keeps its foods as far as it can.
import ./bag_record { PartRecord }
import ./food { Count, Food, Group, are_distinct, firsts }
import ./household { Household }
import ./plan { Plan }
import ./pockets { pockets_in }

// Whether `after` has this part on record. The `tapped` food's limit is for the tap to say.
pub spec fn notes_part(
  plan: Plan,
  group: Group,
  before: Household,
  after: Household,
  tapped: Int?,
) -> Bool {
  plan.reserve.line.size > 0
    and plan.handed_back.size == plan.reserve.foods.size
    and after.bag.part(group).cause is not none
    and after.bag.part(group).size == plan.reserve.held[0].sum() + plan.handed_back.sum()
    and every at, food in plan.reserve.foods {
      notes_food(
        before,
        after,
        food,
        plan.reserve.held[0][at],
        plan.handed_back[at],
        food.id == tapped,
      )
    }
}

// The offer on record is what's kept plus what was handed back, and any limit is what's kept. A
// food that was declined keeps its limit, so that Offer again can bring it back as it was. One
// that has been ruled out has no place in the bag to come back to.
spec fn notes_food(
  before: Household,
  after: Household,
  food: Food,
  packed: Count,
  handed_back: Count,
  is_tapped: Bool,
) -> Bool {
  if before.has_lost(food) {
    return after.bag.offers.get(food.id) == 0
      and (is_tapped or after.bag.limits.get(food.id) == before.bag.limits.get(food.id))
  }

  kept = if before.accepts(food) { some(packed) } else { before.bag.limits.get(food.id) }
  count = kept else return is_tapped or after.bag.has_same_note(before.bag, food.id)
  offered = after.bag.offers.get(food.id) else return false
  limit = if before.bag.limits.has(food.id) { kept } else { none }
  offered == count + handed_back and (is_tapped or after.bag.limits.get(food.id) == limit)
}

// Notes a part of a household's bag, so that the next change starts from it.
pub fn note_part(plan: Plan, edit household: Household, group: Group) {
  proved require are_distinct(plan.reserve.foods)
    and plan.handed_back.size == plan.reserve.foods.size
  claim household.differs_only_in_notes(old household)
  claim notes_part(plan, group, old household, household, none)
  claim if plan.is_within_limits(old household) {
    household.bag.has_undone_no_minus(old household.bag)
  }

  claim every id: Int {
    plan.reserve.foods.any(food => food.id == id)
      or household.bag.has_same_note(old household.bag, id)
  }

  claim every other: Group {
    other == group or household.bag.has_same_part(old household.bag, other)
  }

  has_had_minus = household.bag.has_had_minus(group, plan.reserve.foods)
  household.bag.parts[group] = PartRecord {
    cause: if has_had_minus { :minus } else { :arrival(firsts(plan.reserve.foods)) },
    size: plan.size(),
    pockets: pockets_in(plan, household, group),
  }

  for at, food in plan.reserve.foods {
    invariant every each, other in plan.reserve.foods {
      if each < at {
        notes_food(
          old household,
          household,
          other,
          plan.reserve.held[0][each],
          plan.handed_back[each],
          false,
        )
      } else {
        household.bag.has_same_note(old household.bag, other.id)
      }
    }

    (packed, handed_back) = (plan.reserve.held[0][at], plan.handed_back[at])
    if household.accepts(food) {
      household.bag.offers[food.id] = packed + handed_back
      if household.bag.limits.has(food.id) { household.bag.limits[food.id] = packed }
    } else if household.has_lost(food) {
      household.bag.offers[food.id] = 0
    } else if household.bag.limits.get(food.id) is some(kept) {
      household.bag.offers[food.id] = kept + handed_back
    }
  }
}
