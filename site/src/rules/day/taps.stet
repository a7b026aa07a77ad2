// The taps on a bag: Decline, minus, plus and Offer again.
part of day

// Records that a household wants a substitute for a food.
pub fn Day.decline(edit self, ticket: Ticket, food_id: Int) {
  claim succeeds == old @is_waiting(ticket)
  claim if fails { identical(self, old self) }
  claim @line.size == old @line.size and every place, before in old @line {
    after = @line[place]
    if succeeds and before.ticket == ticket {
      (every id: Int {
        after.bag.declines.has(id) == (id == food_id or before.bag.declines.has(id))
      })
        and every shelf in old @shelves {
          (old self).has_noted_decline(shelf, place, after, food_id)
        }
    } else {
      identical(after, before)
    }
  }

  // The count that's recorded is what the bag was offering of that food. No other count changes,
  // and nor does this one if the food was already declined.
  claim every place, before in old @line {
    declines = @line[place].bag.declines
    (every id: Int {
      (id == food_id and not before.bag.declines.has(id))
        or declines.get(id) == before.bag.declines.get(id)
    })
      and if succeeds and before.ticket == ticket and not before.bag.declines.has(food_id) {
        declines.get(food_id)?.offered is some(count) and (old self).offers(place, food_id, count)
      }
  }

  place = @place_of(ticket)
  var household = @with_bag_noted(
    place,
    shelf => shelf.has_food(food_id) and @line[place].bag.is_noted(shelf.foods),
  )
  household.bag.decline(food_id, @on_offer(place, food_id))
  @note_pockets(place, edit household, food_id)
  prove every shelf in @shelves { @has_noted_decline(shelf, place, household, food_id) }

  @record_tap(place, household)
}

// Notes which items are substitutes, once a household has declined a food.
fn Day.note_pockets(self, place: Size, edit household: Household, food_id: Int) {
  require place < @line.size
  claim household.is_same_as(old household)
  claim identical(household.bag, BagRecord { ..old household.bag, parts: household.bag.parts })
  claim every shelf in @shelves {
    (before, after) = (old household.bag.part(shelf.group), household.bag.part(shelf.group))
    identical(
      after,
      if shelf.has_food(food_id) {
        PartRecord { ..before, pockets: after.pockets }
      } else {
        before
      },
    )
  }

  shelf = @shelf_with(food_id) else return
  pockets =
    pockets_after_decline(shelf, @line[place], household, food_id, @others(place)) else return
  household.bag.edit_part(shelf.group).pockets = pockets
}

// The declined food's part has new pockets, and is noted again if it had been. No other changes.
spec fn Day.has_noted_decline(
  self,
  shelf: Shelf,
  place: Size,
  after: Household,
  food_id: Int,
) -> Bool {
  require place < @line.size

  before = @line[place]
  if not shelf.has_food(food_id) { return has_same_notes(shelf, before, after) }
  if before.bag.is_noted(shelf.foods) {
    tapped = if after.bag.limits.has(food_id) { none } else { some(food_id) }
    return @has_noted(shelf, place, after, true, tapped)
  }

  (was, now) = (before.bag.part(shelf.group), after.bag.part(shelf.group))
  identical(now, PartRecord { ..was, pockets: now.pockets })
    and every food in shelf.foods { after.bag.has_same_note(before.bag, food.id) }
}

// Whether this household's bag shows `count` of a food, counting any that it has handed back.
spec fn Day.offers(self, place: Size, food_id: Int, count: Count) -> Bool {
  require place < @line.size

  every shelf in @shelves {
    if shelf.plan(@line[place], @line.without(place)) returns plan {
      every at, food in shelf.foods {
        food.id != food_id or count == plan.reserve.held[0][at] + plan.handed_back[at]
      }
    }
  }
}

fn Day.on_offer(self, place: Size, food_id: Int) -> Count {
  require place < @line.size
  claim @offers(place, food_id, result)

  for shelf in @shelves {
    at = shelf.foods.find_where(food => food.id == food_id) else continue
    plan = shelf.plan(@line[place], @others(place))
    return plan.reserve.held[0][at] + plan.handed_back[at]
  }

  0
}

// Records that a household keeps `count` of a food, out of the `offered` that its bag shows.
pub fn Day.take_only(edit self, ticket: Ticket, food_id: Int, count: Count, offered: Count) {
  claim succeeds == old @is_waiting(ticket)
  claim if fails { identical(self, old self) }
  claim @line.size == old @line.size and every place, before in old @line {
    after = @line[place]
    if succeeds and before.ticket == ticket {
      after.bag.declines == before.bag.declines
        and (if count < offered {
          after.bag.limits.get(food_id) == count
        } else {
          not after.bag.limits.has(food_id)
        })
        and every shelf in old @shelves {
          (old self).has_noted(shelf, place, after, shelf.has_food(food_id), food_id)
            and if shelf.has_food(food_id) { after.bag.has_had_minus(shelf.group, shelf.foods) }
        }
    } else {
      identical(after, before)
    }
  }

  place = @place_of(ticket)
  var household = @with_bag_noted(place, shelf => shelf.has_food(food_id))
  household.bag.take_only(food_id, count, offered)
  if @shelf_with(food_id) is some(shelf) { household.bag.edit_part(shelf.group).cause = :minus }

  prove every shelf in @shelves {
    @has_noted(shelf, place, household, shelf.has_food(food_id), food_id)
  }

  @record_tap(place, household)
}

// Takes back a decline, and its substitutes.
pub fn Day.offer_again(edit self, ticket: Ticket, food_id: Int) {
  claim succeeds == old @is_waiting(ticket)
  claim if fails { identical(self, old self) }
  claim @line.size == old @line.size and every place, before in old @line {
    after = @line[place]
    if succeeds and before.ticket == ticket {
      after.is_same_as(before)
        and after.bag.has_taken_back(before.bag, food_id)
        and every shelf in @shelves {
          shelf.has_food(food_id) or has_same_notes(shelf, before, after)
        }
    } else {
      identical(after, before)
    }
  }

  // A household may have no more of a food that it handed back than it could before.
  claim every place, before in old @line { @line[place].bag.has_undone_no_minus(before.bag) }

  place = @place_of(ticket)
  household = if @shelf_with(food_id) is some(shelf) {
    offered_again(shelf, @line[place], food_id, @others(place))
  } else {
    @line[place].without_decline(food_id)
  }

  @record_tap(place, household)
}

fn Day.record_tap(edit self, place: Size, take household: Household) {
  proved require place < @line.size and household.is_same_as(@line[place])

  @line[place] = household
  @end_notice_for(place)
}
