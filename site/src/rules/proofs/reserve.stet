// Why a failed search shows that no arrangement could do better. The foods that it tried are all
// held, by households that would take no more of anything else. So those households need as many of
// them in any other arrangement, which leaves no more for the one that asked.
part of reserve

// The food is all held, and no holder but the asker could be moved to one that's untried.
spec fn Reserve.is_tied_up(self, food: Size, asker: Size, tried: Set<Size>) -> Bool {
  @free[food] == 0 and every holder in 0..@line.size {
    holder == asker or @held[holder][food] == 0 or @has_tried_all(holder, tried)
  }
}

spec fn Reserve.has_tried_all(self, place: Size, tried: Set<Size>) -> Bool {
  every food in 0..@foods.size { tried.has(food) or not @has_room(place, food) }
}

spec fn Reserve.is_dead_end(self, asker: Size, tried: Set<Size>) -> Bool {
  every food in 0..@foods.size { not tried.has(food) or @is_tied_up(food, asker, tried) }
}

// The search has gone on from `before`, and has found only foods that are tied up.
spec fn Reserve.found_nothing(self, asker: Size, before: Set<Size>, tried: Set<Size>) -> Bool {
  every food in 0..@foods.size {
    if before.has(food) {
      tried.has(food)
    } else {
      not tried.has(food) or @is_tied_up(food, asker, tried)
    }
  }
}

// The row's items of the foods before `end` that were tried.
spec fn among(row: [Count], tried: Set<Size>, end: Size) -> Int {
  claim result >= 0

  if end == 0 { return 0 }
  among(row, tried, end - 1) + if end <= row.size and tried.has(end - 1) { row[end - 1] } else { 0 }
}

proof fn a_dead_end_is_final(
  reserve: Reserve,
  place: Size,
  household: Household,
  tried: Set<Size>,
) {
  require place < reserve.line.size and reserve.is_dead_end(place, tried)
  require every at, food in reserve.foods {
    tried.has(at) or not household.wants_more(food, reserve.held[place][at])
  }

  claim reserve.can_spare_at_most(place, household, reserve.held[place].sum())

  end = reserve.foods.size
  prove every rival: Reserve {
    if rival.does_as_well_as(reserve, place) {
      rival.within_reach(place, household, end) <= reserve.held[place].sum()
    }
  } by {
    prove every holder in 0..reserve.line.size {
      if holder != place {
        among(reserve.held[holder], tried, end) <= among(rival.held[holder], tried, end)
      }
    } by {
      a_holder_needs_as_many(reserve, rival, place, holder, tried)
    }

    the_stock_is_the_same(reserve, rival, tried, end)
    none_among(reserve.free, tried, end)
    reach_is_among_tried(rival, place, household, reserve.held[place], tried, end)
  }
}

proof fn a_holder_needs_as_many(
  reserve: Reserve,
  rival: Reserve,
  asker: Size,
  holder: Size,
  tried: Set<Size>,
) {
  require holder < reserve.line.size and holder != asker
  require reserve.is_dead_end(asker, tried) and rival.does_as_well_as(reserve, asker)
  claim among(reserve.held[holder], tried, reserve.foods.size)
    <= among(rival.held[holder], tried, reserve.foods.size)

  if reserve.has_tried_all(holder, tried) {
    no_more_outside(reserve.held[holder], rival.held[holder], tried, reserve.foods.size)
  } else {
    // A household with room for an untried food holds no tried one, or it would have been moved.
    none_among(reserve.held[holder], tried, reserve.foods.size)
  }
}

proof fn no_more_outside(row: [Count], rival: [Count], tried: Set<Size>, end: Size) {
  require end <= row.size and end <= rival.size
  require every food in 0..end { tried.has(food) or rival[food] <= row[food] }
  claim rival[..end].sum() - among(rival, tried, end) <= row[..end].sum() - among(row, tried, end)

  if end > 0 { no_more_outside(row, rival, tried, end - 1) }
}

proof fn none_among(row: [Count], tried: Set<Size>, end: Size) {
  require end <= row.size and every food in 0..end { not tried.has(food) or row[food] == 0 }
  claim among(row, tried, end) == 0

  if end > 0 { none_among(row, tried, end - 1) }
}

proof fn the_stock_is_the_same(reserve: Reserve, rival: Reserve, tried: Set<Size>, end: Size) {
  require identical(reserve.foods, rival.foods) and end <= reserve.foods.size
  claim among(reserve.free, tried, end) + reserve.held.sum(row => among(row, tried, end))
    == among(rival.free, tried, end) + rival.held.sum(row => among(row, tried, end))

  if end > 0 {
    the_stock_is_the_same(reserve, rival, tried, end - 1)
    one_more_column(reserve.held, tried, end - 1)
    one_more_column(rival.held, tried, end - 1)
  }
}

proof fn one_more_column(rows: [List<Count>], tried: Set<Size>, food: Size) {
  require every row in rows { food < row.size }
  claim rows.sum(row => among(row, tried, food + 1))
    == rows.sum(row => among(row, tried, food))
      + if tried.has(food) { rows.sum(row => row[food]) } else { 0 }

  if rows.size > 0 { one_more_column(rows[1..], tried, food) }
}

proof fn reach_is_among_tried(
  rival: Reserve,
  place: Size,
  household: Household,
  bag: [Count],
  tried: Set<Size>,
  end: Size,
) {
  require place < rival.line.size and end <= bag.size and bag.size == rival.foods.size
  require every at, food in rival.foods { tried.has(at) or not household.wants_more(food, bag[at]) }
  claim rival.within_reach(place, household, end) - bag[..end].sum()
    <= among(rival.held[place], tried, end) + among(rival.free, tried, end) - among(bag, tried, end)

  if end > 0 {
    reach_is_among_tried(rival, place, household, bag, tried, end - 1)
  }
}

// The limit depends only on how many items the others have, and not on which.
pub proof fn a_bound_carries_over(
  before: Reserve,
  after: Reserve,
  place: Size,
  household: Household,
  most: Int,
  more: Int,
) {
  claim if after.does_as_well_as(before, place)
      and before.can_spare_at_most(place, household, most)
      and most <= more {
    after.can_spare_at_most(place, household, more)
  }
}

pub proof fn declining_gains_nothing(
  reserve: Reserve,
  place: Size,
  household: Household,
  most: Int,
) {
  require reserve.is_no_fussier(place, household)
  claim if reserve.can_spare_at_most(place, reserve.line[place], most) {
    reserve.can_spare_at_most(place, household, most)
  }
}

pub proof fn a_full_bag_leaves_none_free(reserve: Reserve, place: Size, household: Household) {
  require place < reserve.line.size
  require every at, food in reserve.foods {
    household.takes(food, reserve.held[place][at]) == reserve.held[place][at]
  }

  claim if reserve.can_spare_at_most(place, household, reserve.held[place].sum()) {
    every at, food in reserve.foods {
      reserve.free[at] == 0 or not household.wants_more(food, reserve.held[place][at])
    }
  }
}

spec fn lists_marked_first(choices: [Size], foods: [Food]) -> Bool {
  (every food in choices { food < foods.size }) and every later, food in choices {
    every earlier in 0..later {
      foods[choices[earlier]].is_marked or not foods[food].is_marked
    }
  }
}

// A bag gets an item of `choices[done]` once the search has failed for each earlier choice. If that
// item is the first that's unmarked, it has failed for every marked food, and that's final.
proof fn marked_stay_first(
  before: Reserve,
  after: Reserve,
  place: Size,
  household: Household,
  choices: [Size],
  done: Size,
  tried: Set<Size>,
) {
  require after.does_as_well_as(before, place) and before.is_dead_end(place, tried)
  require done < choices.size and lists_marked_first(choices, before.foods)
  require every food in 0..before.foods.size { choices.has(food) }
  require every food in choices[..done] {
    tried.has(food) or not household.wants_more(before.foods[food], before.held[place][food])
  }

  require has_one_more(before.held[place], after.held[place], choices[done])
  require after.held[place].sum() == before.held[place].sum() + 1
  claim if before.puts_marked_first(place, household) { after.puts_marked_first(place, household) }

  (foods, bag) = (before.foods, before.held[place])
  marked = marked_in(bag, foods, foods.size)
  more = marked_in(after.held[place], foods, foods.size)
  one_more_marked(bag, after.held[place], foods, choices[done], foods.size)
  if not foods[choices[done]].is_marked {
    prove every at, food in foods {
      if food.is_marked { choices[..done].has(at) }
    }

    prove every choosy: Household {
      if choosy.takes_only_marked(household, foods) {
        before.can_spare_at_most(place, choosy, bag.sum())
      }
    } by {
      a_dead_end_is_final(before, place, choosy, tried)
    }
  }

  prove every choosy: Household {
    if before.can_spare_at_most(place, choosy, marked) {
      after.can_spare_at_most(place, choosy, more)
    }
  } by {
    a_bound_carries_over(before, after, place, choosy, marked, more)
  }
}

spec fn has_one_more(before: [Count], after: [Count], food: Size) -> Bool {
  after.size == before.size and every at, count in before {
    after[at] == count + if at == food { 1 } else { 0 }
  }
}

proof fn one_more_marked(before: [Count], after: [Count], foods: [Food], food: Size, end: Size) {
  require has_one_more(before, after, food) and end <= before.size and end <= foods.size
  claim marked_in(after, foods, end)
    == marked_in(before, foods, end) + if food < end and foods[food].is_marked { 1 } else { 0 }

  if end > 0 { one_more_marked(before, after, foods, food, end - 1) }
}
