// The steps that list, recount, edit, mark and remove a food.
part of day

// The settings are as they were, and so are the other groups' foods.
spec fn Day.differs_only_in_stock(self, before: Day, group: Group) -> Bool {
  (@phase, @outlook) == (before.phase, before.outlook) and every at, shelf in before.shelves {
    @shelves[at].basic == shelf.basic
      and (shelf.group == group or identical(@shelves[at].foods, shelf.foods))
  }
}

pub fn Day.add_food(
  edit self,
  group: Group,
  label: Label,
  left: Stock,
  now: Minute,
  is_marked: Bool = false,
) {
  claim identical(
    @shelf(group).foods,
    old @shelf(group).foods + [Food { id: @last_food_id, label, left, is_marked }],
  )
  claim @differs_only_in_stock(old self, group)
  claim @has_reconsidered(old self, now, [group])

  @remember_bag([group])
  @last_food_id += 1
  @shelves[Int(group)].foods.push(Food { id: @last_food_id, label, left, is_marked })
  @reconsider_portions(now, news_for: [group])
}

// Sets how many of a food are left, after a recount or a second delivery.
pub fn Day.recount_food(edit self, group: Group, id: Int, left: Stock, now: Minute) {
  spec before = old @shelf(group).foods
  claim succeeds == before.any(food => food.id == id)
  claim if fails { identical(self, old self) }
  claim @shelf(group).foods.size == before.size and every at, food in before {
    @shelf(group).foods[at] == if food.id == id { Food { ..food, left } } else { food }
  }

  claim @differs_only_in_stock(old self, group)
  claim if succeeds { @has_reconsidered(old self, now, [group]) }

  at = @find_food(group, id)
  @remember_bag([group])
  @shelves[Int(group)].foods[at].left = left
  @reconsider_portions(now, news_for: [group])
}

pub fn Day.relabel_food(edit self, group: Group, id: Int, label: Label, now: Minute) {
  spec before = old @shelf(group).foods
  claim @shelf(group).foods.size == before.size and every at, food in before {
    @shelf(group).foods[at] == if food.id == id { Food { ..food, label } } else { food }
  }

  claim @differs_only_in_stock(old self, group)
  claim if succeeds { @has_reconsidered(old self, now, no_news) }

  at = @find_food(group, id)
  @remember_bag([group])
  @shelves[Int(group)].foods[at].label = label
  @reconsider_portions(now)
}

// Marks a food Give first, or unmarks it. The stock is the same, so no portion is reconsidered.
pub fn Day.mark_food(edit self, group: Group, id: Int, is_marked: Bool) {
  spec before = old @shelf(group).foods
  claim succeeds == (old @phase != :closed and before.any(food => food.id == id))
  claim if fails { identical(self, old self) }
  claim @shelf(group).foods.size == before.size and every at, food in before {
    @shelf(group).foods[at]
      == if succeeds and food.id == id { Food { ..food, is_marked } } else { food }
  }

  claim @differs_only_in_stock(old self, group) and identical(@changes, old @changes)
  claim every at, shelf in old @shelves {
    identical(@shelves[at], Shelf { ..shelf, foods: @shelves[at].foods })
  }

  claim @has_line_of(old self, [group])

  if @phase == :closed { fail Refusal.not_open }

  at = @find_food(group, id)
  @remember_bag([group])
  @shelves[Int(group)].foods[at].is_marked = is_marked
  @forget_restored()
}

// A food that anyone has been given stays, since it's part of the day's totals.
pub fn Day.remove_food(edit self, group: Group, id: Int, now: Minute) {
  spec before = old @shelf(group).foods
  claim succeeds == before.any(food => food.id == id and food.given == 0)
  claim if fails { identical(self, old self) }
  claim every at, food in before {
    if succeeds and food.id == id { identical(@shelf(group).foods, before.without(at)) }
  }

  claim @differs_only_in_stock(old self, group)
  claim if succeeds { @has_reconsidered(old self, now, [group]) }

  at = @find_food(group, id)
  if @shelf(group).foods[at].given > 0 { fail Refusal.already_given }
  @remember_bag([group])
  @shelves[Int(group)].foods.remove(at)
  @reconsider_portions(now, news_for: [group])
}

fn Day.find_food(self, group: Group, id: Int) -> Size {
  @shelf(group).foods.find_where(food => food.id == id) else fail Refusal.no_such_food
}
