// One food group's stock, and what it suggests for the household at the table.
import ./diet { forbids }
import ./food { Count, Food, Group }
import ./household { Household }
import ./keeping { keeping_of }
import ./plan { Plan }
import ./rate { Basic, Rate, Turn, full_turns }
import ./reserve { Reserve, a_bound_carries_over, declining_gains_nothing, heeds, set_aside }

pub data Shelf {
  key group: Group,
  foods: List<Food> = [],
  // What every household should get, if the truck allows.
  basic: Basic,
  // What's being handed out now.
  rate: Rate,
  // Who goes first, if households have to take turns.
  first_turn: Turn = 0,
}

pub spec fn has_distinct_foods(shelves: [Shelf]) -> Bool {
  every group, shelf in shelves {
    every other_group, other_shelf in shelves {
      every at, food in shelf.foods {
        every other_at, other in other_shelf.foods {
          food.id != other.id or (group == other_group and at == other_at)
        }
      }
    }
  }
}

pub fn Shelf.left(self) -> Int { @foods.sum(food => food.left) }

// How many items are left of the foods that this household would take.
pub fn Shelf.left_for(self, household: Household) -> Count {
  @foods.sum(food => if household.wants_more(food, 0) { food.left } else { 0 })
}

pub fn Shelf.given(self) -> Int { @foods.sum(food => food.given) }

pub fn Shelf.has_food(self, id: Int) -> Bool { @foods.any(food => food.id == id) }

// The next group's turns begin where this one's end, so that it isn't the same households that go
// without both.
pub fn Shelf.next_turn(self) -> Turn {
  if @left() == 0 { @first_turn } else { (@first_turn + @rate.turns) % full_turns }
}

pub fn Shelf.basic_share(self, household: Household) -> Count {
  @basic.portion(household, @first_turn)
}

pub fn Shelf.portion(self, household: Household) -> Count { @rate.portion(household, @first_turn) }

// What has to be set aside for a waiting household before anyone gets extras. That's its whole
// basic share, unless it has handed some of that back, or nothing that it would take is left, so
// that holding food back couldn't help it.
pub fn Shelf.owed(self, household: Household) -> Count {
  spec basic = @basic.items_for(household.people)
  spec handed_back = @foods.sum(food => household.handed_back(food))
  claim every food in @foods {
    if food.left > 0 and household.wants_more(food, 0) {
      basic - handed_back <= result <= basic
        and result >= min(basic, @portion(household) - handed_back)
    }
  }

  claim if every food in @foods { food.left == 0 or not household.wants_more(food, 0) } {
    result == 0
  }

  if not @foods.any(food => food.left > 0 and household.wants_more(food, 0)) { return 0 }
  @basic_part(household, max(@portion(household), @basic_share(household)))
}

// How much of a basic share the household keeps out of a bag of this size. Extras go back first.
fn Shelf.basic_part(self, household: Household, size: Count) -> Count {
  min(@basic_share(household), max(0, size - @still_handed_back(household, size)))
}

// How many items of a bag of this size count as handed back. If the bag has come down since it was
// last noted, those are what came off it first.
fn Shelf.still_handed_back(self, household: Household, size: Count) -> Count {
  came_off = max(0, household.bag.part(@group).size - size)
  max(0, @foods.sum(food => household.handed_back(food)) - came_off)
}

// Divides the shelf between the household at the table and the others who are waiting.
pub fn Shelf.plan(self, household: Household, others: [Household]) -> Plan {
  claim identical(result.reserve.foods, @foods)
  claim identical(result.reserve.line, [household.on_arrival()] + others)
  claim result.reserve.held[0].sum() + result.handed_back.sum() <= @portion(household)
  claim heeds(household, @foods, result.reserve.held[0], result.handed_back)

  // Extras are suggested only after the basic share for everyone already waiting is set aside.
  claim if result.reserve.held[0].sum() > @basic_share(household) {
    every place, other in others { result.reserve.held[place + 1].sum() >= @owed(other) }
  }

  // Nobody has more than a basic share set aside, and extras wait only if someone has less.
  claim every place, other in others {
    kept = max(0, @portion(other) - @still_handed_back(other, @portion(other)))
    result.reserve.held[place + 1].sum() <= min(kept, @basic_share(other))
  }

  claim result.allowed == @portion(household)
    or (result.allowed == @basic_share(household)
      and result.allowed < @portion(household)
      and @leaves_short(result.reserve, others))

  // The bag is as full as it can be, counting what was handed back.
  spec offered = result.reserve.held[0].sum() + result.handed_back.sum()
  claim offered <= result.allowed
  claim offered == result.allowed or result.reserve.can_spare_at_most(0, household, offered)

  // What was handed back never takes the place of what was kept, however small the portion gets.
  spec noted_size = household.bag.part(@group).size
  claim result.handed_back.sum() == 0
    or noted_size - @foods.sum(food => household.handed_back(food)) + result.handed_back.sum()
      <= result.allowed

  // Marked foods come first, even as extras or substitutes, unless the bag has foods to keep.
  claim if not household.bag.is_noted(@foods) and household.bag.part(@group).last_shown.is_empty() {
    result.reserve.puts_marked_first(0, household)
  }

  // Nothing that's tapped on the bag changes what's set aside for the others.
  claim if @reserve_for(household.on_arrival(), others) returns untapped {
    every place in 1..=others.size {
      result.reserve.held[place].sum() == untapped.held[place].sum()
    }
  }

  var reserve = @reserve_for(household.on_arrival(), others)
  allowed = if @covers(reserve, others) {
    @portion(household)
  } else {
    @share(household.on_arrival())
  }

  reserve.pack(0, allowed)
  first_offer = copy reserve.held[0]
  spec packed = reserve
  proof declining_gains_nothing(packed, 0, household, packed.held[0].sum())
  if not household.bag.is_noted(@foods) and not household.bag.has_declined(@foods) {
    return Plan {
      reserve,
      allowed,
      handed_back: List.filled(@foods.size, 0),
      missing: 0,
      first_offer,
    }
  }

  // What was handed back may have gone to someone else since. The bag still counts it, so it has to
  // keep its size, or the household would lose as many again.
  last_size = household.bag.part(@group).last_size()
  due = max(reserve.held[0].sum(), min(last_size, allowed))
  most_passed = @still_handed_back(household, allowed)
  handed_back =
    reserve.repack(0, household, due, most_passed, keeping_of(household.bag, @group, reserve))
  proof a_bound_carries_over(packed, reserve, 0, household, packed.held[0].sum(), due)
  missing = due - reserve.held[0].sum() - handed_back.sum()
  Plan { reserve, allowed, handed_back, missing, first_offer }
}

// How much is set aside for a household, if there's enough.
fn Shelf.share(self, household: Household) -> Count { @basic_part(household, @portion(household)) }

// The food is first divided as though nothing had been declined, and substitutes come after that.
fn Shelf.reserve_for(self, first: Household, others: [Household]) -> Reserve {
  spec all = [first] + others
  claim identical(result.foods, @foods) and identical(result.line, all)
  claim every place, each in all { result.held[place].sum() <= @share(each) }

  var line: List<Household> = [first]
  line.extend(others)
  shares: List<Count> = line.map(each => @share(each))
  if line.all(each => each.bag.declines.is_empty()) { return set_aside(@foods, line, shares) }

  var reserve = set_aside(@foods, line.map(each => each.without_any_declines()), shares)
  reserve.heed_declines(line, shares)
  reserve
}

// Whatever the household at the table has turned down, and whenever the others came, each of them
// has just as much set aside as if it had turned nothing down.
pub proof fn no_tap_costs_the_line(shelf: Shelf, household: Household, others: [Household]) {
  claim if shelf.plan(household, others) returns plan
      and shelf.plan(household.on_arrival(), others) returns untapped {
    every place in 1..=others.size {
      plan.reserve.held[place].sum() == untapped.reserve.held[place].sum()
    }
  }
}

pub spec fn Shelf.leaves_short(self, reserve: Reserve, others: [Household]) -> Bool {
  reserve.held.size == others.size + 1
    and any place, other in others { reserve.held[place + 1].sum() < @owed(other) }
}

fn Shelf.covers(self, reserve: Reserve, others: [Household]) -> Bool {
  require reserve.held.size == others.size + 1
  claim result == every place, other in others { reserve.held[place + 1].sum() >= @owed(other) }

  for place, other in others {
    if reserve.held[place + 1].sum() < @owed(other) { return false }
  }

  true
}

// How many of each food go in the household's bag.
pub fn Shelf.suggest(self, household: Household, others: [Household]) -> List<Count> {
  claim result.size == @foods.size

  // A portion never exceeds what remains.
  claim every at, food in @foods { result[at] <= food.left }

  // Nothing in the bag, and so no substitute, breaks a restriction or has been declined.
  claim every at, food in @foods { result[at] == 0 or household.accepts(food) }
  claim every at, food in @foods {
    every diet in household.diets {
      every ingredient in food.label.contains { result[at] == 0 or not forbids(diet, ingredient) }
    }
  }

  // A household is given no more of a food than it kept.
  claim every at, food in @foods {
    if household.bag.limits.get(food.id) is some(kept) { result[at] <= kept }
  }

  // The bag takes nothing that the plan has set aside for someone else.
  claim identical(result, @plan(household, others).reserve.held[0])

  // Extras never leave the table with too little for the people who are standing in line.
  claim if result.sum() > @basic_share(household) {
    @foods.sum(food => food.left) - result.sum() >= others.sum(other => @owed(other))
  }

  reserve = @plan(household, others).reserve
  bag = reserve.held[0]
  proof if bag.sum() > @basic_share(household) { shares_add_up(self, reserve.held[1..], others) }
  bag
}

// If each household has what it's owed set aside, so does the line as a whole.
proof fn shares_add_up(shelf: Shelf, held: [List<Count>], line: [Household]) {
  require held.size == line.size
  require every place, household in line {
    shelf.owed(household) returns _ and held[place].sum() >= shelf.owed(household)
  }

  claim held.sum(row => row.sum()) >= line.sum(household => shelf.owed(household))

  if line.size > 0 { shares_add_up(shelf, held[1..], line[1..]) }
}

// Takes the suggested bag off the shelf, and returns how many items that was.
pub fn Shelf.hand_out(edit self, household: Household, others: [Household]) -> Count {
  spec bag = old @suggest(household, others)
  claim result == bag.sum()
  claim identical(self, Shelf { ..old self, foods: @foods })

  // Only what's in the bag leaves the stock, so whatever was declined is there for the next.
  claim @foods.size == old @foods.size
  claim every at, before in old @foods {
    @foods[at].left == before.left - bag[at] and @foods[at].given == before.given + bag[at]
  }

  claim gave_only_accepted(old self, self, household)
  claim gave_bag(old self, self, household, others)
  claim counted_declines(old self, self, household, others)
  claim @foods.sum(food => food.given) == (old @foods).sum(food => food.given) + result

  plan = @plan(household, others)
  taken = plan.reserve.held[0]
  for at in 0..@foods.size {
    invariant @foods.sum(food => food.left)
      == (old @foods).sum(food => food.left) - taken[..at].sum()

    @foods[at].left -= taken[at]
    @foods[at].given += taken[at]
    @foods[at].declined += household.turned_down(@foods[at], plan.handed_back[at])
  }

  taken.sum()
}

pub spec fn gave_only_accepted(before: Shelf, after: Shelf, household: Household) -> Bool {
  after.foods.size == before.foods.size and every at, food in before.foods {
    after.foods[at].left == food.left or household.accepts(food)
  }
}

// What left the shelf is the bag that was planned against these others. If that had extras, enough
// is still there for all their basic shares.
pub spec fn gave_bag(
  before: Shelf,
  after: Shelf,
  household: Household,
  others: [Household],
) -> Bool {
  opaque

  if before.suggest(household, others) returns bag {
    after.foods.size == before.foods.size
      and (every at, food in before.foods { after.foods[at].has_given(food, bag[at]) })
      and if bag.sum() > before.basic_share(household) {
        after.foods.sum(food => food.left) >= others.sum(other => before.owed(other))
      }
  }
}

// Declined rises by what was handed back of a food, or if that food was declined, by what was being
// offered at the time, less any that was handed back and has since come off the portion. It never
// rises for a food that nobody tapped.
pub spec fn counted_declines(
  before: Shelf,
  after: Shelf,
  household: Household,
  others: [Household],
) -> Bool {
  opaque

  if before.plan(household, others) returns plan {
    after.foods.size == before.foods.size and every at, food in before.foods {
      rise = after.foods[at].declined - food.declined
      if household.bag.declines.get(food.id)?.offered is some(count) {
        rise
          == if household.bag.limits.get(food.id) is some(kept) and household.can_eat(food) {
            min(count, kept + plan.handed_back[at])
          } else {
            count
          }
      } else {
        rise == plan.handed_back[at] and (rise == 0 or household.bag.limits.has(food.id))
      }
    }
  }
}

// Whether this shelf has the other's basic share, and just what's left of its foods before `end`,
// with the same names, ingredients and marks, and with nothing yet given out or declined.
pub spec fn Shelf.carries_over(self, other: Shelf, end: Size) -> Bool {
  require end <= other.foods.size

  left_over = other.foods[..end].filter(food => food.left > 0)
  @basic == other.basic and @foods.size == left_over.size and every at, food in @foods {
    food.label == left_over[at].label
      and food.is_marked == left_over[at].is_marked
      and food.left == left_over[at].left
      and food.given == 0
      and food.declined == 0
  }
}
