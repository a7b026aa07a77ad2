// A household in line, and what it will and won't take.
import json { Json }
import ./diet { Diet, forbids }
import ./food { Count, Food, Group }
import ./pockets { Pocket }

pub const max_people = 99

pub type People = Int where 1 <= it <= max_people, "Enter a whole number from 1 to 99."
pub type Ticket = Int where it >= 1

// Time is counted in whole minutes since the line opened.
pub type Minute = Int where it >= 0

// How many of a food are in a bag, and how many that makes with those that were handed back.
pub data Offer { kept: Count = 0, offered: Count = 0 }

pub data Household {
  key ticket: Ticket,
  people: People,
  diets: List<Diet> = [],
  arrived: Minute = 0,
  // The ids of the foods that it has turned down. It's offered substitutes for them.
  declined: List<Int> = [],
  // For a food that it wants fewer of, the most that it will take. It wants no substitute.
  limits: Map<Int, Count> = Map(),
  // From its first minus in a group, or the first arrival that would disturb that part of its bag,
  // how many of each of those foods it was last offered. What's over a food's limit is what it
  // handed back.
  offers: Map<Int, Count> = Map(),
  // For each such group, how many items it was last offered in all.
  offered_in_all: Map<Group, Count> = Map(),
  // For each such group that has had no minus, the foods that came first when it was last noted.
  noted_firsts: Map<Group, List<Int>> = Map(),
  // For each that has, what its bag showed before the latest step that could have rearranged it.
  last_shown: Map<Group, Map<Int, Offer>> = Map(),
  // How many of a food it was being offered when it last declined that food.
  declined_counts: Map<Int, Count> = Map(),
  // From its first decline in a group, what each item there stood in for at the last tap.
  pockets: Map<Group, List<Pocket>> = Map(),
}

pub Household is Json {
  last_shown as "before_mark"
  pockets as "places"
}

// Whether the two differ only in what they've turned down.
pub spec fn Household.is_same_as(self, other: Household) -> Bool {
  @ticket == other.ticket
    and @people == other.people
    and @diets == other.diets
    and @arrived == other.arrived
}

pub spec fn Household.differs_only_in_notes(self, other: Household) -> Bool {
  identical(self, Household {
    ..other,
    limits: @limits,
    offers: @offers,
    offered_in_all: @offered_in_all,
    noted_firsts: @noted_firsts,
    last_shown: @last_shown,
    pockets: @pockets,
  })
}

pub spec fn Household.differs_only_in_shown(self, other: Household, groups: [Group]) -> Bool {
  identical(self, Household { ..other, last_shown: @last_shown }) and every each: Group {
    groups.has(each) or @last_shown.get(each) == other.last_shown.get(each)
  }
}

pub spec fn Household.has_same_group_notes(self, other: Household, group: Group) -> Bool {
  @offered_in_all.get(group) == other.offered_in_all.get(group)
    and identical(@noted_firsts.get(group), other.noted_firsts.get(group))
    and identical(@last_shown.get(group), other.last_shown.get(group))
    and identical(@pockets.get(group), other.pockets.get(group))
}

pub spec fn Household.has_same_note(self, other: Household, food_id: Int) -> Bool {
  @limits.get(food_id) == other.limits.get(food_id)
    and @offers.get(food_id) == other.offers.get(food_id)
}

// Whether it has a limit on just the same foods as `before`, and none of them is higher.
pub spec fn Household.has_undone_no_minus(self, before: Household) -> Bool {
  every id: Int {
    if before.limits.get(id) is some(kept) {
      @limits.get(id) is some(most) and most <= kept
    } else {
      not @limits.has(id)
    }
  }
}

// Whether this is the other household, having also declined each of these foods that's unmarked.
pub spec fn Household.takes_only_marked(self, other: Household, foods: [Food]) -> Bool {
  every food in foods {
    @accepts(food) == (food.is_marked and other.accepts(food))
      and @limits.get(food.id) == other.limits.get(food.id)
  }
}

pub fn Household.can_eat(self, food: Food) -> Bool {
  claim result == every diet in @diets {
    every ingredient in food.label.contains { not forbids(diet, ingredient) }
  }

  @diets.all(diet => food.suits(diet))
}

pub fn Household.accepts(self, food: Food) -> Bool { @can_eat(food) and not @declined.has(food.id) }

// If this is false, there's nothing among these foods that could be set aside for it.
pub fn Household.accepts_any(self, foods: [Food]) -> Bool {
  foods.any(food => food.left > 0 and @accepts(food))
}

// How many it takes when it's offered this many.
pub fn Household.takes(self, food: Food, offered: Count) -> Count {
  if @accepts(food) { min(offered, @limits.get(food.id) else offered) } else { 0 }
}

pub fn Household.wants_more(self, food: Food, count: Count) -> Bool {
  claim result
    == (@can_eat(food)
      and not @declined.has(food.id)
      and not (@limits.get(food.id) is some(kept) and kept <= count))

  @accepts(food) and (@limits.get(food.id).map(kept => count < kept) else true)
}

// How many of a food it has handed back. If a day was saved with a limit and no offer, that's
// whatever is over the limit.
pub fn Household.handed_back(self, food: Food) -> Count {
  claim if not @limits.has(food.id) { result == 0 }
  claim if @can_eat(food)
      and @limits.get(food.id) is some(limit)
      and @offers.get(food.id) is some(offer) {
    result == max(0, offer - limit)
  }

  kept = @limits.get(food.id) else return 0
  if @can_eat(food) { max(0, (@offers.get(food.id) else food.left) - kept) } else { 0 }
}

// What counts under Declined, given how many of the food its bag still has as handed back.
pub fn Household.turned_down(self, food: Food, handed_back: Count) -> Count {
  if not @declined.has(food.id) { return handed_back }
  offered = @declined_counts.get(food.id) else return handed_back
  kept = @limits.get(food.id) else return offered
  if @can_eat(food) { min(offered, kept + handed_back) } else { offered }
}

// How many items this part of its bag had when it was last noted or shown, if that was more.
pub fn Household.last_size(self, group: Group) -> Count {
  noted = @offered_in_all.get(group) else 0
  shown = @last_shown.get(group) else return noted
  max(noted, shown.values().sum(offer => offer.offered))
}

// Whether it was once offered this food, which a restriction has since ruled out.
pub fn Household.has_lost(self, food: Food) -> Bool {
  @offers.has(food.id) and not @can_eat(food) and not @declined.has(food.id)
}

// Whether this part of its bag is on record, even if plus has since put back every minus.
pub fn Household.has_adjusted(self, foods: [Food]) -> Bool {
  foods.any(food => @limits.has(food.id) or @offers.has(food.id))
}

pub fn Household.has_had_minus(self, group: Group, foods: [Food]) -> Bool {
  @has_adjusted(foods) and not @noted_firsts.has(group)
}

pub fn Household.has_declined(self, foods: [Food]) -> Bool {
  foods.any(food => @declined.has(food.id))
}

// The household as it was before it turned anything down.
pub fn Household.on_arrival(self) -> Household {
  Household {
    ..self,
    declined: [],
    limits: Map(),
    offers: Map(),
    offered_in_all: Map(),
    noted_firsts: Map(),
    last_shown: Map(),
    declined_counts: Map(),
    pockets: Map(),
  }
}

pub fn Household.without_declines(self) -> Household { Household { ..self, declined: [] } }

// It's what was kept that is declined. If none was, the tap can only mean that the household wants
// a substitute for what it handed back after all.
pub fn Household.decline(edit self, food_id: Int, offered: Count) {
  claim @declined.has(food_id)
  claim every id: Int {
    if id == food_id and (old @limits).get(id) == 0 {
      not @limits.has(id)
    } else {
      @limits.get(id) == (old @limits).get(id)
    }
  }

  if not @declined.has(food_id) {
    @declined.push(food_id)
    @declined_counts[food_id] = offered
  }

  @limits.retain((id, kept) => id != food_id or kept > 0)
}

pub fn Household.offer_again(edit self, food_id: Int) { @declined.retain(id => id != food_id) }

// Taking all that's offered lifts the limit, so that it can't hold back a later substitute.
pub fn Household.take_only(edit self, food_id: Int, count: Count, offered: Count) {
  claim identical(self, Household { ..old self, limits: @limits, offers: @offers })
  claim if count < offered { @limits.get(food_id) == count } else { not @limits.has(food_id) }
  claim @offers.get(food_id) == ((old @offers).get(food_id) else offered)
  claim every id: Int { id == food_id or @has_same_note(old self, id) }

  _ = @offers.get_or_insert(food_id, offered)
  if count < offered { @limits[food_id] = count } else { @limits.retain((id, _) => id != food_id) }
}
