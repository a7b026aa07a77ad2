// A household in line, and what it will and won't take.
import ./bag_record { BagRecord }
import ./diet { Diet, forbids }
import ./food { Count, Food, Group }
import ./saved_household { SavedHousehold }

pub const max_people = 99

pub type People = Int where 1 <= it <= max_people, "Enter a whole number from 1 to 99."
pub type Ticket = Int where it >= 1

// Time is counted in whole minutes since the line opened.
pub type Minute = Int where it >= 0

pub data Household {
  key ticket: Ticket,
  people: People,
  diets: List<Diet> = [],
  arrived: Minute = 0,
  bag: BagRecord = BagRecord {},
}

pub Household is StandIn {
  fn stand_in(self) -> SavedHousehold { SavedHousehold(self) }
  fn from_stand_in(take saved: SavedHousehold) -> Household? { saved.restored() }
}

// Whether the two differ only in the record of their bags.
pub spec fn Household.is_same_as(self, other: Household) -> Bool {
  @ticket == other.ticket
    and @people == other.people
    and @diets == other.diets
    and @arrived == other.arrived
}

pub spec fn Household.differs_only_in_notes(self, other: Household) -> Bool {
  identical(self, Household { ..other, bag: BagRecord { ..@bag, declines: other.bag.declines } })
}

pub spec fn Household.differs_only_in_shown(self, other: Household, groups: [Group]) -> Bool {
  identical(self, Household { ..other, bag: @bag })
    and @bag.differs_only_in_shown(other.bag, groups)
}

// Whether this is the other household, having also declined each of these foods that's unmarked.
pub spec fn Household.takes_only_marked(self, other: Household, foods: [Food]) -> Bool {
  every food in foods {
    @accepts(food) == (food.is_marked and other.accepts(food))
      and @bag.limits.get(food.id) == other.bag.limits.get(food.id)
  }
}

pub fn Household.can_eat(self, food: Food) -> Bool {
  claim result == every diet in @diets {
    every ingredient in food.label.contains { not forbids(diet, ingredient) }
  }

  @diets.all(diet => food.suits(diet))
}

pub fn Household.accepts(self, food: Food) -> Bool {
  @can_eat(food) and not @bag.declines.has(food.id)
}

// If this is false, there's nothing among these foods that could be set aside for it.
pub fn Household.accepts_any(self, foods: [Food]) -> Bool {
  foods.any(food => food.left > 0 and @accepts(food))
}

// How many it takes when it's offered this many.
pub fn Household.takes(self, food: Food, offered: Count) -> Count {
  if @accepts(food) { min(offered, @bag.limits.get(food.id) else offered) } else { 0 }
}

pub fn Household.wants_more(self, food: Food, count: Count) -> Bool {
  claim result
    == (@can_eat(food)
      and not @bag.declines.has(food.id)
      and not (@bag.limits.get(food.id) is some(kept) and kept <= count))

  @accepts(food) and (@bag.limits.get(food.id).map(kept => count < kept) else true)
}

// How many of a food it has handed back. If a day was saved with a limit and no offer, that's
// whatever is over the limit.
pub fn Household.handed_back(self, food: Food) -> Count {
  claim if not @bag.limits.has(food.id) { result == 0 }
  claim if @can_eat(food)
      and @bag.limits.get(food.id) is some(limit)
      and @bag.offers.get(food.id) is some(offer) {
    result == max(0, offer - limit)
  }

  kept = @bag.limits.get(food.id) else return 0
  if @can_eat(food) { max(0, (@bag.offers.get(food.id) else food.left) - kept) } else { 0 }
}

// What counts under Declined, given how many of the food its bag still has as handed back.
pub fn Household.turned_down(self, food: Food, handed_back: Count) -> Count {
  offered = @bag.declines.get(food.id)?.offered else return handed_back
  kept = @bag.limits.get(food.id) else return offered
  if @can_eat(food) { min(offered, kept + handed_back) } else { offered }
}

// Whether it was once offered this food, which a restriction has since ruled out.
pub fn Household.has_lost(self, food: Food) -> Bool {
  @bag.offers.has(food.id) and not @can_eat(food) and not @bag.declines.has(food.id)
}

// The household as it was before it turned anything down.
pub fn Household.on_arrival(self) -> Household { Household { ..self, bag: BagRecord {} } }

pub fn Household.without_decline(self, food_id: Int) -> Household {
  var household = copy self
  household.bag.declines.retain((id, _) => id != food_id)
  household
}

pub fn Household.without_any_declines(self) -> Household {
  Household { ..self, bag: BagRecord { ..@bag, declines: Map() } }
}
