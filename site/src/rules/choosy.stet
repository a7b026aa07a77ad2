// The waiting households that would take only some of what's left of a group. They can't have more
// between them than there is of those foods, however much the rest of the line does without.
import ./food { Count, Food }
import ./household { Household }
import ./rate { Rate, Turn }
import ./reserve { Reserve, set_aside }

pub fn is_choosy(household: Household, foods: [Food]) -> Bool {
  foods.any(food => food.left > 0 and not household.wants_more(food, 0))
}

// The choosy households, by the ids of the foods that they wouldn't take.
pub type Choosy { foods: List<Food>, first_turn: Turn, kinds: Map<List<Int>, List<Household>> }

pub fn Choosy.new(foods: [Food], first_turn: Turn, line: [Household]) -> Choosy {
  var kinds = Map<List<Int>, List<Household>>()
  for household in line {
    if not is_choosy(household, foods) { continue }
    unwanted = foods.filter(food => not household.wants_more(food, 0)).map(food => food.id)
    kinds.get_or_insert(unwanted, []).push(household)
  }

  Choosy { foods, first_turn, kinds }
}

pub type Demand =
  // They could have this many items between them.
  | at_most(Int)
  // It's a shortage of the whole group, and not just of the foods that they would take.
  | short_of_every_food

pub fn Choosy.demand(self, rate: Rate) -> Demand {
  reserve = @divided_unless_short(rate) else return :short_of_every_food
  :at_most(@foods.sum(food => food.left) - reserve.free.sum())
}

// The first household of a kind holds the shares of them all, which keeps this quick on a long
// line. Each rung adds to what the one below set aside.
fn Choosy.divided_unless_short(self, rate: Rate) -> Reserve? {
  decreases Int(rate)
  claim if result is some(reserve) {
    reserve.line.size == @kinds.size and identical(reserve.foods, @foods)
  }

  var reserve = if Int(rate) > 0 {
    try @divided_unless_short(Rate.all[Int(rate) - 1])
  } else {
    line = @kinds.map((_, households) => as_its_kind(households[0]))
    set_aside(@foods, line, List<Count>.filled(line.size, 0))
  }

  shares: List<Count> = @kinds.map((unwanted, households) => {
    left = @foods.sum(food => if unwanted.has(food.id) { 0 } else { food.left })
    households.sum(household => min(rate.portion(household, @first_turn), left))
  })

  reserve.fill(shares)
  if reserve.is_short_of_everything(shares) { none } else { reserve }
}

// A limit on a food that the household still takes is its own, and mustn't hold back the others.
fn as_its_kind(household: Household) -> Household {
  var shared = copy household
  shared.bag.limits.retain((_, kept) => kept == 0)
  shared
}

pub proof fn a_lower_rate_takes_no_more(choosy: Choosy, low: Rate, high: Rate) {
  require not low.is_above(high)
  claim if choosy.demand(high) returns :at_most(most) and choosy.demand(low) returns fewer {
    fewer is :at_most(count) and count <= most
  }

  each_rung_adds(choosy, low, high)
}

proof fn each_rung_adds(choosy: Choosy, low: Rate, high: Rate) {
  require not low.is_above(high)
  decreases Int(high)
  claim if choosy.divided_unless_short(high) returns some(above) {
    choosy.divided_unless_short(low) returns _
      and choosy.divided_unless_short(low) is some(below)
      and above.free.sum() <= below.free.sum()
  }

  if high.is_above(low) { each_rung_adds(choosy, low, Rate.all[Int(high) - 1]) }
}
