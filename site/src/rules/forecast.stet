// Who is likely still to come, and how much food they and the line will need. Each count here
// is of items. A *whole* portion is all that a rate gives a household, and a *capped* one is no
// more than is left of the foods that it would take.
import ./choosy { Choosy, a_lower_rate_takes_no_more, is_choosy }
import ./food { Count }
import ./household { Household, Minute, People }
import ./rate { Rate, full_turns }
import ./shelf { Shelf }

pub const max_turnout = 9999

pub type Turnout = Int where 1 <= it <= max_turnout, "Enter a whole number from 1 to 9,999."
pub type Length = Int where 1 <= it <= 1440, "Enter a whole number of minutes, from 1 to 1,440."

// What the volunteers expect of the day.
pub data Outlook { households: Turnout = 60, minutes: Length = 120, is_line_closed: Bool = false }

// People queue before a pantry opens, so the first arrivals say nothing about the later pace.
const rush_minutes = 15

// The volunteers' guess counts for as much as this many minutes of watching people arrive.
const guess_minutes = 20

// The pace since the opening rush, blended with the guess, and kept up until closing time.
pub fn households_to_come(outlook: Outlook, arrivals: [Minute], now: Minute) -> Count {
  claim if outlook.is_line_closed or now >= outlook.minutes { result == 0 }

  if outlook.is_line_closed or now >= outlook.minutes { return 0 }

  // However long the opening line is, some more will come.
  in_rush = arrivals.count(minute => minute < rush_minutes)
  guessed = max(outlook.households - in_rush, outlook.households / 4)
  if now < rush_minutes { return guessed }

  (watched, seen) = (now - rush_minutes, arrivals.size - in_rush)
  span = outlook.minutes - rush_minutes
  blended = seen * span + guessed * guess_minutes
  (blended * (outlook.minutes - now)).ceil_div((watched + guess_minutes) * span)
}

// These are mixed in with the day's own sizes, so that the first few arrivals don't count too much.
const typical_sizes: List<People> = [1, 1, 2, 2, 2, 3, 3, 4, 4, 4, 5, 6]

// Everyone who has yet to be served. `sizes` has the size of each household that has come so far.
pub data Crowd { waiting: List<Household>, to_come: Count, sizes: List<People> = [] }

pub fn Crowd.size(self) -> Int { @waiting.size + @to_come }

// A household that would take nothing that's left counts for nothing.
fn whole_portion(household: Household, shelf: Shelf, rate: Rate) -> Count {
  if household.accepts_any(shelf.foods) { rate.portion(household, shelf.first_turn) } else { 0 }
}

pub fn Crowd.whole_portions_in_line(self, shelf: Shelf, rate: Rate) -> Int {
  @waiting.sum(home => whole_portion(home, shelf, rate))
}

// What the line counts for, in judging whether a rate will last. Up to the basic share, that's no
// more for each household than is left of the foods that it would take, and likewise for the choosy
// ones together, since cutting a portion can't give them more. Extras have to leave room for whole
// portions.
pub fn Crowd.capped_portions_in_line(self, shelf: Shelf, rate: Rate) -> Int {
  if rate.is_above(shelf.basic) { return @whole_portions_in_line(shelf, rate) }

  singly = @portions_capped_singly(shelf, rate, are_choosy: true)
  choosy = match Choosy(shelf.foods, shelf.first_turn, @waiting).demand(rate) {
    :at_most(together) => min(singly, together)
    :short_of_every_food => singly
  }

  @portions_capped_singly(shelf, rate, are_choosy: false) + choosy
}

// What the choosy households, or else the others, count for one at a time.
fn Crowd.portions_capped_singly(self, shelf: Shelf, rate: Rate, are_choosy: Bool) -> Int {
  @waiting.sum(home => if is_choosy(home, shelf.foods) == are_choosy {
    min(whole_portion(home, shelf, rate), shelf.left_for(home))
  } else {
    0
  })
}

// What this many more households would need, if they're the size of those so far.
pub fn Crowd.whole_portions_to_come(self, rate: Rate, households: Count) -> Count {
  claim result == @exact_portions_to_come(rate, households)

  sample = typical_sizes + @sizes
  items = sample.sum(people => rate.items_for(people))
  (households * items * rate.turns).ceil_div(sample.size * full_turns)
}

// The same count for claims, in numbers that can't overflow.
pub spec fn Crowd.exact_portions_to_come(self, rate: Rate, households: Int) -> Int {
  sample = typical_sizes + @sizes
  items = sample.sum(people => rate.items_for(people))
  (households * items * rate.turns).ceil_div(sample.size * full_turns)
}

// What the rest of the day would need, which is what the warnings go by.
pub fn Crowd.whole_portions_in_all(self, shelf: Shelf, rate: Rate) -> Int {
  @whole_portions_in_line(shelf, rate) + @whole_portions_to_come(rate, @to_come)
}

pub proof fn fewer_need_no_more(crowd: Crowd, rate: Rate, few: Int, many: Int) {
  claim if few <= many {
    crowd.exact_portions_to_come(rate, few) <= crowd.exact_portions_to_come(rate, many)
  }
}

pub proof fn a_lower_rate_needs_no_more(
  crowd: Crowd,
  shelf: Shelf,
  low: Rate,
  high: Rate,
  later: Int,
) {
  require later >= 0 and not low.is_above(high)
  claim if crowd.capped_portions_in_line(shelf, low) returns fewer
      and crowd.capped_portions_in_line(shelf, high) returns more {
    fewer <= more
  }

  claim crowd.exact_portions_to_come(low, later) <= crowd.exact_portions_to_come(high, later)

  if Choosy(shelf.foods, shelf.first_turn, crowd.waiting) returns choosy {
    a_lower_rate_takes_no_more(choosy, low, high)
  }

  prove every kind: Bool {
    if crowd.portions_capped_singly(shelf, low, kind) returns fewer
        and crowd.portions_capped_singly(shelf, high, kind) returns more {
      fewer <= more
    }
  }

  prove if crowd.portions_capped_singly(shelf, low, true) returns choosy
      and crowd.portions_capped_singly(shelf, low, false) returns others
      and crowd.whole_portions_in_line(shelf, high) returns needed {
    choosy + others <= needed
  }

  prove every people: People { low.items_for(people) <= high.items_for(people) }

  sample = typical_sizes + crowd.sizes
  prove 0
    <= sample.sum(people => low.items_for(people))
    <= sample.sum(people => high.items_for(people))
}
