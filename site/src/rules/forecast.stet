// Who is likely still to come, and how much food they and the line will need.
import ./choosy { Choosy, a_lower_rate_takes_no_more, is_choosy }
import ./food { Count }
import ./household { Household, Minute, People }
import ./rate { Rate, full_turns }
import ./shelf { Shelf }

pub const max_turnout = 9999

pub type Turnout = Int where 1 <= it <= max_turnout, "Enter a whole number from 1 to 9,999."
pub type Length = Int where 1 <= it <= 1440, "Enter a whole number of minutes, from 1 to 1,440."

// What the volunteers expect of the day.
pub data Outlook { households: Turnout = 60, minutes: Length = 120, is_line_closed: Bool = false }

// People queue before a pantry opens, so the first arrivals say nothing about the later pace.
const rush_minutes = 15

// The volunteers' guess counts for as much as this many minutes of watching people arrive.
const guess_minutes = 20

// The pace since the opening rush, blended with the guess, and kept up until closing time.
pub fn households_to_come(outlook: Outlook, arrivals: [Minute], now: Minute) -> Count {
  claim if outlook.is_line_closed or now >= outlook.minutes { result == 0 }

  if outlook.is_line_closed or now >= outlook.minutes { return 0 }

  // However long the opening line is, some more will come.
  in_rush = arrivals.count(minute => minute < rush_minutes)
  guessed = max(outlook.households - in_rush, outlook.households / 4)
  if now < rush_minutes { return guessed }

  (watched, seen) = (now - rush_minutes, arrivals.size - in_rush)
  span = outlook.minutes - rush_minutes
  blended = seen * span + guessed * guess_minutes
  (blended * (outlook.minutes - now)).ceil_div((watched + guess_minutes) * span)
}

// These are mixed in with the day's own sizes, so that the first few arrivals don't count too much.
const typical_sizes: List<People> = [1, 1, 2, 2, 2, 3, 3, 4, 4, 4, 5, 6]

// Everyone who has yet to be served. `sizes` has the size of each household that has come so far.
pub data Crowd { waiting: List<Household>, to_come: Count, sizes: List<People> = [] }

pub fn Crowd.size(self) -> Int { @waiting.size + @to_come }

fn needs(household: Household, shelf: Shelf, rate: Rate) -> Count {
  if household.accepts_any(shelf.foods) { rate.portion(household, shelf.first_turn) } else { 0 }
}

pub fn Crowd.line_needs(self, shelf: Shelf, rate: Rate) -> Int {
  @waiting.sum(home => needs(home, shelf, rate))
}

// What the line counts for, in judging whether a rate will last. Up to the basic share, that's no
// more for each household than is left of the foods that it would take, and likewise for the choosy
// ones together, since cutting a portion can't give them more. Extras have to leave room for whole
// portions.
pub fn Crowd.line_takes(self, shelf: Shelf, rate: Rate) -> Int {
  if rate.is_above(shelf.basic) { return @line_needs(shelf, rate) }

  choosy = @takes(shelf, rate, are_choosy: true)
  most = Choosy(shelf.foods, shelf.first_turn, @waiting).most(rate) else choosy
  @takes(shelf, rate, are_choosy: false) + min(choosy, most)
}

// What the choosy households, or else the others, count for one at a time.
fn Crowd.takes(self, shelf: Shelf, rate: Rate, are_choosy: Bool) -> Int {
  @waiting.sum(home => if is_choosy(home, shelf.foods) == are_choosy {
    min(needs(home, shelf, rate), shelf.left_for(home))
  } else {
    0
  })
}

// What this many more households would need, if they're the size of those so far.
pub fn Crowd.later_needs(self, rate: Rate, households: Count) -> Count {
  claim result == @exact_later_needs(rate, households)

  sample = typical_sizes + @sizes
  items = sample.sum(people => rate.items_for(people))
  (households * items * rate.turns).ceil_div(sample.size * full_turns)
}

// The same for claims, in numbers that can't overflow.
pub spec fn Crowd.exact_later_needs(self, rate: Rate, households: Int) -> Int {
  sample = typical_sizes + @sizes
  items = sample.sum(people => rate.items_for(people))
  (households * items * rate.turns).ceil_div(sample.size * full_turns)
}

pub proof fn fewer_need_no_more(crowd: Crowd, rate: Rate, few: Int, many: Int) {
  claim if few <= many {
    crowd.exact_later_needs(rate, few) <= crowd.exact_later_needs(rate, many)
  }
}

pub proof fn a_lower_rate_needs_no_more(
  crowd: Crowd,
  shelf: Shelf,
  low: Rate,
  high: Rate,
  later: Int,
) {
  require later >= 0 and not low.is_above(high)
  claim if crowd.line_takes(shelf, low) returns fewer
      and crowd.line_takes(shelf, high) returns more {
    fewer <= more
  }

  claim crowd.exact_later_needs(low, later) <= crowd.exact_later_needs(high, later)

  if Choosy(shelf.foods, shelf.first_turn, crowd.waiting) returns choosy {
    a_lower_rate_takes_no_more(choosy, low, high)
  }

  prove every kind: Bool {
    if crowd.takes(shelf, low, kind) returns fewer and crowd.takes(shelf, high, kind) returns more {
      fewer <= more
    }
  }

  prove if crowd.takes(shelf, low, true) returns choosy
      and crowd.takes(shelf, low, false) returns others
      and crowd.line_needs(shelf, high) returns needed {
    choosy + others <= needed
  }

  prove every people: People { low.items_for(people) <= high.items_for(people) }

  sample = typical_sizes + crowd.sizes
  prove 0
    <= sample.sum(people => low.items_for(people))
    <= sample.sum(people => high.items_for(people))
}

pub fn Crowd.needs(self, shelf: Shelf, rate: Rate) -> Int {
  @line_needs(shelf, rate) + @later_needs(rate, @to_come)
}
