// Who is likely still to come, and how much food they and the line will need.
import ./food { Count }
import ./household { Household, Minute, People }
import ./rate { Rate, full_turns }
import ./shelf { Shelf }

pub type Turnout = Int where 1 <= it <= 9999, "Enter a whole number from 1 to 9,999."
pub type Length = Int where 1 <= it <= 1440, "Enter a whole number of minutes, from 1 to 1,440."

// What the volunteers expect of the day.
pub data Outlook { households: Turnout = 60, minutes: Length = 120, is_line_closed: Bool = false }

// People queue before a pantry opens, so the first arrivals say nothing about the later pace.
const rush_minutes = 15
const pace_minutes = 60

// The pace of the last hour, kept up until closing time. Until there has been a whole hour since
// the opening rush, the volunteers' guess stands in for the rest of it.
pub fn households_to_come(outlook: Outlook, arrivals: [Minute], now: Minute) -> Count {
  claim if outlook.is_line_closed or now >= outlook.minutes { result == 0 }

  if outlook.is_line_closed or now >= outlook.minutes { return 0 }

  // However long the opening line is, some more will come.
  in_rush = arrivals.count(minute => minute < rush_minutes)
  guessed = max(outlook.households - in_rush, outlook.households / 4)
  if now < rush_minutes { return guessed }

  watched = min(now - rush_minutes, pace_minutes)
  seen = arrivals.count(minute => minute >= now - watched)
  span = outlook.minutes - rush_minutes
  pace_by_span = seen * span + guessed * (pace_minutes - watched)
  (pace_by_span * (outlook.minutes - now)).ceil_div(pace_minutes * span)
}

// These are mixed in with the day's own sizes, so that the first few arrivals don't count too much.
const typical_sizes: List<People> = [1, 1, 2, 2, 2, 3, 3, 4, 4, 4, 5, 6]

// Everyone who has yet to be served. `sizes` has the size of each household that has come so far.
pub data Crowd { waiting: List<Household>, to_come: Count, sizes: List<People> = [] }

pub fn Crowd.size(self) -> Int { @waiting.size + @to_come }

pub fn Crowd.line_needs(self, shelf: Shelf, rate: Rate) -> Int {
  @waiting.sum(home => if home.accepts_any(shelf.foods) {
    rate.portion(home, shelf.group)
  } else {
    0
  })
}

// What the households still to come would need, if `percent` of the forecast came.
pub fn Crowd.later_needs(self, rate: Rate, percent: Count = 100) -> Count {
  sample = typical_sizes + @sizes
  items = sample.sum(people => rate.items_for(people))
  (@to_come * percent * items * rate.turns).ceil_div(100 * sample.size * full_turns)
}

pub fn Crowd.needs(self, shelf: Shelf, rate: Rate, percent: Count = 100) -> Int {
  @line_needs(shelf, rate) + @later_needs(rate, percent: percent)
}
