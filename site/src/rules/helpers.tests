import time { Date }
import ./diet { Diet, Ingredient }
import ./food { Count, Food, Label }
import ./household { Household, Minute, People, Ticket }
import ./past { Opening, PastDay }
import ./site { Attendance, SiteName }
import ./totals { Totals }

pub fn food_of(id: Int, name: Str, left: Count, contains: List<Ingredient> = []) -> Food {
  Food { id, label: Label { name, emoji: "", contains }, left }
}

pub fn home(ticket: Ticket, people: People, diets: List<Diet> = []) -> Household {
  Household { ticket, people, diets }
}

pub fn declining(take household: Household, food_id: Int) -> Household {
  household.bag.decline(food_id, 1)
  household
}

pub fn opening_at(hour: Int, number: Count) -> Opening {
  Opening { at: Date { year: 2027, month: 1, day: 9 }.start_of_day() + 1h * hour, number }
}

pub fn day_serving(households: Size, opening: Opening, site: SiteName? = none) -> PastDay {
  PastDay {
    opening,
    date: time.date(opening.at),
    site,
    attendance: Attendance { minutes: 120, arrivals: List<Minute>.filled(households, 0) },
    totals: Totals { households, people: 0, given: 0, declined: 0, left: 0, unserved: 0 },
  }
}
