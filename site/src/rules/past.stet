// What's kept of each day once it has closed.
import json { Json }
import time { Date }
import ./day { Day }
import ./food { Count }
import ./totals { Totals, totals }

// Days are told apart, and put in order, by when they opened. A device's clock can show the same
// time twice, so they're numbered too.
pub data Opening { at: Moment, number: Count }

pub fn Opening.is_after(self, other: Opening) -> Bool {
  @at > other.at or (@at == other.at and @number > other.number)
}

pub data PastDay { key opening: Opening, date: Date, totals: Totals }

// A day is listed while it's closed, if it issued a ticket.
pub fn as_past(day: Day, opening: Opening, date: Date) -> PastDay? {
  claim (result is not none) == (day.phase == :closed and day.last_ticket > 0)
  claim if result is some(past) {
    (past.opening, past.date) == (opening, date) and past.totals == totals(day)
  }

  if day.phase != :closed or day.last_ticket == 0 { return none }
  PastDay { opening, date, totals: totals(day) }
}

pub type Past { pub readonly days: List<PastDay> = [] }
  // The newest comes first, and no day is there twice.
  // allow(slow-guard): This is checked only when the days are read, and there are a few hundred.
  claim every later in 0..@days.size {
    every earlier in 0..later { @days[earlier].opening.is_after(@days[later].opening) }
  }

pub Past is Json

pub fn Past.new() -> Past { Past {} }

// The day takes the place of any earlier record of it.
pub fn Past.add(edit self, day: PastDay) {
  claim every each: PastDay {
    @days.has(each) == (each == day or (each.opening != day.opening and (old @days).has(each)))
  }

  @remove(day.opening)
  place = @days.find_where(each => day.opening.is_after(each.opening)) else @days.size
  @days.insert(place, day)
}

pub fn Past.remove(edit self, opening: Opening) {
  claim @days == (old @days).filter(day => day.opening != opening)

  @days.retain(day => day.opening != opening)
}
