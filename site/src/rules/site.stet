// Where a day is held, and the forecast that comes from the past days there.
import unicode
import ./food { Count }
import ./forecast { Length, Outlook, Turnout, max_turnout }
import ./household { Minute }

pub const max_name_length = 40

pub type SiteName = Text where 1 <= it.char_count() <= max_name_length

pub fn is_same_site(name: Str, other: Str) -> Bool {
  unicode.name_key(name) == unicode.name_key(other)
}

// How long a day was open, and the minute at which each ticket was issued.
pub data Attendance { minutes: Length, arrivals: List<Minute> } where arrivals.size > 0

// `days` are the ones that it's planned from, newest first.
pub data Site { name: SiteName, days: List<Attendance> = [] }

fn Site.tickets(self) -> Count { @days.sum(day => day.arrivals.size) }

// What choosing this site makes of the volunteers' guess.
pub fn Site.outlook(self, guess: Outlook) -> Outlook {
  spec tickets = @days.sum(day => day.arrivals.size)
  claim if @days.is_empty() { result == guess }
  claim if @days.size > 0 {
    (result.minutes, result.is_line_closed) == (@days[0].minutes, guess.is_line_closed)
      and (result.households - 1) * @days.size < tickets
      and (tickets <= result.households * @days.size or result.households == max_turnout)
  }

  latest = @days.first() else return guess
  mean = @tickets().ceil_div(@days.size)
  Outlook { ..guess, households: Turnout(min(mean, max_turnout)), minutes: latest.minutes }
}

// The later share is `later` out of `all`. Fractions are multiplied out, so nothing is rounded
// until the end.
pub fn Site.households_to_come(self, outlook: Outlook, tickets: Count, now: Minute) -> Count {
  require @days.size > 0
  claim (result == 0) == (outlook.is_line_closed or now >= outlook.minutes)

  if outlook.is_line_closed or now >= outlook.minutes { return 0 }

  all = @tickets()
  later =
    @days.sum(day => day.arrivals.count(minute => minute * outlook.minutes > now * day.minutes))
  by_pattern = (later * (tickets * all + later * outlook.households)).ceil_div(all * all)
  by_guess = ((outlook.households - tickets) * (outlook.minutes - now)).ceil_div(outlook.minutes)
  max(1, max(by_pattern, by_guess))
}
