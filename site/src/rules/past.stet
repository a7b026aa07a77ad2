// What's kept of each day once it has closed, and which of those days a site is planned from.
import json { Json }
import time { Date }
import unicode
import ./day { Day }
import ./food { Count }
import ./household { Minute }
import ./site { Attendance, Site, SiteName, is_same_site }
import ./totals { Totals, totals }

// Days are told apart, and put in order, by when they opened. A device's clock can show the same
// time twice, so they're numbered too.
pub data Opening { at: Moment, number: Count }

pub fn Opening.is_after(self, other: Opening) -> Bool {
  @at > other.at or (@at == other.at and @number > other.number)
}

pub data PastDay {
  key opening: Opening,
  date: Date,
  site: SiteName?,
  attendance: Attendance,
  totals: Totals,
}

fn PastDay.was_at(self, name: Str) -> Bool { @site is some(site) and is_same_site(site, name) }

// A day is listed while it's closed, if it issued a ticket.
pub fn as_past(day: Day, opening: Opening, date: Date) -> PastDay? {
  claim (result is not none) == (day.phase == :closed and day.last_ticket > 0)
  claim if result is some(past) {
    (past.opening, past.date) == (opening, date)
      and past.site == day.site?.name
      and past.totals == totals(day)
      and past.attendance.minutes == day.outlook.minutes
      and past.attendance.arrivals.size == day.last_ticket
  }

  if day.phase != :closed or day.last_ticket == 0 { return none }

  arrivals = day.arrivals().map(home => home.arrived)
  attendance = Attendance { minutes: day.outlook.minutes, arrivals }
  PastDay { opening, date, site: day.site?.name, attendance, totals: totals(day) }
}

pub type Past { pub readonly days: List<PastDay> = [] }
  // The newest comes first, and no day is there twice.
  // allow(slow-guard): This is checked only when the days are read, and there are a few hundred.
  claim every later in 0..@days.size {
    every earlier in 0..later { @days[earlier].opening.is_after(@days[later].opening) }
  }

pub Past is Json

pub fn Past.new() -> Past { Past {} }

// The day takes the place of any earlier record of it.
pub fn Past.add(edit self, day: PastDay) {
  claim every each: PastDay {
    @days.has(each) == (each == day or (each.opening != day.opening and (old @days).has(each)))
  }

  @remove(day.opening)
  place = @days.find_where(each => day.opening.is_after(each.opening)) else @days.size
  @days.insert(place, day)
}

pub fn Past.remove(edit self, opening: Opening) {
  claim @days == (old @days).filter(day => day.opening != opening)

  @days.retain(day => day.opening != opening)
}

const days_planned_from = 3

// A site with its latest three days, or as many as it has. No other day has any part in it.
pub fn Past.site_named(self, name: SiteName) -> Site {
  spec own = @days.filter(day => day.site is some(site) and is_same_site(site, name))
  claim result.name == name and result.days.size == min(3, own.size)
  claim every at, day in result.days { day == own[at].attendance }

  var days = @days.filter(day => day.was_at(name)).map(day => day.attendance)
  days.truncate(days_planned_from)
  Site { name, days }
}

// Each site once, as it was last spelled, with the latest first.
pub fn Past.site_names(self) -> List<SiteName> {
  var names = Map<Text, SiteName>()
  for day in @days {
    if day.site is some(name) { _ = names.get_or_insert(unicode.name_key(name), name) }
  }

  names.values()
}

pub fn Past.choose_site(self, edit day: Day, typed: SiteName?, now: Minute) {
  claim succeeds == (old day.phase != :closed)
  claim if succeeds { (day.site is none) == (typed is none) and @plans(day) }
  claim if succeeds and day.site is some(site) and typed is some(name) {
    site.name == name or is_same_site(site.name, name)
  }

  guess = copy day.outlook
  name = typed else return day.set_site(none, guess, now)

  // Typing today's site in another way only corrects its spelling.
  if day.site is some(current) and current.name != name and is_same_site(current.name, name) {
    return day.set_site(@site_named(name), guess, now)
  }

  site = @site_named(@days.first_where(past => past.was_at(name))?.site else name)
  outlook = site.outlook(guess)
  day.set_site(site, outlook, now)
}

// Whether the day is planned from just the days that its site now has.
spec fn Past.plans(self, day: Day) -> Bool {
  if day.site is some(site) { site == @site_named(site.name) }
}

pub data NoSuchDay {}

// Deletes a day, and plans today again if it's at the same site. A closed day is left as it closed.
pub fn Past.delete(edit self, opening: Opening, edit today: Day, now: Minute) {
  spec is_at_site = (old today).site is some(site)
    and (old @days).any(day => day.opening == opening and day.was_at(site.name))
  claim succeeds == (old @days).any(day => day.opening == opening)
  claim @days == (old @days).filter(day => day.opening != opening)
  claim today.outlook == old today.outlook
  claim if is_at_site and today.phase != :closed {
    @plans(today)
  } else {
    identical(today, old today)
  }

  deleted = copy (@days.first_where(day => day.opening == opening) else fail NoSuchDay {})
  @remove(opening)
  name = copy (today.site?.name else return)
  if deleted.was_at(name) and today.phase != :closed {
    today.set_site(@site_named(name), copy today.outlook, now)
  }
}

// Opens the line, and catches up with any of its site's days that were deleted while it was closed.
pub fn Past.open_line(self, edit today: Day, now: Minute) {
  claim succeeds
  claim today.phase == :open and today.outlook == old today.outlook and @plans(today)

  today.open()
  site = @site_named(today.site?.name else return)
  if today.site != site { today.set_site(site, copy today.outlook, now) }
}
