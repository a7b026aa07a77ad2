import ./forecast { Outlook }
import ./helpers { day_serving, opening_at }

test "days are kept newest first, once each, even if the clock stood still or was set back" {
  var past = Past()
  past.add(day_serving(1, opening_at(50, 0)))
  past.add(day_serving(2, opening_at(50, 1)))
  past.add(day_serving(3, opening_at(9, 2)))
  past.add(day_serving(4, opening_at(99, 3)))
  past.add(day_serving(5, opening_at(50, 1)))
  expect past.days.map(day => day.totals.households) == [4, 5, 1, 3]
}

fn past_of(days: [(Size, SiteName?)]) -> Past {
  var past = Past()
  for at, (tickets, site) in days {
    past.add(day_serving(tickets, opening_at(at, at), site: site))
  }

  past
}

test "a site's days are found however it was spelled, and it's offered once" {
  past = past_of([(4, "ÉGLISE"), (50, none), (7, "Oak Park"), (9, "Église"), (60, "Eglise")])
  expect past.site_names() == ["Eglise", "Église", "Oak Park"]
  expect past.site_named("église").days.map(day => day.arrivals.size) == [9, 4]
}

test "a site takes its last spelling, which can then be corrected without a new guess" {
  past = past_of([(4, "elm street")])
  var day = Day()
  past.choose_site(edit day, "ELM STREET", 0)
  expect day.site?.name == "elm street" and day.outlook.households == 4
  day.set_outlook(Outlook { households: 9 }, 0)
  past.choose_site(edit day, "Elm Street", 0)
  expect day.site?.name == "Elm Street" and day.outlook.households == 9
  past.choose_site(edit day, "Elm Street", 0)
  expect day.outlook.households == 4
}

test "a site can't be changed once the day has closed, and the next day has none" {
  var day = Day()
  Past().choose_site(edit day, "Elm Street", 0)
  day.open()
  day.close()
  expect Past().choose_site(edit day, "Oak Park", 0) fails :not_open
  expect day.next().site is none
}

test "households that left, or were never served, count in a day's attendance" {
  var day = Day()
  day.arrive(1, [], 0)
  day.open()
  for minute in [5, 9] { day.arrive(1, [], minute) }
  day.serve(3, 10)
  day.leave(2, 10)
  day.close()
  opening = opening_at(0, 0)
  expect as_past(day, opening, time.date(opening.at))?.attendance.arrivals.sorted() == [0, 5, 9]
}
