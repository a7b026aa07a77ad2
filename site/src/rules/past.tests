fn opening_at(hour: Int, number: Count) -> Opening {
  Opening { at: Date { year: 2027, month: 1, day: 9 }.start_of_day() + 1h * hour, number }
}

fn day_serving(households: Count, opening: Opening) -> PastDay {
  PastDay {
    opening,
    date: time.date(opening.at),
    totals: Totals { households, people: 0, given: 0, declined: 0, left: 0, unserved: 0 },
  }
}

test "days are kept newest first, once each, even if the clock stood still or was set back" {
  var past = Past()
  past.add(day_serving(1, opening_at(50, 0)))
  past.add(day_serving(2, opening_at(50, 1)))
  past.add(day_serving(3, opening_at(9, 2)))
  past.add(day_serving(4, opening_at(99, 3)))
  past.add(day_serving(5, opening_at(50, 1)))
  expect past.days.map(day => day.totals.households) == [4, 5, 1, 3]
}
