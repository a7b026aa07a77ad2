const elm_day = Attendance { minutes: 120, arrivals: [0, 0, 0, 0, 0, 0, 30, 30, 90, 90] }

fn site_with(days: [Attendance]) -> Site { Site { name: "Elm Street", days } }

test "the days are pooled, so a large one counts for more than a small one" {
  site = site_with([Attendance { minutes: 60, arrivals: [30, 59] }, elm_day])

  // Of twelve, six came after minute 0, and three after half time.
  expect site.households_to_come(Outlook { households: 20 }, 20, 0) == 15
  expect site.households_to_come(Outlook { households: 20 }, 20, 60) == 7
}

test "a time that's scaled to just past the minute is still to come" {
  site = site_with([Attendance { minutes: 119, arrivals: [0, 10] }])
  expect site.households_to_come(Outlook { households: 8 }, 8, 10) == 6
  expect site.households_to_come(Outlook { households: 8 }, 8, 11) == 1
}

test "nobody is expected from closing time, though some once came after it" {
  site = site_with([Attendance { minutes: 60, arrivals: [75] }])
  expect site.households_to_come(Outlook { households: 4 }, 0, 119) == 4
  expect site.households_to_come(Outlook { households: 4 }, 0, 120) == 0
  expect site.households_to_come(Outlook { is_line_closed: true }, 0, 0) == 0
}

test "the guess stops at the most that its field allows" {
  site = site_with([Attendance { minutes: 1440, arrivals: List<Minute>.filled(10_000, 1439) }])
  outlook = site.outlook(Outlook {})
  expect outlook == Outlook { households: 9999, minutes: 1440 }
  expect site.households_to_come(outlook, 10_000, 0) == 19_999
}

type Short = Int where 1 <= it <= 200

// The README's rule for a site's forecast, in floating point. The nudge takes up its rounding
// errors, and is far less than the smallest step between two of these fractions.
fn plain_forecast(days: [Attendance], outlook: Outlook, tickets: Count, now: Minute) -> Int {
  if now >= outlook.minutes { return 0 }

  (nudge, open) = (0.000_000_1, F64(outlook.minutes))
  times = days.flat_map(day => day.arrivals.map(minute => F64(minute) / F64(day.minutes) * open))
  share = F64(times.count(time => time > F64(now) + nudge)) / F64(times.size)
  (so_far, expected) = (F64(tickets), F64(outlook.households))
  by_pattern = share * (so_far + share * expected)
  by_guess = (expected - so_far) * (open - F64(now)) / open

  var likely = 1
  while F64(likely) + nudge < max(by_pattern, by_guess) { likely += 1 }
  likely
}

test "a site's forecast is the largest of its pattern, the guess and one, rounded up" (
  drawn: [(Short, [u8; 5], Short); 3],
  households: Short,
  minutes: Short,
  tickets: u8,
) {
  days = drawn[..each(1, 2, 3)].map(((length, times, kept)) => {
    Attendance { minutes: length, arrivals: times[..1 + kept % 5].map(time => Minute(time)) }
  })

  outlook = Outlook { households, minutes }
  for now in 0..=minutes {
    expect site_with(days).households_to_come(outlook, tickets, now)
      == plain_forecast(days, outlook, tickets, now)
  }
}
