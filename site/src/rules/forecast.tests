import ./helpers { food_of, home }

// The rush is over at minute 15, which leaves 120 minutes.
const outlook = Outlook { households: 80, minutes: 135 }

fn at_opening(count: Size) -> List<Minute> { List<Minute>.filled(count, 0) }

// An opening line of 20, and then a household every so many minutes.
fn steady_arrivals(every_minutes: Size, until: Size) -> List<Minute> {
  var arrivals = at_opening(20)
  for minute in 15..until {
    if (minute - 15) % every_minutes == 0 { arrivals.push(minute) }
  }

  arrivals
}

test "at first, the forecast is the guess less those who have come" {
  expect households_to_come(outlook, [], 0) == 80
  expect households_to_come(outlook, at_opening(20), 14) == 60
  expect households_to_come(outlook, at_opening(20), 15) == 60
}

test "an opening line that's longer than the guess doesn't mean that nobody else is coming" {
  expect households_to_come(outlook, at_opening(95), 10) == 20
}

test "the day's own pace takes over from the guess" {
  expect households_to_come(outlook, steady_arrivals(2, 45), 45) == 45
  expect households_to_come(outlook, steady_arrivals(1, 45), 45) == 72
  expect households_to_come(outlook, steady_arrivals(1, 95), 95) == 36
  expect households_to_come(outlook, at_opening(20), 75) == 8
}

test "nobody is expected after closing time, or once the line is closed" {
  expect households_to_come(outlook, steady_arrivals(1, 135), 135) == 0
  expect households_to_come(outlook, [], 1_000_000_000) == 0
  expect households_to_come(Outlook { ..outlook, is_line_closed: true }, [], 0) == 0
}

test "a day that's shorter than the rush has a forecast too" (minutes: Length, now: u8) {
  expect households_to_come(Outlook { minutes }, at_opening(5), now) <= 55
}

test "demand is the line's portions, and an average one for each household to come" {
  foods = [food_of(0, "Milk", 9, contains: [:dairy])]
  shelf = Shelf { group: :dairy, foods, basic: :per_two, rate: :per_two }
  crowd = Crowd { waiting: [home(1, 5), home(2, 4, diets: [:no_dairy])], to_come: 12 }
  expect crowd.whole_portions_in_all(shelf, :per_person) == 5 + 37
  expect crowd.whole_portions_in_all(shelf, :per_household) == 1 + 12
  expect crowd.whole_portions_to_come(:one_in_four, 12) == 3
  expect Crowd { ..crowd, sizes: [15] }.whole_portions_to_come(:per_person, 13) == 37 + 15
}
