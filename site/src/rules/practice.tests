import ./totals { percent_of_basic }

const days_tried = 40

fn whole_day(seed: Size) -> Day {
  var day = opening_day()
  for minute in 0..170 { pass_minute(edit day, minute, seed: u64(seed)) }
  day
}

test "though a quarter more come than were expected, the end of the line does well" {
  var total = 0
  for seed in 0..days_tried {
    day = whole_day(seed)
    expect day.line.is_empty()
    last_quarter = percent_of_basic(day.visits[day.visits.size * 3 / 4..])
    expect last_quarter >= 60
    total += last_quarter
  }

  expect total / days_tried >= 90
}

test "a group's portion changes two or three times in a day of some 75 households" {
  var changes = 0
  for seed in 0..days_tried { changes += whole_day(seed).changes.size }
  expect 2 * changes <= 5 * Group.all.size * days_tried
}

test "every item that came on the truck is given out or left" {
  day = whole_day(0)
  for shelf in day.shelves {
    expect shelf.foods.map(food => food.left + food.given)
      == truck(shelf.group).map(count => Int(count))
  }
}
