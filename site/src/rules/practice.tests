import ./totals { percent_of_basic }

const days_tried = 40

fn whole_day(seed: Size) -> Day {
  var day = opening_day()
  for minute in 0..170 { pass_minute(edit day, minute, seed: u64(seed)) }
  day
}

test "though a quarter more come than were expected, the end of the line does well" {
  var total = 0
  for seed in 0..days_tried {
    day = whole_day(seed)
    expect day.line.is_empty()
    last_quarter = percent_of_basic(day.visits[day.visits.size * 3 / 4..])
    expect last_quarter >= 60
    total += last_quarter
  }

  expect total / days_tried >= 90
}

test "a group's portion changes two or three times in a day of some 75 households" {
  var changes = 0
  for seed in 0..days_tried { changes += whole_day(seed).changes.size }
  expect 2 * changes <= 5 * Group.all.size * days_tried
}

test "every item that came on the truck is given out or left" {
  day = whole_day(0)
  for shelf in day.shelves {
    expect shelf.foods.map(food => food.left + food.given)
      == truck(shelf.group).map(count => Int(count))
  }
}

// Other ways for a day to go, with the practice day's truck, opening line and guess of 60. After
// that line, `households` more arrive. The other columns are just outside what the page achieves,
// so that it can't get worse unnoticed. As percentages of the basic share, `end` is what the line's
// last quarter takes on average, and `worst` is the least that its first or last quarter ever does.
// `changes` is the day's portion changes on average, over all five groups.
table Shape       | households: Int | end: Int | worst: Int | changes: Int {
  all_at_opening  | 67              | 110      | 70         | 14
  tapering_off    | 67              | 90       | 80         | 21
  three_busloads  | 67              | 120      | 60         | 37
  late_rush       | 67              | 65       | 52         | 37
  large_ones_last | 52              | 100      | 75         | 21
  twice_the_guess | 112             | 60       | 50         | 28
  half_the_guess  | 22              | 170      | 110        | 7
}

const days_of_each_shape = 10

fn arrival_minute(shape: Shape, edit dice: random.Rng) -> Minute {
  match shape {
    :all_at_opening => 0
    :tapering_off => min(dice.below(120), dice.below(120))
    :three_busloads => 20 + 40 * dice.below(3)
    :late_rush => if dice.below(3) == 0 { dice.below(90) } else { 90 + dice.below(30) }
    :large_ones_last | :twice_the_guess | :half_the_guess => dice.below(120)
  }
}

// The table serves two households in three minutes, until the line is empty.
fn shaped_day(shape: Shape, seed: u64) -> Day {
  var day = opening_day(), dice = random.new(seed), minutes = List<Minute>()
  for _ in 0..shape.households { minutes.push(arrival_minute(shape, edit dice)) }
  for now in 0..240 {
    for _ in 0..minutes.count(minute => minute == now) {
      choices = if shape != :large_ones_last {
        sizes[..]
      } else if now < 60 {
        sizes[..8]
      } else {
        sizes[8..]
      }

      diet = Diet.all.get(dice.below(4 * Diet.all.size))
      day.arrive(choices[dice.below(choices.size)], Diet.all.filter(each => each == diet), now)
    }

    if now % 3 > 0 and day.line.first()?.ticket is some(ticket) { day.serve(ticket, now) }
  }

  day
}

test "whatever shape the day takes, the food reaches the end of the line, with few enough changes" {
  set_time_limit(120s)
  shape = each(Shape.all)
  var end_total = 0, changes = 0
  for seed in 0..days_of_each_shape {
    day = shaped_day(shape, u64(seed))
    expect day.visits.size == opening_line.size + shape.households
    expect day.visits.all(visit => visit.items.sum() > 0)
    front = percent_of_basic(day.visits[..day.visits.size / 4])
    end = percent_of_basic(day.visits[day.visits.size * 3 / 4..])
    expect min(front, end) >= shape.worst
    end_total += end
    changes += day.changes.size
  }

  expect end_total >= shape.end * days_of_each_shape
  expect changes <= shape.changes * days_of_each_shape
}
