import time
import ./helpers { opening_at }
import ./past { Past, as_past }
import ./totals { percent_of_basic }

const days_tried = 40

fn whole_day(seed: Size) -> Day {
  var day = opening_day()
  for minute in 0..170 { pass_minute(edit day, minute, seed: u64(seed)) }
  day
}

test "though a quarter more come than were expected, the end of the line does well" {
  var total = 0
  for seed in 0..days_tried {
    day = whole_day(seed)
    expect day.line.is_empty()
    last_quarter = percent_of_basic(day.visits[day.visits.size * 3 / 4..])
    expect last_quarter >= 60
    total += last_quarter
  }

  expect total / days_tried >= 90
}

test "a group's portion changes two or three times in a day of some 75 households" {
  var changes = 0
  for seed in 0..days_tried { changes += whole_day(seed).changes.size }
  expect 2 * changes <= 5 * Group.all.size * days_tried
}

test "every item that came on the truck is given out or left" {
  day = whole_day(0)
  for shelf in day.shelves {
    expect shelf.foods.map(food => food.left + food.given)
      == truck(shelf.group).map(count => Int(count))
  }
}

// Other ways for a day to go, with the practice day's truck, opening line and guess of 60. After
// that line, `households` more arrive. The other columns are just outside what the page achieves,
// so that it can't get worse unnoticed. As percentages of the basic share, `end` is what the line's
// last quarter takes on average, and `worst` is the least that its first or last quarter ever does.
// `changes` is the day's portion changes on average, over all five groups.
table Shape       | households: Int | end: Int | worst: Int | changes: Int {
  all_at_opening  | 67              | 110      | 70         | 14
  tapering_off    | 67              | 90       | 80         | 21
  three_busloads  | 67              | 120      | 60         | 37
  late_rush       | 67              | 65       | 52         | 37
  large_ones_last | 52              | 100      | 75         | 21
  twice_the_guess | 112             | 60       | 50         | 28
  half_the_guess  | 22              | 170      | 110        | 7
}

const days_of_each_shape = 10

fn arrival_minute(shape: Shape, edit dice: random.Rng) -> Minute {
  match shape {
    :all_at_opening => 0
    :tapering_off => min(dice.below(120), dice.below(120))
    :three_busloads => 20 + 40 * dice.below(3)
    :late_rush => if dice.below(3) == 0 { dice.below(90) } else { 90 + dice.below(30) }
    :large_ones_last | :twice_the_guess | :half_the_guess => dice.below(120)
  }
}

// The table serves two households in three minutes, until the line is empty. If the day hasn't
// opened, it does so once those who come at minute 0 have signed in.
fn shaped_day(take day: Day, shape: Shape, seed: u64) -> Day {
  var dice = random.new(seed), minutes = List<Minute>()
  for _ in 0..shape.households { minutes.push(arrival_minute(shape, edit dice)) }
  for now in 0..240 {
    for _ in 0..minutes.count(minute => minute == now) {
      choices = if shape != :large_ones_last {
        sizes[..]
      } else if now < 60 {
        sizes[..8]
      } else {
        sizes[8..]
      }

      diet = Diet.all.get(dice.below(4 * Diet.all.size))
      day.arrive(choices[dice.below(choices.size)], Diet.all.filter(each => each == diet), now)
    }

    day.open()
    if now % 3 > 0 and day.line.first()?.ticket is some(ticket) { day.serve(ticket, now) }
  }

  day
}

test "whatever shape the day takes, the food reaches the end of the line, with few enough changes" {
  set_time_limit(120s)
  shape = each(Shape.all)
  var end_total = 0, changes = 0
  for seed in 0..days_of_each_shape {
    day = shaped_day(opening_day(), shape, u64(seed))
    expect day.visits.size == opening_line.size + shape.households
    expect day.visits.all(visit => visit.items.sum() > 0)
    front = percent_of_basic(day.visits[..day.visits.size / 4])
    end = percent_of_basic(day.visits[day.visits.size * 3 / 4..])
    expect min(front, end) >= shape.worst
    end_total += end
    changes += day.changes.size
  }

  expect end_total >= shape.end * days_of_each_shape
  expect changes <= shape.changes * days_of_each_shape
}

// Days of one shape at one site, one after another, with the opening line signed in early. The
// first three are left out, so each has three like days behind it.
fn planned_days(shape: Shape) -> List<Day> {
  var past = Past(), days = List<Day>()
  for number in 0..3 + days_of_each_shape {
    var day = loaded_day()
    past.choose_site(edit day, "Elm Street", 0)
    for (people, diets) in opening_line { day.arrive(people, diets, 0) }

    // These are the seeds of the test above, so that the same households come.
    day = shaped_day(day, shape, u64(if number < 3 { 100 + number } else { number - 3 }))
    day.close()
    opening = opening_at(24 * number, number)
    past.add(as_past(day, opening, time.date(opening.at)) else panic("the day issued tickets"))
    if number >= 3 { days.push(day) }
  }

  days
}

data Bounds { end: Int, worst: Int, changes: Int, empty_bags: Int = 0 }

// These are as in Shape, and are also just outside what the page achieves. `empty_bags` is for all
// the days together.
table planned_bounds(shape: Shape) -> Bounds {
  :all_at_opening  => Bounds { end: 105, worst: 80, changes: 5 }
  :tapering_off    => Bounds { end: 115, worst: 85, changes: 9 }
  :three_busloads  => Bounds { end: 110, worst: 85, changes: 16 }
  :late_rush       => Bounds { end: 130, worst: 85, changes: 11 }
  :large_ones_last => Bounds { end: 100, worst: 70, changes: 19, empty_bags: 2 }
  :twice_the_guess => Bounds { end: 80, worst: 55, changes: 13 }
  :half_the_guess  => Bounds { end: 200, worst: 170, changes: 3 }
}

test "a site with three like days behind it is fair to the whole line, with fewer changes" {
  set_time_limit(120s)
  shape = each(Shape.all)
  (days, bounds) = (planned_days(shape), planned_bounds(shape))
  var end_total = 0
  for day in days {
    expect day.visits.size == opening_line.size + shape.households
    front = percent_of_basic(day.visits[..day.visits.size / 4])
    end = percent_of_basic(day.visits[day.visits.size * 3 / 4..])
    expect min(front, end) >= bounds.worst
    end_total += end
  }

  expect end_total >= bounds.end * days.size
  expect days.sum(day => day.changes.size) <= bounds.changes * days.size
  expect days.sum(day => day.visits.count(visit => visit.items.sum() == 0)) <= bounds.empty_bags
}
