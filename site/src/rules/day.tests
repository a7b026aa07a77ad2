import random

fn label(name: Str) -> Label { Label { name, emoji: "" } }

// An open day with only beans, whose line is closed, so that nobody is forecast.
fn bean_day(beans: Stock, sizes: [People]) -> Day {
  var day = Day()
  day.add_food(:protein, label("Beans"), beans, 0)
  day.open()
  for people in sizes { day.arrive(people, [], 0) }
  day.set_outlook(Outlook { is_line_closed: true }, 0)
  day
}

fn beans_given(day: Day) -> List<Count> { day.visits.map(visit => visit.items[0]) }

// The last household can take no more than is left, so for that one the basic share lasts.
const for_the_last = RateChange { group: :protein, from: :per_three, to: :per_two, served: 3 }

test "a short truck is stretched to the end of the line" {
  var day = bean_day(8, [6, 6, 6, 6])
  for ticket in 1..=4 { day.serve(ticket, 1) }
  expect beans_given(day) == [2, 2, 2, 2]
  expect day.changes == [for_the_last]
}

test "a line that grows brings the rate down at the next Served, and the change is recorded" {
  var day = bean_day(9, [6, 6, 6])
  day.serve(1, 1)
  day.arrive(6, [], 2)
  for ticket in 2..=4 { day.serve(ticket, 3) }
  expect beans_given(day) == [3, 2, 2, 2]
  expect day.changes
    == [RateChange { group: :protein, from: :per_two, to: :per_three, served: 2 }, for_the_last]
}

test "a change that's reversed before anyone is served leaves no record" {
  var day = bean_day(9, [6, 6, 6])
  day.serve(1, 1)
  for _ in 0..2 { day.arrive(6, [], 2) }
  day.leave(5, 2)
  expect day.shelf(:protein).rate == :per_three and day.changes.size == 1
  day.leave(4, 2)
  expect day.shelf(:protein).rate == :per_two and day.changes.is_empty()
}

test "what one household declines goes to those behind it" {
  var day = bean_day(6, [6, 6, 6])
  day.decline(1, 1)
  for ticket in 1..=3 { day.serve(ticket, 1) }
  expect beans_given(day) == [0, 3, 3]
}

test "a household can be served out of turn, but not twice, or after it has left" {
  var day = bean_day(6, [2, 4, 6])
  day.serve(2, 1)
  day.leave(3, 1)
  expect day.serve(2, 1) fails :not_in_line
  expect day.serve(3, 1) fails :not_in_line
  expect day.line.map(home => home.ticket) == [1]
  expect beans_given(day) == [2]
}

test "nobody is served unless the day is open, and nobody arrives once it has closed" {
  var day = bean_day(6, [2]), unopened = Day()
  day.close()
  expect day.serve(1, 1) fails :not_open
  expect day.arrive(2, [], 1) fails :not_open
  unopened.arrive(2, [], 7)
  expect unopened.line == [Household { ticket: 1, people: 2, arrived: 0 }]
  expect unopened.serve(1, 0) fails :not_open
}

test "until opening, the portion is the same whether the food or the line came first" (
  beans: u8,
  sizes: [People; 6],
) {
  var food_first = Day(), line_first = Day()
  food_first.add_food(:protein, label("Beans"), beans, 0)
  for people in sizes {
    food_first.arrive(people, [], 0)
    line_first.arrive(people, [], 0)
    shelf = food_first.shelf(:protein)
    expect shelf.rate == fresh_rate(shelf, food_first.crowd(0))
  }

  line_first.add_food(:protein, label("Beans"), beans, 0)
  expect food_first == line_first
  expect food_first.changes.is_empty() and food_first.bag_was.is_empty()
}

test "a second delivery raises the rate at once" {
  var day = bean_day(3, [6, 6, 6])
  day.serve(1, 1)
  day.recount_food(:protein, 1, 12, 2)
  day.serve(2, 3)
  expect beans_given(day) == [1, 6]
}

test "a food can be removed only until some has been given out" {
  var day = bean_day(6, [2])
  day.serve(1, 1)
  day.add_food(:protein, label("Lentils"), 5, 1)
  day.remove_food(:protein, 2, 1)
  expect day.remove_food(:protein, 1, 1) fails :already_given
  expect day.remove_food(:protein, 2, 1) fails :no_such_food
  expect day.shelf(:protein).foods.map(food => food.id) == [1]
}

fn declined_counts(day: Day) -> List<Count> { day.shelf(:protein).foods.map(food => food.declined) }

test "what's handed back counts as declined, though the stock changes before the bag goes" {
  var day = bean_day(20, [2])
  day.add_food(:protein, label("Lentils"), 0, 0)
  day.take_only(1, 1, 2, 3)
  day.recount_food(:protein, 2, 20, 0)
  day.serve(1, 0)
  expect beans_given(day) == [2] and declined_counts(day) == [1, 0]
}

test "a food that's handed back and then declined is counted once" {
  var day = bean_day(20, [2])
  day.take_only(1, 1, 2, 3)
  day.decline(1, 1)
  day.serve(1, 0)
  expect declined_counts(day) == [3]
}

test "a decline isn't counted if it's taken back, or if the household leaves" {
  var day = bean_day(20, [2, 2])
  for ticket in 1..=2 { day.decline(ticket, 1) }
  day.offer_again(1, 1)
  day.serve(1, 0)
  day.leave(2, 0)
  expect declined_counts(day) == [0]
}

// For sixty households, these are nothing, and enough for one in four, one in two and three in
// four.
type Quarters = Int where 0 <= it <= 3

test "whichever groups go by turns, no household gets two items more than another" (
  quarters: [Quarters; 5],
) {
  var day = Day()
  for at, group in Group.all { day.add_food(group, label("Food"), 15 * quarters[at], 0) }
  day.open()
  for _ in 0..8 { day.arrive(1, [], 0) }
  for ticket in 1..=8 { day.serve(ticket, 0) }

  bags = day.visits.map(visit => visit.items.sum())
  expect bags.sum() == 2 * quarters.sum(count => Int(count))
  expect bags.all(bag => bags.all(other => bag <= other + 1))
}

type Scarce = Int where 0 <= it <= 30
type Small = Int where 1 <= it <= 6
type Line = List<Small> where 1 <= it.size <= 30

// An open day with one food in each group, and nobody else coming.
fn short_day(stock: [Scarce], sizes: [Small]) -> Day {
  var day = Day()
  for at, group in Group.all { day.add_food(group, label("Food"), stock[at], 0) }
  day.open()
  for people in sizes { day.arrive(people, [], 0) }
  day.set_outlook(Outlook { is_line_closed: true }, 0)
  day
}

test "with nobody else coming, just serving the line in order never lowers a portion" (
  stock: [Scarce; 5],
  sizes: Line,
) {
  var day = short_day(stock, sizes)
  for ticket in 1..=sizes.size {
    before = copy day.shelves
    day.serve(ticket, 0)
    for at, shelf in day.shelves { expect not before[at].rate.is_above(shelf.rate) }
  }
}

test "no portion comes down because another group is recounted" (
  stock: [Scarce; 5],
  sizes: Line,
  recounts: List<(Group, Scarce)>,
) {
  var day = short_day(stock, sizes)
  for (group, left) in recounts {
    before = copy day.shelves
    day.recount_food(group, day.shelf(group).foods[0].id, left, 0)
    for at, shelf in day.shelves {
      if shelf.group != group { expect not before[at].rate.is_above(shelf.rate) }
    }
  }
}

// Each line is of 8 to 40 households, and two to five groups have less than one item for each. The
// result is how many households in a hundred got more than one item above or below their line's
// mean.
fn percent_uneven(lines: Size) -> Int {
  var dice = random.new(1), uneven = 0, households = 0
  for _ in 0..lines {
    (size, groups) = (8 + dice.below(33), 2 + dice.below(4))
    var day = Day()
    for group in Group.all[..groups] {
      day.add_food(group, label("Food"), size / 4 + dice.below(size - size / 4), 0)
    }

    day.open()
    for _ in 0..size { day.arrive(1, [], 0) }
    day.set_outlook(Outlook { is_line_closed: true }, 0)
    for ticket in 1..=size { day.serve(ticket, 0) }

    missed = day.visits.map(visit => visit.items[..groups].count(count => count == 0))
    uneven += missed.count(count => (count * size - missed.sum()).abs() > size)
    households += size
  }

  100 * uneven / households
}

test "over whole lines, households still miss groups about evenly" {
  set_time_limit(120s)
  expect percent_uneven(300) <= 2
}

test "only a listed food can be marked, and only until the day closes" {
  var day = bean_day(6, [2])
  expect day.mark_food(:protein, 2, true) fails :no_such_food
  day.close()
  expect day.mark_food(:protein, 1, true) fails :not_open
}
