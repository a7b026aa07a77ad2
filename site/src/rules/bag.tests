// Random days, in which each bag that's shown is held to the brief's rules by plain counting.
import ./catalog { common_foods }
import ./diet { Diet }
import ./forecast { Outlook }

type Few = Int where 1 <= it <= 8
type Stocked = Int where 0 <= it <= 25

type Step =
  | arrive(people: Few, diet: Diet?)
  | decline(food: Few)
  | hand_back(food: Few)
  | recount(food: Few, left: Stocked)
  | call(ticket: Few)
  | expect_more(households: Few?)
  | leave
  | serve

// The foods are chicken, beans, tuna and peanut butter, so the diets overlap in every way.
fn protein_day(stock: [Stocked]) -> Day {
  var day = Day()
  for at, left in stock { day.add_food(:protein, common_foods(:protein)[at], left, 0) }
  day.set_outlook(Outlook { is_line_closed: true }, 0)
  day.open()
  day
}

fn take_step(edit day: Day, step: Step) {
  front = day.line.first()?.ticket else 1
  match step {
    :arrive(people, diet) => day.arrive(people, Diet.all.filter(each => each == diet), 0)
    :decline(food) => day.revise(front, 0, home => home.decline(food))
    :hand_back(food) => day.revise(front, 0, home => home.take_only(food, 1, 2))
    :recount(food, left) => day.recount_food(:protein, food, left, 0)
    :call(ticket) => day.call(ticket)
    :expect_more(households) => day.set_outlook(
      Outlook { households: households else 1, is_line_closed: households is none },
      0,
    )
    :leave => day.leave(front, 0)
    :serve => day.serve(front, 0)
  }
}

// By Hall's theorem, every household can have its share just if each set of foods has enough for
// the households that accept nothing outside it.
fn can_cover(foods: [Food], line: [Household]) -> Bool {
  for chosen in 0..(1 << foods.size) {
    outside = foods.filter(food => (chosen >> (food.id - 1)) & 1 == 0)
    inside = foods.sum(food => food.left) - outside.sum(food => food.left)
    confined = line.filter(home => not home.accepts_any(outside))
    if confined.sum(home => (home.people + 1) / 2) > inside { return false }
  }

  true
}

fn check_front_bag(day: Day) {
  household = day.line.first() else return
  part = front_bag(day)[0]
  var served = copy day
  served.serve(household.ticket, 0)
  (before, after) = (day.shelf(:protein), served.shelf(:protein))

  for at, food in before.foods {
    shown = part.items.sum(item => if item.food.id == food.id { item.count } else { 0 })
    expect after.foods[at].left == food.left - shown
    expect shown == 0 or household.accepts(food)
  }

  // Neither extras nor a basic share take what the rest of the line could have counted on.
  others = served.line.filter(other => other.accepts_any(before.foods))
  could_cover =
    can_cover(before.foods, others + [household]) and not before.basic.is_above(before.rate)
  if part.extras > 0 or could_cover { expect can_cover(after.foods, others) }
  if could_cover {
    expect part.items.sum(item => item.offered) >= (household.people + 1) / 2
  }
}

test "each bag is safe, is what leaves the stock, and leaves the line its share" (
  stock: [Stocked; 4],
  first: [(Few, Diet?); 3],
  steps: List<Step>,
) {
  var day = protein_day(stock)
  for (people, diet) in first { take_step(edit day, :arrive(people, diet)) }
  for step in steps {
    check_front_bag(day)
    take_step(edit day, step) catch :not_in_line | :no_such_food {}
  }
}

test "a very long line is served down to the last item" {
  set_time_limit(60s)
  var day = protein_day([25, 25, 25, 25])
  for ticket in 1..=300 { day.arrive(ticket % 99 + 1, [Diet.all[ticket % 8]], 0) }
  for ticket in 1..=300 { day.serve(ticket, 0) }
  expect day.shelf(:protein).left() == 0
  expect day.visits[200..].sum(visit => visit.items.sum()) >= 33
}

// A row of the bag. The count goes round, so that a tap nearly always lands on a button.
type Row = Int where 0 <= it <= 3

// What can happen while ticket 1 is at the table.
type Tap =
  | minus(Row)
  | plus(Row)
  | decline(Row)
  | offer_again(Row)
  | edit_household(people: Few, diet: Diet?)
  | recount(food: Row, left: Stocked)
  | arrive(people: Few, diet: Diet?)
  | serve_another

// The volunteer's own note of a food that has been handed back.
data Note { kept: Count, handed_back: Count }
type Notes = Map<Int, Note>

fn at_row<T: Copy>(rows: [T], row: Row) -> T? {
  if rows.is_empty() { none } else { rows[row % rows.size] }
}

fn size_of(part: Part) -> Int { part.items.sum(item => item.count) }

fn count_of(part: Part, id: Int) -> Int {
  part.items.sum(item => if item.food.id == id { item.count } else { 0 })
}

// Taps minus or plus, which changes nothing else in a bag that isn't short.
fn tap_count(edit day: Day, edit notes: Notes, item: Item, change: Int) {
  (before, id, count) = (front_bag(day)[0], item.food.id, item.count + change)
  day.revise(1, 0, home => home.take_only(id, count, item.offered))
  handed_back = max(0, (notes.get(id)?.handed_back else 0) - change)
  notes[id] = Note { kept: count, handed_back }
  if count >= item.offered { notes.retain((each, _) => each != id) }

  after = front_bag(day)[0]
  if before.shortfall is not none { return }
  expect size_of(after) <= size_of(before) + change
  if after.shortfall is not none { return }
  for other in 1..=4 {
    expect count_of(after, other) == count_of(before, other) + if other == id { change } else { 0 }
  }
}

fn tap_decline(edit day: Day, edit notes: Notes, item: Item) {
  before = front_bag(day)[0]
  day.revise(1, 0, home => home.decline(item.food.id))
  after = front_bag(day)[0]

  // If none of the food was kept, it's what was handed back that is declined.
  var due = size_of(before)
  if item.count == 0 {
    due += item.offered
    notes.retain((id, _) => id != item.food.id)
  }

  if before.shortfall is none { expect size_of(after) <= due }
  if size_of(after) >= due { return }

  // The bag is short, so there must be nothing that it could have had.
  foods = day.shelf(:protein).foods
  rest = foods.map(food => Food { ..food, left: food.left - count_of(after, food.id) })
  others = day.line[1..].filter(other => other.accepts_any(foods))
  var reason = Shortfall.nothing_else
  for at, food in rest {
    most = notes.get(food.id)?.kept else Int.max_value()
    if food.left == 0 or not day.line[0].accepts(food) or count_of(after, food.id) >= most {
      continue
    }

    var without = copy rest
    without[at].left -= 1
    expect not can_cover(without, others)
    reason = :set_aside
  }

  expect after.shortfall == reason
}

fn tap(edit day: Day, edit notes: Notes, step: Tap) {
  part = front_bag(day)[0]
  match step {
    :minus(row) => if at_row(part.items.filter(item => item.count > 0), row) is some(item) {
      tap_count(edit day, edit notes, item, -1)
    }
    :plus(row) => if at_row(part.items.filter(item => item.count < item.offered), row)
        is some(item) {
      tap_count(edit day, edit notes, item, 1)
    }
    :decline(row) => if at_row(part.items, row) is some(item) {
      tap_decline(edit day, edit notes, item)
    }
    :offer_again(row) => if at_row(part.declined, row) is some(food) {
      day.revise(1, 0, home => home.reconsider(food.id))
    }
    :edit_household(people, diet) => day.revise(1, 0, home => {
      (home.people, home.diets) = (people, Diet.all.filter(each => each == diet))
    })
    :recount(food, left) => take_step(edit day, :recount(food + 1, left))
    :arrive(people, diet) => take_step(edit day, :arrive(people, diet))
    :serve_another => if day.line.get(1)?.ticket is some(ticket) { day.serve(ticket, 0) }
  }
}

test "whatever is tapped, a bag is short only by what was handed back, or it says why" (
  stock: [Stocked; 4],
  first: [(Few, Diet?); 3],
  taps: List<Tap>,
) {
  var day = protein_day(stock), notes = Notes()
  for (people, diet) in first { take_step(edit day, :arrive(people, diet)) }
  for step in taps {
    tap(edit day, edit notes, step)
    part = front_bag(day)[0]
    for id, note in notes { expect count_of(part, id) <= note.kept }
    handed_back = notes.values().sum(note => note.handed_back)
    if part.shortfall is none {
      expect size_of(part) + handed_back >= day.shelf(:protein).portion(day.line[0])
    }
  }
}
