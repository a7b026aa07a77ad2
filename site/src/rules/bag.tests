// Random days, in which each bag that's shown is held to the brief's rules by plain counting.
import ./catalog { common_foods }
import ./diet { Diet }
import ./forecast { Outlook }

type Few = Int where 1 <= it <= 8
type Stocked = Int where 0 <= it <= 25

type Step =
  | arrive(people: Few, diet: Diet?)
  | decline(food: Few)
  | hand_back(food: Few)
  | recount(food: Few, left: Stocked)
  | call(ticket: Few)
  | expect_more(households: Few?)
  | leave
  | serve

// The foods are chicken, beans, tuna and peanut butter, so the diets overlap in every way.
fn protein_day(stock: [Stocked]) -> Day {
  var day = Day()
  for at, left in stock { day.add_food(:protein, common_foods(:protein)[at], left, 0) }
  day.set_outlook(Outlook { is_line_closed: true }, 0)
  day.open()
  day
}

fn take_step(edit day: Day, step: Step) {
  front = day.line.first()?.ticket else 1
  match step {
    :arrive(people, diet) => day.arrive(people, Diet.all.filter(each => each == diet), 0)
    :decline(food) => day.revise(front, 0, home => home.decline(food))
    :hand_back(food) => day.revise(front, 0, home => home.take_only(food, 1, 2))
    :recount(food, left) => day.recount_food(:protein, food, left, 0)
    :call(ticket) => day.call(ticket)
    :expect_more(households) => day.set_outlook(
      Outlook { households: households else 1, is_line_closed: households is none },
      0,
    )
    :leave => day.leave(front, 0)
    :serve => day.serve(front, 0)
  }
}

// By Hall's theorem, every household can have its share just if each set of foods has enough for
// the households that accept nothing outside it.
fn can_cover(foods: [Food], line: [Household]) -> Bool {
  for chosen in 0..(1 << foods.size) {
    outside = foods.filter(food => (chosen >> (food.id - 1)) & 1 == 0)
    inside = foods.sum(food => food.left) - outside.sum(food => food.left)
    confined = line.filter(home => not home.accepts_any(outside))
    if confined.sum(home => (home.people + 1) / 2) > inside { return false }
  }

  true
}

fn check_front_bag(day: Day) {
  household = day.line.first() else return
  part = front_bag(day)[0]
  var served = copy day
  served.serve(household.ticket, 0)
  (before, after) = (day.shelf(:protein), served.shelf(:protein))

  for at, food in before.foods {
    shown = part.items.sum(item => if item.food.id == food.id { item.count } else { 0 })
    expect after.foods[at].left == food.left - shown
    expect shown == 0 or household.accepts(food)
  }

  // Neither extras nor a basic share take what the rest of the line could have counted on.
  others = served.line.filter(other => other.accepts_any(before.foods))
  could_cover =
    can_cover(before.foods, others + [household]) and not before.basic.is_above(before.rate)
  if part.extras > 0 or could_cover { expect can_cover(after.foods, others) }
  if could_cover {
    expect part.items.sum(item => item.offered) >= (household.people + 1) / 2
  }
}

test "each bag is safe, is what leaves the stock, and leaves the line its share" (
  stock: [Stocked; 4],
  first: [(Few, Diet?); 3],
  steps: List<Step>,
) {
  var day = protein_day(stock)
  for (people, diet) in first { take_step(edit day, :arrive(people, diet)) }
  for step in steps {
    check_front_bag(day)
    take_step(edit day, step) catch :not_in_line | :no_such_food {}
  }
}

test "a very long line is served down to the last item" {
  set_time_limit(60s)
  var day = protein_day([25, 25, 25, 25])
  for ticket in 1..=300 { day.arrive(ticket % 99 + 1, [Diet.all[ticket % 8]], 0) }
  for ticket in 1..=300 { day.serve(ticket, 0) }
  expect day.shelf(:protein).left() == 0
  expect day.visits[200..].sum(visit => visit.items.sum()) >= 33
}
