// The steps that the tests of a bag take, on a day with one group, and ways to read the bag.
import ./bag { Item, Part, front_bag }
import ./bag_record { Offer }
import ./catalog { common_foods }
import ./day { Day }
import ./diet { Diet }
import ./food { Count, Food }
import ./forecast { Outlook }
import ./plan { Plan }
import ./rate { Basic, Rate }

pub type Few = Int where 1 <= it <= 8
pub type Stocked = Int where 0 <= it <= 25
pub type Scarce = Int where 0 <= it <= 3

// A row of the bag or of the stock. The count goes round, so that a tap nearly always lands.
pub type Row = Int where 0 <= it <= 3

pub type Step =
  // A tap on one of the rows that have that button.
  | minus(Row)
  | plus(Row)
  | decline(Row)
  | offer_again(Row)
  // A tap that comes late from another tab, so the bag needn't have that food.
  | late_minus(food_id: Few)
  | late_decline(food_id: Few)
  // The line.
  | arrive(people: Few, diet: Diet?)
  | edit_household(people: Few, diet: Diet?)
  | call(ticket: Few)
  | serve
  | leave
  | serve_another
  | call_and_serve_another
  // The stock and the settings.
  | recount(food: Row, left: Stocked)
  | mark(food: Row)
  | add(left: Stocked)
  | remove(food: Row)
  | relabel(food: Row, like: Row)
  | expect_more(households: Few?)
  | set_basic(is_smaller: Bool)

// A test draws every kind of step, and then picks those that it's about. A `where` on the step
// would do that too, but then most of the long runs are thrown away.
pub type Run = List<Step> where it.size <= 64

fn is_at_table(step: Step) -> Bool {
  step is :minus(_) | :plus(_) | :decline(_) | :offer_again(_)
    or step is :arrive(_, _) | :edit_household(_, _) | :serve_another | :recount(_, _) | :mark(_)
}

// The steps that leave ticket 1 at the table, with the same foods on the list.
pub fn table_steps(run: [Step]) -> List<Step> { run.filter(is_at_table) }

// Those, and the steps that change the list of foods or the settings. Another household is called
// up before it's served, as it has to be on the page.
pub fn table_and_setup_steps(run: [Step]) -> List<Step> {
  run.filter_map(step => match step {
    :serve_another | :call_and_serve_another => Step.call_and_serve_another
    :add(_) | :remove(_) | :relabel(_, _) | :expect_more(_) | :set_basic(_) => step
    else => if is_at_table(step) { step } else { none }
  })
}

// The steps that can be taken whoever is at the table, or if nobody is.
pub fn line_steps(run: [Step]) -> List<Step> {
  run.filter(step => {
    step is :arrive(_, _) | :call(_) | :serve | :leave | :late_minus(_) | :late_decline(_)
      or step is :recount(_, _) | :mark(_) | :expect_more(_)
  })
}

// The foods are chicken, beans, tuna and peanut butter, so the diets overlap in every way.
pub fn protein_day(stock: [Stocked], line: [(Few, Diet?)]) -> Day {
  var day = Day()
  for at, left in stock { day.add_food(:protein, common_foods(:protein)[at], left, 0) }
  day.open()
  for (people, diet) in line { take_step(edit day, :arrive(people, diet)) }
  take_step(edit day, :expect_more(none))
  day
}

fn at_row<T: Copy>(rows: [T], row: Row) -> T? {
  if rows.is_empty() { none } else { rows[row % rows.size] }
}

// The row that a minus, a plus or a Decline lands on.
pub fn tapped_item(day: Day, step: Step) -> Item? {
  match step {
    :minus(row) => at_row(front_part(day).items.filter(item => item.count > 0), row)
    :plus(row) => at_row(front_part(day).items.filter(item => item.can_add), row)
    :decline(row) => at_row(front_part(day).items, row)
    else => none
  }
}

// The food that an Offer again lands on.
pub fn tapped_decline(day: Day, step: Step) -> Food? {
  if step is :offer_again(row) { at_row(front_part(day).declined, row) } else { none }
}

pub fn take_step(edit day: Day, step: Step) {
  (front, next) = (day.line.first()?.ticket else 1, day.line.get(1)?.ticket)
  foods = copy day.shelf(:protein).foods
  match step {
    :minus(_) | :plus(_) => if tapped_item(day, step) is some(item) {
      count = if step is :plus(_) { item.count + 1 } else { item.count - 1 }
      day.take_only(front, item.food.id, count, item.offered)
    }
    :decline(_) => if tapped_item(day, step) is some(item) { day.decline(front, item.food.id) }
    :offer_again(_) => if tapped_decline(day, step) is some(food) {
      day.offer_again(front, food.id)
    }
    :late_minus(food_id) => day.take_only(front, food_id, 1, 2)
    :late_decline(food_id) => day.decline(front, food_id)
    :arrive(people, diet) => day.arrive(people, Diet.all.filter(each => each == diet), 0)
    :edit_household(people, diet) =>
      day.correct(front, people, Diet.all.filter(each => each == diet), 0)
    :call(ticket) => day.call(ticket)
    :serve => day.serve(front, 0)
    :leave => day.leave(front, 0)
    :serve_another | :call_and_serve_another => if next is some(ticket) {
      if step is :call_and_serve_another { day.call(ticket) }
      day.serve(ticket, 0)
    }
    :recount(row, left) => if at_row(foods, row) is some(food) {
      day.recount_food(:protein, food.id, left, 0)
    }
    :mark(row) => if at_row(foods, row) is some(food) {
      day.mark_food(:protein, food.id, not food.is_marked)
    }
    :add(left) => if foods.size < 5 {
      day.add_food(:protein, common_foods(:protein)[foods.size], left, 0)
    }
    :remove(row) => if at_row(foods, row) is some(food) and food.given == 0 and foods.size > 1 {
      day.remove_food(:protein, food.id, 0)
    }
    :relabel(row, like) => if at_row(foods, row) is some(food) {
      day.relabel_food(:protein, food.id, common_foods(:protein)[like], 0)
    }
    :expect_more(households) => day.set_outlook(
      Outlook { households: households else 1, is_line_closed: households is none },
      0,
    )
    :set_basic(is_smaller) =>
      day.set_basic(:protein, Basic(if is_smaller { Rate.per_four } else { Rate.per_two }), 0)
  }
}

pub fn front_part(day: Day) -> Part { front_bag(day)[0] }

pub fn front_plan(day: Day) -> Plan { day.shelf(:protein).plan(day.line[0], day.others(0)) }

pub fn size_of(part: Part) -> Int { part.items.sum(item => item.count) }

pub fn count_of(part: Part, id: Int) -> Int {
  part.items.sum(item => if item.food.id == id { item.count } else { 0 })
}

// How many the bag has of each of the four foods that the day began with.
pub fn counts_shown(day: Day) -> List<Count> {
  parts = front_bag(day)
  List<Count>.filled_by(4, at => parts.sum(part => count_of(part, at + 1)))
}

pub fn set_aside_for_others(day: Day) -> List<Int> {
  front_plan(day).reserve.held[1..].map(row => row.sum())
}

// What the bag at the table has of each food, by its id, and how many it was offered.
pub type Shown = Map<Int, Offer>

pub fn shown(day: Day) -> Shown {
  var offers = Shown()
  plan = front_plan(day)
  for at, kept in plan.reserve.held[0] {
    offers[plan.reserve.foods[at].id] = Offer { kept, offered: kept + plan.handed_back[at] }
  }

  offers
}

pub fn kept_of(day: Day, bag: Shown) -> List<Count> {
  day.shelf(:protein).foods.map(food => bag.get(food.id)?.kept else 0)
}
