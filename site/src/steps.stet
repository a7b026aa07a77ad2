// Each thing that a volunteer can do to the day, with the name that Undo gives it.
import ./next_arrival
import ./pantry { change_day }
import ./rules/bag { Item }
import ./rules/diet { Diet }
import ./rules/forecast { Outlook }
import ./rules/household { People, Ticket }
import ./rules/food { Count, Food, Group, Label, Stock }
import ./rules/rate { Basic }

pub fn add_food(group: Group, label: Label, count: Stock) {
  change_day("adding {label.name}", (day, now) => day.add_food(group, label, count, now))
}

pub fn relabel_food(group: Group, id: Int, label: Label) {
  change_day("editing {label.name}", (day, now) => day.relabel_food(group, id, label, now))
}

pub fn recount_food(group: Group, food: Food, left: Stock) {
  change_day(
    "recounting {food.label.name}",
    (day, now) => day.recount_food(group, food.id, left, now),
  )
}

pub fn mark_food(group: Group, food: Food, is_marked: Bool) {
  verb = if is_marked { "marking" } else { "unmarking" }
  change_day("{verb} {food.label.name}", (day, _) => day.mark_food(group, food.id, is_marked))
}

pub fn remove_food(group: Group, food: Food) {
  change_day("removing {food.label.name}", (day, now) => day.remove_food(group, food.id, now))
}

pub fn set_basic(group: Group, basic: Basic) {
  change_day("the basic share", (day, now) => day.set_basic(group, basic, now))
}

pub fn set_outlook(outlook: Outlook) {
  change_day("the forecast", (day, now) => day.set_outlook(outlook, now))
}

// The household has the restrictions that are marked for the next arrival.
pub fn arrive(people: People) {
  diets = next_arrival.take_diets()
  change_day(
    "a household of {people}",
    (day, now) => day.arrive(people, diets, now),
    kind: :arrival(diets),
  )
}

pub fn correct_household(ticket: Ticket, people: People, diets: [Diet]) {
  change_day("editing #{ticket}", (day, now) => day.correct(ticket, people, diets, now))
}

pub fn call(ticket: Ticket) {
  change_day("calling #{ticket}", (day, _) => day.call(ticket))
}

pub fn leave(ticket: Ticket) {
  change_day("#{ticket} leaving", (day, now) => day.leave(ticket, now))
}

pub fn decline(ticket: Ticket, food: Food) {
  change_day("declining {food.label.name}", (day, _) => day.decline(ticket, food.id))
}

pub fn offer_again(ticket: Ticket, food: Food) {
  change_day("taking {food.label.name}", (day, _) => day.offer_again(ticket, food.id))
}

pub fn take_only(ticket: Ticket, item: Item, count: Count) {
  change_day("{item.food.label.name} × {count}", (day, _) => {
    day.take_only(ticket, item.food.id, count, item.offered)
  })
}

pub fn serve(ticket: Ticket) {
  change_day("serving #{ticket}", (day, now) => day.serve(ticket, now))
}

pub fn close_day() { change_day("closing the day", (day, _) => day.close()) }

// The page's Undo. An arrival's restrictions are marked again, since it's often just its size that
// was wrong.
pub fn undo() {
  if pantry.undo_step() is some(:arrival(diets)) { next_arrival.restore(diets) }
}
