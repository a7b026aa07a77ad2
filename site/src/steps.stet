// Each thing that a volunteer can do to the day, with the name that Undo gives it.
import ./pantry { change_day }
import ./rules/food { Food, Group, Label, Stock }
import ./rules/rate { Basic }

pub fn add_food(group: Group, label: Label, count: Stock) {
  change_day("adding {label.name}", (day, now) => day.add_food(group, label, count, now))
}

pub fn relabel_food(group: Group, id: Int, label: Label) {
  change_day("editing {label.name}", (day, now) => day.relabel_food(group, id, label, now))
}

pub fn recount_food(group: Group, food: Food, left: Stock) {
  change_day(
    "recounting {food.label.name}",
    (day, now) => day.recount_food(group, food.id, left, now),
  )
}

pub fn remove_food(group: Group, food: Food) {
  change_day("removing {food.label.name}", (day, now) => day.remove_food(group, food.id, now))
}

pub fn set_basic(group: Group, basic: Basic) {
  change_day("the basic share", (day, now) => day.set_basic(group, basic, now))
}
