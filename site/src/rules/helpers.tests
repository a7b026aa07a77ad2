import ./diet { Diet, Ingredient }
import ./food { Count, Food, Label }
import ./household { Household, People, Ticket }

pub fn food_of(id: Int, name: Str, left: Count, contains: List<Ingredient> = []) -> Food {
  Food { id, label: Label { name, emoji: "", contains }, left }
}

pub fn home(ticket: Ticket, people: People, diets: List<Diet> = []) -> Household {
  Household { ticket, people, diets }
}
