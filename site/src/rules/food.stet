// A kind of food that came on the truck, and where its items have gone.
import ./diet { Diet, Ingredient, forbids }

pub table Group | label: Str   | emoji: Str {
  protein       | "Protein"    | "🍗"
  grains        | "Grains"     | "🌾"
  vegetables    | "Vegetables" | "🥕"
  fruit         | "Fruit"      | "🍎"
  dairy         | "Dairy"      | "🥛"
}

pub const max_stock = 99_999

// An item is whatever is handed over in one piece, such as a can, a loaf or a bag of apples.
pub type Count = Int where it >= 0
pub type Stock = Int where 0 <= it <= max_stock, "Enter a whole number from 0 to 99,999."

pub data Label { name: Text, emoji: Text, contains: List<Ingredient> = [] }

pub data Food {
  key id: Int,
  label: Label,
  left: Count,
  given: Count = 0,
  // How many times an item was offered and turned down. Those items are still counted in `left`.
  declined: Count = 0,
  // Whether it's marked Give first, as a food that won't keep is.
  is_marked: Bool = false,
}

pub fn Food.suits(self, diet: Diet) -> Bool {
  not @label.contains.any(ingredient => forbids(diet, ingredient))
}

// The ids of the foods that come before the others. If all are marked, none does.
pub fn firsts(foods: [Food]) -> List<Int> {
  marked = foods.filter(food => food.is_marked).map(food => food.id)
  if marked.size == foods.size { [] } else { marked }
}

// Whether this is the same food, with `count` more of it given out.
pub spec fn Food.has_given(self, before: Food, count: Int) -> Bool {
  @id == before.id
    and @label == before.label
    and @is_marked == before.is_marked
    and @left == before.left - count
    and @given == before.given + count
}

pub spec fn are_distinct(foods: [Food]) -> Bool {
  every at, food in foods {
    every other_at, other in foods { at == other_at or food.id != other.id }
  }
}
