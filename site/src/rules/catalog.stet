// Foods that often come on a truck, with what they usually contain.
import ./diet { Ingredient }
import ./food { Group, Label }

fn label(emoji: Str, name: Str, contains: List<Ingredient> = []) -> Label {
  Label { name, emoji, contains }
}

pub fn common_foods(group: Group) -> List<Label> {
  match group {
    :protein => [
      label("🍗", "Chicken", contains: [:meat]),
      label("🫘", "Black beans"),
      label("🐟", "Canned tuna", contains: [:fish]),
      label("🥜", "Peanut butter", contains: [:nuts]),
      label("🥚", "Eggs", contains: [:egg]),
      label("🥩", "Ground beef", contains: [:meat]),
      label("🍖", "Ham", contains: [:meat, :pork]),
    ]
    :grains => [
      label("🍞", "Bread", contains: [:gluten]),
      label("🍝", "Pasta", contains: [:gluten]),
      label("🍚", "Rice"),
      label("🥣", "Cereal", contains: [:gluten]),
      label("🫓", "Corn tortillas"),
    ]
    :vegetables => [
      label("🥕", "Carrots"),
      label("🥔", "Potatoes"),
      label("🥬", "Cabbage"),
      label("🧅", "Onions"),
      label("🥫", "Canned tomatoes"),
      label("🌽", "Corn"),
    ]
    :fruit => [
      label("🍎", "Apples"),
      label("🍊", "Oranges"),
      label("🍌", "Bananas"),
      label("🍑", "Canned peaches"),
    ]
    :dairy => [
      label("🥛", "Milk", contains: [:dairy]),
      label("🧀", "Cheese", contains: [:dairy]),
      label("🧃", "Soy milk", contains: [:soy]),
      label("🍶", "Yogurt", contains: [:dairy]),
    ]
  }
}
