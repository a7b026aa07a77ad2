// What becomes of a part of the bag after a minus, as the stock, portion and household change.
import test_tabs { BrowserTab }
import ../helpers {
  add_food, arrive, edit_size, open_with, packed, serve, set_under_stock, toggle_no_gluten,
  totals_once_served,
}

with test_tabs

fn after_minus(foods: [(Str, Int)], people: Int, food: Str, diets: [Str] = []) -> BrowserTab {
  tab = open_with(foods)
  arrive(tab, people, diets: diets)
  tab.click("One fewer {food}")
  tab
}

fn deliver(tab: BrowserTab, food: Str, count: Int) {
  tab.click("Stock")
  add_food(tab, food, count)
  tab.click("Counter")
}

test "when Edit brings the portion down, what was handed back comes off it, and isn't declined" {
  tab = after_minus([("Bread", 40), ("Pasta", 60)], 4, "Pasta")
  expect packed(tab) == ["1 × Bread", "0 × Pasta"]
  edit_size(tab, 2)
  expect packed(tab) == ["1 × Bread"]
  expect totals_once_served(tab) == ["Bread: 1 given, 0 declined", "Pasta: 0 given, 0 declined"]
}

test "when a new guess brings the portion down, what was handed back comes off it" {
  tab = after_minus([("Bread", 50), ("Pasta", 70)], 4, "Pasta")
  set_under_stock(tab, "Households expected", 100)
  expect packed(tab) == ["1 × Bread"]
}

test "what was handed back comes off a smaller portion, though the rest of it was declined" {
  tab = after_minus([("Bread", 60), ("Pasta", 60)], 8, "Bread")
  tab.click("Decline Bread")
  expect packed(tab) == ["3 × Pasta"]
  edit_size(tab, 2)
  expect packed(tab) == ["1 × Pasta"]
  expect totals_once_served(tab) == ["Bread: 0 given, 1 declined", "Pasta: 1 given, 0 declined"]
}

test "a recount leaves a bag alone whose portion has come down since a minus" {
  tab = after_minus([("Bread", 40), ("Pasta", 40), ("Rice", 40), ("Cereal", 60)], 9, "Pasta")
  edit_size(tab, 6)
  expect packed(tab) == ["1 × Bread", "1 × Rice", "1 × Cereal"]
  set_under_stock(tab, "Rice in stock", 43)
  expect packed(tab) == ["1 × Bread", "1 × Rice", "1 × Cereal"]
}

test "a portion that's changed and then changed back leaves the bag as it was after the minus" {
  tab = after_minus([("Bread", 60), ("Pasta", 60)], 8, "Pasta")
  for people in [each(2, 12), 8] { edit_size(tab, people) }
  expect packed(tab) == ["2 × Bread", "1 × Pasta"]
  expect totals_once_served(tab) == ["Bread: 2 given, 0 declined", "Pasta: 1 given, 1 declined"]
}

test "a food that's added after a minus doesn't replace what was kept" {
  set_time_limit(120s)
  tab = open_with([("Bread", 60), ("Pasta", 60)])
  for _ in 0..20 {
    arrive(tab, 4)
    serve(tab)
  }

  arrive(tab, 4)
  tab.click("One fewer Pasta")
  deliver(tab, "Rice", 20)
  expect packed(tab) == ["1 × Bread", "0 × Pasta"]
  expect totals_once_served(tab)
    == ["Bread: 21 given, 0 declined", "Pasta: 20 given, 1 declined", "Rice: 0 given, 0 declined"]
}

test "a food that's added after a minus doesn't make up what was handed back" {
  tab = after_minus([("Bread", 60), ("Pasta", 60)], 8, "Pasta")
  deliver(tab, "Rice", 5)
  expect packed(tab) == ["2 × Bread", "1 × Pasta"]
}

test "a food that's added after a minus doesn't replace a substitute" {
  tab = after_minus([("Bread", 40), ("Pasta", 40), ("Rice", 40)], 6, "Bread")
  tab.click("Decline Pasta")
  deliver(tab, "Cereal", 20)
  expect packed(tab) == ["0 × Bread", "2 × Rice"]
}

test "lifting a restriction doesn't make up what was handed back" {
  tab = after_minus([("Bread", 60), ("Rice", 60)], 4, "Rice", diets: ["No gluten"])
  toggle_no_gluten(tab)
  expect packed(tab) == ["1 × Rice"]
  expect totals_once_served(tab) == ["Bread: 0 given, 0 declined", "Rice: 1 given, 1 declined"]
}

test "a handed-back food that's then ruled out is made up" {
  tab = after_minus([("Bread", 60), ("Rice", 60)], 4, "Bread")
  toggle_no_gluten(tab)
  expect packed(tab) == ["2 × Rice"]
}

test "a handed-back food that's then removed is made up" {
  tab = after_minus([("Bread", 10), ("Rice", 120)], 4, "Bread")
  for target in ["Stock", "Edit Bread", "Remove", "Counter"] { tab.click(target) }
  expect packed(tab) == ["2 × Rice"]
}

test "after a minus, a restriction that's stated at the table gets its substitute" {
  tab = open_with([("Bread", 50), ("Rice", 50), ("Corn tortillas", 50)])
  arrive(tab, 6)
  tab.click("One fewer Rice")
  toggle_no_gluten(tab)
  expect packed(tab) == ["0 × Rice", "2 × Corn tortillas"]
}

test "a tap on the fruit doesn't cost a household any of the grains that it kept" {
  tab = open_with([("Bread", 140), ("Rice", 3), ("Apples", 100)])
  arrive(tab, 6, diets: ["No gluten"])
  tab.click("One fewer Rice")
  set_under_stock(tab, "Rice in stock", 1)
  tab.click(each("One fewer Apples", "Decline Apples"))
  set_under_stock(tab, "Rice in stock", 3)
  expect packed(tab)[0] == "2 × Rice"
}
