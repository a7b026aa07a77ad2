import test_tabs { BrowserTab, css, open_tab, role, wait }
import ../helpers {
  add_food, arrive, close_day, open_with, packed, portions, serve, set_field, set_under_stock,
  start_new_day, tap_give_first,
}

with test_tabs

test "a common food is added with its count and ingredients, and is still there after a reload" {
  tab = open_tab("/")
  add_food(tab, "Ham", 12)
  tab.reload()
  expect tab.texts(css(".food small")) == ["Meat, Pork"]
  expect tab.value("Ham in stock") == "12"
  expect not tab.is_visible("Add Ham") and tab.is_visible("Add Eggs")
}

test "a new food isn't saved until it has a name, a count and a word on its ingredients" {
  tab = open_tab("/")
  tab.click("Add other grains")
  tab.click("Save")
  expect tab.texts(css("dialog [role=alert]")) == ["Give the food a name."]
  tab.type("Name", " Granola ")
  tab.click("Save")
  expect tab.texts(css("dialog [role=alert]")) == ["Say how many came."]
  tab.type("How many", "30")
  tab.click("Save")
  expect tab.texts(css("dialog [role=alert]"))
    == ["Mark what it contains, or tick “None of these”."]
  tab.click("None of these")
  tab.click("Nuts")
  expect not tab.is_checked("None of these")
  tab.click("Gluten")
  tab.click("Save")
  expect tab.texts(css(".food strong")) == ["Granola"]
  expect tab.texts(css(".food small")) == ["Gluten, Nuts"]
}

test "the same food can't be listed twice, and a canceled form is forgotten" {
  tab = open_tab("/")
  add_food(tab, "Rice", 5)
  tab.click("Add other grains")
  tab.type("Name", "RICE")
  tab.click("Save")
  expect tab.is_visible("That's already on the list. Change its count there.")
  tab.click("Cancel")
  tab.click("Add other grains")
  expect tab.value("Name") == ""
}

test "a count that isn't a whole number of items is refused" {
  tab = open_tab("/")
  add_food(tab, "Rice", 5)
  tab.type("Rice in stock", each("-3", "2.5", "lots", "100000", ""))
  tab.press("enter")
  tab.reload()
  expect tab.value("Rice in stock") == "5"
}

test "a recount, an edit and a removal can each be undone" {
  tab = open_tab("/")
  expect tab.is_disabled("Undo")
  add_food(tab, "Rice", 5)
  tab.type("Rice in stock", "8")
  tab.press("enter")
  tab.click("Edit Rice")
  tab.type("Name", "Wild rice")
  tab.click("Save")
  tab.click("Edit Wild rice")
  tab.click("Remove")
  expect tab.count(css(".food")) == 0

  tab.click("Undo")
  expect tab.value("Wild rice in stock") == "8"
  tab.click("Undo")
  expect tab.value("Rice in stock") == "8"
  expect tab.texts(css(".undo small")) == ["recounting Rice"]
  tab.click("Undo")
  expect tab.value("Rice in stock") == "5"
}

test "Undo doesn't erase what another tab has done" {
  (first, second) = (open_tab("/"), open_tab("/"))
  add_food(first, "Rice", 5)
  add_food(second, "Milk", 7)
  expect first.is_disabled("Undo")
  second.click("Undo")
  expect first.texts(css(".food strong")) == ["Rice"]
}

fn is_marked(tab: BrowserTab, name: Str) -> Bool { tab.is_checked("Give first: {name}") }

test "a mark changes its group's part of the bag at the table, and Undo takes that back" {
  tab = open_with([("Bread", 60), ("Pasta", 60), ("Apples", 45), ("Oranges", 45)])
  arrive(tab, 4)
  one_of_each: List<Text> = ["1 × Bread", "1 × Pasta", "1 × Apples", "1 × Oranges"]
  expect packed(tab) == one_of_each
  tap_give_first(tab, ["Bread"])
  expect packed(tab) == ["2 × Bread", "1 × Apples", "1 × Oranges"]
  expect tab.texts(css(".undo small")) == ["marking Bread"]
  tab.click("Undo")
  expect packed(tab) == one_of_each
}

test "a second tap unmarks a food, which can be undone, and an edit or a recount keeps the mark" {
  tab = open_tab("/")
  add_food(tab, "Bread", 5)
  expect not is_marked(tab, "Bread")
  for _ in 0..2 { tab.click("Give first: Bread") }
  expect not is_marked(tab, "Bread") and tab.texts(css(".undo small")) == ["unmarking Bread"]
  tab.click("Undo")
  set_field(tab, "Bread in stock", 8)
  tab.click("Edit Bread")
  tab.type("Name", "Rolls")
  tab.click("Save")
  expect is_marked(tab, "Rolls")
}

test "a form that was open doesn't erase another tab's mark" {
  (first, second) = (open_tab("/"), open_tab("/"))
  add_food(first, "Bread", 5)
  first.click("Edit Bread")
  second.click("Give first: Bread")
  first.type("Name", "Rolls")
  first.click("Save")
  expect is_marked(first, "Rolls") and is_marked(second, "Rolls")
}

test "the other foods are reached once the marked one runs out" {
  tab = open_with([("Bread", 3), ("Pasta", 117)])
  tap_give_first(tab, ["Bread"])
  for _ in 0..3 { arrive(tab, 4) }
  expect packed(tab) == ["2 × Bread"]
  serve(tab)
  expect packed(tab) == ["1 × Bread", "1 × Pasta"]
  serve(tab)
  expect packed(tab) == ["2 × Pasta"]
}

test "a substitute is a marked food if it can be" {
  tab = open_with([("Bread", 30), ("Cereal", 30), ("Pasta", 60)])
  tap_give_first(tab, ["Bread", "Cereal"])
  arrive(tab, 4)
  expect packed(tab) == ["1 × Bread", "1 × Cereal"]
  tab.click("Decline Bread")
  expect packed(tab) == ["2 × Cereal"]
  wait(1s)
  tab.click("Decline Cereal")
  expect packed(tab) == ["2 × Pasta"]
}

test "a part that has had a minus keeps its foods, and the next bag follows the mark" {
  tab = open_with([("Bread", 60), ("Pasta", 60)])
  arrive(tab, 8)
  expect packed(tab) == ["2 × Bread", "2 × Pasta"]
  tab.click("One fewer Pasta")
  tap_give_first(tab, ["Bread"])
  expect packed(tab) == ["2 × Bread", "1 × Pasta"]
  serve(tab)
  arrive(tab, 4)
  expect packed(tab) == ["2 × Bread"]
}

test "after a minus, substitutes stay through a mark, a tap in another group and a reload" {
  tab = open_with([("Bread", 40), ("Pasta", 40), ("Rice", 40), ("Apples", 90)])
  arrive(tab, 8)
  for target in ["One fewer Pasta", "One more Pasta", "Decline Bread"] {
    tab.click(target)
    wait(1s)
  }

  expect packed(tab) == ["2 × Pasta", "2 × Rice", "3 × Apples"]
  tap_give_first(tab, ["Rice"])
  tab.click("One fewer Apples")
  tab.reload()
  expect packed(tab) == ["2 × Pasta", "2 × Rice", "2 × Apples"]
}

test "a mark doesn't reconsider the portions, and a recount's extras are the marked food" {
  tab = open_with([("Bread", 60), ("Pasta", 60)])
  arrive(tab, 4)
  wait(110m)
  tap_give_first(tab, ["Bread"])
  expect packed(tab) == ["2 × Bread"] and portions(tab) == ["1 per 2 people"]
  set_under_stock(tab, "Bread in stock", 61)
  expect packed(tab) == ["6 × Bread"] and portions(tab) == ["3 per 2 people"]
}

fn after_25_households(marked: [Str]) -> BrowserTab {
  tab = open_with([("Bread", 60), ("Pasta", 60)])
  tap_give_first(tab, marked)
  for _ in 0..25 {
    arrive(tab, 4)
    serve(tab)
  }

  tab.click("Totals")
  expect tab.is_visible("No portion has had to change.")
  tab
}

test "a marked food goes first all day, and is still marked in the next" {
  tab = after_25_households(["Bread"])
  expect tab.texts(css(".foods td")) == [
    "Bread", "Grains", "50", "0", "10",
    "Pasta", "Grains", "0", "0", "60",
  ]
  close_day(tab)
  start_new_day(tab)
  tab.reload()
  expect tab.value("Bread in stock") == "10" and is_marked(tab, "Bread")
  expect tab.value("Pasta in stock") == "60" and not is_marked(tab, "Pasta")
}

test "with both foods marked, or neither, they run down together" {
  tab = after_25_households(["Bread", "Pasta"][..each(0, 2)])
  expect tab.texts(css(".foods td")) == [
    "Bread", "Grains", "25", "0", "35",
    "Pasta", "Grains", "25", "0", "35",
  ]
}

test "a food that's removed and listed again has its usual ingredients" {
  tab = open_with([("Rice", 120)])
  arrive(tab, 4, diets: ["No gluten"])
  expect packed(tab) == ["2 × Rice"]
  for target in ["Stock", "Edit Rice", "Gluten", "Save", "Counter"] { tab.click(target) }
  expect packed(tab).is_empty()
  for target in ["Stock", "Edit Rice", "Remove"] { tab.click(target) }
  add_food(tab, "Rice", 120)
  tab.click("Counter")
  expect packed(tab) == ["2 × Rice"]
}
