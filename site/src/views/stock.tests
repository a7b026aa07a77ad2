import test_tabs { css, open_tab, role }
import ../helpers { add_food }

with test_tabs

test "a common food is added with its count and ingredients, and is still there after a reload" {
  tab = open_tab("/")
  add_food(tab, "Ham", 12)
  tab.reload()
  expect tab.texts(css(".food small")) == ["Meat, Pork"]
  expect tab.value("Ham in stock") == "12"
  expect not tab.is_visible("Add Ham") and tab.is_visible("Add Eggs")
}

test "a new food isn't saved until it has a name, a count and a word on its ingredients" {
  tab = open_tab("/")
  tab.click("Add other grains")
  tab.click("Save")
  expect tab.texts(css("dialog [role=alert]")) == ["Give the food a name."]
  tab.type("Name", " Granola ")
  tab.click("Save")
  expect tab.texts(css("dialog [role=alert]")) == ["Say how many came."]
  tab.type("How many", "30")
  tab.click("Save")
  expect tab.texts(css("dialog [role=alert]"))
    == ["Mark what it contains, or tick “None of these”."]
  tab.click("None of these")
  tab.click("Nuts")
  expect not tab.is_checked("None of these")
  tab.click("Gluten")
  tab.click("Save")
  expect tab.texts(css(".food strong")) == ["Granola"]
  expect tab.texts(css(".food small")) == ["Gluten, Nuts"]
}

test "the same food can't be listed twice, and a canceled form is forgotten" {
  tab = open_tab("/")
  add_food(tab, "Rice", 5)
  tab.click("Add other grains")
  tab.type("Name", "RICE")
  tab.click("Save")
  expect tab.is_visible("That's already on the list. Change its count there.")
  tab.click("Cancel")
  tab.click("Add other grains")
  expect tab.value("Name") == ""
}

test "a count that isn't a whole number of items is refused" {
  tab = open_tab("/")
  add_food(tab, "Rice", 5)
  tab.type("Rice in stock", each("-3", "2.5", "lots", "100000", ""))
  tab.press("enter")
  tab.reload()
  expect tab.value("Rice in stock") == "5"
}

test "a recount, an edit and a removal can each be undone" {
  tab = open_tab("/")
  expect tab.is_disabled("Undo")
  add_food(tab, "Rice", 5)
  tab.type("Rice in stock", "8")
  tab.press("enter")
  tab.click("Edit Rice")
  tab.type("Name", "Wild rice")
  tab.click("Save")
  tab.click("Edit Wild rice")
  tab.click("Remove")
  expect tab.count(css(".food")) == 0

  tab.click("Undo")
  expect tab.value("Wild rice in stock") == "8"
  tab.click("Undo")
  expect tab.value("Rice in stock") == "8"
  expect tab.texts(css(".undo small")) == ["recounting Rice"]
  tab.click("Undo")
  expect tab.value("Rice in stock") == "5"
}

test "Undo doesn't erase what another tab has done" {
  (first, second) = (open_tab("/"), open_tab("/"))
  add_food(first, "Rice", 5)
  add_food(second, "Milk", 7)
  expect first.is_disabled("Undo")
  second.click("Undo")
  expect first.texts(css(".food strong")) == ["Rice"]
}
