// Serving and editing the household at the table, in one tab or two.
import test_tabs { css, open_tab }
import ../helpers { arrive, grain_day, in_stock, packed, portions, progress, serve }

with test_tabs

test "a household is served its bag, which comes out of the stock" {
  tab = grain_day()
  expect tab.is_visible("Nobody is at the table")
  arrive(tab, 5)
  expect packed(tab) == ["2 × Bread", "1 × Rice"]
  expect portions(tab) == ["1 per 2 people"]
  expect tab.is_visible("Served #1 · 3 items")
  serve(tab)
  expect progress(tab) == ["1", "0", "59"]
  expect (in_stock(tab, "Bread"), in_stock(tab, "Rice")) == ("68", "69")
}

test "a restriction that's stated at the table changes the bag, and no decline gets round it" {
  tab = grain_day()
  arrive(tab, 4)
  tab.click("Edit")
  tab.type("People", "6")
  tab.click(css("dialog button", text: "No gluten"))
  tab.click("Save")
  expect packed(tab) == ["3 × Rice"] and tab.is_visible("substitute")
  expect tab.is_visible("Not for them: Bread")
  tab.click("Decline Rice")
  expect packed(tab).is_empty()
}

test "correcting a food's ingredients takes it out of the bag at once" {
  tab = grain_day()
  arrive(tab, 4, diets: ["No soy"])
  tab.click("Stock")
  tab.click("Edit Bread")
  tab.click("Soy")
  tab.click("Save")
  tab.click("Counter")
  expect packed(tab) == ["2 × Rice"]
}

test "a double tap serves one household, and Undo puts it and its food back" {
  tab = grain_day()
  for _ in 0..3 { arrive(tab, 4) }
  tab.double_click(css(".serve"))
  expect progress(tab)[..2] == ["1", "2"]
  tab.click("Undo")
  expect progress(tab)[..2] == ["0", "3"] and in_stock(tab, "Rice") == "70"
}

test "a household that leaves takes nothing, and isn't counted as served" {
  tab = grain_day()
  arrive(tab, 4)
  arrive(tab, 1)
  tab.double_click("Left the line")
  expect progress(tab)[..2] == ["0", "1"] and in_stock(tab, "Rice") == "70"
}

test "one tab taps arrivals while another serves, and an open form doesn't move to the next" {
  door = grain_day()
  counter = open_tab("/")
  arrive(door, 4)
  arrive(door, 2)
  door.click("Edit")
  serve(counter)
  expect door.count(css("dialog")) == 0
  arrive(door, 3)
  expect progress(counter) == ["1", "2", "57"] and progress(door) == progress(counter)
}

test "saving an open form doesn't erase a restriction that another tab has marked" {
  (counter, door) = (grain_day(), open_tab("/"))
  arrive(door, 4)
  counter.click("Edit")
  door.click("Edit")
  door.click(css("dialog button", text: "No gluten"))
  door.click("Save")
  counter.type("People", "6")
  counter.click("Save")
  expect packed(counter) == ["3 × Rice"]
}
