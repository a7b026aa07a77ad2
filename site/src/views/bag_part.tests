// Decline, minus and plus on a part of the bag, and the reasons that a short part gives.
import test_tabs { BrowserTab, css }
import ../helpers {
  arrive, grain_day, in_stock, open_with, packed, serve, set_field, shortfalls, substitutes,
}

with test_tabs

test "a declined food gets a substitute, stays in stock, and is offered to the next household" {
  tab = grain_day()
  arrive(tab, 4)
  arrive(tab, 4)
  expect not tab.is_visible("substitute")
  tab.click("Decline Bread")
  expect packed(tab) == ["2 × Rice"] and tab.is_visible("substitute")
  serve(tab)
  expect (in_stock(tab, "Bread"), in_stock(tab, "Rice")) == ("70", "68")
  expect packed(tab) == ["1 × Bread", "1 × Rice"]
}

test "only the food that stands in for another is called a substitute" {
  tab = open_with([("Bread", 45), ("Rice", 45), ("Pasta", 45)])
  arrive(tab, 4)
  tab.click("Decline Bread")
  expect packed(tab) == ["1 × Rice", "1 × Pasta"]
  expect substitutes(tab) == ["1 × Pasta"]
}

test "items are handed back one at a time with no substitute, and can't go above the offer" {
  tab = grain_day()
  arrive(tab, 8)
  tab.click("One fewer Rice")
  tab.click("One fewer Rice")
  expect packed(tab) == ["2 × Bread", "0 × Rice"] and tab.is_disabled("One fewer Rice")
  tab.click("One more Rice")
  tab.click("One more Rice")
  expect not tab.is_visible("One more Rice")
  tab.click("Decline Bread")
  expect packed(tab) == ["4 × Rice"]
  tab.click("One fewer Rice")
  expect tab.is_visible("Served #1 · 3 items")
  serve(tab)
  expect in_stock(tab, "Rice") == "67"
}

// The household of this size at the table hands back its bread, and then declines its pasta.
fn minus_then_decline(foods: [(Str, Int)], people: Int) -> BrowserTab {
  tab = open_with(foods)
  arrive(tab, people)
  tab.click("One fewer Bread")
  tab.click("Decline Pasta")
  tab
}

const three_grains: [(Str, Int)] = [("Bread", 50), ("Pasta", 50), ("Rice", 50)]

test "after a minus, a declined food is made up from one that wasn't handed back" {
  tab = minus_then_decline(three_grains, 6)
  expect packed(tab) == ["0 × Bread", "2 × Rice"] and substitutes(tab) == ["2 × Rice"]
  expect shortfalls(tab).is_empty()
  serve(tab)
  expect ["Bread", "Pasta", "Rice"].map(name => in_stock(tab, name)) == ["50", "50", "48"]
  tab.click("Totals")
  expect tab.texts(css(".figures dd"))[2] == "2"
  expect tab.texts(css(".foods td")) == [
    "Bread", "Grains", "0", "1", "50",
    "Pasta", "Grains", "0", "1", "50",
    "Rice", "Grains", "2", "0", "48",
  ]
}

test "after a decline, plus puts back what was handed back and leaves the substitute" {
  tab = minus_then_decline(three_grains, 6)
  tab.click("One more Bread")
  expect packed(tab) == ["1 × Bread", "2 × Rice"] and not tab.is_visible("One more Bread")
}

test "after a minus, a scarce food is a substitute too" {
  tab = minus_then_decline([("Bread", 60), ("Pasta", 60), ("Rice", 4)], 4)
  expect packed(tab) == ["0 × Bread", "1 × Rice"] and substitutes(tab) == ["1 × Rice"]
}

test "the bag says so when the only other food is one that was handed back" {
  tab = minus_then_decline([("Bread", 70), ("Pasta", 70)], 4)
  expect tab.is_visible("Served #1 · 0 items")
  expect shortfalls(tab) == ["There's nothing else here for them."]
}

test "after a minus, the bag says so when the only substitute is set aside" {
  tab = open_with([("Bread", 60), ("Pasta", 60), ("Rice", 2)])
  arrive(tab, 4)
  arrive(tab, 4, diets: ["No gluten"])
  tab.click("One fewer Bread")
  tab.click("Decline Pasta")
  expect tab.is_visible("Served #1 · 0 items")
  expect shortfalls(tab) == ["What's left is set aside for others in line."]
  serve(tab)
  expect packed(tab) == ["2 × Rice"]
}

test "declining the rest of a food makes up what was kept, and not what was handed back" {
  tab = grain_day()
  arrive(tab, 8)
  tab.click("One fewer Bread")
  tab.click("Decline Bread")
  expect packed(tab) == ["3 × Rice"] and shortfalls(tab).is_empty()
  tab.click("Offer Bread again")
  expect packed(tab) == ["1 × Bread", "2 × Rice"]
  tab.click("One fewer Bread")

  // With none kept, there's nothing else that the tap could be asking for.
  tab.click("Decline Bread")
  expect packed(tab) == ["4 × Rice"]
}

test "plus is there for a food that was handed back, whenever it's all that could fill the bag" {
  tab = grain_day()
  arrive(tab, 2)
  tab.click("Decline Bread")
  tab.click("One fewer Rice")
  tab.click("Offer Bread again")
  expect packed(tab) == ["1 × Bread"]
  tab.click("Decline Bread")
  expect packed(tab) == ["0 × Rice"] and tab.is_visible("There's nothing else here for them.")
  tab.click("One more Rice")
  expect packed(tab) == ["1 × Rice"] and shortfalls(tab).is_empty()
}

test "a minus that was saved before offers were noted still stands, and a decline is made up" {
  tab = open_with(three_grains)
  arrive(tab, 6)
  saved = tab.stored(:unsent, "pantry") else panic("the day is saved")
  tab.store(
    :unsent,
    "pantry",
    saved.replace(`"limits":[],"offers":[],"offered_in_all":[]`, `"limits":[[1,0]]`),
  )
  tab.reload()
  expect packed(tab) == ["0 × Bread", "1 × Pasta", "1 × Rice"]
  tab.click("Decline Pasta")
  tab.reload()
  expect packed(tab) == ["0 × Bread", "2 × Rice"]
}

test "a short bag doesn't say that nothing is there when it's a minus that holds it back" {
  tab = open_with([("Bread", 140), ("Rice", 1), ("Corn tortillas", 1)])
  arrive(tab, 6, diets: ["No gluten"])
  tab.click("One fewer Rice")
  expect shortfalls(tab) == ["There's nothing else here for them."]
  tab.click("Stock")
  set_field(tab, "Rice in stock", 0)
  set_field(tab, "Corn tortillas in stock", 2)
  tab.click("Counter")
  expect packed(tab) == ["0 × Rice", "1 × Corn tortillas"]
  expect shortfalls(tab) == ["What was handed back isn't made up."]
}
