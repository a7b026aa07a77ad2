import test_tabs { css, open_tab, wait }
import ../helpers { add_food, arrive, open_with, progress, set_field }

with test_tabs

test "the line can't open with nothing to give" {
  tab = open_tab("/")
  expect tab.is_disabled("Open the line")
  add_food(tab, "Rice", 1)
  expect not tab.is_disabled("Open the line")
}

test "arrivals join the line in order, and a restriction goes with just one of them" {
  tab = open_with([("Rice", 50)])
  expect tab.is_visible("Nobody is waiting.")
  arrive(tab, 4, diets: ["No gluten", "No nuts"])
  arrive(tab, 1)
  expect tab.texts(css(".waiting .ticket")) == ["#1", "#2"]
  expect tab.texts(css(".waiting .people")) == ["4 people", "1 person"]
  expect tab.texts(css(".waiting .diet")) == ["No gluten", "No nuts"]
  expect tab.is_visible("5 people · last ticket #2")
  expect progress(tab) == ["0", "2", "58"]
}

test "a large household is typed in, and keeps the restrictions that were marked" {
  tab = open_with([("Rice", 50)])
  tab.click("No pork")
  tab.click("Add a household of 10 or more")
  tab.type("People", "0")
  tab.click("Save")
  expect progress(tab)[1] == "0"
  tab.type("People", "14")
  tab.click("Save")
  arrive(tab, 2)
  expect tab.texts(css(".waiting .people")) == ["14 people", "2 people"]
  expect tab.texts(css(".waiting .diet")) == ["No pork"]
}

test "a household can be called out of turn, and the rest keep their order" {
  tab = open_with([("Rice", 50)])
  for people in 1..=4 { arrive(tab, people) }
  tab.click(css(".ticket", text: "#4"))
  tab.click(css(".ticket", text: "#3"))
  expect tab.texts(css(".waiting .ticket")) == ["#3", "#1", "#2", "#4"]
}

test "the forecast follows the guess, the clock and the switch" {
  tab = open_tab("/")
  add_food(tab, "Rice", 50)
  set_field(tab, "Households expected", 40)
  set_field(tab, "Minutes open", 55)
  wait(30m)
  tab.click("Open the line")
  expect progress(tab)[2] == "40" and tab.is_visible("55m to go")

  // The guess was one a minute, and twenty minutes with nobody halve that.
  wait(35m + 10s)
  expect progress(tab)[2] == "10" and tab.is_visible("20m to go")
  tab.click("Nobody else is coming")
  expect progress(tab)[2] == "0"
  tab.click("Nobody else is coming")
  wait(20m)
  expect progress(tab)[2] == "0" and tab.is_visible("Past closing time")
}

test "a restriction isn't lost when the wrong size is tapped and undone" {
  tab = open_with([("Peanut butter", 70), ("Eggs", 70)])
  arrive(tab, 3, diets: ["No nuts"])
  tab.click("Undo")
  arrive(tab, 4)
  expect tab.texts(css(".item .what")) == ["2 × Eggs"]
}
