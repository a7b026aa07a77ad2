// Short days that are run on the page from start to finish.
import test_tabs { BrowserTab, css, open_tab, wait }
import ./helpers {
  add_food, arrive, close_line, edit_size, guess, hold_day, open_with, packed, portions, progress,
  serve, set_field, shortfalls, totals_once_served, type_site,
}

with test_tabs

const anothers_turn: Text = "There may not be one for everyone, and it's another's turn."

test "two Milk for twelve households go to the first and the fifth" {
  tab = open_with([("Milk", 2)])
  for _ in 0..12 { arrive(tab, 4) }
  close_line(tab)
  expect portions(tab) == ["1 for every 4th household"]
  for ticket in 1..=5 {
    if ticket is 1 | 5 {
      expect packed(tab) == ["1 × Milk"]
    } else {
      expect packed(tab).is_empty() and shortfalls(tab) == [anothers_turn]
    }

    serve(tab)
  }

  expect shortfalls(tab) == ["All gone."]
}

test "a household whose only turn is for food that it can't eat gets nothing, and is served" {
  tab = open_with([("Bread", 30), ("Milk", 30)])
  arrive(tab, 4)
  arrive(tab, 4, diets: ["No dairy"])
  expect portions(tab) == ["1 for every 2nd household", "1 for every 2nd household"]
  expect packed(tab) == ["1 × Bread"]
  serve(tab)
  expect packed(tab).is_empty()
  expect shortfalls(tab) == [anothers_turn, "There's nothing else here for them."]
  serve(tab)
  tab.click("Totals")
  expect tab.texts(css(".figures dd")) == ["8", "2", "1", "59", "0"]
}

test "a food that's removed and listed again has its usual ingredients" {
  tab = open_with([("Rice", 120)])
  arrive(tab, 4, diets: ["No gluten"])
  expect packed(tab) == ["2 × Rice"]
  for target in ["Stock", "Edit Rice", "Gluten", "Save", "Counter"] { tab.click(target) }
  expect packed(tab).is_empty()
  for target in ["Stock", "Edit Rice", "Remove"] { tab.click(target) }
  add_food(tab, "Rice", 120)
  tab.click("Counter")
  expect packed(tab) == ["2 × Rice"]
}

test "a first household that comes after closing time gets the largest extras" {
  tab = open_with([("Bread", 120)])
  wait(3h)
  arrive(tab, 4)
  expect tab.is_visible("Past closing time") and packed(tab) == ["6 × Bread"]
  expect tab.is_visible("3 per 2 people") and tab.is_visible("Includes 4 extra")
}

test "naming the site late replaces the guess, which can put the day past closing time" {
  tab = open_tab("/")
  add_food(tab, "Bread", 120)
  hold_day(tab, "Elm", 2, minutes: 60)
  set_field(tab, "Minutes open", 120)
  expect guess(tab) == ["60", "120"]
  tab.click("Open the line")
  wait(70m + 11s)
  expect progress(tab) == ["0", "0", "8"]
  type_site(tab, "Elm")
  expect guess(tab) == ["2", "60"]
  tab.click("Counter")
  expect progress(tab) == ["0", "0", "0"]
}

test "an undone arrival's restrictions go into the form for a large household, and back again" {
  tab = open_with([("Bread", 120)])
  arrive(tab, 4, diets: ["No gluten"])
  for target in ["Undo", "Add a household of 10 or more"] { tab.click(target) }
  expect tab.texts(css("dialog [aria-pressed=true]")) == ["No gluten"]
  tab.click(css("dialog button", text: "No nuts"))
  tab.click("Save")
  expect tab.texts(css(".waiting :is(.ticket, .people, .diet)"))
    == ["#1", "10 people", "No gluten", "No nuts"]
  expect tab.texts(css(".arrivals [aria-pressed=true]")).is_empty()
  tab.click("Undo")
  expect tab.texts(css(".arrivals [aria-pressed=true]")) == ["No gluten", "No nuts"]
}

test "Offer again swaps back only what was declined, in a bag that has grown since a minus" {
  tab = open_with([("Bread", 60), ("Pasta", 60), ("Rice", 60)])
  arrive(tab, 6)
  for target in ["Decline Bread", "One fewer Rice"] { tab.click(target) }
  edit_size(tab, 9)
  expect packed(tab) == ["4 × Pasta", "0 × Rice"]
  tab.click("Offer Bread again")
  expect packed(tab) == ["1 × Bread", "3 × Pasta", "0 × Rice"]
  expect totals_once_served(tab)
    == ["Bread: 1 given, 0 declined", "Pasta: 3 given, 0 declined", "Rice: 0 given, 1 declined"]
}
