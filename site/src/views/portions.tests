// When the portions hold still, when they are cut, and whose turn it is.
import test_tabs { BrowserTab, css, wait }
import ../helpers {
  arrive, close_line, grain_day, in_stock, open_with, packed, portions, progress, serve, shortfalls,
}

with test_tabs

// Each run of households is how many there are, their size and their restrictions.
fn last_of_the_day(foods: [(Str, Int)], runs: [(Int, Int, [Str])]) -> BrowserTab {
  tab = open_with(foods)
  for (households, people, diets) in runs {
    for _ in 0..households { arrive(tab, people, diets: diets) }
  }

  close_line(tab)
  tab
}

test "a bag stays as it is while others arrive and time passes, and through a reload" {
  tab = grain_day()
  arrive(tab, 7)
  tab.click("One fewer Bread")
  for people in 1..=6 { arrive(tab, people) }
  wait(3h)
  tab.reload()
  expect packed(tab) == ["1 × Bread", "2 × Rice"]
}

test "a minus after a quiet spell changes nothing else in the bag" {
  tab = open_with([("Bread", 60), ("Rice", 60)])
  arrive(tab, 4)
  expect packed(tab) == ["1 × Bread", "1 × Rice"]
  wait(95m)
  tab.click("One fewer Bread")
  expect packed(tab) == ["0 × Bread", "1 × Rice"] and portions(tab) == ["1 per 2 people"]
}

test "a rush is warned of at once, and lowers the portion only for the next household" {
  tab = open_with([("Bread", 120)])
  arrive(tab, 6)
  expect packed(tab) == ["3 × Bread"]
  for _ in 0..20 { arrive(tab, 6) }
  expect packed(tab) == ["3 × Bread"] and portions(tab) == ["1 per 2 people"]
  expect not tab.is_visible("This bag has changed")
  expect tab.texts(css(".figures")) == ["120 left · 163 needed"]
  serve(tab)
  expect in_stock(tab, "Bread") == "117"
  expect packed(tab) == ["2 × Bread"] and portions(tab) == ["1 per 3 people"]
}

test "a portion isn't cut to save food that the household behind can't eat" {
  tab = open_with([("Bread", 4), ("Rice", 1)])
  arrive(tab, 8)
  arrive(tab, 8, diets: ["No gluten"])
  close_line(tab)
  expect packed(tab) == ["4 × Bread"]
  expect tab.texts(css(".figures")) == ["5 left · 8 needed"]
  serve(tab)
  expect packed(tab) == ["1 × Rice"]
  serve(tab)
  expect (in_stock(tab, "Bread"), in_stock(tab, "Rice")) == ("0", "0")
}

test "a portion isn't cut when several households behind need the same scarce food" {
  set_time_limit(120s)
  (bread, rice, ahead, people, behind, share) =
    each((4, 1, 2, 4, 6, 2), (8, 2, 2, 8, 4, 4), (100, 6, 50, 4, 10, 2), (50, 6, 50, 4, 10, 1))
  tab = last_of_the_day(
    [("Bread", bread), ("Rice", rice)],
    [(ahead, people, []), (behind, 4, ["No gluten"])],
  )
  for _ in 0..ahead {
    expect packed(tab) == ["{share} × Bread"]
    serve(tab)
  }

  for _ in 0..behind { serve(tab) }
  expect (in_stock(tab, "Bread"), in_stock(tab, "Rice")) == ("0", "0")
}

test "the last household gets all that's left, if that's less than its basic share" {
  tab = open_with([("Bread", 3)])
  tab.click("Add a household of 10 or more")
  tab.type("People", "14")
  tab.click("Save")
  close_line(tab)
  expect packed(tab) == ["3 × Bread"]
}

test "a first household that comes after closing time gets the largest extras" {
  tab = open_with([("Bread", 120)])
  wait(3h)
  arrive(tab, 4)
  expect tab.is_visible("Past closing time") and packed(tab) == ["6 × Bread"]
  expect tab.is_visible("3 per 2 people") and tab.is_visible("Includes 4 extra")
}

const anothers_turn: Text = "There may not be one for everyone, and it's another's turn."

test "with less than an item each, households take turns until it's gone" {
  tab = open_with([("Rice", 2)])
  for _ in 0..4 { arrive(tab, 3) }
  close_line(tab)
  expect packed(tab) == ["1 × Rice"]
  serve(tab)
  expect tab.is_visible("There may not be one for everyone, and it's another's turn.")
  serve(tab)
  expect packed(tab) == ["1 × Rice"]
  serve(tab)
  expect tab.is_visible("All gone.")
}

test "two Milk for twelve households go to the first and the fifth" {
  tab = open_with([("Milk", 2)])
  for _ in 0..12 { arrive(tab, 4) }
  close_line(tab)
  expect portions(tab) == ["1 for every 4th household"]
  for ticket in 1..=5 {
    if ticket is 1 | 5 {
      expect packed(tab) == ["1 × Milk"]
    } else {
      expect packed(tab).is_empty() and shortfalls(tab) == [anothers_turn]
    }

    serve(tab)
  }

  expect shortfalls(tab) == ["All gone."]
}

test "households stop taking turns once there's plenty for one each, however few are left" {
  tab = open_with([("Rice", 14)])
  arrive(tab, 2)
  serve(tab)
  wait(95m)
  for _ in 0..3 { arrive(tab, 6) }
  expect progress(tab) == ["1", "3", "4"] and in_stock(tab, "Rice") == "13"
  for _ in 0..3 {
    expect shortfalls(tab).is_empty() and packed(tab).size == 1
    serve(tab)
  }
}

test "when two groups are short, it isn't the same households that miss both" {
  tab = open_with([("Eggs", 30), ("Milk", 30)])
  for _ in 0..4 { arrive(tab, 3) }
  for ticket in 1..=4 {
    expect tab.texts(css(".serve")) == ["Served #{ticket} · 1 item"]
    serve(tab)
  }
}

test "a household whose only turn is for food that it can't eat gets nothing, and is served" {
  tab = open_with([("Bread", 30), ("Milk", 30)])
  arrive(tab, 4)
  arrive(tab, 4, diets: ["No dairy"])
  expect portions(tab) == ["1 for every 2nd household", "1 for every 2nd household"]
  expect packed(tab) == ["1 × Bread"]
  serve(tab)
  expect packed(tab).is_empty()
  expect shortfalls(tab) == [anothers_turn, "There's nothing else here for them."]
  serve(tab)
  tab.click("Totals")
  expect tab.texts(css(".figures dd")) == ["8", "2", "1", "59", "0"]
}

const short_trucks: List<(List<(Text, Int)>, Int)> = [
  ([("Chicken", 3), ("Bread", 4)], 8),
  ([("Chicken", 16), ("Bread", 16), ("Carrots", 11)], 24),
]

test "when several groups go by turns, just serving the line lowers no portion" {
  set_time_limit(120s)
  (foods, households) = each(short_trucks)
  tab = last_of_the_day(foods.map(food => (food.0[..], food.1)), [(households, 4, [])])
  for _ in 0..households { serve(tab) }
  tab.click("Totals")
  changes = tab.texts(css(".changes li span"))
  expect changes.size > 0 and changes.filter(change => not change.contains("raised")).is_empty()
  expect tab.texts(css(".figures dd"))[3] == "0"
}
