import test_tabs { css, open_tab }
import ../helpers {
  add_food, arrive, close_line, open_with, portions, serve, set_field, set_under_stock,
}

with test_tabs

// Sixty typical households need 105 items at one for two people, and 85 at one for three.
test "shortages are warned of before anyone has arrived" {
  tab = open_with([("Eggs", 70), ("Rice", 105), ("Carrots", 300), ("Apples", 0), ("Milk", 90)])
  expect tab.texts(css(".figures")) == [
    "70 left · 105 needed",
    "105 left · 105 needed",
    "300 left · 105 needed",
    "0 left · 85 needed",
    "90 left · 85 needed",
  ]
  expect tab.texts(css(".state")) == ["Stretched", "On track", "Extras", "All gone", "On track"]
  expect tab.texts(css(".caution"))
    == ["35 short. The basic share would reach 40 of the next 60 households.", "85 short."]
}

test "a gauge is filled to what's left, and marked at what's needed" {
  tab = open_with([("Eggs", 70), ("Carrots", 300)])
  expect tab.attribute(css("[data-group=protein] .fill"), "style") == "width: 66%;"
  expect tab.attribute(css("[data-group=protein] .short .mark"), "style") == "left: 100%;"
  expect tab.attribute(css("[data-group=vegetables] .fill"), "style") == "width: 100%;"
  expect tab.attribute(css("[data-group=vegetables] .mark"), "style") == "left: 35%;"
}

test "a small shortfall is warned of, and leaves the portion alone" {
  tab = open_with([("Rice", 105)])
  arrive(tab, 6)
  expect tab.texts(css(".figures")) == ["105 left · 112 needed"]
  expect tab.texts(css(".state")) == ["Tight"]
  expect portions(tab) == ["1 per 2 people"]
}

test "a shortage within the line says how far down it the food would reach" {
  tab = open_with([("Rice", 6)])
  for people in [8, 3, 1, 2] { arrive(tab, people) }
  close_line(tab)
  expect tab.texts(css(".caution"))
    == ["2 short. The basic share would reach 2 of the next 4 households."]
}

test "a shelf with plenty still warns when too little of it suits a restriction" {
  tab = open_with([("Bread", 200), ("Rice", 5)])
  arrive(tab, 4, diets: ["Vegetarian"])
  expect tab.count(css(".caution")) == 0

  // One in twelve of the 58 to come is four households, who need 8, and this one needs 2.
  arrive(tab, 4, diets: ["No gluten", "No nuts"])
  expect tab.texts(css(".caution")) == ["No gluten: 5 suitable, and 10 needed."]
  close_line(tab)
  expect tab.count(css(".caution")) == 0
}

test "two restrictions can together rule out what neither does alone" {
  tab = open_with([("Milk", 50), ("Soy milk", 50)])
  close_line(tab)
  arrive(tab, 4, diets: ["No dairy"])
  arrive(tab, 3, diets: ["No dairy", "No soy"])
  expect tab.texts(css(".caution")) == ["No dairy + No soy: 0 suitable, and 1 needed."]
}

test "a changed portion is pointed out for the next three households" {
  tab = open_with([("Rice", 120)])
  for _ in 0..5 { arrive(tab, 2) }
  serve(tab)
  expect tab.count(css(".changed")) == 0
  set_under_stock(tab, "Rice in stock", 62)
  for _ in 0..3 {
    expect tab.texts(css(".changed")) == ["▼ Just lowered"]
    serve(tab)
  }

  expect tab.count(css(".changed")) == 0
}

test "a larger basic share changes what's needed" {
  tab = open_with([("Rice", 200)])
  tab.click("Stock")
  tab.type("Basic share of grains", "1 per person")
  tab.click("Counter")
  expect tab.texts(css(".figures")) == ["200 left · 185 needed"]
  expect tab.texts(css(".state")) == ["On track"]
}

test "the stock screen shows the portion and the shortage before the line opens" {
  tab = open_tab("/")
  add_food(tab, "Eggs", 70)
  expect tab.texts(css(".supply h3")) == ["1 per 4 people"]
  expect tab.texts(css(".figures")) == ["70 left · 105 needed"]
  set_field(tab, "Households expected", 40)
  expect tab.texts(css(".supply h3")) == ["1 per 2 people"]
  expect tab.texts(css(".figures")) == ["70 left · 70 needed"]
}

test "a portion that's being held steady says why, until it goes back up" {
  tab = open_with([("Rice", 104)])
  for _ in 0..2 { arrive(tab, 1) }
  expect tab.texts(css(".figures")) == ["104 left · 98 needed"]
  expect tab.is_visible("The portion will go back up once there's some to spare.")
  for _ in 0..12 { arrive(tab, 1) }
  serve(tab)
  expect tab.texts(css(".state")) == ["On track"] and tab.count(css(".steady")) == 0
}

test "an empty shelf is still short of what the line needs" {
  tab = open_with([("Rice", 20), ("Apples", 0)])
  arrive(tab, 7)
  close_line(tab)
  expect tab.texts(css(".figures"))[1] == "0 left · 3 needed"
  expect tab.texts(css(".caution")) == ["3 short."]
}

test "different restrictions that depend on the same food are warned of together" {
  tab = open_with([("Ham", 100), ("Black beans", 3)])
  close_line(tab)
  arrive(tab, 4, diets: ["Vegetarian"])
  expect tab.count(css(".caution")) == 0
  arrive(tab, 4, diets: ["No pork"])
  expect tab.texts(css(".caution")) == ["Vegetarian or No pork: 3 suitable, and 4 needed."]
}
