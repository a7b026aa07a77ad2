// What becomes of a part of the bag after a minus.
import test_tabs { BrowserTab, css }
import ../helpers {
  add_food, arrive, call_up, edit_size, open_with, packed, serve, set_under_stock, substitutes,
  tap_give_first, toggle_no_gluten, totals_once_served,
}

with test_tabs

fn after_minus(foods: [(Str, Int)], people: Int, food: Str, diets: [Str] = []) -> BrowserTab {
  tab = open_with(foods)
  arrive(tab, people, diets: diets)
  tab.click("One fewer {food}")
  tab
}

fn deliver(tab: BrowserTab, food: Str, count: Int) {
  tab.click("Stock")
  add_food(tab, food, count)
  tab.click("Counter")
}

test "when Edit brings the portion down, what was handed back comes off it, and isn't declined" {
  tab = after_minus([("Bread", 40), ("Pasta", 60)], 4, "Pasta")
  expect packed(tab) == ["1 × Bread", "0 × Pasta"]
  edit_size(tab, 2)
  expect packed(tab) == ["1 × Bread"]
  expect totals_once_served(tab) == ["Bread: 1 given, 0 declined", "Pasta: 0 given, 0 declined"]
}

test "so it does when a new guess brings the portion down" {
  tab = after_minus([("Bread", 50), ("Pasta", 70)], 4, "Pasta")
  set_under_stock(tab, "Households expected", 100)
  expect packed(tab) == ["1 × Bread"]
}

test "so it does when the rest of that food has been declined" {
  tab = after_minus([("Bread", 60), ("Pasta", 60)], 8, "Bread")
  tab.click("Decline Bread")
  expect packed(tab) == ["3 × Pasta"]
  edit_size(tab, 2)
  expect packed(tab) == ["1 × Pasta"]
  expect totals_once_served(tab) == ["Bread: 0 given, 1 declined", "Pasta: 1 given, 0 declined"]
}

test "a recount leaves a bag alone whose portion has come down since a minus" {
  tab = after_minus([("Bread", 40), ("Pasta", 40), ("Rice", 40), ("Cereal", 60)], 9, "Pasta")
  edit_size(tab, 6)
  expect packed(tab) == ["1 × Bread", "1 × Rice", "1 × Cereal"]
  set_under_stock(tab, "Rice in stock", 43)
  expect packed(tab) == ["1 × Bread", "1 × Rice", "1 × Cereal"]
}

test "a portion that's changed and then changed back leaves the bag as it was after the minus" {
  tab = after_minus([("Bread", 60), ("Pasta", 60)], 8, "Pasta")
  for people in [each(2, 12), 8] { edit_size(tab, people) }
  expect packed(tab) == ["2 × Bread", "1 × Pasta"]
  expect totals_once_served(tab) == ["Bread: 2 given, 0 declined", "Pasta: 1 given, 1 declined"]
}

test "a food that's added after a minus doesn't replace what was kept" {
  set_time_limit(120s)
  tab = open_with([("Bread", 60), ("Pasta", 60)])
  for _ in 0..20 {
    arrive(tab, 4)
    serve(tab)
  }

  arrive(tab, 4)
  tab.click("One fewer Pasta")
  deliver(tab, "Rice", 20)
  expect packed(tab) == ["1 × Bread", "0 × Pasta"]
  expect totals_once_served(tab)
    == ["Bread: 21 given, 0 declined", "Pasta: 20 given, 1 declined", "Rice: 0 given, 0 declined"]
}

test "nor does it make up what was handed back" {
  tab = after_minus([("Bread", 60), ("Pasta", 60)], 8, "Pasta")
  deliver(tab, "Rice", 5)
  expect packed(tab) == ["2 × Bread", "1 × Pasta"]
}

test "nor does it replace a substitute" {
  tab = after_minus([("Bread", 40), ("Pasta", 40), ("Rice", 40)], 6, "Bread")
  tab.click("Decline Pasta")
  deliver(tab, "Cereal", 20)
  expect packed(tab) == ["0 × Bread", "2 × Rice"]
}

test "lifting a restriction doesn't make up what was handed back" {
  tab = after_minus([("Bread", 60), ("Rice", 60)], 4, "Rice", diets: ["No gluten"])
  toggle_no_gluten(tab)
  expect packed(tab) == ["1 × Rice"]
  expect totals_once_served(tab) == ["Bread: 0 given, 0 declined", "Rice: 1 given, 1 declined"]
}

test "a handed-back food that's then ruled out is made up" {
  tab = after_minus([("Bread", 60), ("Rice", 60)], 4, "Bread")
  toggle_no_gluten(tab)
  expect packed(tab) == ["2 × Rice"]
}

test "so is one that's removed" {
  tab = after_minus([("Bread", 10), ("Rice", 120)], 4, "Bread")
  for target in ["Stock", "Edit Bread", "Remove", "Counter"] { tab.click(target) }
  expect packed(tab) == ["2 × Rice"]
}

test "what was kept is set aside while another is called up, though the portion has come down" {
  tab = open_with([("Bread", 140), ("Rice", 2)])
  arrive(tab, 4, diets: ["No gluten"])
  tab.click("One fewer Rice")
  edit_size(tab, 2)
  arrive(tab, 4, diets: ["No gluten"])
  call_up(tab, 2)
  expect packed(tab) == ["1 × Rice"]
  serve(tab)
  expect packed(tab) == ["1 × Rice"]
}

// #1 declines its Bread and hands back this food, and then #2 is called up and served.
fn after_serving_another(handed_back: Str) -> BrowserTab {
  tab = open_with([("Bread", 30), ("Pasta", 30), ("Rice", 40)])
  for _ in 0..2 { arrive(tab, 4) }
  expect packed(tab) == ["1 × Bread", "1 × Rice"]
  tab.click("Decline Bread")
  expect packed(tab) == ["1 × Pasta", "1 × Rice"]
  tab.click("One fewer {handed_back}")
  call_up(tab, 2)
  expect packed(tab) == ["1 × Bread", "1 × Rice"]
  serve(tab)
  tab
}

test "Offer again takes back a substitute that was handed back, after another has been served" {
  tab = after_serving_another("Pasta")
  tab.click("Offer Bread again")
  expect packed(tab) == ["1 × Bread", "1 × Rice"]
  expect totals_once_served(tab)
    == ["Bread: 2 given, 0 declined", "Pasta: 0 given, 0 declined", "Rice: 2 given, 0 declined"]
}

test "it takes back one that was kept, and leaves what else was handed back" {
  tab = after_serving_another("Rice")
  tab.click("Offer Bread again")
  expect packed(tab) == ["1 × Bread", "0 × Rice"]
  expect totals_once_served(tab)
    == ["Bread: 2 given, 0 declined", "Pasta: 0 given, 0 declined", "Rice: 1 given, 1 declined"]
}

fn with_pasta_for_bread() -> BrowserTab {
  tab = open_with([("Bread", 60), ("Pasta", 60), ("Rice", 60)])
  arrive(tab, 6)
  expect packed(tab) == ["1 × Bread", "1 × Pasta", "1 × Rice"]
  tab.click("Decline Bread")
  expect packed(tab) == ["2 × Pasta", "1 × Rice"]
  tab
}

// Either way, a new bag would have no Rice.
fn mark_or_recount(tab: BrowserTab) {
  if each(true, false) {
    tap_give_first(tab, ["Pasta"])
  } else {
    set_under_stock(tab, "Rice in stock", 3)
  }
}

test "after a mark or a recount, Offer again leaves what was kept" {
  tab = with_pasta_for_bread()
  tab.click("One fewer Pasta")
  mark_or_recount(tab)
  tab.click("Offer Bread again")
  expect packed(tab) == ["1 × Bread", "1 × Pasta", "1 × Rice"]
  expect totals_once_served(tab)
    == ["Bread: 1 given, 0 declined", "Pasta: 1 given, 0 declined", "Rice: 1 given, 0 declined"]
}

test "nor does it make up what was handed back, even after a reload" {
  tab = with_pasta_for_bread()
  tab.click("One fewer Rice")
  mark_or_recount(tab)
  if each(true, false) { tab.reload() }
  tab.click("Offer Bread again")
  expect packed(tab) == ["1 × Bread", "1 × Pasta", "0 × Rice"]
  expect totals_once_served(tab)
    == ["Bread: 1 given, 0 declined", "Pasta: 1 given, 0 declined", "Rice: 0 given, 1 declined"]
}

test "a substitute stays if the food that's offered again has run out" {
  tab = with_pasta_for_bread()
  tab.click("One fewer Rice")
  set_under_stock(tab, "Bread in stock", 0)
  tab.click("Offer Bread again")
  expect packed(tab) == ["2 × Pasta", "0 × Rice"]
  expect totals_once_served(tab)
    == ["Bread: 0 given, 0 declined", "Pasta: 2 given, 0 declined", "Rice: 0 given, 1 declined"]
}

test "Offer again doesn't bring back what has come off the portion" {
  tab = with_pasta_for_bread()
  tab.click("One fewer Rice")
  edit_size(tab, 4)
  tab.click("Offer Bread again")
  expect packed(tab) == ["1 × Bread", "1 × Pasta"]
  expect totals_once_served(tab)
    == ["Bread: 1 given, 0 declined", "Pasta: 1 given, 0 declined", "Rice: 0 given, 0 declined"]
}

test "with no minus, Offer again follows the marks" {
  tab = with_pasta_for_bread()
  tap_give_first(tab, ["Pasta"])
  expect packed(tab) == ["3 × Pasta"]
  tab.click("Offer Bread again")
  expect packed(tab) == ["3 × Pasta"]
}

test "a part that a mark has rearranged before its first minus still has a substitute" {
  tab = with_pasta_for_bread()
  tap_give_first(tab, ["Rice"])
  tab.click("One fewer Rice")
  tab.click("Offer Bread again")
  expect packed(tab) == ["1 × Bread", "2 × Rice"]
}

const four_grains: List<(Str, Int)> = [("Bread", 50), ("Pasta", 50), ("Rice", 50), ("Cereal", 30)]

test "what has replaced a substitute that ran out is taken back in its place" {
  tab = open_with(four_grains)
  arrive(tab, 6)
  for target in ["Decline Bread", "One fewer Rice"] { tab.click(target) }
  expect packed(tab) == ["1 × Pasta", "0 × Rice", "1 × Cereal"]
  set_under_stock(tab, "Cereal in stock", 0)
  tap_give_first(tab, ["Pasta"])
  tab.click("Offer Bread again")
  expect packed(tab) == ["1 × Bread", "1 × Pasta", "0 × Rice"]
}

test "a substitute that was handed back is still the one, when the rest of that food runs out" {
  tab = with_pasta_for_bread()
  tab.click("One fewer Pasta")
  set_under_stock(tab, "Pasta in stock", 0)
  expect packed(tab) == ["0 × Pasta", "2 × Rice"]
  tab.click("Offer Bread again")
  expect totals_once_served(tab)
    == ["Bread: 1 given, 0 declined", "Pasta: 0 given, 0 declined", "Rice: 2 given, 0 declined"]
}

test "Offer again leaves the substitute for another food" {
  tab = open_with(four_grains)
  arrive(tab, 6)
  for target in ["Decline Bread", "One fewer Cereal", "Decline Rice"] { tab.click(target) }
  expect packed(tab) == ["2 × Pasta", "0 × Cereal"]
  tab.click("Offer Rice again")
  expect packed(tab) == ["1 × Pasta", "1 × Rice", "0 × Cereal"]
}

test "if only some of a food can come back, it replaces what was handed back first" {
  tab = open_with([("Bread", 60), ("Pasta", 60), ("Rice", 60)])
  arrive(tab, 6)
  edit_size(tab, 12)
  for target in ["Decline Bread", "One fewer Rice"] { tab.click(target) }
  expect packed(tab) == ["3 × Pasta", "2 × Rice"]
  set_under_stock(tab, "Bread in stock", 1)
  tab.click("Offer Bread again")
  expect totals_once_served(tab)
    == ["Bread: 1 given, 0 declined", "Pasta: 3 given, 0 declined", "Rice: 2 given, 0 declined"]
}

test "a bag that's made smaller before its first minus still has a substitute to take back" {
  tab = with_pasta_for_bread()
  edit_size(tab, 4)
  expect packed(tab) == ["1 × Pasta", "1 × Rice"]
  for target in ["One fewer Rice", "Offer Bread again"] { tab.click(target) }
  expect packed(tab) == ["1 × Bread", "1 × Pasta"]
}

test "a decline that an earlier version saved can still be taken back" {
  tab = with_pasta_for_bread()
  tab.click("One fewer Rice")
  saved = tab.stored(:unsent, "pantry") else panic("the day is saved")
  tab.store(:unsent, "pantry", without_places(saved))
  tab.reload()
  expect packed(tab) == ["2 × Pasta", "0 × Rice"]
  if each(true, false) {
    for target in ["Decline Pasta", "Offer Pasta again"] { tab.click(target) }
  }

  tab.click("Offer Bread again")
  expect packed(tab) == ["1 × Bread", "1 × Pasta", "0 × Rice"]
}

// The places are the last thing that's saved of the only household in line.
fn without_places(saved: Str) -> Text {
  (before, some(rest)) = saved.cut_text(`,"places":`) else panic("the places are saved")
  (_, some(after)) = rest.cut_text(`}],"visits"`) else panic("the visits come next")
  before + `}],"visits"` + after
}

test "after a minus, a mark or a recount doesn't change which row is called a substitute" {
  tab = with_pasta_for_bread()
  for target in ["One fewer Rice", "One more Rice"] { tab.click(target) }
  mark_or_recount(tab)
  expect substitutes(tab) == ["2 × Pasta"]
}
