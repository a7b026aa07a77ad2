// Offer again, which puts a declined food back in the bag.
import test_tabs { BrowserTab }
import ../helpers {
  arrive, call_up, edit_size, grain_day, open_with, packed, serve, set_under_stock, substitutes,
  tap_give_first, totals_once_served,
}

with test_tabs

fn with_pasta_for_bread() -> BrowserTab {
  tab = open_with([("Bread", 60), ("Pasta", 60), ("Rice", 60)])
  arrive(tab, 6)
  expect packed(tab) == ["1 × Bread", "1 × Pasta", "1 × Rice"]
  tab.click("Decline Bread")
  expect packed(tab) == ["2 × Pasta", "1 × Rice"]
  tab
}

// Either way, a new bag would have no Rice.
fn mark_or_recount(tab: BrowserTab) {
  if each(true, false) {
    tap_give_first(tab, ["Pasta"])
  } else {
    set_under_stock(tab, "Rice in stock", 3)
  }
}

const four_grains: List<(Str, Int)> = [("Bread", 50), ("Pasta", 50), ("Rice", 50), ("Cereal", 30)]

test "a household can decline everything, and change its mind" {
  tab = grain_day()
  arrive(tab, 4)
  tab.click("Decline Bread")
  tab.click("Decline Rice")
  expect tab.is_visible("There's nothing else here for them.")
  expect tab.is_visible("Served #1 · 0 items")
  tab.click("Offer Bread again")
  expect packed(tab) == ["2 × Bread"]
}

test "with no minus, Offer again follows the marks" {
  tab = with_pasta_for_bread()
  tap_give_first(tab, ["Pasta"])
  expect packed(tab) == ["3 × Pasta"]
  tab.click("Offer Bread again")
  expect packed(tab) == ["3 × Pasta"]
}

test "after a minus, Offer again takes back the decline and leaves the minus" {
  tab = open_with([("Bread", 50), ("Pasta", 50), ("Rice", 50)])
  arrive(tab, 6)
  for target in ["One fewer Bread", "Decline Pasta"] { tab.click(target) }
  tab.click("Offer Pasta again")
  expect packed(tab) == ["0 × Bread", "1 × Pasta", "1 × Rice"]
}

test "Offer again leaves the substitute for another food" {
  tab = open_with(four_grains)
  arrive(tab, 6)
  for target in ["Decline Bread", "One fewer Cereal", "Decline Rice"] { tab.click(target) }
  expect packed(tab) == ["2 × Pasta", "0 × Cereal"]
  tab.click("Offer Rice again")
  expect packed(tab) == ["1 × Pasta", "1 × Rice", "0 × Cereal"]
}

// #1 declines its Bread and hands back this food, and then #2 is called up and served.
fn after_serving_another(handed_back: Str) -> BrowserTab {
  tab = open_with([("Bread", 30), ("Pasta", 30), ("Rice", 40)])
  for _ in 0..2 { arrive(tab, 4) }
  expect packed(tab) == ["1 × Bread", "1 × Rice"]
  tab.click("Decline Bread")
  expect packed(tab) == ["1 × Pasta", "1 × Rice"]
  tab.click("One fewer {handed_back}")
  call_up(tab, 2)
  expect packed(tab) == ["1 × Bread", "1 × Rice"]
  serve(tab)
  tab
}

test "Offer again takes back a substitute that was handed back, after another has been served" {
  tab = after_serving_another("Pasta")
  tab.click("Offer Bread again")
  expect packed(tab) == ["1 × Bread", "1 × Rice"]
  expect totals_once_served(tab)
    == ["Bread: 2 given, 0 declined", "Pasta: 0 given, 0 declined", "Rice: 2 given, 0 declined"]
}

test "Offer again takes back a substitute that was kept, and leaves what was handed back" {
  tab = after_serving_another("Rice")
  tab.click("Offer Bread again")
  expect packed(tab) == ["1 × Bread", "0 × Rice"]
  expect totals_once_served(tab)
    == ["Bread: 2 given, 0 declined", "Pasta: 0 given, 0 declined", "Rice: 1 given, 1 declined"]
}

test "after a mark or a recount, Offer again leaves what was kept" {
  tab = with_pasta_for_bread()
  tab.click("One fewer Pasta")
  mark_or_recount(tab)
  tab.click("Offer Bread again")
  expect packed(tab) == ["1 × Bread", "1 × Pasta", "1 × Rice"]
  expect totals_once_served(tab)
    == ["Bread: 1 given, 0 declined", "Pasta: 1 given, 0 declined", "Rice: 1 given, 0 declined"]
}

test "after a mark, a recount or a reload, Offer again doesn't make up what was handed back" {
  tab = with_pasta_for_bread()
  tab.click("One fewer Rice")
  mark_or_recount(tab)
  if each(true, false) { tab.reload() }
  tab.click("Offer Bread again")
  expect packed(tab) == ["1 × Bread", "1 × Pasta", "0 × Rice"]
  expect totals_once_served(tab)
    == ["Bread: 1 given, 0 declined", "Pasta: 1 given, 0 declined", "Rice: 0 given, 1 declined"]
}

test "after a minus, a mark or a recount doesn't change which row is called a substitute" {
  tab = with_pasta_for_bread()
  for target in ["One fewer Rice", "One more Rice"] { tab.click(target) }
  mark_or_recount(tab)
  expect substitutes(tab) == ["2 × Pasta"]
}

test "a part that a mark has rearranged before its first minus still has a substitute" {
  tab = with_pasta_for_bread()
  tap_give_first(tab, ["Rice"])
  tab.click("One fewer Rice")
  tab.click("Offer Bread again")
  expect packed(tab) == ["1 × Bread", "2 × Rice"]
}

test "a substitute stays if the food that's offered again has run out" {
  tab = with_pasta_for_bread()
  tab.click("One fewer Rice")
  set_under_stock(tab, "Bread in stock", 0)
  tab.click("Offer Bread again")
  expect packed(tab) == ["2 × Pasta", "0 × Rice"]
  expect totals_once_served(tab)
    == ["Bread: 0 given, 0 declined", "Pasta: 2 given, 0 declined", "Rice: 0 given, 1 declined"]
}

test "if Offer again can bring only some back, that replaces what was handed back first" {
  tab = open_with([("Bread", 60), ("Pasta", 60), ("Rice", 60)])
  arrive(tab, 6)
  edit_size(tab, 12)
  for target in ["Decline Bread", "One fewer Rice"] { tab.click(target) }
  expect packed(tab) == ["3 × Pasta", "2 × Rice"]
  set_under_stock(tab, "Bread in stock", 1)
  tab.click("Offer Bread again")
  expect totals_once_served(tab)
    == ["Bread: 1 given, 0 declined", "Pasta: 3 given, 0 declined", "Rice: 2 given, 0 declined"]
}

test "Offer again takes back what has replaced a substitute that ran out" {
  tab = open_with(four_grains)
  arrive(tab, 6)
  for target in ["Decline Bread", "One fewer Rice"] { tab.click(target) }
  expect packed(tab) == ["1 × Pasta", "0 × Rice", "1 × Cereal"]
  set_under_stock(tab, "Cereal in stock", 0)
  tap_give_first(tab, ["Pasta"])
  tab.click("Offer Bread again")
  expect packed(tab) == ["1 × Bread", "1 × Pasta", "0 × Rice"]
}

test "Offer again takes back a handed-back substitute, though the rest of that food has run out" {
  tab = with_pasta_for_bread()
  tab.click("One fewer Pasta")
  set_under_stock(tab, "Pasta in stock", 0)
  expect packed(tab) == ["0 × Pasta", "2 × Rice"]
  tab.click("Offer Bread again")
  expect totals_once_served(tab)
    == ["Bread: 1 given, 0 declined", "Pasta: 0 given, 0 declined", "Rice: 2 given, 0 declined"]
}

test "Offer again doesn't bring back what has come off the portion" {
  tab = with_pasta_for_bread()
  tab.click("One fewer Rice")
  edit_size(tab, 4)
  tab.click("Offer Bread again")
  expect packed(tab) == ["1 × Bread", "1 × Pasta"]
  expect totals_once_served(tab)
    == ["Bread: 1 given, 0 declined", "Pasta: 1 given, 0 declined", "Rice: 0 given, 0 declined"]
}

test "a bag that's made smaller before its first minus still has a substitute to take back" {
  tab = with_pasta_for_bread()
  edit_size(tab, 4)
  expect packed(tab) == ["1 × Pasta", "1 × Rice"]
  for target in ["One fewer Rice", "Offer Bread again"] { tab.click(target) }
  expect packed(tab) == ["1 × Bread", "1 × Pasta"]
}

test "Offer again swaps back only what was declined, in a bag that has grown since a minus" {
  tab = open_with([("Bread", 60), ("Pasta", 60), ("Rice", 60)])
  arrive(tab, 6)
  for target in ["Decline Bread", "One fewer Rice"] { tab.click(target) }
  edit_size(tab, 9)
  expect packed(tab) == ["4 × Pasta", "0 × Rice"]
  tab.click("Offer Bread again")
  expect packed(tab) == ["1 × Bread", "3 × Pasta", "0 × Rice"]
  expect totals_once_served(tab)
    == ["Bread: 1 given, 0 declined", "Pasta: 3 given, 0 declined", "Rice: 0 given, 1 declined"]
}

// The places are the last thing that's saved of the only household in line.
fn without_places(saved: Str) -> Text {
  (before, some(rest)) = saved.cut_text(`,"places":`) else panic("the places are saved")
  (_, some(after)) = rest.cut_text(`}],"visits"`) else panic("the visits come next")
  before + `}],"visits"` + after
}

test "a decline that an earlier version saved can still be taken back" {
  tab = with_pasta_for_bread()
  tab.click("One fewer Rice")
  saved = tab.stored(:unsent, "pantry") else panic("the day is saved")
  tab.store(:unsent, "pantry", without_places(saved))
  tab.reload()
  expect packed(tab) == ["2 × Pasta", "0 × Rice"]
  if each(true, false) {
    for target in ["Decline Pasta", "Offer Pasta again"] { tab.click(target) }
  }

  tab.click("Offer Bread again")
  expect packed(tab) == ["1 × Bread", "1 × Pasta", "0 × Rice"]
}
