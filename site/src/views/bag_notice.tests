// What an arrival does to the bag at the table, and the notice "This bag has changed".
import test_tabs { BrowserTab, css, open_tab }
import ../helpers { arrive, call_up, close_line, open_with, packed, serve, set_under_stock }

with test_tabs

fn notice(tab: BrowserTab) -> List<Text> { tab.texts(css(".bag-changed :is(b, li)")) }

// The first household's extras, which are its rice, go to one that arrives after all.
fn late_arrival() -> BrowserTab {
  tab = open_with([("Bread", 2), ("Rice", 2)])
  arrive(tab, 4)
  close_line(tab)
  expect packed(tab) == ["2 × Bread", "2 × Rice"] and notice(tab).is_empty()
  arrive(tab, 4, diets: ["No gluten"])
  tab
}

test "when an arrival changes the bag, every tab says so until the next household's" {
  tab = late_arrival()
  second = open_tab("/")
  for each in [tab, second] {
    expect packed(each) == ["2 × Bread"]
    expect notice(each) == ["This bag has changed", "Rice was 2, now 0"]
  }

  serve(tab)
  for each in [tab, second] {
    expect packed(each) == ["2 × Rice"] and notice(each).is_empty()
  }
}

test "after several arrivals, the notice gives a food's count from before the first" {
  tab = open_with([("Bread", 120), ("Rice", 3)])
  arrive(tab, 6, diets: ["No gluten"])
  arrive(tab, 6, diets: ["No gluten"])
  expect notice(tab)[1..] == ["Rice was 3, now 2"]
  arrive(tab, 6, diets: ["No gluten"])
  arrive(tab, 6)
  tab.reload()
  expect notice(tab)[1..] == ["Rice was 3, now 1"]
}

test "the notice goes once the bag is tapped, the arrival is undone, or the household has gone" {
  tab = late_arrival()
  tab.click(each("One fewer Bread", "Decline Bread", "Undo", "Left the line"))
  expect notice(tab).is_empty()
}

test "the notice goes when another household is called up, and doesn't come back" {
  tab = late_arrival()
  for ticket in [2, 1] {
    call_up(tab, ticket)
    expect notice(tab).is_empty()
  }
}

test "the notice follows a recount until the count is back, and a later one doesn't revive it" {
  tab = open_with([("Bread", 120), ("Rice", 3)])
  for _ in 0..2 { arrive(tab, 6, diets: ["No gluten"]) }
  set_under_stock(tab, "Rice in stock", 2)
  expect notice(tab)[1..] == ["Rice was 3, now 1"]
  for left in [6, 2] {
    set_under_stock(tab, "Rice in stock", left)
    expect notice(tab).is_empty()
  }
}

test "an arrival whose share can be set aside from what's outside the bag leaves it alone" {
  tab = open_with([("Bread", 1), ("Rice", 2)])
  arrive(tab, 2)
  arrive(tab, 4, diets: ["No gluten"])
  close_line(tab)
  expect packed(tab) == ["1 × Bread"]
  arrive(tab, 2)
  expect packed(tab) == ["1 × Bread"] and notice(tab).is_empty()
}

test "when an arrival makes the extras wait, those that were handed back go first" {
  tab = open_with([("Bread", 40), ("Pasta", 40), ("Rice", 1)])
  arrive(tab, 4)
  close_line(tab)
  for _ in 0..3 { tab.click("One fewer Bread") }
  expect packed(tab) == ["0 × Bread", "3 × Pasta"]
  arrive(tab, 4, diets: ["No gluten"])
  expect tab.is_visible("Served #1 · 2 items") and notice(tab)[1..] == ["Pasta was 3, now 2"]
}

test "what a household kept comes back once there's enough, however many arrivals took it" {
  tab = open_with([("Bread", 140), ("Rice", 4)])
  arrive(tab, 8, diets: ["No gluten"])
  tab.click("One fewer Rice")
  for _ in 0..3 { arrive(tab, 2, diets: ["No gluten"]) }
  expect notice(tab)[1..] == ["Rice was 3, now 1"]
  set_under_stock(tab, "Rice in stock", 9)
  expect packed(tab) == ["3 × Rice"] and notice(tab).is_empty()
}
