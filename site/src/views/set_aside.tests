// What's set aside for the households that are waiting, whoever is at the table.
import test_tabs { BrowserTab, css }
import ../helpers { arrive, call_up, close_line, edit_size, open_with, packed, serve, shortfalls }

with test_tabs

test "extras go as soon as someone joins the line whose basic share can't be set aside" {
  tab = open_with([("Bread", 40), ("Rice", 1)])
  arrive(tab, 4)
  close_line(tab)
  expect tab.is_visible("Served #1 · 6 items") and tab.is_visible("Includes 4 extra")
  arrive(tab, 4, diets: ["No gluten"])
  expect packed(tab) == ["2 × Bread"] and tab.count(css(".extras")) == 0
  expect tab.is_visible("No extras while someone in line is short of a basic share.")
  serve(tab)
  expect packed(tab) == ["1 × Rice"]
}

// The first household declines its bread, and the one behind it can eat only the rice.
fn decline_before_no_gluten() -> BrowserTab {
  tab = open_with([("Bread", 120), ("Rice", 2)])
  arrive(tab, 4)
  arrive(tab, 4, diets: ["No gluten"])
  tab.click("Decline Bread")
  tab
}

test "a decline takes nothing that's set aside for the household behind" {
  tab = decline_before_no_gluten()
  expect tab.is_visible("Served #1 · 0 items")
  expect shortfalls(tab) == ["What's left is set aside for others in line."]
  serve(tab)
  expect packed(tab) == ["2 × Rice"]
}

test "a decline takes nothing that's set aside for a household that's then called up" {
  tab = decline_before_no_gluten()
  call_up(tab, 2)
  expect packed(tab) == ["2 × Rice"]
}

test "a substitute gives way to a household that arrives after the decline" {
  tab = open_with([("Bread", 120), ("Rice", 3)])
  arrive(tab, 4)
  tab.click("Decline Bread")
  expect packed(tab) == ["2 × Rice"]
  arrive(tab, 4, diets: ["No gluten"])
  expect packed(tab) == ["1 × Rice"] and tab.is_visible("Rice was 2, now 1")
  serve(tab)
  expect packed(tab) == ["2 × Rice"]
}

test "what a household has handed back isn't held for it while another is called up" {
  tab = open_with([("Bread", 140), ("Rice", 2)])
  for _ in 0..2 { arrive(tab, 4, diets: ["No gluten"]) }
  tab.click("One fewer Rice")
  call_up(tab, 2)
  expect packed(tab) == ["2 × Rice"]
}

test "what a household has kept doesn't go as extras to another that's called up" {
  tab = open_with([("Bread", 40), ("Rice", 1)])
  for _ in 0..2 { arrive(tab, 8) }
  close_line(tab)
  for _ in 0..11 { tab.click("One fewer Bread") }
  expect packed(tab) == ["0 × Bread", "1 × Rice"]
  call_up(tab, 2)
  expect packed(tab) == ["12 × Bread"]
  serve(tab)
  expect packed(tab) == ["0 × Bread", "1 × Rice"]
}

test "what was kept is set aside while another is called up, though the portion has come down" {
  tab = open_with([("Bread", 140), ("Rice", 2)])
  arrive(tab, 4, diets: ["No gluten"])
  tab.click("One fewer Rice")
  edit_size(tab, 2)
  arrive(tab, 4, diets: ["No gluten"])
  call_up(tab, 2)
  expect packed(tab) == ["1 × Rice"]
  serve(tab)
  expect packed(tab) == ["1 × Rice"]
}
