import json
import test_tabs { BrowserTab, css, open_tab }
import ../helpers { add_food, hold_day, progress, sign_in, type_site }

with test_tabs

test "a practice day opens with a line, and skipping ahead serves all of it in the end" {
  tab = open_tab("/")
  tab.click("Try a practice day")
  expect progress(tab) == ["0", "8", "52"]
  tab.click("Skip 15 minutes")
  expect tab.is_visible("1h 45m to go") and progress(tab)[0] != "0"
  tab.click("Undo")
  expect progress(tab) == ["0", "8", "52"] and tab.is_visible("2h to go")
  for _ in 0..10 { tab.click("Skip 15 minutes") }
  expect progress(tab)[1..] == ["0", "0"]
  expect tab.has_text(css(".practice"), "Everyone has been served")
}

test "practice leaves the real truck as it was, even across a reload" {
  tab = open_tab("/")
  add_food(tab, "Ham", 12)
  tab.click("Try a practice day")
  tab.reload()
  tab.click("Skip 15 minutes")
  tab.click("End practice")
  expect tab.texts(css(".food strong")) == ["Ham"] and tab.value("Ham in stock") == "12"
  expect tab.is_disabled("Undo") and not tab.is_visible("End practice")
}

// The real day is planned from a past one, and has a household signed in.
fn real_day() -> BrowserTab {
  tab = open_tab("/")
  add_food(tab, "Chicken", 12)
  hold_day(tab, "Elm", 2)
  type_site(tab, "Elm")
  sign_in(tab, 1)
  tab.click("Stock")
  tab
}

// Today and the past days, as they're saved.
fn all_saved(tab: BrowserTab) -> (Text, Text?) {
  today = tab.stored(:unsent, "pantry") else panic("the day is saved")
  (json.parse(today).at("session").json(), tab.stored(:unsent, "past_days"))
}

test "whichever button is pressed in practice, the real day and the past days stay as they were" {
  set_time_limit(120s)
  tab = real_day()
  before = all_saved(tab)
  for target in ["Try a practice day", each("Counter", "Stock", "Totals", "Past days")] {
    tab.click(target)
  }

  // This goes through the screen by keyboard, so that it also finds a button that's added later.
  var presses = 0
  for _ in 0..70 {
    tab.press("tab")
    if tab.count(css("main button:focus")) == 0 { continue }
    tab.press("enter")
    presses += 1
    if tab.texts(css("dialog button")).last() is some(accept) {
      tab.press_in(css("dialog button", text: accept), "enter")
    }

    if tab.count(css("dialog")) > 0 { tab.press("escape") }
  }

  expect presses > 0
  tab.click("End practice")
  expect all_saved(tab) == before
}

test "a number that's being typed in practice doesn't reach the real day when another tab ends it" {
  set_time_limit(120s)
  tab = real_day()
  before = all_saved(tab)
  for target in ["Try a practice day", "Stock"] { tab.click(target) }
  tab.type(each("Chicken in stock", "Households expected", "Minutes open"), "5")
  open_tab("/").click("End practice")
  tab.click("Past days")
  expect all_saved(tab) == before
}
