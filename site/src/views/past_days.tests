import test_tabs { BrowserTab, css, open_tab, wait }
import ../helpers { arrive, close_day, open_with, past_rows, serve, small_day, start_new_day }

with test_tabs

const small_row: Text = "Mar 1, 2027 | 3 | 11 | 2 | 10 | 230"

test "a day is listed once while it's closed, and stays listed when a new one starts" {
  tab = small_day()
  expect past_rows(tab).is_empty() and tab.is_visible("A day is listed here once it has closed.")
  close_day(tab)
  expect past_rows(tab) == [small_row]
  tab.click("Totals")
  tab.click("Reopen")
  expect past_rows(tab).is_empty()
  close_day(tab)
  start_new_day(tab)
  tab.reload()
  expect past_rows(tab) == [small_row]
}

test "undoing a new day, and then the whole of the last, takes that one off the list" {
  tab = small_day()
  close_day(tab)
  start_new_day(tab)
  tab.click("Undo")
  expect past_rows(tab) == [small_row]
  while tab.is_enabled("Undo") {
    tab.click("Undo")
    expect past_rows(tab).is_empty()
  }
}

test "a day that a failed save has left in both places is listed once, and not while it's open" {
  tab = small_day()
  close_day(tab)
  closed = tab.stored(:unsent, "pantry")
  start_new_day(tab)
  tab.store(:unsent, "pantry", closed)
  tab.reload()
  expect past_rows(tab) == [small_row]
  tab.click("Totals")
  tab.click("Reopen")
  expect past_rows(tab).is_empty()
}

test "a new day that couldn't be saved doesn't cost the last one its place" {
  tab = small_day()
  close_day(tab)
  tab.set_storage_full(true)
  start_new_day(tab)
  tab.set_storage_full(false)
  if each(true, false) { tab.click("Open the line") }
  tab.reload()
  expect past_rows(tab) == [small_row]
}

test "a count that another tab was still typing doesn't change a closed day" {
  tab = small_day()
  tab.click("Stock")
  tab.type("Rice in stock", "5")
  close_day(open_tab("/"))
  expect past_rows(tab) == [small_row]
}

test "past days that can't be read don't stop today, and the page says so" {
  tab = small_day()
  tab.store(:unsent, "past_days", "[")
  tab.reload()
  close_day(tab)
  expect past_rows(tab) == [small_row] and tab.has_text(css(".alert"), "couldn't be read")
}
