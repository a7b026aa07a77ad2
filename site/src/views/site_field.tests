import test_tabs { BrowserTab, css, open_tab, wait }
import ../helpers {
  add_food, arrive, close_day, close_line, delete_row, guess, hold_day, packed, past_rows, progress,
  serve, set_field, sign_in, start_new_day, type_site,
}

with test_tabs

const elm_row: Text = "Mar 1, 2027 | Elm Street | 10 | 20 | 0 | 10 | 110"

fn plan_hint(tab: BrowserTab) -> Text { tab.texts(css("#site-hint")).join("") }

fn likely(tab: BrowserTab) -> Text { progress(tab)[2] }

fn serve_line(tab: BrowserTab) {
  while tab.count(css(".serve")) > 0 {
    expect packed(tab) == ["1 × Bread"]
    serve(tab)
  }
}

// Six households sign in early, two come at minute 30, and two at minute 90.
fn closed_elm_day() -> BrowserTab {
  tab = open_tab("/")
  add_food(tab, "Bread", 120)
  type_site(tab, "Elm Street")
  sign_in(tab, 6)
  tab.click("Open the line")
  serve_line(tab)
  for pause in [30m, 60m] {
    wait(pause)
    for _ in 0..2 { arrive(tab, 2) }
    serve_line(tab)
  }

  close_day(tab)
  tab
}

fn after_elm_day() -> BrowserTab {
  tab = closed_elm_day()
  start_new_day(tab)
  tab
}

// The page looks at the clock every ten seconds, so this goes that far into the first minute.
fn open_line(tab: BrowserTab) {
  tab.click("Open the line")
  wait(11s)
}

test "a day is listed with its site, and the next has none" {
  tab = closed_elm_day()
  expect tab.texts(css(".report hgroup p")) == ["Mar 1, 2027 · Elm Street"]
  expect past_rows(tab) == [elm_row]
  tab.click("Totals")
  tab.click("Reopen")
  expect past_rows(tab).is_empty()
  close_day(tab)
  start_new_day(tab)
  tab.reload()
  expect tab.value("Site") == "" and past_rows(tab) == [elm_row]
}

test "a site that's typed in another case is planned from its past day" {
  tab = after_elm_day()
  type_site(tab, " elm STREET ")
  expect guess(tab) == ["10", "120"] and plan_hint(tab) == "Planning from 1 past day."
  expect tab.value("Site") == "Elm Street"
  tab.click("Counter")
  expect likely(tab) == "10"
  sign_in(tab, 8)
  open_line(tab)
  expect likely(tab) == "5"
  for (pause, households) in [(29m, "5"), (1m, "2"), (60m, "1"), (30m, "0")] {
    wait(pause)
    expect likely(tab) == households
  }
}

test "a past day's times are scaled to today's minutes" {
  (early, at_14, at_15) = each((8, "5", "2"), (0, "8", "8"))
  tab = after_elm_day()
  type_site(tab, "Elm Street")
  set_field(tab, "Minutes open", 60)
  sign_in(tab, early)
  open_line(tab)
  wait(14m)
  expect likely(tab) == at_14
  wait(1m)
  expect likely(tab) == at_15
  close_line(tab)
  expect likely(tab) == "0"
}

fn five_past_days() -> BrowserTab {
  tab = open_tab("/")
  add_food(tab, "Bread", 120)
  for tickets in [40, 10, 11] { hold_day(tab, "Elm Street", tickets) }
  hold_day(tab, "Elm Street", 13, minutes: 90)
  hold_day(tab, "Oak Park", 50)
  tab
}

test "earlier sites are offered, and each is planned from its own latest three days" {
  tab = five_past_days()
  tab.click("Site")
  expect tab.texts(css("[role=option]")) == ["Oak Park", "Elm Street"]
  tab.type("Site", "el")
  expect tab.texts(css("[role=option]")) == ["Elm Street"]
  tab.click(css("[role=option]"))
  expect guess(tab) == ["12", "90"] and plan_hint(tab) == "Planning from 3 past days."
  expect tab.value("Site") == "Elm Street"
  type_site(tab, "Mill Road")
  expect guess(tab) == ["12", "90"] and plan_hint(tab) == "No past day here to plan from yet."
  tab.click("Undo")
  expect tab.value("Site") == "Elm Street"
}

test "a site of 41 characters is refused, and spaces around one of 40 don't count" {
  tab = open_tab("/")
  type_site(tab, " {"é".repeat(40)} ")
  type_site(tab, "x".repeat(41))
  expect plan_hint(tab) == "Not saved. Use at most 40 characters."
  tab.reload()
  expect tab.value("Site") == "é".repeat(40)
  type_site(tab, " ")
  expect plan_hint(tab) == "Name it to plan from its past days."
}

test "a site is taken on leaving its field, and just passing through leaves the guess alone" {
  tab = after_elm_day()
  tab.type("Site", "Elm Street")
  set_field(tab, "Minutes open", 60)
  expect guess(tab) == ["10", "60"]
  tab.type("Site", "Elm Street ")
  tab.focus("Minutes open")
  expect guess(tab) == ["10", "60"]
}

fn forty_of_four() -> BrowserTab {
  tab = open_tab("/")
  add_food(tab, "Bread", 84)
  hold_day(tab, "Elm Street", 40)
  set_field(tab, "Households expected", 40)
  sign_in(tab, 40, people: 4)
  tab
}

fn expect_bag(tab: BrowserTab, to_come: Str, bag: Str, portion: Str) {
  tab.click("Counter")
  expect likely(tab) == to_come and packed(tab) == [bag]
  expect tab.is_visible(portion)
}

test "where everyone comes early, the first in line gets a basic share" {
  tab = open_tab("/")
  add_food(tab, "Bread", 84)
  hold_day(tab, "Elm Street", 40)
  type_site(tab, "Elm Street")
  sign_in(tab, 40, people: 4)
  tab.click("Open the line")
  expect_bag(tab, "1", "2 × Bread", "1 per 2 people")
}

test "changing the site of an open day reconsiders the portions at once" {
  tab = forty_of_four()
  tab.click("Open the line")
  expect_bag(tab, "10", "1 × Bread", "1 per 4 people")
  type_site(tab, "Elm Street")
  expect_bag(tab, "1", "2 × Bread", "1 per 2 people")
  type_site(tab, "")
  expect_bag(tab, "10", "1 × Bread", "1 per 4 people")
}

test "a practice day has no site, is never listed, and leaves the real day's plan alone" {
  set_time_limit(120s)
  tab = after_elm_day()
  type_site(tab, "Elm Street")
  sign_in(tab, 3)
  for target in ["Stock", "Try a practice day", "Stock"] { tab.click(target) }
  expect not tab.is_visible("Site") and guess(tab) == ["60", "120"]
  tab.click("Skip 15 minutes")
  expect past_rows(tab) == [elm_row]
  close_day(tab)
  expect past_rows(tab) == [elm_row]
  tab.click("End practice")
  expect past_rows(tab) == [elm_row]
  tab.click("Stock")
  expect tab.is_visible("Site") and tab.value("Site") == "Elm Street"
  tab.click("Counter")
  expect progress(tab) == ["0", "3", "7"] and tab.is_visible("Not open yet")
}

test "once a day is deleted, its site is planned from the three before it" {
  tab = five_past_days()
  delete_row(tab, 2)
  type_site(tab, "Elm Street")
  expect guess(tab) == ["21", "120"] and plan_hint(tab) == "Planning from 3 past days."
}

test "deleting the site's day reconsiders the portions, and Undo brings the plan back" {
  tab = forty_of_four()
  type_site(tab, "Elm Street")
  tab.click("Open the line")
  delete_row(tab, 1)
  expect_bag(tab, "10", "1 × Bread", "1 per 4 people")
  tab.click("Undo")
  expect_bag(tab, "1", "2 × Bread", "1 per 2 people")
}

test "a day that's deleted after closing is out of the plan once today is reopened" {
  set_time_limit(120s)
  tab = forty_of_four()
  type_site(tab, "Elm Street")
  tab.click("Open the line")
  close_day(tab)
  delete_row(tab, 2)
  for target in ["Totals", "Reopen"] { tab.click(target) }
  expect_bag(tab, "10", "1 × Bread", "1 per 4 people")
}

test "naming the site late replaces the guess, which can put the day past closing time" {
  tab = open_tab("/")
  add_food(tab, "Bread", 120)
  hold_day(tab, "Elm", 2, minutes: 60)
  set_field(tab, "Minutes open", 120)
  expect guess(tab) == ["60", "120"]
  tab.click("Open the line")
  wait(70m + 11s)
  expect progress(tab) == ["0", "0", "8"]
  type_site(tab, "Elm")
  expect guess(tab) == ["2", "60"]
  tab.click("Counter")
  expect progress(tab) == ["0", "0", "0"]
}
