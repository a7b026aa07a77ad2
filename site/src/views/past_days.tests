import json
import test_tabs { BrowserTab, css, open_blank_tab, open_tab, wait }
import ../helpers {
  add_food, arrive, close_day, delete_row, hold_day, past_rows, serve, set_field, small_day,
  start_new_day, type_site,
}
import ../rules/helpers as rule_helpers { day_serving, opening_at }
import ../rules/past { Past, PastDay }
import ../rules/site { SiteName }
import ../rules/totals { Totals }

with test_tabs

const small_row: Text = "Mar 1, 2027 | 3 | 11 | 2 | 10 | 230"

test "a day is listed once while it's closed, and stays listed when a new one starts" {
  tab = small_day()
  expect past_rows(tab).is_empty() and tab.is_visible("A day is listed here once it has closed.")
  close_day(tab)
  expect past_rows(tab) == [small_row]
  tab.click("Totals")
  tab.click("Reopen")
  expect past_rows(tab).is_empty()
  close_day(tab)
  start_new_day(tab)
  tab.reload()
  expect past_rows(tab) == [small_row]
}

test "undoing a new day, and then the whole of the last, takes that one off the list" {
  tab = small_day()
  close_day(tab)
  start_new_day(tab)
  tab.click("Undo")
  expect past_rows(tab) == [small_row]
  while tab.is_enabled("Undo") {
    tab.click("Undo")
    expect past_rows(tab).is_empty()
  }
}

test "a day that a failed save has left in both places is listed once, and not while it's open" {
  tab = small_day()
  close_day(tab)
  closed = tab.stored(:unsent, "pantry")
  start_new_day(tab)
  tab.store(:unsent, "pantry", closed)
  tab.reload()
  expect past_rows(tab) == [small_row]
  tab.click("Totals")
  tab.click("Reopen")
  expect past_rows(tab).is_empty()
}

test "a new day that couldn't be saved doesn't cost the last one its place" {
  tab = small_day()
  close_day(tab)
  tab.set_storage_full(true)
  start_new_day(tab)
  tab.set_storage_full(false)
  if each(true, false) { tab.click("Open the line") }
  tab.reload()
  expect past_rows(tab) == [small_row]
}

test "a count that another tab was still typing doesn't change a closed day" {
  tab = small_day()
  tab.click("Stock")
  tab.type("Rice in stock", "5")
  close_day(open_tab("/"))
  expect past_rows(tab) == [small_row]
}

test "past days that can't be read don't stop today, and the page says so" {
  tab = small_day()
  tab.store(:unsent, "past_days", "[")
  tab.reload()
  close_day(tab)
  expect past_rows(tab) == [small_row] and tab.has_text(css(".alert"), "couldn't be read")
}

// The tab is closed meanwhile, since its clock would have to tick through all of the wait.
fn come_back(tab: BrowserTab, after: Duration) -> BrowserTab {
  tab.close()
  wait(after)
  open_tab("/")
}

// Each household that's served gets one loaf, and `unserved` more are left in line.
fn run_day(tab: BrowserTab, sizes: [Int], unserved: Int = 0) {
  tab.type("Basic share of grains", "1 per household")
  set_field(tab, "Households expected", 20)
  set_field(tab, "Bread in stock", 21)
  tab.click("Open the line")
  for people in sizes {
    arrive(tab, people)
    serve(tab)
  }

  for _ in 0..unserved { arrive(tab, 9) }
  close_day(tab)
}

test "each month has the totals of the days that opened in it, in the download too" {
  var tab = come_back(open_tab("/"), 24h * 310)
  add_food(tab, "Bread", 21)
  type_site(tab, "Elm Street")
  run_day(tab, [2; 10], unserved: 1)
  start_new_day(tab)
  tab = come_back(tab, 24h * 26)
  type_site(tab, "=Oak, north")
  run_day(tab, [1, 2, 4], unserved: 3)

  // This one is still on the screen in February.
  tab = come_back(tab, 24h)
  start_new_day(tab)
  run_day(tab, [1, 2, 2, 2, 2])
  start_new_day(tab)
  run_day(tab, [])
  expect past_rows(tab) == [
    "Feb 1, 2028 | 5 | 9 | 0 | 5 | 16",
    "Jan 31, 2028 | =Oak, north | 3 | 7 | 3 | 3 | 18",
    "Jan 5, 2028 | Elm Street | 10 | 20 | 1 | 10 | 11",
  ]
  expect past_rows(tab, table: ".months")
    == ["February 2028 | 5 | 9 | 0 | 5", "January 2028 | 13 | 27 | 4 | 13"]
  tab.click("Download")
  expect tab.downloads()[0].body.lines() == [
    "\u{feff}Date,Site,Households served,People served,Households not served,Items given out,Items left",
    "2028-02-01,,5,9,0,5,16",
    `"2028-01-31","'=Oak, north","3","7","3","3","18"`,
    "2028-01-05,Elm Street,10,20,1,10,11",
    "Month,,Households served,People served,Households not served,Items given out,",
    "2028-02,,5,9,0,5,",
    "2028-01,,13,27,4,13,",
  ]
}

// It's 9:00 on March 1 in London.
test "a day's date and month are those of the place where it opened" {
  tab = open_blank_tab()
  tab.set_time_zone("Pacific/Honolulu")
  tab.visit("/")
  add_food(tab, "Bread", 21)
  run_day(tab, [2])
  wait(2h)
  start_new_day(tab)
  expect past_rows(tab) == ["Feb 28, 2027 | 1 | 2 | 0 | 1 | 20"]
  expect past_rows(tab, table: ".months") == ["February 2027 | 1 | 2 | 0 | 1"]
}

test "an earlier day is deleted after a question, and Undo brings it back" {
  tab = small_day()
  close_day(tab)
  expect past_rows(tab) == [small_row] and not tab.is_visible("Delete Mar 1, 2027")
  start_new_day(tab)
  hold_day(tab, "Oak Park", 2)
  both = ["Mar 1, 2027 | Oak Park | 0 | 0 | 2 | 0 | 230", small_row]
  expect past_rows(tab) == both
  tab.click("Delete Mar 1, 2027")
  expect tab.is_visible("Delete Mar 1, 2027?")
  tab.click("Cancel")
  expect past_rows(tab) == both
  delete_row(tab, 2)
  expect past_rows(tab) == both[..1]
  expect past_rows(tab, table: ".months") == ["March 2027 | 0 | 0 | 2 | 0"]
  tab.click("Undo")
  tab.reload()
  expect past_rows(tab) == both
}

const elm_row: Text = "Mar 1, 2027 | Elm | 0 | 0 | 1 | 0 | 9"

fn after_one_day() -> BrowserTab {
  tab = open_tab("/")
  add_food(tab, "Bread", 9)
  hold_day(tab, "Elm", 1)
  tab
}

test "a real day is listed during practice, and can't be deleted until that ends" {
  set_time_limit(120s)
  tab = after_one_day()
  tab.click("Try a practice day")
  expect past_rows(tab) == [elm_row] and not tab.is_visible("Delete Mar 1, 2027 at Elm")
  tab.click("End practice")
  expect past_rows(tab) == [elm_row] and tab.is_visible("Delete Mar 1, 2027 at Elm")
  delete_row(tab, 1)
  expect past_rows(tab).is_empty()
  tab.click("Undo")
  expect past_rows(tab) == [elm_row]
}

test "no day is deleted by a question that was open when another tab began to practice" {
  tab = after_one_day()
  for target in ["Past days", "Delete Mar 1, 2027 at Elm"] { tab.click(target) }
  open_tab("/").click("Try a practice day")
  tab.click(css("dialog button", text: "Delete"))
  expect past_rows(tab) == [elm_row] and tab.is_visible("No day can be deleted during practice.")
}

test "two tabs that delete at once delete just what each asked about, and Undo erases neither" {
  tab = open_tab("/")
  add_food(tab, "Bread", 9)
  for site in ["A", "B", "C"] { hold_day(tab, site, 1) }
  (other, second) = (open_tab("/"), each("A", "B"))
  for (asker, site) in [(tab, "B"), (other, second)] {
    asker.click("Past days")
    asker.click("Delete Mar 1, 2027 at {site}")
  }

  for asker in [tab, other] { asker.click(css("dialog button", text: "Delete")) }
  expect tab.texts(css(".days td.wrap")).join(" ") == if second == "A" { "C" } else { "C A" }
  expect tab.is_disabled("Undo") == (second == "A")
  expect other.is_visible("That day is no longer one of the earlier days.") == (second == "B")
}

// Holding this many days would be slow, so they're put in storage. They're a week apart, and the
// latest has the longest name and large counts.
fn with_past_days(count: Int) -> BrowserTab {
  var past = Past()
  for week in 1..=count {
    site = SiteName(if week == 1 { "W".repeat(40) } else { "Site {week % 7}" })
    day = day_serving(100, opening_at(-24 * 7 * week, 0), site: site)
    large = Totals { ..day.totals, people: 9_900, given: 999_999, left: 9_999_999 }
    past.add(PastDay { ..day, totals: if week == 1 { large } else { day.totals } })
  }

  tab = open_tab("/")
  tab.store(:unsent, "past_days", json.encode(past))
  tab
}

test "all of 300 past days can be reached, and are in the download" {
  tab = with_past_days(300)
  expect past_rows(tab)[1] == "Dec 26, 2026 | Site 2 | 100 | 0 | 0 | 0 | 0"
  tab.click(css(".days nav button", text: "12"))
  expect past_rows(tab).last() == "Apr 10, 2021 | Site 6 | 100 | 0 | 0 | 0 | 0"
  tab.click("Download")

  // There are 70 months, and two rows of headings.
  expect tab.downloads()[0].body.lines().size == 372
}

test "the past days and the tabs can be read in full at any width" {
  set_time_limit(120s)
  tab = with_past_days(30)
  for target in ["Try a practice day", "Past days"] { tab.click(target) }
  for width in [340, 801, 993] + List<Int>.filled_by(27, at => 360 + 60 * at) {
    tab.resize(width, 800)
    expect not tab.overflows_horizontally(css("html, .screens, .panel, .panel :is(div, th, td)"))
  }
}

test "a site of two words stays on one line where there's room" {
  set_time_limit(120s)
  tab = open_tab("/")
  add_food(tab, "Bread", 9)
  for site in ["Elm", "Elm", "Elm Street", "Elm"] { hold_day(tab, site, 1) }
  tab.click("Past days")
  for width in [801, 993, 1024, 1440] {
    tab.resize(width, 800)
    rows = tab.bounding_boxes(css(".days tbody tr"))
    expect rows[1].height == rows[2].height
  }
}

test "what a tap saves is no larger with 300 past days than with 30, and the past isn't written" {
  sizes = [30, 300].map(count => {
    tab = with_past_days(count)
    tab.store(:unsent, "pantry", none)

    // The page would never write this space.
    past = " {tab.stored(:unsent, "past_days") else panic("the days are saved")}"
    tab.store(:unsent, "past_days", past)
    type_site(tab, "Site 3")
    tab.click("Counter")
    arrive(tab, 2)
    expect tab.stored(:unsent, "past_days") == past
    tab.stored(:unsent, "pantry")?.size
  })

  expect sizes[0] is not none and sizes[0] == sizes[1]
}
