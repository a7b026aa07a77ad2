import random
import test_tabs { BrowserTab, css, open_blank_tab, open_tab, wait }
import ./helpers {
  add_food, arrive, close_day, delete_row, open_with, packed, past_rows, progress, serve,
  start_new_day, type_site,
}

with test_tabs

test "the keys add a household, serve it and take that back" {
  tab = open_with([("Rice", 120)])
  tab.press("s")
  tab.click("No soy")
  tab.key_down("4")
  tab.key_repeat("4")
  tab.key_up("4")
  expect tab.texts(css(".waiting .people")) == ["4 people"]
  expect tab.texts(css(".waiting .diet")) == ["No soy"]
  tab.press("s")
  expect progress(tab)[..2] == ["1", "0"]
  tab.press("ctrl+z")
  expect progress(tab)[..2] == ["0", "1"]
}

test "the counter's keys do nothing on other screens, or behind a dialog" {
  tab = open_with([("Rice", 120)])
  arrive(tab, 2)
  tab.click(each("Stock", "How it works"))
  tab.press("3")
  tab.press("s")
  tab.press("escape")
  tab.click("Counter")
  expect progress(tab)[..2] == ["0", "1"]
}

test "the question mark opens the help" {
  tab = open_tab("/")
  tab.press("?")
  expect tab.is_visible("Serve the household at the table")
  tab.click("Done")
  expect tab.count(css("dialog")) == 0
}

test "a saved day whose counts don't add up isn't used, and the page says so" {
  tab = open_with([("Rice", 120)])
  arrive(tab, 2)
  serve(tab)
  saved = tab.stored(:unsent, "pantry") else panic("the day is saved")
  tab.store(:unsent, "pantry", saved.replace(`"given":1`, `"given":7`))
  tab.reload()
  expect tab.has_text(css(".alert"), "couldn't be read") and tab.is_disabled("Open the line")
}

// The page saved this before it checked tickets and ids, or noted the size of a bag. Ticket 3 has
// been called out of turn, and has handed back a loaf.
const earlier_save: Text = [
  `{"session":{"day":{"phase":"open",`,
  `"outlook":{"households":60,"minutes":120,"is_line_closed":false},"shelves":[`,
  `{"group":"protein","foods":[],"basic":"per_two","rate":"one_in_four"},`,
  `{"group":"grains","foods":[{"id":1,"label":{"name":"Bread","emoji":"🍞","contains":["gluten"]},`,
  `"left":69,"given":1,"declined":0},{"id":2,"label":{"name":"Rice","emoji":"🍚","contains":[]},`,
  `"left":70,"given":0,"declined":0}],"basic":"per_two","rate":"per_two"},`,
  `{"group":"vegetables","foods":[],"basic":"per_two","rate":"one_in_four"},`,
  `{"group":"fruit","foods":[],"basic":"per_three","rate":"one_in_four"},`,
  `{"group":"dairy","foods":[],"basic":"per_three","rate":"one_in_four"}],`,
  `"line":[{"ticket":3,"people":8,"diets":[],"arrived":0,`,
  `"declined":[],"limits":[[1,1]],"offers":[[1,2],[2,2]]},`,
  `{"ticket":2,"people":3,"diets":["no_gluten"],"arrived":0,`,
  `"declined":[],"limits":[],"offers":[]}],`,
  `"visits":[{"household":{"ticket":1,"people":2,"diets":[],"arrived":0,`,
  `"declined":[],"limits":[],"offers":[]},"items":[0,1,0,0,0],"basic_share":1}],`,
  `"gone":[],"changes":[],"last_ticket":3,"last_food_id":2},`,
  `"opened_at":"2027-03-01T09:00:00.000252Z"},"last_step":"Bread × 1"}`,
].join("")

test "a day that an earlier version saved still opens, and can be carried on" {
  tab = open_tab("/")
  tab.store(:unsent, "pantry", earlier_save)
  tab.reload()
  expect packed(tab) == ["1 × Bread", "2 × Rice"]
  tab.click("Decline Bread")
  expect tab.is_visible("Served #3 · 3 items")
}

test "the foods in a day that an earlier version saved are unmarked" {
  tab = open_tab("/")
  tab.store(:unsent, "pantry", earlier_save)
  tab.reload()
  tab.click("Stock")
  expect not tab.is_checked("Give first: Bread") and not tab.is_checked("Give first: Rice")
}

test "a saved day isn't used if two households or two foods can't be told apart" {
  (right, wrong) = each((`"ticket":2`, `"ticket":3`), (`"id":2`, `"id":1`))
  tab = open_tab("/")
  tab.store(:unsent, "pantry", earlier_save.replace(right, wrong))
  tab.reload()
  expect tab.has_text(css(".alert"), "couldn't be read")
}

test "every screen fits a small phone" {
  tab = open_tab("/")
  tab.resize(340, 700)
  expect not tab.overflows_horizontally(css("html"))
  tab.click("Try a practice day")
  tab.click("Skip 15 minutes")
  for screen in ["Counter", "Stock", "Totals"] {
    tab.click(screen)
    expect not tab.overflows_horizontally(css("html"))
  }
}

test "no panel of any screen cuts anything off or scrolls sideways, at any width" {
  set_time_limit(120s)
  tab = open_tab("/")
  tab.click("Try a practice day")
  tab.click("Skip 15 minutes")
  for screen in ["Counter", "Stock", "Totals"] {
    tab.click(screen)
    for width in 360..=1920 by 120 {
      tab.resize(width, 800)

      // A gauge's mark is meant to stand astride its end.
      inside = ":is(div, ol, ul, th, td):not(.supply, .gauge)"
      expect not tab.overflows_horizontally(css("html, .panel, .panel {inside}"))
    }
  }
}

test "nothing that's pressed or typed at random breaks the page" {
  set_time_limit(120s)
  tab = open_tab("/")
  if each(true, false) { tab.click("Try a practice day") }
  tab.run_random_steps(120)
}

// Each form has a field and a row of toggles. A choice is a new entry for the field, or a toggle.
fn edit_in_two_tabs(tabs: (BrowserTab, BrowserTab), form: Str, field: Str, choices: (Str, Str)) {
  for tab in [tabs.0, tabs.1] { tab.click(form) }
  for (tab, choice) in [(tabs.0, choices.0), (tabs.1, choices.1)] {
    if choice == "9" {
      tab.type(field, choice)
    } else {
      tab.click(css("dialog button", text: choice))
    }

    tab.click("Save")
  }

  tabs.0.click(form)
}

fn marked(tab: BrowserTab) -> List<Text> { tab.texts(css("dialog [aria-pressed=true]")) }

test "whatever two tabs change about a household at once, both changes are kept" {
  (first, second) = (each("9", "No gluten", "No nuts"), each("9", "No gluten", "No nuts"))
  tab = open_with([("Rice", 120)])
  arrive(tab, 2, diets: ["No gluten"])
  edit_in_two_tabs((tab, open_tab("/")), "Edit", "People", (first, second))

  chosen = [first, second]
  expect tab.value("People") == if chosen.has("9") { "9" } else { "2" }
  expect marked(tab).has("No gluten") != chosen.has("No gluten")
  expect marked(tab).has("No nuts") == chosen.has("No nuts")
}

test "whatever two tabs change about a food at once, both changes are kept" {
  (first, second) = (each("9", "Pork", "Soy"), each("9", "Pork", "Soy"))
  tab = open_tab("/")
  add_food(tab, "Ham", 12)
  edit_in_two_tabs((tab, open_tab("/")), css(".food button"), "Name", (first, second))

  chosen = [first, second]
  expect tab.value("Name") == if chosen.has("9") { "9" } else { "Ham" }
  expect marked(tab).has("Pork") != chosen.has("Pork")
  expect marked(tab).has("Soy") == chosen.has("Soy")
}

fn counter_state(tab: BrowserTab) -> (List<Text>, List<Text>) {
  (tab.texts(css(".counter .panel")), tab.texts(css(".counter [aria-pressed=true]")))
}

test "whatever is tapped at the counter, Undo puts the whole counter back as it was" {
  tab = open_with([("Bread", 70), ("Rice", 70)])
  for _ in 0..2 { arrive(tab, 4) }
  tab.click("No soy")
  before = counter_state(tab)
  tab.click(
    each(
      "Add a household of 3",
      "Add a household of 10 or more",
      "One fewer Rice",
      "Decline Rice",
      "Left the line",
      "Nobody else is coming",
      css(".serve"),
      css(".waiting .ticket", text: "#2"),
    )
  )
  if tab.is_visible("Save") { tab.click("Save") }
  expect counter_state(tab) != before
  if each(true, false) { tab.click("Undo") } else { tab.press("ctrl+z") }
  expect counter_state(tab) == before
}

test "every tip is on something that takes the focus, or is also in the chart's list" {
  tab = open_tab("/")
  tab.click("Try a practice day")
  for _ in 0..12 {
    if tab.count(css(".changed")) == 0 { serve(tab) }
    if tab.count(css(".changed")) == 0 { arrive(tab, 9) }
  }

  expect tab.count(css(".changed")) > 0
  for screen in ["Counter", "Stock", "Totals"] {
    tab.click(screen)
    expect tab.texts(css("[data-tip]:not(button, [tabindex='0'], .column)")).is_empty()
  }

  tab.press_in(css(".fairness summary"), "enter")
  expect tab.count(css(".column")) == tab.count(css(".households li"))
}

test "a day that an earlier version closed is listed, and stays listed" {
  tab = open_tab("/")
  tab.store(:unsent, "pantry", earlier_save.replace(`"phase":"open"`, `"phase":"closed"`))
  tab.reload()
  expect past_rows(tab) == ["Mar 1, 2027 | 1 | 2 | 2 | 1 | 139"]
  start_new_day(tab)
  expect past_rows(tab) == ["Mar 1, 2027 | 1 | 2 | 2 | 1 | 139"]
}

// `go_on` opens the line, closes the day or starts the next, whichever is due. Practice has its own
// tests, since it needs Chromium, where these runs take too long.
type DayStep =
  | arrive
  | go_on
  | reopen
  | choose(is_elm: Bool)
  | delete(is_oldest: Bool)
  | undo
  | reload

// The usual steps come up most, so that a run goes through several days.
const day_steps: List<DayStep> = [
  :arrive, :arrive, :arrive, :arrive, :go_on, :go_on, :go_on, :go_on, :go_on, :go_on, :reopen,
  :choose(true), :choose(true), :choose(false), :delete(true), :delete(false), :undo, :undo, :undo,
  :reload,
]

type Stage = early | open | closed

// Nobody is served, so a day is known by its site and its tickets.
data Held { site: Text = "", tickets: Int = 0 }
data Diary { earlier: List<Held> = [], today: Held = Held {}, stage: Stage = :early }

fn Diary.listed(self) -> List<Held> {
  if @stage == :closed and @today.tickets > 0 { [@today] + @earlier } else { @earlier }
}

// Takes a step on the page and in the diary, if it's one that can be taken now.
fn follow(tab: BrowserTab, edit diary: Diary, step: DayStep) {
  match (step, diary.stage) {
    (:arrive, :early | :open) => {
      tab.click("Counter")
      arrive(tab, 2)
      diary.today.tickets += 1
    }
    (:go_on, :early) => {
      for target in ["Counter", "Open the line"] { tab.click(target) }
      diary.stage = :open
    }
    (:go_on, :open) => {
      close_day(tab)
      diary.stage = :closed
    }
    (:go_on, :closed) => {
      start_new_day(tab)
      diary = Diary { earlier: diary.listed() }
    }
    (:reopen, :closed) => {
      for target in ["Totals", "Reopen"] { tab.click(target) }
      diary.stage = :open
    }
    (:choose(is_elm), :early | :open) => {
      diary.today.site = if is_elm { "Elm" } else { "Oak" }
      type_site(tab, diary.today.site)
    }
    (:delete(is_oldest), _) if diary.earlier.size > 0 => {
      at = if is_oldest { diary.earlier.size - 1 } else { 0 }
      delete_row(tab, 1 + at + diary.listed().size - diary.earlier.size)
      diary.earlier.remove(at)
    }
    else => {}
  }
}

fn expect_diary(tab: BrowserTab, diary: Diary) {
  expect past_rows(tab) == diary.listed().map(day => {
    site = if day.site.is_empty() { "" } else { "{day.site} | " }
    "Mar 1, 2027 | {site}0 | 0 | {day.tickets} | 0 | 9"
  })

  if diary.stage == :closed or diary.today.site.is_empty() { return }
  days = min(3, diary.earlier.count(day => day.site == diary.today.site))
  tab.click("Stock")
  expect tab.has_text(css("#site-hint"), if days == 0 { "No past day" } else { "from {days} past" })
}

test "after any run of steps, each closed day is listed once, and a site has just its own" {
  set_time_limit(120s)
  var dice = random.new(u64(each(0..8)))
  tab = open_tab("/")
  add_food(tab, "Rice", 9)
  var diary = Diary {}, undoable = List<Diary>()
  for _ in 0..60 {
    step = day_steps[dice.below(day_steps.size)]
    if step == :undo and undoable.pop() is some(before) {
      tab.click("Undo")
      diary = before
    } else if step == :reload {
      tab.reload()
      undoable.clear()
    } else {
      before = copy diary
      follow(tab, edit diary, step)
      if diary != before { undoable.push(before) }
    }

    expect_diary(tab, diary)
  }
}
