import test_tabs { css, open_blank_tab, open_tab, wait }
import ./helpers { add_food, arrive, open_with, progress, serve }

with test_tabs

test "the keys add a household, serve it and take that back" {
  tab = open_with([("Rice", 120)])
  tab.press("s")
  tab.click("No soy")
  tab.key_down("4")
  tab.key_repeat("4")
  tab.key_up("4")
  expect tab.texts(css(".waiting .people")) == ["4 people"]
  expect tab.texts(css(".waiting .diet")) == ["No soy"]
  tab.press("s")
  expect progress(tab)[..2] == ["1", "0"]
  tab.press("ctrl+z")
  expect progress(tab)[..2] == ["0", "1"]
}

test "the counter's keys do nothing on other screens, or behind a dialog" {
  tab = open_with([("Rice", 120)])
  arrive(tab, 2)
  tab.click(each("Stock", "How it works"))
  tab.press("3")
  tab.press("s")
  tab.press("escape")
  tab.click("Counter")
  expect progress(tab)[..2] == ["0", "1"]
}

test "the question mark opens the help" {
  tab = open_tab("/")
  tab.press("?")
  expect tab.is_visible("Serve the household at the table")
  tab.click("Done")
  expect tab.count(css("dialog")) == 0
}

test "a saved day whose counts don't add up isn't used, and the page says so" {
  tab = open_with([("Rice", 120)])
  arrive(tab, 2)
  serve(tab)
  saved = tab.stored(:unsent, "pantry") else panic("the day is saved")
  tab.store(:unsent, "pantry", saved.replace(`"given":1`, `"given":7`))
  tab.reload()
  expect tab.has_text(css(".alert"), "couldn't be read") and tab.is_disabled("Open the line")
}

test "every screen fits a small phone" {
  tab = open_tab("/")
  tab.resize(340, 700)
  expect not tab.overflows_horizontally(css("html"))
  tab.click("Try a practice day")
  tab.click("Skip 15 minutes")
  for screen in ["Counter", "Stock", "Totals"] {
    tab.click(screen)
    expect not tab.overflows_horizontally(css("html"))
  }
}

test "no panel of any screen cuts anything off or scrolls sideways, at any width" {
  set_time_limit(120s)
  tab = open_tab("/")
  tab.click("Try a practice day")
  tab.click("Skip 15 minutes")
  for screen in ["Counter", "Stock", "Totals"] {
    tab.click(screen)
    for width in 360..=1920 by 120 {
      tab.resize(width, 800)

      // A gauge's mark is meant to stand astride its end.
      inside = ":is(div, ol, ul, th, td):not(.supply, .gauge)"
      expect not tab.overflows_horizontally(css("html, .panel, .panel {inside}"))
    }
  }
}

test "nothing that's pressed or typed at random breaks the page" {
  set_time_limit(120s)
  tab = open_tab("/")
  if each(true, false) { tab.click("Try a practice day") }
  tab.run_random_steps(120)
}
