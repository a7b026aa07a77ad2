import test_tabs { css, open_tab }
import ../helpers { add_food, progress }

with test_tabs

test "a practice day opens with a line, and skipping ahead serves all of it in the end" {
  tab = open_tab("/")
  tab.click("Try a practice day")
  expect progress(tab) == ["0", "8", "52"]
  tab.click("Skip 15 minutes")
  expect tab.is_visible("1h 45m to go") and progress(tab)[0] != "0"
  tab.click("Undo")
  expect progress(tab) == ["0", "8", "52"] and tab.is_visible("2h to go")
  for _ in 0..10 { tab.click("Skip 15 minutes") }
  expect progress(tab)[1..] == ["0", "0"]
  expect tab.has_text(css(".practice"), "Everyone has been served")
}

test "practice leaves the real truck as it was, even across a reload" {
  tab = open_tab("/")
  add_food(tab, "Ham", 12)
  tab.click("Try a practice day")
  tab.reload()
  tab.click("Skip 15 minutes")
  tab.click("End practice")
  expect tab.texts(css(".food strong")) == ["Ham"] and tab.value("Ham in stock") == "12"
  expect tab.is_disabled("Undo") and not tab.is_visible("End practice")
}
