import test_tabs { BrowserTab, css }
import ../helpers { arrive, close_line, open_with, serve, small_day }

with test_tabs

fn of_column(tab: BrowserTab, place: Int, inside: Str, attribute: Str) -> Text? {
  tab.attribute(css(".column:nth-child({place}) {inside}"), attribute)
}

// The basic shares are 4, 2 and 5 items, and the last household hands one back.
test "each bar shows what a household took, against its basic share" {
  tab = small_day()
  expect tab.texts(css(".fairness dd")) == ["100%", "100%", "80%"]
  expect tab.count(css(".column")) == 3
  expect of_column(tab, 3, "", "data-tip") == "#3, 6 people: 4 items, 80%"

  // The chart goes up to 125%.
  expect tab.attribute(css(".chart .basic"), "style") == "bottom: 80%;"
  expect of_column(tab, 1, "", "style") == "height: 80%;"
  expect of_column(tab, 3, "", "style") == "height: 64%;"
  expect of_column(tab, 3, "[data-group=grains]", "style") == "flex-grow: 3;"
  expect of_column(tab, 3, "[data-group=fruit]", "style") == "flex-grow: 1;"
  expect tab.texts(css(".legend li")) == ["Grains", "Fruit", "Basic share"]
}

test "the chart makes room for extras, and the basic share's line comes down" {
  tab = open_with([("Rice", 500)])
  arrive(tab, 2)
  close_line(tab)
  serve(tab)
  tab.click("Totals")
  expect of_column(tab, 1, "", "data-tip") == "#1, 2 people: 3 items, 300%"
  expect of_column(tab, 1, "", "style") == "height: 100%;"
  expect tab.attribute(css(".chart .basic"), "style") == "bottom: 33%;"
}

test "there's no chart until someone has been served" {
  tab = open_with([("Rice", 5)])
  tab.click("Totals")
  expect tab.is_visible("Each household gets a bar here once it has been served.")
  expect tab.count(css(".fairness dd")) == 0
}

test "what each bar's tip says can be read with the keyboard alone" {
  tab = small_day()
  tab.press_in(css(".fairness summary"), "enter")
  expect tab.texts(css(".households li"))
    == ["#1, 4 people: 4 items, 100%", "#2, 1 person: 2 items, 100%", "#3, 6 people: 4 items, 80%"]
}
