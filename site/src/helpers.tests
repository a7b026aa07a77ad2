// Steps that the page tests share.
import test_tabs { BrowserTab, css, open_tab, wait }

pub fn add_food(tab: BrowserTab, name: Str, count: Int) {
  tab.click("Add {name}")
  tab.type("How many", "{count}")
  tab.click("Save")
}

pub fn set_field(tab: BrowserTab, label: Str, number: Int) {
  tab.type(label, "{number}")
  tab.press("enter")
}

// An open line, with these foods on the truck.
pub fn open_with(foods: [(Str, Int)]) -> BrowserTab {
  tab = open_tab("/")
  for (name, count) in foods { add_food(tab, name, count) }
  tab.click("Open the line")
  tab
}

pub fn arrive(tab: BrowserTab, people: Int, diets: [Str] = []) {
  for diet in diets { tab.click(css(".arrivals button", text: diet)) }
  tab.click("Add a household of {people}")
}

// The households served, in line and likely to come.
pub fn progress(tab: BrowserTab) -> List<Text> { tab.texts(css(".progress dd")) }

pub fn close_line(tab: BrowserTab) { tab.click("Nobody else is coming") }

pub fn serve(tab: BrowserTab) {
  tab.click(css(".serve"))
  wait(1s)
}

pub fn in_stock(tab: BrowserTab, name: Str) -> Text {
  tab.click("Stock")
  count = tab.value("{name} in stock")
  tab.click("Counter")
  count
}
