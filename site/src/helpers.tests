// Steps that the page tests share.
import test_tabs { BrowserTab }

pub fn add_food(tab: BrowserTab, name: Str, count: Int) {
  tab.click("Add {name}")
  tab.type("How many", "{count}")
  tab.click("Save")
}
