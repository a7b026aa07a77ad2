// Steps that the page tests share.
import test_tabs { BrowserTab, css, open_tab, wait }

pub fn add_food(tab: BrowserTab, name: Str, count: Int) {
  tab.click("Add {name}")
  tab.type("How many", "{count}")
  tab.click("Save")
}

pub fn set_field(tab: BrowserTab, label: Str, number: Int) {
  tab.type(label, "{number}")
  tab.press("enter")
}

// Sets a field under Stock, and goes back to the counter.
pub fn set_under_stock(tab: BrowserTab, label: Str, number: Int) {
  tab.click("Stock")
  set_field(tab, label, number)
  tab.click("Counter")
}

// Marks or unmarks these foods, and goes back to the counter.
pub fn tap_give_first(tab: BrowserTab, names: [Str]) {
  tab.click("Stock")
  for name in names { tab.click("Give first: {name}") }
  tab.click("Counter")
}

// An open line, with these foods on the truck.
pub fn open_with(foods: [(Str, Int)]) -> BrowserTab {
  tab = open_tab("/")
  for (name, count) in foods { add_food(tab, name, count) }
  tab.click("Open the line")
  tab
}

// There's enough for the sixty who are expected to have the basic share, but no extras.
pub fn grain_day() -> BrowserTab { open_with([("Bread", 70), ("Rice", 70)]) }

pub fn arrive(tab: BrowserTab, people: Int, diets: [Str] = []) {
  for diet in diets { tab.click(css(".arrivals button", text: diet)) }
  tab.click("Add a household of {people}")
}

pub fn call_up(tab: BrowserTab, ticket: Int) {
  tab.click(css(".waiting .ticket", text: "#{ticket}"))
}

// These two edit the household at the table.
pub fn edit_size(tab: BrowserTab, people: Int) {
  tab.click("Edit")
  tab.type("People", "{people}")
  tab.click("Save")
}

pub fn toggle_no_gluten(tab: BrowserTab) {
  tab.click("Edit")
  tab.click(css("dialog button", text: "No gluten"))
  tab.click("Save")
}

// The households served, in line and likely to come.
pub fn progress(tab: BrowserTab) -> List<Text> { tab.texts(css(".progress dd")) }

pub fn packed(tab: BrowserTab) -> List<Text> { tab.texts(css(".item .what")) }

pub fn substitutes(tab: BrowserTab) -> List<Text> { tab.texts(css(".what:has(+ .substitute)")) }

pub fn shortfalls(tab: BrowserTab) -> List<Text> { tab.texts(css(".shortfall")) }

pub fn portions(tab: BrowserTab) -> List<Text> { tab.texts(css(".part .rate")) }

pub fn close_line(tab: BrowserTab) { tab.click("Nobody else is coming") }

pub fn serve(tab: BrowserTab) {
  tab.click(css(".serve"))
  wait(1s)
}

// Serves the bag, and reads each food's row under Totals.
pub fn totals_once_served(tab: BrowserTab) -> List<Text> {
  serve(tab)
  tab.click("Totals")
  tab.texts(css(".foods td")).chunks(5).map(row => "{row[0]}: {row[2]} given, {row[3]} declined")
}

pub fn in_stock(tab: BrowserTab, name: Str) -> Text {
  tab.click("Stock")
  count = tab.value("{name} in stock")
  tab.click("Counter")
  count
}

// Households of 4, 1 and 6 are served, one of 3 leaves, and one of 2 is still in line. The first
// takes rice for its bread, and the third hands back a bag of apples.
pub fn small_day() -> BrowserTab {
  tab = open_with([("Bread", 70), ("Rice", 70), ("Apples", 100)])
  for people in [4, 1, 6, 3, 2] { arrive(tab, people) }
  tab.click("Decline Bread")
  serve(tab)
  serve(tab)
  tab.click("One fewer Apples")
  serve(tab)
  tab.click("Left the line")
  tab.click("Totals")
  tab
}

// Closes the day, even with households still in line.
pub fn close_day(tab: BrowserTab) {
  tab.click("Totals")
  tab.click("Close the day")
  if tab.is_visible("Close anyway") { tab.click("Close anyway") }
}

pub fn start_new_day(tab: BrowserTab) {
  for target in ["Totals", "Start a new day", "Erase and start"] { tab.click(target) }
}

// The cells of each row under Past days, without any that are empty.
pub fn past_rows(tab: BrowserTab, table: Str = ".days") -> List<Text> {
  tab.click("Past days")
  var rows = List<Text>()
  for row in 1..=tab.count(css("{table} tbody tr:has(td + td)")) {
    cells = tab.texts(css("{table} tbody tr:nth-child({row}) td"))
    rows.push(cells.filter(text => not text.is_blank()).join(" | "))
  }

  rows
}

pub fn type_site(tab: BrowserTab, name: Str) {
  tab.click("Stock")
  tab.type("Site", name)
  tab.press("enter")
}

// Households expected, and Minutes open.
pub fn guess(tab: BrowserTab) -> List<Text> {
  tab.click("Stock")
  [tab.value("Households expected"), tab.value("Minutes open")]
}

pub fn sign_in(tab: BrowserTab, households: Int, people: Int = 2) {
  tab.click("Counter")
  for _ in 0..households { arrive(tab, people) }
}

// Runs a day at which everyone signs in early and nobody is served, and starts the next. There has
// to be some food.
pub fn hold_day(tab: BrowserTab, site: Str, tickets: Int, minutes: Int = 120) {
  type_site(tab, site)
  set_field(tab, "Minutes open", minutes)
  sign_in(tab, tickets)
  tab.click("Open the line")
  close_day(tab)
  start_new_day(tab)
}

// Rows are counted from 1.
pub fn delete_row(tab: BrowserTab, row: Int) {
  tab.click("Past days")
  tab.click(css(".days tbody tr:nth-child({row}) button"))
  tab.click(css("dialog button", text: "Delete"))
}
