import test_tabs { BrowserTab, css, open_tab, wait }
import ../helpers {
  add_food, arrive, close_day, close_line, open_with, packed, progress, serve, set_field,
  set_under_stock, small_day,
}

with test_tabs

// The people and households served, the items given out and left, and the households not served.
fn figures(tab: BrowserTab) -> List<Text> { tab.texts(css(".figures dd")) }

test "the totals count only the households that were served, and only what they took" {
  tab = small_day()
  expect figures(tab) == ["11", "3", "10", "230", "1"]
  expect tab.texts(css(".foods td")) == [
    "Bread", "Grains", "3", "1", "67",
    "Rice", "Grains", "3", "0", "67",
    "Apples", "Fruit", "4", "1", "96",
  ]
  expect tab.is_visible("No portion has had to change.")
}

test "a day with nobody in it closes with zeros, and with no question" {
  tab = open_with([("Rice", 5)])
  tab.click("Totals")
  tab.click("Close the day")
  expect tab.is_visible("The day's totals") and figures(tab) == ["0", "0", "0", "5", "0"]
}

test "closing asks about those still in line, and they're there again if the day reopens" {
  tab = small_day()
  tab.click("Close the day")
  expect tab.is_visible("Close with 1 household still in line?")
  tab.click("Cancel")
  expect tab.is_visible("Totals so far")
  for target in ["Close the day", "Close anyway"] { tab.click(target) }
  wait(10m)
  tab.reload()
  expect figures(tab)[4] == "2"
  tab.click("Reopen")

  // The household that left is still one of the sixty who were expected.
  expect progress(tab) == ["3", "1", "55"] and tab.is_visible("1h 50m to go")
  expect tab.attribute(css(".track .served"), "style") == "flex-grow: 3;"
  expect tab.attribute(css(".track .in-line"), "style") == "flex-grow: 1;"
  expect tab.attribute(css(".track .likely"), "style") == "flex-grow: 55;"
}

test "each change of portion is listed" {
  tab = open_with([("Rice", 120)])
  for _ in 0..2 { arrive(tab, 2) }
  for count in [60, 120] {
    serve(tab)
    set_under_stock(tab, "Rice in stock", count)
  }

  tab.click("Totals")
  expect tab.texts(css(".changes li span"))
    == ["Grains lowered to 1 per household", "Grains raised to 1 per 2 people"]
  expect tab.texts(css(".changes li small")) == ["after 1 household", "after 2 households"]
}

test "the download has the same totals as the screen" {
  tab = small_day()
  tab.click("Download")
  expect tab.downloads().size == 1
  expect tab.downloads()[0].body.lines() == [
    "\u{feff}Households served,3,,,",
    "People served,11,,,",
    "Households not served,1,,,",
    "Food,Group,Given out,Declined,Left",
    "Bread,Grains,3,1,67",
    "Rice,Grains,3,0,67",
    "Apples,Fruit,4,1,96",
    "All food,,10,2,230",
  ]
}

test "a new day erases the totals, and keeps the settings and what was left over" {
  tab = small_day()
  tab.click("Counter")
  close_line(tab)
  tab.click("Stock")
  set_field(tab, "Bread in stock", 0)
  set_field(tab, "Households expected", 45)
  tab.type("Basic share of fruit", "1 per person")
  close_day(tab)
  tab.click("Start a new day")
  tab.click("Cancel")
  expect figures(tab)[0] == "11"
  tab.click("Start a new day")
  tab.click("Erase and start")
  expect tab.texts(css(".food strong")) == ["Rice", "Apples"]
  expect tab.value("Rice in stock") == "67" and tab.value("Basic share of fruit") == "per_person"
  tab.click("Open the line")
  expect progress(tab) == ["0", "0", "45"]
  tab.click("Totals")
  expect figures(tab) == ["0", "0", "0", "163", "0"]
}

// Every food has its row, and no heading or cell is cut off or has to be scrolled to.
fn expect_whole_table(tab: BrowserTab, width: Int, foods: Int) {
  tab.resize(width, 800)
  wait(1s)
  expect tab.texts(css(".foods th")).filter(text => text != "Group")
    == ["Food", "Given out", "Declined", "Left"]
  expect tab.texts(css(".foods td:last-child")).size == foods
  expect not tab.overflows_horizontally(css("html, .foods, .foods :is(div, th, td)"))
  panel = tab.bounding_box(css(".foods"))
  for cell in tab.bounding_boxes(css(".foods :is(th, td)")) {
    expect panel.x <= cell.x and cell.x + cell.width <= panel.x + panel.width <= F64(width)
  }
}

const widths = [360, 768, 1024, 1280, 1920]

test "what's left after the practice day can be read at any width" {
  set_time_limit(120s)
  tab = open_tab("/")
  tab.click("Try a practice day")
  for _ in 0..11 { tab.click("Skip 15 minutes") }
  tab.click("Totals")
  for width in widths { expect_whole_table(tab, width, 15) }
}

test "the longest name and the largest count can be read at any width" {
  name = "W".repeat(40)
  tab = open_tab("/")
  tab.click("Add Rice")
  tab.type("Name", name)
  tab.type("How many", "99999")
  tab.click("Save")
  tab.click("Open the line")
  tab.click("Totals")
  for width in widths {
    expect_whole_table(tab, width, 1)
    expect tab.texts(css(".foods td:is(:first-child, :last-child)")) == [name, "99999"]
  }
}

// Typing in this many foods would be slow, so they're put in the saved day. Their names are of
// every length that's allowed, with and without spaces.
fn totals_of_many(foods: Int) -> BrowserTab {
  tab = open_with([("Rice", 5)])
  listed = List<Text>.filled_by(foods - 1, at => {
    name = (if at % 3 == 0 { "Sweet corn " } else { "W" }).repeat(40).first_bytes(40 - at % 40)
    label = `{"name":"` + name + `","emoji":"","contains":[]}`
    "\{\"id\":{at + 2},\"label\":{label},\"left\":99999,\"given\":0,\"declined\":99999\}"
  })

  saved = tab.stored(:unsent, "pantry") else panic("the day is saved")
  stocked = saved.replace(`"foods":[{`, `"foods":[` + listed.join(",") + `,{`)
  tab.store(:unsent, "pantry", stocked.replace(`"last_food_id":1`, "\"last_food_id\":{foods}"))
  tab.reload()
  tab.click("Totals")
  tab
}

test "a long list of foods can be read in full at every width, on the screen and on paper" {
  set_time_limit(120s)
  tab = totals_of_many(80)
  tab.click("Left")
  expect tab.texts(css(".foods td:last-child"))[0] == "5"
  tab.set_printing(each(false, true))
  for width in 360..=1920 by 40 { expect_whole_table(tab, width, 80) }

  // The layout changes just above these.
  for width in [544, 800, 960] { expect_whole_table(tab, width + 1, 80) }
}

test "a substitute that's declined is counted too" {
  tab = open_with([("Bread", 70), ("Rice", 70)])
  arrive(tab, 2)
  tab.click("Decline Bread")
  tab.click("Decline Rice")
  serve(tab)
  tab.click("Totals")
  expect tab.texts(css(".foods td")) == [
    "Bread", "Grains", "0", "1", "70",
    "Rice", "Grains", "0", "1", "70",
  ]
}

test "a group that's delivered late hasn't had its portion changed" {
  tab = open_with([("Rice", 120)])
  for _ in 0..2 { arrive(tab, 2) }
  serve(tab)
  tab.click("Stock")
  for (name, count) in [("Apples", 40), ("Oranges", 60)] { add_food(tab, name, count) }
  tab.click("Counter")
  expect tab.count(css(".changed")) == 0
  tab.click("Totals")
  expect tab.is_visible("No portion has had to change.")
}

test "a question about closing the practice day can't close the real one" {
  tab = open_tab("/")
  add_food(tab, "Rice", 50)
  tab.click("Try a practice day")
  tab.click("Totals")
  tab.click("Close the day")
  open_tab("/").click("End practice")
  if tab.is_visible("Close anyway") { tab.click("Close anyway") }
  expect tab.is_visible("Open the line")
}

test "no question outlasts the day that it was about, even once the next is at the same stage" {
  tab = small_day()
  is_erasing = each(false, true)
  if is_erasing { close_day(tab) }
  tab.click(if is_erasing { "Start a new day" } else { "Close the day" })
  expect tab.count(css("dialog[open]")) == 1

  other = open_tab("/")
  if not is_erasing { close_day(other) }

  for target in ["Start a new day", "Erase and start", "Open the line"] { other.click(target) }
  arrive(other, 2)
  if is_erasing { close_day(other) } else { other.click("Totals") }
  expect tab.count(css("dialog[open]")) == 0
}

test "a declined food counts as many as the bag was offering at the tap" {
  tab = open_with([("Bread", 50), ("Pasta", 50), ("Rice", 50)])
  arrive(tab, 6)
  expect packed(tab) == ["1 × Bread", "1 × Pasta", "1 × Rice"]
  tab.click("Decline Bread")
  expect packed(tab) == ["2 × Pasta", "1 × Rice"]
  tab.click("Decline Pasta")
  serve(tab)
  tab.click("Totals")
  expect tab.texts(css(".foods td")) == [
    "Bread", "Grains", "0", "1", "50",
    "Pasta", "Grains", "0", "2", "50",
    "Rice", "Grains", "3", "0", "47",
  ]
}
