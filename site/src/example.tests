// The worked example in README.md, step by step. Change the two together.
import test_tabs { BrowserTab, css }
import ./helpers {
  arrive, close_day, close_line, open_with, packed, past_rows, portions, serve, substitutes,
}

with test_tabs

fn extras(tab: BrowserTab) -> List<Text> { tab.texts(css(".extras")) }

test "the README's example runs as it's shown" {
  tab = open_with([("Bread", 2), ("Pasta", 2), ("Rice", 2), ("Apples", 7)])
  arrive(tab, 4)
  arrive(tab, 3, diets: ["No gluten"])
  arrive(tab, 2)
  close_line(tab)
  expect tab.texts(css(".supply .figures")) == ["6 left · 5 needed", "7 left · 4 needed"]
  expect portions(tab) == ["1 per 2 people", "2 per 3 people"]

  expect packed(tab) == ["1 × Bread", "1 × Pasta", "3 × Apples"]
  expect extras(tab) == ["Includes 1 extra"]
  tab.click("Decline Bread")
  expect packed(tab) == ["2 × Pasta", "3 × Apples"] and substitutes(tab) == ["2 × Pasta"]
  serve(tab)

  expect packed(tab) == ["2 × Rice", "2 × Apples"] and extras(tab) == ["Includes 1 extra"]
  tab.click("One fewer Apples")
  expect packed(tab) == ["2 × Rice", "1 × Apples"]
  serve(tab)

  expect packed(tab) == ["1 × Bread", "2 × Apples"] and extras(tab) == ["Includes 1 extra"]
  serve(tab)

  close_day(tab)
  expect tab.texts(css(".figures dd")) == ["9", "3", "11", "2", "0"]
  expect tab.texts(css(".foods td")) == [
    "Bread", "Grains", "1", "1", "1",
    "Pasta", "Grains", "2", "0", "0",
    "Rice", "Grains", "2", "0", "0",
    "Apples", "Fruit", "6", "1", "1",
  ]
  expect past_rows(tab).size == 1
}
