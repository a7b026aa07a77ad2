import test_tabs { BrowserTab, css, open_tab, wait }
import ../helpers {
  arrive, call_up, close_line, in_stock, open_with, packed, portions, progress, serve, set_field,
  set_under_stock, shortfalls, substitutes, toggle_no_gluten,
}

with test_tabs

// There's enough for the sixty who are expected to have the basic share, but no extras.
fn grain_day() -> BrowserTab { open_with([("Bread", 70), ("Rice", 70)]) }

test "a household is served its bag, which comes out of the stock" {
  tab = grain_day()
  expect tab.is_visible("Nobody is at the table")
  arrive(tab, 5)
  expect packed(tab) == ["2 × Bread", "1 × Rice"]
  expect portions(tab) == ["1 per 2 people"]
  expect tab.is_visible("Served #1 · 3 items")
  serve(tab)
  expect progress(tab) == ["1", "0", "59"]
  expect (in_stock(tab, "Bread"), in_stock(tab, "Rice")) == ("68", "69")
}

test "a declined food gets a substitute, stays in stock, and is offered to the next household" {
  tab = grain_day()
  arrive(tab, 4)
  arrive(tab, 4)
  expect not tab.is_visible("substitute")
  tab.click("Decline Bread")
  expect packed(tab) == ["2 × Rice"] and tab.is_visible("substitute")
  serve(tab)
  expect (in_stock(tab, "Bread"), in_stock(tab, "Rice")) == ("70", "68")
  expect packed(tab) == ["1 × Bread", "1 × Rice"]
}

test "only the food that stands in for another is called a substitute" {
  tab = open_with([("Bread", 45), ("Rice", 45), ("Pasta", 45)])
  arrive(tab, 4)
  tab.click("Decline Bread")
  expect packed(tab) == ["1 × Rice", "1 × Pasta"]
  expect substitutes(tab) == ["1 × Pasta"]
}

test "a household can decline everything, and change its mind" {
  tab = grain_day()
  arrive(tab, 4)
  tab.click("Decline Bread")
  tab.click("Decline Rice")
  expect tab.is_visible("There's nothing else here for them.")
  expect tab.is_visible("Served #1 · 0 items")
  tab.click("Offer Bread again")
  expect packed(tab) == ["2 × Bread"]
}

test "items are handed back one at a time with no substitute, and can't go above the offer" {
  tab = grain_day()
  arrive(tab, 8)
  tab.click("One fewer Rice")
  tab.click("One fewer Rice")
  expect packed(tab) == ["2 × Bread", "0 × Rice"] and tab.is_disabled("One fewer Rice")
  tab.click("One more Rice")
  tab.click("One more Rice")
  expect not tab.is_visible("One more Rice")
  tab.click("Decline Bread")
  expect packed(tab) == ["4 × Rice"]
  tab.click("One fewer Rice")
  expect tab.is_visible("Served #1 · 3 items")
  serve(tab)
  expect in_stock(tab, "Rice") == "67"
}

// The household of this size at the table hands back its bread, and then declines its pasta.
fn minus_then_decline(foods: [(Str, Int)], people: Int) -> BrowserTab {
  tab = open_with(foods)
  arrive(tab, people)
  tab.click("One fewer Bread")
  tab.click("Decline Pasta")
  tab
}

const three_grains: [(Str, Int)] = [("Bread", 50), ("Pasta", 50), ("Rice", 50)]

test "after a minus, a declined food is made up from one that wasn't handed back" {
  tab = minus_then_decline(three_grains, 6)
  expect packed(tab) == ["0 × Bread", "2 × Rice"] and substitutes(tab) == ["2 × Rice"]
  expect shortfalls(tab).is_empty()
  serve(tab)
  expect ["Bread", "Pasta", "Rice"].map(name => in_stock(tab, name)) == ["50", "50", "48"]
  tab.click("Totals")
  expect tab.texts(css(".figures dd"))[2] == "2"
  expect tab.texts(css(".foods td")) == [
    "Bread", "Grains", "0", "1", "50",
    "Pasta", "Grains", "0", "1", "50",
    "Rice", "Grains", "2", "0", "48",
  ]
}

test "after a minus, Offer again takes back the decline and leaves the minus" {
  tab = minus_then_decline(three_grains, 6)
  tab.click("Offer Pasta again")
  expect packed(tab) == ["0 × Bread", "1 × Pasta", "1 × Rice"]
}

test "after a decline, plus puts back what was handed back and leaves the substitute" {
  tab = minus_then_decline(three_grains, 6)
  tab.click("One more Bread")
  expect packed(tab) == ["1 × Bread", "2 × Rice"] and not tab.is_visible("One more Bread")
}

test "after a minus, a scarce food is a substitute too" {
  tab = minus_then_decline([("Bread", 60), ("Pasta", 60), ("Rice", 4)], 4)
  expect packed(tab) == ["0 × Bread", "1 × Rice"] and substitutes(tab) == ["1 × Rice"]
}

test "the bag says so when the only other food is one that was handed back" {
  tab = minus_then_decline([("Bread", 70), ("Pasta", 70)], 4)
  expect tab.is_visible("Served #1 · 0 items")
  expect shortfalls(tab) == ["There's nothing else here for them."]
}

test "after a minus, the bag says so when the only substitute is set aside" {
  tab = open_with([("Bread", 60), ("Pasta", 60), ("Rice", 2)])
  arrive(tab, 4)
  arrive(tab, 4, diets: ["No gluten"])
  tab.click("One fewer Bread")
  tab.click("Decline Pasta")
  expect tab.is_visible("Served #1 · 0 items")
  expect shortfalls(tab) == ["What's left is set aside for others in line."]
  serve(tab)
  expect packed(tab) == ["2 × Rice"]
}

test "declining the rest of a food makes up what was kept, and not what was handed back" {
  tab = grain_day()
  arrive(tab, 8)
  tab.click("One fewer Bread")
  tab.click("Decline Bread")
  expect packed(tab) == ["3 × Rice"] and shortfalls(tab).is_empty()
  tab.click("Offer Bread again")
  expect packed(tab) == ["1 × Bread", "2 × Rice"]
  tab.click("One fewer Bread")

  // With none kept, there's nothing else that the tap could be asking for.
  tab.click("Decline Bread")
  expect packed(tab) == ["4 × Rice"]
}

test "after a minus, a restriction that's stated at the table gets its substitute" {
  tab = open_with([("Bread", 50), ("Rice", 50), ("Corn tortillas", 50)])
  arrive(tab, 6)
  tab.click("One fewer Rice")
  toggle_no_gluten(tab)
  expect packed(tab) == ["0 × Rice", "2 × Corn tortillas"]
}

test "plus is there for a food that was handed back, whenever it's all that could fill the bag" {
  tab = grain_day()
  arrive(tab, 2)
  tab.click("Decline Bread")
  tab.click("One fewer Rice")
  tab.click("Offer Bread again")
  expect packed(tab) == ["1 × Bread"]
  tab.click("Decline Bread")
  expect packed(tab) == ["0 × Rice"] and tab.is_visible("There's nothing else here for them.")
  tab.click("One more Rice")
  expect packed(tab) == ["1 × Rice"] and shortfalls(tab).is_empty()
}

test "a minus that was saved before offers were noted still stands, and a decline is made up" {
  tab = open_with(three_grains)
  arrive(tab, 6)
  saved = tab.stored(:unsent, "pantry") else panic("the day is saved")
  tab.store(
    :unsent,
    "pantry",
    saved.replace(`"limits":[],"offers":[],"offered_in_all":[]`, `"limits":[[1,0]]`),
  )
  tab.reload()
  expect packed(tab) == ["0 × Bread", "1 × Pasta", "1 × Rice"]
  tab.click("Decline Pasta")
  tab.reload()
  expect packed(tab) == ["0 × Bread", "2 × Rice"]
}

test "a restriction that's stated at the table changes the bag, and no decline gets round it" {
  tab = grain_day()
  arrive(tab, 4)
  tab.click("Edit")
  tab.type("People", "6")
  tab.click(css("dialog button", text: "No gluten"))
  tab.click("Save")
  expect packed(tab) == ["3 × Rice"] and tab.is_visible("substitute")
  expect tab.is_visible("Not for them: Bread")
  tab.click("Decline Rice")
  expect packed(tab).is_empty()
}

test "correcting a food's ingredients takes it out of the bag at once" {
  tab = grain_day()
  arrive(tab, 4, diets: ["No soy"])
  tab.click("Stock")
  tab.click("Edit Bread")
  tab.click("Soy")
  tab.click("Save")
  tab.click("Counter")
  expect packed(tab) == ["2 × Rice"]
}

test "extras go as soon as someone joins the line whose basic share can't be set aside" {
  tab = open_with([("Bread", 40), ("Rice", 1)])
  arrive(tab, 4)
  close_line(tab)
  expect tab.is_visible("Served #1 · 6 items") and tab.is_visible("Includes 4 extra")
  arrive(tab, 4, diets: ["No gluten"])
  expect packed(tab) == ["2 × Bread"] and tab.count(css(".extras")) == 0
  expect tab.is_visible("No extras while someone in line is short of a basic share.")
  serve(tab)
  expect packed(tab) == ["1 × Rice"]
}

test "a short bag doesn't say that nothing is there when it's a minus that holds it back" {
  tab = open_with([("Bread", 140), ("Rice", 1), ("Corn tortillas", 1)])
  arrive(tab, 6, diets: ["No gluten"])
  tab.click("One fewer Rice")
  expect shortfalls(tab) == ["There's nothing else here for them."]
  tab.click("Stock")
  set_field(tab, "Rice in stock", 0)
  set_field(tab, "Corn tortillas in stock", 2)
  tab.click("Counter")
  expect packed(tab) == ["0 × Rice", "1 × Corn tortillas"]
  expect shortfalls(tab) == ["What was handed back isn't made up."]
}

test "with less than an item each, households take turns until it's gone" {
  tab = open_with([("Rice", 2)])
  for _ in 0..4 { arrive(tab, 3) }
  close_line(tab)
  expect packed(tab) == ["1 × Rice"]
  serve(tab)
  expect tab.is_visible("There may not be one for everyone, and it's another's turn.")
  serve(tab)
  expect packed(tab) == ["1 × Rice"]
  serve(tab)
  expect tab.is_visible("All gone.")
}

test "a bag stays as it is while others arrive and time passes, and through a reload" {
  tab = grain_day()
  arrive(tab, 7)
  tab.click("One fewer Bread")
  for people in 1..=6 { arrive(tab, people) }
  wait(3h)
  tab.reload()
  expect packed(tab) == ["1 × Bread", "2 × Rice"]
}

test "a double tap serves one household, and Undo puts it and its food back" {
  tab = grain_day()
  for _ in 0..3 { arrive(tab, 4) }
  tab.double_click(css(".serve"))
  expect progress(tab)[..2] == ["1", "2"]
  tab.click("Undo")
  expect progress(tab)[..2] == ["0", "3"] and in_stock(tab, "Rice") == "70"
}

test "a household that leaves takes nothing, and isn't counted as served" {
  tab = grain_day()
  arrive(tab, 4)
  arrive(tab, 1)
  tab.double_click("Left the line")
  expect progress(tab)[..2] == ["0", "1"] and in_stock(tab, "Rice") == "70"
}

test "one tab taps arrivals while another serves, and an open form doesn't move to the next" {
  door = grain_day()
  counter = open_tab("/")
  arrive(door, 4)
  arrive(door, 2)
  door.click("Edit")
  serve(counter)
  expect door.count(css("dialog")) == 0
  arrive(door, 3)
  expect progress(counter) == ["1", "2", "57"] and progress(door) == progress(counter)
}

test "households stop taking turns once there's plenty for one each, however few are left" {
  tab = open_with([("Rice", 14)])
  arrive(tab, 2)
  serve(tab)
  wait(95m)
  for _ in 0..3 { arrive(tab, 6) }
  expect progress(tab) == ["1", "3", "4"] and in_stock(tab, "Rice") == "13"
  for _ in 0..3 {
    expect shortfalls(tab).is_empty() and packed(tab).size == 1
    serve(tab)
  }
}

test "when two groups are short, it isn't the same households that miss both" {
  tab = open_with([("Eggs", 30), ("Milk", 30)])
  for _ in 0..4 { arrive(tab, 3) }
  for ticket in 1..=4 {
    expect tab.texts(css(".serve")) == ["Served #{ticket} · 1 item"]
    serve(tab)
  }
}

test "what a household has handed back isn't held for it while another is called up" {
  tab = open_with([("Bread", 140), ("Rice", 2)])
  for _ in 0..2 { arrive(tab, 4, diets: ["No gluten"]) }
  tab.click("One fewer Rice")
  call_up(tab, 2)
  expect packed(tab) == ["2 × Rice"]
}

test "what a household has kept doesn't go as extras to another that's called up" {
  tab = open_with([("Bread", 40), ("Rice", 1)])
  for _ in 0..2 { arrive(tab, 8) }
  close_line(tab)
  for _ in 0..11 { tab.click("One fewer Bread") }
  expect packed(tab) == ["0 × Bread", "1 × Rice"]
  call_up(tab, 2)
  expect packed(tab) == ["12 × Bread"]
  serve(tab)
  expect packed(tab) == ["0 × Bread", "1 × Rice"]
}

test "saving an open form doesn't erase a restriction that another tab has marked" {
  (counter, door) = (grain_day(), open_tab("/"))
  arrive(door, 4)
  counter.click("Edit")
  door.click("Edit")
  door.click(css("dialog button", text: "No gluten"))
  door.click("Save")
  counter.type("People", "6")
  counter.click("Save")
  expect packed(counter) == ["3 × Rice"]
}

test "a minus after a quiet spell changes nothing else in the bag" {
  tab = open_with([("Bread", 60), ("Rice", 60)])
  arrive(tab, 4)
  expect packed(tab) == ["1 × Bread", "1 × Rice"]
  wait(95m)
  tab.click("One fewer Bread")
  expect packed(tab) == ["0 × Bread", "1 × Rice"] and portions(tab) == ["1 per 2 people"]
}

test "a rush is warned of at once, and lowers the portion only for the next household" {
  tab = open_with([("Bread", 120)])
  arrive(tab, 6)
  expect packed(tab) == ["3 × Bread"]
  for _ in 0..20 { arrive(tab, 6) }
  expect packed(tab) == ["3 × Bread"] and portions(tab) == ["1 per 2 people"]
  expect not tab.is_visible("This bag has changed")
  expect tab.texts(css(".figures")) == ["120 left · 163 needed"]
  serve(tab)
  expect in_stock(tab, "Bread") == "117"
  expect packed(tab) == ["2 × Bread"] and portions(tab) == ["1 per 3 people"]
}

test "a tap on the fruit doesn't cost a household any of the grains that it kept" {
  tab = open_with([("Bread", 140), ("Rice", 3), ("Apples", 100)])
  arrive(tab, 6, diets: ["No gluten"])
  tab.click("One fewer Rice")
  set_under_stock(tab, "Rice in stock", 1)
  tab.click(each("One fewer Apples", "Decline Apples"))
  set_under_stock(tab, "Rice in stock", 3)
  expect packed(tab)[0] == "2 × Rice"
}

// The first household declines its bread, and the one behind it can eat only the rice.
fn decline_before_no_gluten() -> BrowserTab {
  tab = open_with([("Bread", 120), ("Rice", 2)])
  arrive(tab, 4)
  arrive(tab, 4, diets: ["No gluten"])
  tab.click("Decline Bread")
  tab
}

test "a decline takes nothing that's set aside for the household behind" {
  tab = decline_before_no_gluten()
  expect tab.is_visible("Served #1 · 0 items")
  expect shortfalls(tab) == ["What's left is set aside for others in line."]
  serve(tab)
  expect packed(tab) == ["2 × Rice"]
}

test "nor does it if the household behind is called up first" {
  tab = decline_before_no_gluten()
  call_up(tab, 2)
  expect packed(tab) == ["2 × Rice"]
}

test "a substitute gives way to a household that arrives after the decline" {
  tab = open_with([("Bread", 120), ("Rice", 3)])
  arrive(tab, 4)
  tab.click("Decline Bread")
  expect packed(tab) == ["2 × Rice"]
  arrive(tab, 4, diets: ["No gluten"])
  expect packed(tab) == ["1 × Rice"] and tab.is_visible("Rice was 2, now 1")
  serve(tab)
  expect packed(tab) == ["2 × Rice"]
}

fn notice(tab: BrowserTab) -> List<Text> { tab.texts(css(".bag-changed :is(b, li)")) }

// The first household's extras, which are its rice, go to one that arrives after all.
fn late_arrival() -> BrowserTab {
  tab = open_with([("Bread", 2), ("Rice", 2)])
  arrive(tab, 4)
  close_line(tab)
  expect packed(tab) == ["2 × Bread", "2 × Rice"] and notice(tab).is_empty()
  arrive(tab, 4, diets: ["No gluten"])
  tab
}

test "when an arrival changes the bag, every tab says so until the next household's" {
  tab = late_arrival()
  second = open_tab("/")
  for each in [tab, second] {
    expect packed(each) == ["2 × Bread"]
    expect notice(each) == ["This bag has changed", "Rice was 2, now 0"]
  }

  serve(tab)
  for each in [tab, second] {
    expect packed(each) == ["2 × Rice"] and notice(each).is_empty()
  }
}

test "after several arrivals, the count that it was is the one before the first" {
  tab = open_with([("Bread", 120), ("Rice", 3)])
  arrive(tab, 6, diets: ["No gluten"])
  arrive(tab, 6, diets: ["No gluten"])
  expect notice(tab)[1..] == ["Rice was 3, now 2"]
  arrive(tab, 6, diets: ["No gluten"])
  arrive(tab, 6)
  tab.reload()
  expect notice(tab)[1..] == ["Rice was 3, now 1"]
}

test "the notice goes once the bag is tapped, the arrival is undone, or the household has gone" {
  tab = late_arrival()
  tab.click(each("One fewer Bread", "Decline Bread", "Undo", "Left the line"))
  expect notice(tab).is_empty()
}

test "the notice goes when another household is called up, and doesn't come back" {
  tab = late_arrival()
  for ticket in [2, 1] {
    call_up(tab, ticket)
    expect notice(tab).is_empty()
  }
}

test "the notice follows a recount until the count is back, and a later one doesn't revive it" {
  tab = open_with([("Bread", 120), ("Rice", 3)])
  for _ in 0..2 { arrive(tab, 6, diets: ["No gluten"]) }
  set_under_stock(tab, "Rice in stock", 2)
  expect notice(tab)[1..] == ["Rice was 3, now 1"]
  for left in [6, 2] {
    set_under_stock(tab, "Rice in stock", left)
    expect notice(tab).is_empty()
  }
}

test "an arrival whose share can be set aside from what's outside the bag leaves it alone" {
  tab = open_with([("Bread", 1), ("Rice", 2)])
  arrive(tab, 2)
  arrive(tab, 4, diets: ["No gluten"])
  close_line(tab)
  expect packed(tab) == ["1 × Bread"]
  arrive(tab, 2)
  expect packed(tab) == ["1 × Bread"] and notice(tab).is_empty()
}

test "when an arrival makes the extras wait, those that were handed back go first" {
  tab = open_with([("Bread", 40), ("Pasta", 40), ("Rice", 1)])
  arrive(tab, 4)
  close_line(tab)
  for _ in 0..3 { tab.click("One fewer Bread") }
  expect packed(tab) == ["0 × Bread", "3 × Pasta"]
  arrive(tab, 4, diets: ["No gluten"])
  expect tab.is_visible("Served #1 · 2 items") and notice(tab)[1..] == ["Pasta was 3, now 2"]
}

test "what a household kept comes back once there's enough, however many arrivals took it" {
  tab = open_with([("Bread", 140), ("Rice", 4)])
  arrive(tab, 8, diets: ["No gluten"])
  tab.click("One fewer Rice")
  for _ in 0..3 { arrive(tab, 2, diets: ["No gluten"]) }
  expect notice(tab)[1..] == ["Rice was 3, now 1"]
  set_under_stock(tab, "Rice in stock", 9)
  expect packed(tab) == ["3 × Rice"] and notice(tab).is_empty()
}

test "a portion isn't cut to save food that the household behind can't eat" {
  tab = open_with([("Bread", 4), ("Rice", 1)])
  arrive(tab, 8)
  arrive(tab, 8, diets: ["No gluten"])
  close_line(tab)
  expect packed(tab) == ["4 × Bread"]
  expect tab.texts(css(".figures")) == ["5 left · 8 needed"]
  serve(tab)
  expect packed(tab) == ["1 × Rice"]
  serve(tab)
  expect (in_stock(tab, "Bread"), in_stock(tab, "Rice")) == ("0", "0")
}

// Each run of households is how many there are, their size and their restrictions.
fn last_of_the_day(foods: [(Str, Int)], runs: [(Int, Int, [Str])]) -> BrowserTab {
  tab = open_with(foods)
  for (households, people, diets) in runs {
    for _ in 0..households { arrive(tab, people, diets: diets) }
  }

  close_line(tab)
  tab
}

test "nor is it cut when several households behind need the same scarce food" {
  set_time_limit(120s)
  (bread, rice, ahead, people, behind, share) =
    each((4, 1, 2, 4, 6, 2), (8, 2, 2, 8, 4, 4), (100, 6, 50, 4, 10, 2), (50, 6, 50, 4, 10, 1))
  tab = last_of_the_day(
    [("Bread", bread), ("Rice", rice)],
    [(ahead, people, []), (behind, 4, ["No gluten"])],
  )
  for _ in 0..ahead {
    expect packed(tab) == ["{share} × Bread"]
    serve(tab)
  }

  for _ in 0..behind { serve(tab) }
  expect (in_stock(tab, "Bread"), in_stock(tab, "Rice")) == ("0", "0")
}

const short_trucks: List<(List<(Text, Int)>, Int)> = [
  ([("Chicken", 3), ("Bread", 4)], 8),
  ([("Chicken", 16), ("Bread", 16), ("Carrots", 11)], 24),
]

test "when several groups go by turns, just serving the line lowers no portion" {
  set_time_limit(120s)
  (foods, households) = each(short_trucks)
  tab = last_of_the_day(foods.map(food => (food.0[..], food.1)), [(households, 4, [])])
  for _ in 0..households { serve(tab) }
  tab.click("Totals")
  changes = tab.texts(css(".changes li span"))
  expect changes.size > 0 and changes.filter(change => not change.contains("raised")).is_empty()
  expect tab.texts(css(".figures dd"))[3] == "0"
}

test "the last household gets all that's left, if that's less than its basic share" {
  tab = open_with([("Bread", 3)])
  tab.click("Add a household of 10 or more")
  tab.type("People", "14")
  tab.click("Save")
  close_line(tab)
  expect packed(tab) == ["3 × Bread"]
}

test "a declined food counts as many as the bag was offering at the tap" {
  tab = open_with(three_grains)
  arrive(tab, 6)
  expect packed(tab) == ["1 × Bread", "1 × Pasta", "1 × Rice"]
  tab.click("Decline Bread")
  expect packed(tab) == ["2 × Pasta", "1 × Rice"]
  tab.click("Decline Pasta")
  serve(tab)
  tab.click("Totals")
  expect tab.texts(css(".foods td")) == [
    "Bread", "Grains", "0", "1", "50",
    "Pasta", "Grains", "0", "2", "50",
    "Rice", "Grains", "3", "0", "47",
  ]
}
