import random
import test_tabs { BrowserTab, css, open_tab, wait }
import ../helpers {
  add_food, arrive, call_up, close_day, open_with, packed, progress, serve, set_field,
  start_new_day,
}

with test_tabs

test "the line can't open with nothing to give" {
  tab = open_tab("/")
  expect tab.is_disabled("Open the line")
  add_food(tab, "Rice", 1)
  expect not tab.is_disabled("Open the line")
}

test "arrivals join the line in order, and a restriction goes with just one of them" {
  tab = open_with([("Rice", 50)])
  expect tab.is_visible("Nobody is waiting.")
  arrive(tab, 4, diets: ["No gluten", "No nuts"])
  arrive(tab, 1)
  expect tab.texts(css(".waiting .ticket")) == ["#1", "#2"]
  expect tab.texts(css(".waiting .people")) == ["4 people", "1 person"]
  expect tab.texts(css(".waiting .diet")) == ["No gluten", "No nuts"]
  expect tab.is_visible("5 people · last ticket #2")
  expect progress(tab) == ["0", "2", "58"]
}

test "a large household is typed in, and keeps the restrictions that were marked" {
  tab = open_with([("Rice", 50)])
  tab.click("No pork")
  tab.click("Add a household of 10 or more")
  tab.type("People", "0")
  tab.click("Save")
  expect progress(tab)[1] == "0"
  tab.type("People", "14")
  tab.click("Save")
  arrive(tab, 2)
  expect tab.texts(css(".waiting .people")) == ["14 people", "2 people"]
  expect tab.texts(css(".waiting .diet")) == ["No pork"]
}

test "a household can be called out of turn, and the rest keep their order" {
  tab = open_with([("Rice", 50)])
  for people in 1..=4 { arrive(tab, people) }
  call_up(tab, 4)
  call_up(tab, 3)
  expect tab.texts(css(".waiting .ticket")) == ["#3", "#1", "#2", "#4"]
}

test "the forecast follows the guess, the clock and the switch" {
  tab = open_tab("/")
  add_food(tab, "Rice", 50)
  set_field(tab, "Households expected", 40)
  set_field(tab, "Minutes open", 55)
  wait(30m)
  tab.click("Open the line")
  expect progress(tab)[2] == "40" and tab.is_visible("55m to go")

  // The guess was one a minute, and twenty minutes with nobody halve that.
  wait(35m + 10s)
  expect progress(tab)[2] == "10" and tab.is_visible("20m to go")
  tab.click("Nobody else is coming")
  expect progress(tab)[2] == "0"
  tab.click("Nobody else is coming")
  wait(20m)
  expect progress(tab)[2] == "0" and tab.is_visible("Past closing time")
}

test "a restriction isn't lost when the wrong size is tapped and undone" {
  tab = open_with([("Peanut butter", 70), ("Eggs", 70)])
  arrive(tab, 3, diets: ["No nuts"])
  tab.click("Undo")
  arrive(tab, 4)
  expect packed(tab) == ["2 × Eggs"]
}

fn marked(tab: BrowserTab) -> List<Text> { tab.texts(css(".arrivals [aria-pressed=true]")) }

test "an undone arrival's restrictions wait for its own ticket" {
  tab = open_with([("Bread", 60), ("Rice", 60)])
  arrive(tab, 2)
  arrive(tab, 3, diets: ["No gluten"])
  tab.click("Undo")
  expect marked(tab) == ["No gluten"]
  tab.click("Undo")
  expect marked(tab).is_empty()
  arrive(tab, 4)
  expect marked(tab) == ["No gluten"]
  arrive(tab, 3)
  expect marked(tab).is_empty()
  expect tab.count(css(".table .diet")) == 0
  serve(tab)
  expect tab.texts(css(".table .diet")) == ["No gluten"] and packed(tab) == ["2 × Rice"]
}

test "a restriction that's undone in practice doesn't go to the first real household" {
  set_time_limit(120s)
  tab = open_tab("/")
  add_food(tab, "Bread", 160)
  tab.click("Try a practice day")
  arrive(tab, 3, diets: ["No gluten"])
  for target in ["Undo", "End practice", "Open the line"] { tab.click(target) }
  expect marked(tab).is_empty()
  arrive(tab, 4)
  expect tab.count(css(".diet")) == 0 and packed(tab) == ["2 × Bread"]
}

// The restrictions that the volunteer has marked by hand, and those of each undone ticket.
data Pad { by_hand: List<Text> = [], undone: Map<Int, List<Text>> = Map() }

const three_diets: List<Text> = ["No pork", "No gluten", "No soy"]

fn Pad.marked_for(self, ticket: Int) -> List<Text> {
  undone = @undone.get(ticket) else []
  three_diets.filter(diet => @by_hand.has(diet) or undone.has(diet))
}

test "after any run of marks, arrivals and Undos, each household has just its own restrictions" {
  set_time_limit(120s)
  var dice = random.new(u64(each(0..8)))
  tab = open_with([("Rice", 50)])

  // `steps` says which of those that can be undone were arrivals.
  var pad = Pad {}, line = List<List<Text>>(), steps = List<Bool>()
  for _ in 0..50 {
    next = line.size + 1
    match dice.below(10) {
      0..=2 => {
        diet = three_diets[dice.below(3)]
        tab.click(css(".arrivals button", text: diet))
        if pad.marked_for(next).has(diet) {
          pad.by_hand.retain(each => each != diet)
          pad.undone.get_or_insert(next, []).retain(each => each != diet)
        } else {
          pad.by_hand.push(diet)
        }
      }
      3..=5 => {
        arrive(tab, 2)
        line.push(pad.marked_for(next))
        pad.by_hand.clear()
        steps.push(true)
      }
      6 => {
        tab.click("Nobody else is coming")
        steps.push(false)
      }
      else => if steps.pop() is some(is_arrival) {
        tab.click("Undo")
        if is_arrival { pad.undone[next - 1] = line.remove(line.size - 1) }
      }
    }

    expect marked(tab) == pad.marked_for(line.size + 1)
    expect tab.texts(css(".waiting .diet")) == line.flat_map(diets => diets)
  }
}

// One restriction is marked by hand, and the next two tickets each have one that was undone.
fn leave_restrictions(tab: BrowserTab) {
  tab.click("Counter")
  for diet in ["No gluten", "No soy"] { arrive(tab, 2, diets: [diet]) }
  for target in ["Undo", "Undo"] { tab.click(target) }
  tab.click(css(".arrivals button", text: "No egg"))
  expect marked(tab) == ["No egg", "No gluten"]
}

type Crossing = into_practice | out_of_practice | new_day

test "no restriction crosses into or out of practice, or into a new day, whichever tab goes there" {
  set_time_limit(120s)
  tab = open_tab("/")
  add_food(tab, "Rice", 50)
  (crossing, is_same_tab) = (each(Crossing.all), each(true, false))
  if crossing == :out_of_practice { tab.click("Try a practice day") }
  leave_restrictions(tab)

  other = if is_same_tab { tab } else { open_tab("/") }
  match crossing {
    :into_practice => for target in ["Stock", "Try a practice day"] { other.click(target) }
    :out_of_practice => other.click("End practice")
    :new_day => {
      other.click("Open the line")
      close_day(other)
      start_new_day(other)
    }
  }

  tab.click("Counter")
  expect marked(tab).is_empty()
  if crossing == :into_practice { other.click("End practice") }

  // Practice starts with eight tickets issued.
  tab.click("Counter")
  for _ in 0..10 { arrive(tab, 2) }
  expect tab.count(css(".waiting .diet")) == 0
}

// On the practice day, a household with No pork comes at minute 8.
test "undoing a skip ahead marks nothing, even if just one household came in it" {
  set_time_limit(120s)
  tab = open_tab("/")
  for target in ["Try a practice day", "Stock"] { tab.click(target) }
  set_field(tab, "Minutes open", 9)
  wait(7m)
  for target in ["Counter", "Skip 15 minutes"] { tab.click(target) }
  expect tab.texts(css(".progress dd"))[..2].sum(count => count.to_int() else 0) == 9
  tab.click("Undo")
  expect marked(tab).is_empty()
}

test "households that sign in early are counted, and get no bag until the line opens" {
  tab = open_tab("/")
  add_food(tab, "Bread", 120)
  tab.click("Sign in early")
  for _ in 0..21 { arrive(tab, 6) }
  wait(35m)
  tab.press("s")
  expect tab.count(css(".item, .serve, .toast, .waiting [aria-current]")) == 0
  expect progress(tab) == ["0", "21", "39"] and tab.is_visible("Not open yet")
  expect tab.texts(css(".supply .figures")) == ["120 left · 163 needed"]

  tab.click("Open the line")
  expect packed(tab) == ["2 × Bread"] and tab.is_visible("Served #1 · 2 items")
  expect tab.is_visible("1 per 3 people") and tab.is_visible("2h to go")
  expect tab.count(css(".bag-changed, .changed")) == 0
  tab.click("Totals")
  expect tab.is_visible("No portion has had to change.")
}

test "households can sign in before any food is listed, and keep their tickets over a reload" {
  tab = open_tab("/")
  tab.click("Counter")
  arrive(tab, 3, diets: ["No gluten"])
  tab.press("2")
  expect tab.is_disabled("Open the line")
  tab.reload()
  expect tab.is_visible("Sign in early · 2 in line")
  add_food(tab, "Rice", 120)
  tab.click("Open the line")
  expect tab.texts(css(".waiting .ticket")) == ["#1", "#2"]
  expect tab.texts(css(".waiting .diet")) == ["No gluten"]
}

test "extras wait for the basic share of a household that signed in early" {
  tab = open_tab("/")
  add_food(tab, "Bread", 900)
  add_food(tab, "Rice", 1)
  tab.click("Counter")
  arrive(tab, 2)
  arrive(tab, 4, diets: ["No gluten"])
  tab.click("Open the line")
  expect packed(tab) == ["1 × Bread"]
  expect tab.is_visible("No extras while someone in line is short of a basic share.")
}

// The practice day opens with eight in line, and the last has restrictions.
test "undoing the start of practice marks no restriction for the next real household" {
  tab = open_tab("/")
  tab.click("Counter")
  for _ in 0..7 { arrive(tab, 2) }
  for target in ["Stock", "Try a practice day", "Undo", "Counter"] { tab.click(target) }
  expect progress(tab)[1] == "7" and tab.count(css(".arrivals [aria-pressed=true]")) == 0
}

test "where Will it last? is under the table, it's straight under, however long the line is" {
  tab = open_tab("/")
  add_food(tab, "Bread", 60)
  tab.click("Counter")
  for _ in 0..9 { arrive(tab, 4) }
  for width in [390, 801, 1024, 1120] {
    tab.resize(width, 800)
    above = tab.bounding_box(css(".panel.table"))
    expect 11.0 < tab.bounding_box(css(".supplies")).y - (above.y + above.height) < 17.0
  }
}

test "an undone arrival's restrictions go into the form for a large household, and back again" {
  tab = open_with([("Bread", 120)])
  arrive(tab, 4, diets: ["No gluten"])
  for target in ["Undo", "Add a household of 10 or more"] { tab.click(target) }
  expect tab.texts(css("dialog [aria-pressed=true]")) == ["No gluten"]
  tab.click(css("dialog button", text: "No nuts"))
  tab.click("Save")
  expect tab.texts(css(".waiting :is(.ticket, .people, .diet)"))
    == ["#1", "10 people", "No gluten", "No nuts"]
  expect tab.texts(css(".arrivals [aria-pressed=true]")).is_empty()
  tab.click("Undo")
  expect tab.texts(css(".arrivals [aria-pressed=true]")) == ["No gluten", "No nuts"]
}
