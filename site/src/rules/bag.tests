// Random days, in which each bag that's shown is held to the brief's rules by plain counting.
import ./bag_record { BagRecord, Offer }
import ./catalog { common_foods }
import ./diet { Diet }
import ./food { Label }
import ./forecast { Outlook }
import ./rate { Basic, Rate }

type Few = Int where 1 <= it <= 8
type Stocked = Int where 0 <= it <= 25

type Step =
  | arrive(people: Few, diet: Diet?)
  | decline(food: Few)
  | hand_back(food: Few)
  | recount(food: Few, left: Stocked)
  | mark(food: Few)
  | call(ticket: Few)
  | expect_more(households: Few?)
  | leave
  | serve

// The foods are chicken, beans, tuna and peanut butter, so the diets overlap in every way.
fn protein_day(stock: [Stocked], line: [(Few, Diet?)]) -> Day {
  var day = Day()
  for at, left in stock { day.add_food(:protein, common_foods(:protein)[at], left, 0) }
  day.open()
  for (people, diet) in line { take_step(edit day, :arrive(people, diet)) }
  day.set_outlook(Outlook { is_line_closed: true }, 0)
  day
}

fn marked_ids(day: Day) -> List<Int> {
  day.shelf(:protein).foods.filter(food => food.is_marked).map(food => food.id)
}

fn take_step(edit day: Day, step: Step) {
  front = day.line.first()?.ticket else 1
  match step {
    :arrive(people, diet) => day.arrive(people, Diet.all.filter(each => each == diet), 0)
    :decline(food) => day.decline(front, food)
    :hand_back(food) => day.take_only(front, food, 1, 2)
    :recount(food, left) => day.recount_food(:protein, food, left, 0)
    :mark(food) => day.mark_food(:protein, food, not marked_ids(day).has(food))
    :call(ticket) => day.call(ticket)
    :expect_more(households) => day.set_outlook(
      Outlook { households: households else 1, is_line_closed: households is none },
      0,
    )
    :leave => day.leave(front, 0)
    :serve => day.serve(front, 0)
  }
}

// By Hall's theorem, every household can have its share just if each set of foods has enough for
// the part of each share that can't come from outside it.
fn can_cover(foods: [Food], line: [Household]) -> Bool {
  for chosen in 0..(1 << foods.size) {
    var outside = List<Food>()
    for at, food in foods {
      if (chosen >> at) & 1 == 0 { outside.push(food) }
    }

    inside = foods.sum(food => food.left) - outside.sum(food => food.left)
    confined = line.sum(home => {
      share = (home.people + 1) / 2
      max(0, share - outside.sum(food => home.takes(food, share)))
    })

    if confined > inside { return false }
  }

  true
}

// The households behind the first that food can be set aside for. One that has handed back part of
// its basic share counts as a smaller one.
fn rest_of_line(day: Day) -> List<Household> {
  shelf = day.shelf(:protein)
  var rest = List<Household>()
  for home in day.line[1..] {
    if shelf.foods.all(food => home.takes(food, food.left) == 0) { continue }
    share = (home.people + 1) / 2
    size = max(share, shelf.portion(home))
    came_off = max(0, home.bag.part(:protein).size - size)
    kept = size - max(0, shelf.foods.sum(food => home.handed_back(food)) - came_off)
    if kept > 0 {
      rest.push(Household { ..home, people: 2 * min(share, kept) })
    }
  }

  rest
}

// The household at the table has a share set aside as though it had handed nothing back.
fn with_no_minus(household: Household) -> Household {
  Household { ..household, bag: BagRecord { ..household.bag, limits: Map() } }
}

fn check_front_bag(day: Day) {
  household = day.line.first() else return
  part = front_bag(day)[0]
  check_reason(day, part)
  var served = copy day
  served.serve(household.ticket, 0)
  (before, after) = (day.shelf(:protein), served.shelf(:protein))

  for at, food in before.foods {
    shown = part.items.sum(item => if item.food.id == food.id { item.count } else { 0 })
    expect after.foods[at].left == food.left - shown
    expect shown == 0 or household.accepts(food)
  }

  // Neither extras nor a basic share take what the rest of the line could have counted on.
  others = rest_of_line(day)
  could_cover = can_cover(before.foods, others + [with_no_minus(household)])
    and not before.basic.is_above(before.rate)
  if part.extras > 0 or could_cover { expect can_cover(after.foods, others) }

  if could_cover and household.bag.limits.is_empty() {
    expect part.items.sum(item => item.offered) >= (household.people + 1) / 2
  }

  // After a minus too, the bag has as much of its portion as there's room for beside the line's
  // shares, unless the line can spare nothing more that the household would take.
  if not could_have_more(day, part) { return }
  offered =
    part.items.sum(item => item.offered) + part.declined.sum(food => household.handed_back(food))
  if offered < before.portion(household) {
    wanting_one_more = Household { ..with_no_minus(household), people: 2 * (offered + 1) }
    expect not can_cover(before.foods, others + [wanting_one_more])
  }
}

test "each bag is safe, is what leaves the stock, and leaves the line its share" (
  stock: [Stocked; 4],
  first: [(Few, Diet?); 3],
  steps: List<Step>,
) {
  var day = protein_day(stock, first)
  for step in steps {
    check_front_bag(day)
    take_step(edit day, step) catch :not_in_line | :no_such_food {}
  }
}

test "a very long line is served down to the last item" {
  set_time_limit(60s)
  var day = protein_day([25, 25, 25, 25], [])
  for ticket in 1..=300 { day.arrive(ticket % 99 + 1, [Diet.all[ticket % 8]], 0) }
  for ticket in 1..=300 { day.serve(ticket, 0) }
  expect day.shelf(:protein).left() == 0
  expect day.visits[200..].sum(visit => visit.items.sum()) >= 33
}

// A row of the bag. The count goes round, so that a tap nearly always lands on a button.
type Row = Int where 0 <= it <= 3

// What can happen while ticket 1 is at the table.
type Tap =
  | minus(Row)
  | plus(Row)
  | decline(Row)
  | offer_again(Row)
  | edit_household(people: Few, diet: Diet?)
  | recount(food: Row, left: Stocked)
  | mark(food: Row)
  | arrive(people: Few, diet: Diet?)
  | serve_another

type Taps = List<Tap> where it.size <= 24

// The volunteer's own note of a food that has been handed back.
data Note { kept: Count, handed_back: Count }
type Notes = Map<Int, Note>

fn at_row<T: Copy>(rows: [T], row: Row) -> T? {
  if rows.is_empty() { none } else { rows[row % rows.size] }
}

fn size_of(part: Part) -> Int { part.items.sum(item => item.count) }

fn count_of(part: Part, id: Int) -> Int {
  part.items.sum(item => if item.food.id == id { item.count } else { 0 })
}

// Whether the bag could have one more of this food, and leave the line its basic shares.
fn can_spare(day: Day, part: Part, id: Int) -> Bool {
  foods = day.shelf(:protein).foods
  var rest = copy foods
  for edit food in rest {
    taken = count_of(part, food.id) + if food.id == id { 1 } else { 0 }
    if taken > food.left { return false }
    food.left -= taken
  }

  can_cover(rest, rest_of_line(day))
}

// The foods on the table that the household there would take more of.
fn wanted_foods(day: Day, part: Part) -> List<Food> {
  day.shelf(:protein).foods.filter(food => {
    count = count_of(part, food.id)
    count < food.left and day.line[0].accepts(food) and day.line[0].bag.limits.get(food.id) != count
  })
}

fn could_have_more(day: Day, part: Part) -> Bool {
  wanted_foods(day, part).any(food => can_spare(day, part, food.id))
}

// Holds the bag's reason to what a volunteer could count on the table and in the line.
fn check_reason(day: Day, part: Part) {
  reason = part.shortfall else return
  (shelf, household) = (day.shelf(:protein), day.line[0])
  others = rest_of_line(day)
  handed_back = shelf.foods.sum(food => household.handed_back(food))
  wanted = wanted_foods(day, part)
  match reason {
    :all_gone => expect shelf.foods.all(food => food.left == 0)
    :not_their_turn => expect shelf.rate.turns < 4 and size_of(part) == 0
    :nothing_else => expect wanted.is_empty()
    :set_aside => {
      shares =
        others.sum(other => if other.accepts_any(wanted) { (other.people + 1) / 2 } else { 0 })
      expect 0 < wanted.sum(food => food.left - count_of(part, food.id)) <= shares
      if handed_back == 0 { expect not could_have_more(day, part) }
    }
    :extras_wait => {
      expect size_of(part) + handed_back >= (household.people + 1) / 2
      expect not can_cover(shelf.foods, others + [with_no_minus(household)])
    }
    :not_made_up => expect handed_back > 0 and not wanted.is_empty()
  }
}

// Taps minus or plus, which changes nothing else in a bag that isn't short.
fn tap_count(edit day: Day, edit notes: Notes, item: Item, change: Int) {
  (before, id, count) = (front_bag(day)[0], item.food.id, item.count + change)
  day.take_only(1, id, count, item.offered)
  handed_back = max(0, (notes.get(id)?.handed_back else 0) - change)
  notes[id] = Note { kept: count, handed_back }
  if count >= item.offered { notes.retain((each, _) => each != id) }

  after = front_bag(day)[0]
  if before.shortfall is not none { return }
  expect size_of(after) <= size_of(before) + change

  // What was handed back may have gone to another household since.
  if change > 0 and not can_spare(day, before, id) { return }
  for other in 1..=4 {
    expect count_of(after, other) == count_of(before, other) + if other == id { change } else { 0 }
  }
}

fn set_aside_for_others(day: Day) -> List<Int> {
  day.shelf(:protein).plan(day.line[0], day.others(0)).reserve.held[1..].map(row => row.sum())
}

fn tap_decline(edit day: Day, edit notes: Notes, item: Item) {
  (before, set_aside) = (front_bag(day)[0], set_aside_for_others(day))
  day.decline(1, item.food.id)
  after = front_bag(day)[0]

  // A substitute never comes out of what was set aside.
  expect set_aside_for_others(day) == set_aside

  // Offer again gives back the very same bag.
  var undone = copy day
  undone.offer_again(1, item.food.id)
  if item.count > 0 {
    for id in 1..=4 {
      expect count_of(front_bag(undone)[0], id) == count_of(before, id)
    }
  }

  // If none of the food was kept, it's what was handed back that is declined.
  var due = size_of(before)
  if item.count == 0 {
    due += item.offered
    notes.retain((id, _) => id != item.food.id)
  }

  for id, _ in notes { expect count_of(after, id) <= count_of(before, id) }
  if before.shortfall is none { expect size_of(after) <= due }
  if size_of(after) >= due { return }

  // The bag is short, so there must be nothing that it could have had.
  var reason: Shortfall = if day.shelf(:protein).left() == 0 { :all_gone } else { :nothing_else }
  for food in day.shelf(:protein).foods {
    is_wanted = day.line[0].accepts(food) and not notes.has(food.id)
    if not is_wanted or count_of(after, food.id) == food.left { continue }
    expect not can_spare(day, after, food.id)
    reason = :set_aside
  }

  expect after.shortfall == reason
}

fn tap(edit day: Day, edit notes: Notes, step: Tap) {
  part = front_bag(day)[0]
  match step {
    :minus(row) => if at_row(part.items.filter(item => item.count > 0), row) is some(item) {
      tap_count(edit day, edit notes, item, -1)
    }
    :plus(row) => if at_row(part.items.filter(item => item.can_add), row) is some(item) {
      tap_count(edit day, edit notes, item, 1)
    }
    :decline(row) => if at_row(part.items, row) is some(item) {
      tap_decline(edit day, edit notes, item)
    }
    :offer_again(row) => if at_row(part.declined, row) is some(food) { day.offer_again(1, food.id) }
    :edit_household(people, diet) =>
      day.correct(1, people, Diet.all.filter(each => each == diet), 0)
    :recount(food, left) => take_step(edit day, :recount(food + 1, left))
    :mark(food) => take_step(edit day, :mark(food + 1))
    :arrive(people, diet) => take_step(edit day, :arrive(people, diet))
    :serve_another => if day.line.get(1)?.ticket is some(ticket) { day.serve(ticket, 0) }
  }
}

// The bag of the first household in line, after these taps.
fn bag_after(stock: [Stocked], line: [(Few, Diet?)], taps: [Tap]) -> List<Int> {
  var day = protein_day(stock, line), notes = Notes()
  for step in taps { tap(edit day, edit notes, step) }
  List<Int>.filled_by(stock.size, at => count_of(front_bag(day)[0], at + 1))
}

test "what was handed back isn't made up when the food runs out" {
  taps: List<Tap> = [:minus(0), :minus(0), :recount(0, 2), :recount(1, 0), :plus(0)]
  expect bag_after([0, 2, 0, 0], [(1, none)], taps) == [1, 0, 0, 0]
}

test "a food that was handed back can free a substitute that another household needed" {
  line: List<(Few, Diet?)> = [(4, none), (1, :vegetarian)]
  expect bag_after([1, 1, 0, 1], line, []) == [1, 1, 0, 0]
  expect bag_after([1, 1, 0, 1], line, [:minus(1), :decline(0)]) == [0, 0, 0, 1]
}

test "Offer again doesn't make up what was handed back, in a bag that has changed size" {
  taps: List<Tap> = [
    :minus(0), :edit_household(3, none), :minus(0), :plus(1), :decline(0), :offer_again(0),
  ]
  expect bag_after([0, 2, 0, 3], [(1, none), (1, none), (1, none)], taps) == [0, 1, 0, 1]
}

test "Offer again fills a bag that had lost an item for want of a substitute" {
  taps: List<Tap> = [
    :minus(0), :edit_household(5, none), :decline(1), :recount(3, 1), :recount(2, 0),
    :offer_again(0),
  ]
  expect bag_after([1, 1, 1, 0], [(1, none), (1, none)], taps) == [0, 1, 0, 1]
}

test "declining the rest of a food takes nothing that was set aside" {
  line: List<(Few, Diet?)> = [(4, none), (4, :vegetarian)]
  expect bag_after([2, 2, 0, 0], line, [:minus(0), :decline(0)]) == [0, 0, 0, 0]
}

test "a bag keeps the rest of its food when what it handed back goes to a new arrival" {
  taps: List<Tap> = [:minus(0), :arrive(1, :vegetarian)]
  expect bag_after([25, 1, 0, 1], [(3, :vegetarian)], taps) == [0, 0, 0, 1]
}

fn check_taps(stock: [Stocked], line: [(Few, Diet?)], taps: [Tap]) {
  var day = protein_day(stock, line), notes = Notes(), gone_through = 0
  for step in taps {
    (before, household) = (front_bag(day)[0], copy day.line[0])
    tap(edit day, edit notes, step)
    part = front_bag(day)[0]
    check_reason(day, part)
    for id, note in notes { expect count_of(part, id) <= note.kept }
    handed_back = notes.values().sum(note => note.handed_back)
    portion = day.shelf(:protein).portion(day.line[0])
    if part.shortfall is none { expect size_of(part) + handed_back >= portion }

    // A bag that the household has gone through loses none of its basic share that can be spared.
    if day.line[0] != household and step is not :offer_again(_) {
      gone_through = before.items.sum(item => item.offered)
    }

    if could_have_more(day, part) {
      basic_share = (day.line[0].people + 1) / 2
      expect size_of(part) + handed_back >= min(gone_through, min(portion, basic_share))
    }
  }
}

test "whatever is tapped, a bag is short only by what was handed back, or it says why" (
  stock: [Stocked; 4],
  first: [(Few, Diet?); 3],
  taps: List<Tap>,
) {
  check_taps(stock, first, taps)
}

type Scarce = Int where 0 <= it <= 3

// The chicken keeps the portions up, so these bags are often short, and compete for the same foods.
test "the same holds where vegetarians share the little that they can eat" (
  beans: Scarce,
  peanut_butter: Scarce,
  people: Few,
  taps: List<Tap>,
) {
  vegetarian_taps = taps.map(step => match step {
    :arrive(size, none) => Tap.arrive(size, :vegetarian)
    else => step
  })

  check_taps([25, beans, 25, peanut_butter], [(people, :vegetarian)], vegetarian_taps)
}

test "a food that was all handed back can be declined after the group has run out" {
  expect bag_after([1, 0, 0, 0], [(1, none)], [:minus(0), :recount(0, 0), :decline(0)]).sum() == 0
}

test "whatever else is tapped, a declined food counts what its row offered, less what came off" (
  stock: [Stocked; 4],
  first: [(Few, Diet?); 3],
  taps: List<Tap>,
) {
  var day = protein_day(stock, first), notes = Notes(), declined = Map<Int, Item>()
  for step in taps {
    if step is :decline(row) and at_row(front_bag(day)[0].items, row) is some(item) {
      declined[item.food.id] = item
    }

    tap(edit day, edit notes, step)
  }

  (household, plan) = (copy day.line[0], front_plan(day))
  day.serve(1, 0)
  for at, food in day.shelf(:protein).foods {
    if not household.bag.declines.has(food.id) { continue }
    item = declined.get(food.id) else panic("it was declined from a row")
    if item.count > 0 and household.can_eat(food) {
      expect food.declined == item.count + plan.handed_back[at]
    } else {
      expect food.declined == item.offered
    }
  }
}

test "whatever is tapped in one group, the bag's other groups stay just as they were" (
  stock: [Scarce; 3],
  people: Few,
  taps: Taps,
) {
  var day = protein_day([25, stock[0], stock[1], stock[2]], [(people, :vegetarian)])
  var notes = Notes()
  day.add_food(:fruit, common_foods(:fruit)[0], 50, 0)
  apples = day.shelf(:fruit).foods[0].id
  for turn, step in taps {
    fruit = front_bag(day)[1]
    tap(edit day, edit notes, step)
    if step is :minus(_) | :plus(_) | :decline(_) | :offer_again(_) | :mark(_) {
      expect front_bag(day)[1] == fruit
    }

    protein = front_bag(day)[0]
    match turn % 3 {
      0 => day.take_only(1, apples, 0, 1)
      1 => day.decline(1, apples)
      else => day.offer_again(1, apples)
    }

    expect front_bag(day)[0] == protein
  }
}

// Whether the others could each have this many items, once this bag had gone.
fn leaves_enough(day: Day, bag: [Count], owed: [Int]) -> Bool {
  var rest = copy day.shelf(:protein).foods, line = List<Household>()
  for at, count in bag { rest[at].left -= count }
  for place, count in owed {
    if count > 0 {
      line.push(Household { ..day.line[place + 1], people: 2 * count })
    }
  }

  can_cover(rest, line)
}

// What can happen before anyone is served.
type Shuffle = arrive(people: Few, diet: Diet?) | decline(food: Row) | call(ticket: Row)
type Shuffles = List<Shuffle> where it.size <= 24

test "a household that declines nothing has no less because others have declined something" (
  chicken: Stocked,
  stock: [Scarce; 3],
  first: [(Few, Diet?); 3],
  shuffles: Shuffles,
) {
  var day = protein_day([chicken, stock[0], stock[1], stock[2]], first)
  var undeclined = copy day
  for shuffle in shuffles {
    step: Step = match shuffle {
      :arrive(people, diet) => :arrive(people, diet)
      :decline(food) => :decline(food + 1)
      :call(ticket) => :call(ticket % 3 + 1)
    }

    take_step(edit day, step)
    if step is not :decline(_) { take_step(edit undeclined, step) }

    (household, part) = (day.line[0], front_bag(day)[0])
    if household.bag.declines.is_empty() {
      expect size_of(part) >= min(size_of(front_bag(undeclined)[0]), (household.people + 1) / 2)
    }

    // Once the bag has gone, there's still all that the others would have had set aside.
    var owed = set_aside_for_others(undeclined)
    for place, other in day.others(0) {
      if not other.bag.declines.is_empty() { owed[place] = 0 }
    }

    expect leaves_enough(day, counts_shown(day), owed)
  }
}

fn counts_shown(day: Day) -> List<Count> {
  parts = front_bag(day)
  List<Count>.filled_by(4, at => parts.sum(part => count_of(part, at + 1)))
}

test "whatever happens, the bag tells of just the counts that arrivals changed and aren't back" (
  stock: [Scarce; 4],
  people: Few,
  steps: List<Step>,
) {
  var day = protein_day(stock.map(left => Stocked(left)), [(people, none)])
  var was = Map<Count, Count>()
  for step in steps {
    (front, before) = (day.line.first()?.ticket, counts_shown(day))
    take_step(edit day, step) catch :not_in_line | :no_such_food {}
    now = counts_shown(day)
    if day.line.first()?.ticket != front or step is :decline(_) | :hand_back(_) {
      was.clear()
    } else if step is :arrive(_, _) {
      for at, count in before { _ = was.get_or_insert(at, count) }
    }

    was.retain((at, count) => count != now[at])
    expect bag_changes(day).map(change => (change.food_id, change.was, change.now)).sorted()
      == was.map((at, count) => (Int(at) + 1, count, now[at])).sorted()
  }
}

test "a change is told under the food's new name, and still told if the food is removed" {
  var day = protein_day([0, 2, 0, 0], [(4, none)])
  day.arrive(4, [], 0)
  day.relabel_food(:protein, 2, Label { name: "Lentils", emoji: "" }, 0)
  expect bag_changes(day) == [Change { food_id: 2, name: "Lentils", was: 2, now: 1 }]
  day.remove_food(:protein, 2, 0)
  expect bag_changes(day) == [Change { food_id: 2, name: "Black beans", was: 2, now: 0 }]
}

test "plus and Offer again are taps on the bag too, but a late tap on another's bag isn't" {
  var day = protein_day([0, 2, 0, 0], [(4, none)])
  day.arrive(4, [], 0)
  day.decline(2, 1)
  expect bag_changes(day).size == 1
  if each(true, false) { day.take_only(1, 2, 1, 1) } else { day.offer_again(1, 1) }
  expect bag_changes(day).is_empty()
}

// Each item that an arrival takes out of the bag is needed for the line, or is an extra that has to
// wait. The bag can grow only if it was short, and its share had been in food that it turned down.
fn check_arrival(edit day: Day, people: Few, diet: Diet?) {
  (before, was_short) = (counts_shown(day), front_bag(day)[0].shortfall is not none)
  take_step(edit day, :arrive(people, diet))
  (after, household) = (counts_shown(day), day.line[0])
  has_turned_down = not household.bag.declines.is_empty() or not household.bag.limits.is_empty()
  expect after.sum() <= before.sum() or (was_short and has_turned_down)

  kept = List<Count>.filled_by(4, at => min(before[at], after[at]))
  is_line_short =
    not can_cover(day.shelf(:protein).foods, rest_of_line(day) + [household.on_arrival()])
  if is_line_short and kept.sum() >= (household.people + 1) / 2 { return }
  for at, count in before {
    if kept[at] == count { continue }
    one_more = List<Count>.filled_by(4, each => kept[each] + if each == at { 1 } else { 0 })
    expect not leaves_enough(day, one_more, set_aside_for_others(day))
  }
}

test "whatever has been tapped, an arrival changes the bag only for the line's sake" (
  plenty: [Stocked; 2],
  scarce: [Scarce; 4],
  is_all_scarce: Bool,
  first: [(Few, Diet?); 2],
  taps: Taps,
) {
  stock: List<Stocked> = if is_all_scarce {
    scarce.map(left => Stocked(left))
  } else {
    [plenty[0], scarce[1], plenty[1], scarce[3]]
  }

  var day = protein_day(stock, first), notes = Notes()
  for step in taps {
    var tried = copy day
    check_arrival(edit tried, 4, :vegetarian)
    if step is :arrive(people, diet) {
      check_arrival(edit day, people, diet)
    } else {
      tap(edit day, edit notes, step)
    }
  }
}

// The arrival's first item comes before the vegetarian's second, so some beans are no longer set
// aside, and a bag has to be as full as it can be.
test "a short bag gets an item that an arrival has freed, and says so" {
  var day = protein_day([1, 2, 0, 0], [(2, none), (4, :vegetarian)])
  day.decline(1, 1)
  expect counts_shown(day).sum() == 0
  day.arrive(2, [], 0)
  expect bag_changes(day) == [Change { food_id: 2, name: "Black beans", was: 0, now: 1 }]
}

test "so does one that's short after a minus" {
  taps: List<Tap> = [
    :recount(1, 4), :serve_another, :recount(3, 2), :minus(1), :arrive(5, :no_nuts),
    :edit_household(3, none),
  ]
  line: List<(Few, Diet?)> = [(1, none), (1, none)]
  expect bag_after([1, 0, 0, 0], line, taps) == [0, 0, 0, 0]
  expect bag_after([1, 0, 0, 0], line, taps + [Tap.arrive(4, :vegetarian)]) == [1, 0, 0, 0]
}

// The arrival frees some beans, and the bag is put on record so that it keeps its chicken.
fn held_bag_after(earlier: [Tap], later: [Tap]) -> List<Int> {
  bag_after([1, 2, 0, 0], [(2, none), (4, :vegetarian)], earlier + [Tap.arrive(2, none)] + later)
}

test "a mark applies to a bag that was held still at an arrival, unless it has had a minus" {
  expect held_bag_after([], []) == [1, 0, 0, 0]
  expect held_bag_after([], [:mark(1)]) == [0, 1, 0, 0]
  expect held_bag_after([], [:minus(0), :plus(0), :mark(1)]) == [1, 0, 0, 0]
}

test "that bag is as it was once no food is marked, or every food is" {
  expect held_bag_after([], [:mark(1), :mark(1)]) == [1, 0, 0, 0]
  expect held_bag_after([], [:mark(1), :mark(0), :mark(2), :mark(3)]) == [1, 0, 0, 0]
}

test "an arrival doesn't swap a marked food into the bag, but a delivery of it does" {
  expect held_bag_after([:mark(1)], []) == [1, 0, 0, 0]
  expect held_bag_after([:mark(1)], [:recount(1, 25)]) == [0, 3, 0, 0]
}

// No unmarked item in the bag could be swapped for a marked one, and leave the line its shares.
fn check_marked_first(day: Day) {
  (foods, bag, owed) = (day.shelf(:protein).foods, counts_shown(day), set_aside_for_others(day))
  for at, food in foods {
    if not food.is_marked or not day.line[0].accepts(food) or bag[at] == food.left { continue }
    if day.line[0].bag.is_noted(foods) and not is_spare(day, at) { continue }
    for other_at, other in foods {
      if other.is_marked or bag[other_at] == 0 { continue }
      var swapped = copy bag
      swapped[at] += 1
      swapped[other_at] -= 1
      expect not leaves_enough(day, swapped, owed)
    }
  }
}

// Whether everyone in line could be offered as many items with one fewer of this food.
fn is_spare(day: Day, at: Size) -> Bool {
  var foods = copy day.shelf(:protein).foods, line = List<Household>()
  foods[at].left -= 1
  first_offer = front_plan(day).first_offer
  for place, count in [first_offer.sum()] + set_aside_for_others(day) {
    home = if place == 0 { day.line[0].on_arrival() } else { day.line[place] }
    if count > 0 { line.push(Household { ..home, people: 2 * count }) }
  }

  can_cover(foods, line)
}

fn check_mark(before: Day, after: Day, has_had_minus: Bool) {
  if has_had_minus { expect counts_shown(after) == counts_shown(before) }
  expect counts_shown(after).sum() == counts_shown(before).sum()
  expect set_aside_for_others(after) == set_aside_for_others(before)
}

fn check_marks(stock: [Stocked], line: [(Few, Diet?)], taps: [Tap]) {
  var day = protein_day(stock, line), notes = Notes(), has_had_minus = false
  for step in taps {
    before = copy day
    tap(edit day, edit notes, step)
    if not notes.is_empty() { has_had_minus = true }
    if step is :mark(_) { check_mark(before, day, has_had_minus) }
    if not has_had_minus { check_marked_first(day) }
  }
}

test "whatever is tapped, marked foods come first until a minus, and cost nobody an item" (
  chicken: Stocked,
  stock: [Scarce; 3],
  first: [(Few, Diet?); 2],
  marked: Row,
  taps: Taps,
) {
  check_marks([chicken, stock[0], stock[1], stock[2]], first, [Tap.mark(marked)] + taps)
}

test "whatever is tapped, a group with every food marked gives the same bags as with none" (
  chicken: Stocked,
  stock: [Scarce; 3],
  first: [(Few, Diet?); 2],
  taps: Taps,
) {
  var day = protein_day([chicken, stock[0], stock[1], stock[2]], first), notes = Notes()
  var marked = copy day, marked_notes = Notes()
  for food in 1..=4 { marked.mark_food(:protein, food, true) }
  for step in taps {
    if step is :mark(_) { continue }
    tap(edit day, edit notes, step)
    tap(edit marked, edit marked_notes, step)
    expect counts_shown(marked) == counts_shown(day) and marked.visits == day.visits
  }
}

// The bag has three of each food. One chicken is handed back, and the beans are declined.
fn substituted_bag_after(later: [Tap]) -> List<Int> {
  bag_after([25; 4], [(8, none)], [Tap.minus(0), :decline(1)] + later)
}

test "after a minus, a mark leaves even the substitutes alone, and Offer again still works" {
  expect substituted_bag_after([]) == [2, 0, 5, 4]
  expect substituted_bag_after([:mark(3)]) == [2, 0, 5, 4]
  expect substituted_bag_after([:mark(3), :offer_again(0)]) == [2, 3, 3, 3]
}

test "what's added to a part after a minus is marked food" {
  expect substituted_bag_after([:mark(3), :offer_again(0), :decline(1)]) == [2, 0, 3, 6]
  expect substituted_bag_after([:mark(3), :recount(2, 1)]) == [2, 0, 1, 8]
}

test "a part that has had a minus keeps its foods if the mark comes while another is called up" {
  var day = protein_day([25; 4], [(8, none), (1, none)]), notes = Notes()
  for step in [Tap.minus(0), :decline(1)] { tap(edit day, edit notes, step) }
  for step in [Step.call(2), :mark(4), :call(1)] { take_step(edit day, step) }
  expect counts_shown(day) == [2, 0, 5, 4]
}

test "unmarking leaves what was kept, in a bag whose portion has come down by what was handed back" {
  line: List<(Few, Diet?)> = [(2, none), (1, :vegetarian)]
  taps: List<Tap> = [:mark(0), :minus(0), :arrive(1, none), :serve_another]
  expect bag_after([2, 0, 1, 0], line, taps[..2]) == [1, 0, 1, 0]
  expect bag_after([2, 0, 1, 0], line, taps) == [1, 0, 1, 0]
  expect bag_after([2, 0, 1, 0], line, taps + [Tap.mark(0)]) == [1, 0, 1, 0]
}

// Everything that can happen to a bag.
type Upset =
  | tap(Tap)
  | add(left: Stocked)
  | remove(food: Row)
  | relabel(food: Row, like: Row)
  | expect_more(households: Few?)
  | set_basic(is_smaller: Bool)

// These come in pairs, so that over half of them are taps.
type Upsets = List<(Tap, Upset)> where it.size <= 12

// Ticket 1 is back at the table after each of these. The result is whether its bag was tapped.
fn upset(edit day: Day, step: Upset) -> Bool {
  (part, foods) = (front_bag(day)[0], copy day.shelf(:protein).foods)
  match step {
    :tap(:minus(row)) => {
      item = at_row(part.items.filter(each => each.count > 0), row) else return false
      day.take_only(1, item.food.id, item.count - 1, item.offered)
    }
    :tap(:plus(row)) => {
      item = at_row(part.items.filter(each => each.can_add), row) else return false
      day.take_only(1, item.food.id, item.count + 1, item.offered)
    }
    :tap(:decline(row)) => day.decline(1, at_row(part.items, row)?.food.id else return false)
    :tap(:offer_again(row)) => day.offer_again(1, at_row(part.declined, row)?.id else return false)
    else => {
      change_around_bag(edit day, foods, step)
      return false
    }
  }

  true
}

fn change_around_bag(edit day: Day, foods: [Food], step: Upset) {
  match step {
    :tap(:edit_household(people, diet)) =>
      day.correct(1, people, Diet.all.filter(each => each == diet), 0)
    :tap(:recount(row, left)) => day.recount_food(:protein, foods[row % foods.size].id, left, 0)
    :tap(:mark(row)) => {
      food = foods[row % foods.size]
      day.mark_food(:protein, food.id, not food.is_marked)
    }
    :tap(:arrive(people, diet)) => take_step(edit day, :arrive(people, diet))
    :tap(:serve_another) => if day.line.get(1)?.ticket is some(ticket) {
      day.call(ticket)
      day.serve(ticket, 0)
    }
    :add(left) => if foods.size < 5 {
      day.add_food(:protein, common_foods(:protein)[foods.size], left, 0)
    }
    :remove(row) => if foods.size > 1 and foods[row % foods.size].given == 0 {
      day.remove_food(:protein, foods[row % foods.size].id, 0)
    }
    :relabel(row, like) =>
      day.relabel_food(:protein, foods[row % foods.size].id, common_foods(:protein)[like], 0)
    :expect_more(households) => take_step(edit day, :expect_more(households))
    :set_basic(is_smaller) =>
      day.set_basic(:protein, Basic(if is_smaller { Rate.per_four } else { Rate.per_two }), 0)
    else => {}
  }
}

// What the bag at the table has of each food, by its id, and how many it was offered.
type Shown = Map<Int, Offer>

fn front_plan(day: Day) -> Plan { day.shelf(:protein).plan(day.line[0], day.others(0)) }

fn shown(day: Day) -> Shown {
  var offers = Shown()
  plan = front_plan(day)
  for at, kept in plan.reserve.held[0] {
    offers[plan.reserve.foods[at].id] = Offer { kept, offered: kept + plan.handed_back[at] }
  }

  offers
}

fn kept_of(day: Day, bag: Shown) -> List<Count> {
  day.shelf(:protein).foods.map(food => bag.get(food.id)?.kept else 0)
}

// Whether the stock, the household's restrictions and what's set aside allow it this bag.
fn is_possible(day: Day, bag: [Count]) -> Bool {
  for at, food in day.shelf(:protein).foods {
    if bag[at] > food.left or (bag[at] > 0 and not day.line[0].accepts(food)) { return false }
  }

  leaves_enough(day, bag, set_aside_for_others(day))
}

// Holds the bag to what the household kept, and to what it handed back, at its last tap.
fn check_against_tap(day: Day, tapped: Shown) {
  (foods, portion) = (day.shelf(:protein).foods, front_plan(day).allowed)
  (bag, kept) = (kept_of(day, shown(day)), kept_of(day, tapped))
  still_kept = List<Count>.filled_by(foods.size, at => min(bag[at], kept[at]))
  for at in 0..foods.size {
    if bag[at] >= kept[at] or still_kept.sum() == portion { continue }
    var one_more = copy still_kept
    one_more[at] += 1
    expect not is_possible(day, one_more)
  }

  // What was handed back isn't made up, unless it's gone from the list or ruled out.
  handed_back = foods.sum(food => {
    offer = tapped.get(food.id) else Offer {}
    if day.line[0].can_eat(food) { offer.offered - offer.kept } else { 0 }
  })

  came_off = max(0, tapped.values().sum(offer => offer.offered) - portion)
  expect bag.sum() <= portion - max(0, handed_back - came_off)
  expect front_plan(day).handed_back.sum() == max(0, handed_back - came_off)
}

// A whole bag that could stay as it is, does, with its substitutes and anything else it has gained.
fn check_is_still(before: Day, after: Day, tapped: Shown) {
  (was, now) = (shown(before), shown(after))
  for id, offer in tapped {
    if before.line[0].bag.declines.has(id) { continue }
    if (was.get(id)?.kept else 0) < offer.kept { return }
  }

  if front_plan(after).allowed < front_plan(before).allowed { return }
  if front_plan(after).handed_back.sum() > front_plan(before).handed_back.sum() { return }
  if not is_possible(after, kept_of(after, was)) { return }
  for id, offer in now { expect offer.kept >= (was.get(id)?.kept else 0) }
}

// What the household has settled on at a tap. That leaves out anything that the tap adds to the
// bag, such as a substitute.
fn settled_at(step: Upset, before: Day, after: Day) -> Shown {
  var bag = shown(before)
  items = front_bag(before)[0].items
  (item, kept) = match step {
    :tap(:minus(row)) => {
      tapped = at_row(items.filter(each => each.count > 0), row) else panic("it was tapped")
      (tapped, tapped.count - 1)
    }
    :tap(:plus(row)) => {
      tapped = at_row(items.filter(each => each.can_add), row) else panic("it was tapped")
      (tapped, min(tapped.count + 1, tapped.offered))
    }
    // If none of the food was kept, it's what was handed back that is declined.
    :tap(:decline(row)) => {
      tapped = at_row(items, row) else panic("it was tapped")
      (tapped, if tapped.count == 0 { tapped.offered } else { tapped.count })
    }
    else => return shown(after)
  }

  bag[item.food.id] = Offer { kept, offered: item.offered }
  bag
}

fn check_upsets(stock: [Stocked], line: [(Few, Diet?)], steps: [Upset]) {
  var day = protein_day(stock, line), tapped = Shown()
  for step in steps {
    before = copy day
    is_tap = upset(edit day, step)
    if is_tap and (step is :tap(:minus(_)) or not tapped.is_empty()) {
      tapped = settled_at(step, before, day)
    }

    // Once all the foods that it went through are off the list, it has a new bag.
    if not tapped.any((id, offer) => offer.offered > 0 and day.shelf(:protein).has_food(id)) {
      tapped.clear()
      continue
    }

    if not is_tap { check_is_still(before, day, tapped) }

    // An arrival that would have disturbed the bag for nothing puts it on record as it stands.
    if step is :tap(:arrive(_, _)) and day.line[0].bag.offers != before.line[0].bag.offers {
      tapped = shown(before)
    }

    check_against_tap(day, tapped)
  }
}

test "whatever follows a minus, the household keeps what it kept, and the rest isn't made up" (
  stock: [Stocked; 3],
  scarce: [Scarce; 3],
  is_scarce: Bool,
  first: [(Few, Diet?); 2],
  row: Row,
  steps: Upsets,
) {
  counts: List<Stocked> = if is_scarce {
    [stock[0], scarce[1], scarce[2]]
  } else {
    stock.map(n => n)
  }

  later = steps.flat_map(pair => [Upset.tap(pair.0), pair.1])
  check_upsets(counts, first, [Upset.tap(:minus(row))] + later)
}

// How many of each food a bag has, counting what was handed back.
fn offered_of(bag: Shown) -> Map<Int, Count> {
  Map.of(bag.keys(), id => (id, bag.get(id)?.offered else 0))
}

// For each declined food, how many of each other the volunteer saw go into the bag at that tap.
type Witnessed = Map<Int, Map<Int, Count>>

// Keeps only what's beyond doubt. That leaves out a bag that has been rearranged since, a food that
// wasn't all made up, and one whose substitute was declined in its turn.
fn witness(edit seen: Witnessed, before: Day, after: Day, has_had_minus: Bool) {
  (was, now) = (shown(before), shown(after))
  (earlier, later) = (before.line[0].bag.declines.keys(), after.line[0].bag.declines.keys())
  if later.first_where(id => not earlier.has(id)) is some(declined) {
    var added = Map<Int, Count>(), lost = 0
    for id, offer in now {
      change = offer.offered - (was.get(id)?.offered else 0)
      if change > 0 { added[id] = change } else { lost -= change }
      if change < 0 and id != declined {
        seen.clear()
        return
      }
    }

    seen.retain((_, substitutes) => not substitutes.has(declined))
    if added.values().sum() == lost { seen[declined] = added }
  } else if earlier.first_where(id => not later.has(id)) is some(offered) {
    if seen.swap_remove(offered) is none or not has_had_minus { seen.clear() }
  } else if offered_of(was) != offered_of(now) {
    seen.clear()
  }
}

// Tries Offer again on a part that has had a minus.
fn check_offer_again(day: Day, declined: Int, seen: Witnessed) {
  var after = copy day
  after.offer_again(1, declined)
  expect set_aside_for_others(after) == set_aside_for_others(day) and after.shelves == day.shelves
  expect front_plan(after).handed_back.sum() <= front_plan(day).handed_back.sum()

  // Nothing leaves the bag unless the declined food takes its place.
  (was, now) = (shown(day), shown(after))
  taken_out = was.keys().sum(id => {
    max(0, (was.get(id)?.offered else 0) - (now.get(id)?.offered else 0))
  })

  expect taken_out <= (now.get(declined)?.kept else 0)

  // Only its substitutes leave, and those that were handed back go first.
  substitutes = seen.get(declined) else return
  var right = Shown()
  for id, offer in was {
    offered = offer.offered - (substitutes.get(id) else 0)
    right[id] = Offer { kept: min(offer.kept, offered), offered }
    left = now.get(id) else Offer {}
    expect left.kept >= min(offer.kept, offered)
    expect left.offered - left.kept >= offered - offer.kept
  }

  // They all do, if it can all come back.
  count = substitutes.values().sum()
  right[declined] = Offer { kept: count, offered: count + (was.get(declined)?.offered else 0) }
  if front_bag(day)[0].shortfall is none and is_possible(after, kept_of(after, right)) {
    expect now == right
  }
}

// A row is called a substitute just if one has been kept there. A restriction has its own.
fn check_labels(day: Day, seen: Witnessed) {
  household = day.line[0]
  is_all_seen = household.diets.is_empty() and household.bag.declines.all((id, _) => seen.has(id))
  for item in front_bag(day)[0].items {
    substitutes = seen.values().sum(added => added.get(item.food.id) else 0)
    is_one_kept = item.count > item.offered - substitutes
    if is_one_kept or is_all_seen { expect item.is_substitute == is_one_kept }
  }
}

fn check_offers_again(stock: [Stocked], line: [(Few, Diet?)], steps: [Upset]) {
  var day = protein_day(stock, line), seen = Witnessed(), has_had_minus = false
  for step in steps {
    before = copy day
    is_tap = upset(edit day, step)
    witness(edit seen, before, day, has_had_minus)
    if is_tap and step is :tap(:minus(_)) { has_had_minus = true }

    // Once all the foods that it went through are off the list, it has a new bag.
    if not day.line[0].bag.is_noted(day.shelf(:protein).foods) { has_had_minus = false }
    if not has_had_minus { continue }
    check_labels(day, seen)
    for food in front_bag(day)[0].declined { check_offer_again(day, food.id, seen) }
  }
}

test "whatever comes between the taps, Offer again swaps just a food's substitutes for it" (
  stock: [Stocked; 4],
  scarce: [Scarce; 2],
  is_scarce: Bool,
  first: [(Few, Diet?); 2],
  rows: [Row; 2],
  early: Upset,
  steps: Upsets,
) {
  counts: List<Stocked> = if is_scarce {
    [stock[0], scarce[0], stock[2], scarce[1]]
  } else {
    stock.map(n => n)
  }

  opening = [Upset.tap(:decline(rows[0])), early, :tap(:minus(rows[1]))]
  later = steps.flat_map(pair => [pair.1, Upset.tap(pair.0)])
  check_offers_again(counts, first, opening + later)
}

type Whim = decline(Row) | offer_again(Row) | mark(food: Row)
type Whims = List<Whim> where it.size <= 16

test "even if substitutes are declined in turn, offering everything again gives the first bag" (
  people: Few,
  whims: Whims,
  order: [Row; 4],
) {
  var day = protein_day([25; 4], [(people, none)]), notes = Notes()
  for step in [Tap.minus(0), :plus(0)] { tap(edit day, edit notes, step) }
  first = counts_shown(day)
  for whim in whims {
    tap(edit day, edit notes, match whim {
      :decline(row) => :decline(row)
      :offer_again(row) => :offer_again(row)
      :mark(food) => :mark(food)
    })
  }

  for row in order { tap(edit day, edit notes, :offer_again(row)) }
  expect counts_shown(day) == first
}

test "a substitute isn't taken for that of an earlier decline, whose pocket has come off the portion" {
  taps: List<Tap> = [
    :edit_household(3, none), :minus(0), :decline(0), :decline(0), :edit_household(1, none),
  ]
  line: List<(Few, Diet?)> = [(1, :vegetarian)]
  expect bag_after([25, 1, 25, 2], line, taps + [Tap.decline(0), :offer_again(1)])
    == bag_after([25, 1, 25, 2], line, taps)
}

test "Offer again brings back no more than was declined, in a bag that's short" {
  taps: List<Tap> = [
    :serve_another, :recount(1, 2), :arrive(1, none), :minus(0), :decline(1), :offer_again(0),
  ]
  expect bag_after([1, 0, 0, 0], [(2, none), (1, none)], taps) == [0, 1, 0, 0]
}

test "a second Offer again, as from another tab, leaves the bag alone" {
  var day = protein_day([25; 4], [(8, none)]), notes = Notes()
  for step in [Tap.minus(0), :decline(1), :offer_again(0), :mark(3)] {
    tap(edit day, edit notes, step)
  }

  day.offer_again(1, 2)
  expect counts_shown(day) == [2, 3, 3, 3]
}

// The vegetarian needs the beans that were kept, or else the peanut butter that replaced the
// chicken.
test "what was kept comes back, if the line can have the substitute in its place" {
  taps: List<Tap> = [
    :mark(1), :decline(0), :minus(0), :plus(0), :mark(1), :mark(3), :arrive(1, :vegetarian),
  ]
  expect bag_after([25, 1, 0, 1], [(1, none)], taps) == [0, 0, 0, 1]
  expect bag_after([25, 1, 0, 1], [(1, none)], taps + [Tap.offer_again(0)]) == [1, 1, 0, 0]
}
