// Random days, in which each bag that's shown is held to the brief's rules by plain counting.
import ./bag_record { BagRecord, Offer }
import ./bag_steps {
  Few, LineStep, MixedRun, Pair, Row, Scarce, ShortRun, Shown, Step, Stocked, TableStep, count_of,
  counts_shown, front_part, front_plan, in_order, kept_of, protein_day, set_aside_for_others, shown,
  size_of, take_step, tapped_decline, tapped_item,
}
import ./catalog { common_foods }
import ./diet { Diet }
import ./food { Label }

// A household, and how many items have to be found for it.
data Need { household: Household, share: Int }

// The basic share of protein is one item for two people.
fn basic_share_of(household: Household) -> Int { (household.people + 1) / 2 }

fn basic_need(household: Household) -> Need { Need { household, share: basic_share_of(household) } }

// By Hall's theorem, every household can have its share just if each set of foods has enough for
// the part of each share that can't come from outside it.
fn can_cover(foods: [Food], needs: [Need]) -> Bool {
  for chosen in 0..(1 << foods.size) {
    var outside = List<Food>()
    for at, food in foods {
      if (chosen >> at) & 1 == 0 { outside.push(food) }
    }

    inside = foods.sum(food => food.left) - outside.sum(food => food.left)
    confined = needs.sum(need => {
      max(0, need.share - outside.sum(food => need.household.takes(food, need.share)))
    })

    if confined > inside { return false }
  }

  true
}

// The households behind the first that food can be set aside for. One that has handed back part of
// its basic share needs only the rest.
fn rest_of_line(day: Day) -> List<Need> {
  shelf = day.shelf(:protein)
  var rest = List<Need>()
  for home in day.line[1..] {
    if shelf.foods.all(food => home.takes(food, food.left) == 0) { continue }
    share = basic_share_of(home)
    size = max(share, shelf.portion(home))
    came_off = max(0, home.bag.part(:protein).size - size)
    kept = size - max(0, shelf.foods.sum(food => home.handed_back(food)) - came_off)
    if kept > 0 { rest.push(Need { household: home, share: min(share, kept) }) }
  }

  rest
}

// The household at the table has a share set aside as though it had handed nothing back.
fn with_no_minus(household: Household) -> Household {
  Household { ..household, bag: BagRecord { ..household.bag, limits: Map() } }
}

fn check_front_bag(day: Day) {
  household = day.line.first() else return
  part = front_part(day)
  check_reason(day, part)
  var served = copy day
  served.serve(household.ticket, 0)
  (before, after) = (day.shelf(:protein), served.shelf(:protein))

  for at, food in before.foods {
    shown = part.items.sum(item => if item.food.id == food.id { item.count } else { 0 })
    expect after.foods[at].left == food.left - shown
    expect shown == 0 or household.accepts(food)
  }

  // Neither extras nor a basic share take what the rest of the line could have counted on.
  others = rest_of_line(day)
  could_cover = can_cover(before.foods, others + [basic_need(with_no_minus(household))])
    and not before.basic.is_above(before.rate)
  if part.extras > 0 or could_cover { expect can_cover(after.foods, others) }

  if could_cover and household.bag.limits.is_empty() {
    expect part.items.sum(item => item.offered) >= basic_share_of(household)
  }

  // After a minus too, the bag has as much of its portion as there's room for beside the line's
  // shares, unless the line can spare nothing more that the household would take.
  if not could_have_more(day, part) { return }
  offered =
    part.items.sum(item => item.offered) + part.declined.sum(food => household.handed_back(food))
  if offered < before.portion(household) {
    wanting_one_more = Need { household: with_no_minus(household), share: offered + 1 }
    expect not can_cover(before.foods, others + [wanting_one_more])
  }
}

test "each bag is safe, is what leaves the stock, and leaves the line its share" (
  stock: [Stocked; 4],
  first: [(Few, Diet?); 3],
  steps: List<LineStep>,
) {
  var day = protein_day(stock, first)
  for step in steps {
    check_front_bag(day)
    take_step(edit day, step) catch :not_in_line {}
  }
}

test "a very long line is served down to the last item" {
  set_time_limit(60s)
  var day = protein_day([25, 25, 25, 25], [])
  for ticket in 1..=300 { day.arrive(ticket % 99 + 1, [Diet.all[ticket % 8]], 0) }
  for ticket in 1..=300 { day.serve(ticket, 0) }
  expect day.shelf(:protein).left() == 0
  expect day.visits[200..].sum(visit => visit.items.sum()) >= 33
}

// The volunteer's own note of a food that has been handed back.
data Note { kept: Count, handed_back: Count }
type Notes = Map<Int, Note>

// Whether the bag could have one more of this food, and leave the line its basic shares.
fn can_spare(day: Day, part: Part, id: Int) -> Bool {
  foods = day.shelf(:protein).foods
  var rest = copy foods
  for edit food in rest {
    taken = count_of(part, food.id) + if food.id == id { 1 } else { 0 }
    if taken > food.left { return false }
    food.left -= taken
  }

  can_cover(rest, rest_of_line(day))
}

// The foods on the table that the household there would take more of.
fn wanted_foods(day: Day, part: Part) -> List<Food> {
  day.shelf(:protein).foods.filter(food => {
    count = count_of(part, food.id)
    count < food.left and day.line[0].accepts(food) and day.line[0].bag.limits.get(food.id) != count
  })
}

fn could_have_more(day: Day, part: Part) -> Bool {
  wanted_foods(day, part).any(food => can_spare(day, part, food.id))
}

// Holds the bag's reason to what a volunteer could count on the table and in the line.
fn check_reason(day: Day, part: Part) {
  reason = part.shortfall else return
  (shelf, household) = (day.shelf(:protein), day.line[0])
  others = rest_of_line(day)
  handed_back = shelf.foods.sum(food => household.handed_back(food))
  wanted = wanted_foods(day, part)
  match reason {
    :all_gone => expect shelf.foods.all(food => food.left == 0)
    :not_their_turn => expect shelf.rate.turns < 4 and size_of(part) == 0
    :nothing_else => expect wanted.is_empty()
    :set_aside => {
      shares =
        others.sum(other => if other.household.accepts_any(wanted) { other.share } else { 0 })
      expect 0 < wanted.sum(food => food.left - count_of(part, food.id)) <= shares
      if handed_back == 0 { expect not could_have_more(day, part) }
    }
    :extras_wait => {
      expect size_of(part) + handed_back >= basic_share_of(household)
      expect not can_cover(shelf.foods, others + [basic_need(with_no_minus(household))])
    }
    :not_made_up => expect handed_back > 0 and not wanted.is_empty()
  }
}

// Minus or plus changes nothing else in a bag that isn't short.
fn check_count(day: Day, before: Part, edit notes: Notes, item: Item, change: Int) {
  (id, count) = (item.food.id, item.count + change)
  handed_back = max(0, (notes.get(id)?.handed_back else 0) - change)
  notes[id] = Note { kept: count, handed_back }
  if count >= item.offered { notes.retain((each, _) => each != id) }

  after = front_part(day)
  if before.shortfall is not none { return }
  expect size_of(after) <= size_of(before) + change

  // What was handed back may have gone to another household since.
  if change > 0 and not can_spare(day, before, id) { return }
  for other in 1..=4 {
    expect count_of(after, other) == count_of(before, other) + if other == id { change } else { 0 }
  }
}

fn check_decline(day: Day, before: Part, edit notes: Notes, item: Item) {
  after = front_part(day)

  // Offer again gives back the very same bag.
  var undone = copy day
  undone.offer_again(1, item.food.id)
  if item.count > 0 {
    for id in 1..=4 {
      expect count_of(front_part(undone), id) == count_of(before, id)
    }
  }

  // If none of the food was kept, it's what was handed back that is declined.
  var due = size_of(before)
  if item.count == 0 {
    due += item.offered
    notes.retain((id, _) => id != item.food.id)
  }

  for id, _ in notes { expect count_of(after, id) <= count_of(before, id) }
  if before.shortfall is none { expect size_of(after) <= due }
  if size_of(after) >= due { return }

  // The bag is short, so there must be nothing that it could have had.
  var reason: Shortfall = if day.shelf(:protein).left() == 0 { :all_gone } else { :nothing_else }
  for food in day.shelf(:protein).foods {
    is_wanted = day.line[0].accepts(food) and not notes.has(food.id)
    if not is_wanted or count_of(after, food.id) == food.left { continue }
    expect not can_spare(day, after, food.id)
    reason = :set_aside
  }

  expect after.shortfall == reason
}

// Takes a step. If it's a minus, a plus or a Decline, that's checked, and the notes follow it.
fn take_checked_step(edit day: Day, edit notes: Notes, step: Step) {
  item = tapped_item(day, step) else return take_step(edit day, step)
  (before, set_aside) = (front_part(day), set_aside_for_others(day))
  take_step(edit day, step)
  if step is :decline(_) {
    // A substitute never comes out of what was set aside.
    expect set_aside_for_others(day) == set_aside
    check_decline(day, before, edit notes, item)
  } else {
    check_count(day, before, edit notes, item, if step is :plus(_) { 1 } else { -1 })
  }
}

// The bag of the first household in line, after these taps.
fn bag_after(stock: [Stocked], line: [(Few, Diet?)], steps: [Step]) -> List<Int> {
  var day = protein_day(stock, line), notes = Notes()
  for step in steps { take_checked_step(edit day, edit notes, step) }
  List<Int>.filled_by(stock.size, at => count_of(front_part(day), at + 1))
}

test "what was handed back isn't made up when the food runs out" {
  steps: List<Step> = [:minus(0), :minus(0), :recount(0, 2), :recount(1, 0), :plus(0)]
  expect bag_after([0, 2, 0, 0], [(1, none)], steps) == [1, 0, 0, 0]
}

test "a food that was handed back can free a substitute that another household needed" {
  line: List<(Few, Diet?)> = [(4, none), (1, :vegetarian)]
  expect bag_after([1, 1, 0, 1], line, []) == [1, 1, 0, 0]
  expect bag_after([1, 1, 0, 1], line, [:minus(1), :decline(0)]) == [0, 0, 0, 1]
}

test "Offer again doesn't make up what was handed back, in a bag that has changed size" {
  steps: List<Step> = [
    :minus(0), :edit_household(3, none), :minus(0), :plus(1), :decline(0), :offer_again(0),
  ]
  expect bag_after([0, 2, 0, 3], [(1, none), (1, none), (1, none)], steps) == [0, 1, 0, 1]
}

test "Offer again fills a bag that had lost an item for want of a substitute" {
  steps: List<Step> = [
    :minus(0), :edit_household(5, none), :decline(1), :recount(3, 1), :recount(2, 0),
    :offer_again(0),
  ]
  expect bag_after([1, 1, 1, 0], [(1, none), (1, none)], steps) == [0, 1, 0, 1]
}

test "declining the rest of a food takes nothing that was set aside" {
  line: List<(Few, Diet?)> = [(4, none), (4, :vegetarian)]
  expect bag_after([2, 2, 0, 0], line, [:minus(0), :decline(0)]) == [0, 0, 0, 0]
}

test "a bag keeps the rest of its food when what it handed back goes to a new arrival" {
  steps: List<Step> = [:minus(0), :arrive(1, :vegetarian)]
  expect bag_after([25, 1, 0, 1], [(3, :vegetarian)], steps) == [0, 0, 0, 1]
}

fn check_taps(stock: [Stocked], line: [(Few, Diet?)], steps: [Step]) {
  var day = protein_day(stock, line), notes = Notes(), gone_through = 0
  for step in steps {
    (before, household) = (front_part(day), copy day.line[0])
    take_checked_step(edit day, edit notes, step)
    part = front_part(day)
    check_reason(day, part)
    for id, note in notes { expect count_of(part, id) <= note.kept }
    handed_back = notes.values().sum(note => note.handed_back)
    portion = day.shelf(:protein).portion(day.line[0])
    if part.shortfall is none { expect size_of(part) + handed_back >= portion }

    // A bag that the household has gone through loses none of its basic share that can be spared.
    if day.line[0] != household and step is not :offer_again(_) {
      gone_through = before.items.sum(item => item.offered)
    }

    if could_have_more(day, part) {
      basic_share = basic_share_of(day.line[0])
      expect size_of(part) + handed_back >= min(gone_through, min(portion, basic_share))
    }
  }
}

test "whatever is tapped, a bag is short only by what was handed back, or it says why" (
  stock: [Stocked; 4],
  first: [(Few, Diet?); 3],
  steps: List<TableStep>,
) {
  check_taps(stock, first, steps)
}

// The chicken keeps the portions up, so these bags are often short, and compete for the same foods.
test "the same holds where vegetarians share the little that they can eat" (
  beans: Scarce,
  peanut_butter: Scarce,
  people: Few,
  steps: List<TableStep>,
) {
  vegetarian_steps = steps.map(step => match step {
    :arrive(size, none) => Step.arrive(size, :vegetarian)
    else => step
  })

  check_taps([25, beans, 25, peanut_butter], [(people, :vegetarian)], vegetarian_steps)
}

test "a food that was all handed back can be declined after the group has run out" {
  expect bag_after([1, 0, 0, 0], [(1, none)], [:minus(0), :recount(0, 0), :decline(0)]).sum() == 0
}

test "whatever else is tapped, a declined food counts what its row offered, less what came off" (
  stock: [Stocked; 4],
  first: [(Few, Diet?); 3],
  steps: List<TableStep>,
) {
  var day = protein_day(stock, first), notes = Notes(), declined = Map<Int, Item>()
  for step in steps {
    if step is :decline(_) and tapped_item(day, step) is some(item) {
      declined[item.food.id] = item
    }

    take_checked_step(edit day, edit notes, step)
  }

  (household, plan) = (copy day.line[0], front_plan(day))
  day.serve(1, 0)
  for at, food in day.shelf(:protein).foods {
    if not household.bag.declines.has(food.id) { continue }
    item = declined.get(food.id) else panic("it was declined from a row")
    if item.count > 0 and household.can_eat(food) {
      expect food.declined == item.count + plan.handed_back[at]
    } else {
      expect food.declined == item.offered
    }
  }
}

test "whatever is tapped in one group, the bag's other groups stay just as they were" (
  stock: [Scarce; 3],
  people: Few,
  steps: ShortRun,
) {
  var day = protein_day([25, stock[0], stock[1], stock[2]], [(people, :vegetarian)])
  var notes = Notes()
  day.add_food(:fruit, common_foods(:fruit)[0], 50, 0)
  apples = day.shelf(:fruit).foods[0].id
  for turn, step in steps {
    fruit = front_bag(day)[1]
    take_checked_step(edit day, edit notes, step)
    if step is :minus(_) | :plus(_) | :decline(_) | :offer_again(_) | :mark(_) {
      expect front_bag(day)[1] == fruit
    }

    protein = front_part(day)
    match turn % 3 {
      0 => day.take_only(1, apples, 0, 1)
      1 => day.decline(1, apples)
      else => day.offer_again(1, apples)
    }

    expect front_part(day) == protein
  }
}

// Whether the others could each have this many items, once this bag had gone.
fn leaves_enough(day: Day, bag: [Count], owed: [Int]) -> Bool {
  var rest = copy day.shelf(:protein).foods, needs = List<Need>()
  for at, count in bag { rest[at].left -= count }
  for place, share in owed { needs.push(Need { household: day.line[place + 1], share }) }
  can_cover(rest, needs)
}

// What can happen before any of the first three households is served.
type EarlyStep = Step where it is :arrive(_, _) | :late_decline(1..=4) | :call(1..=3)
type EarlyRun = List<EarlyStep> where it.size <= 24

test "a household that declines nothing has no less because others have declined something" (
  chicken: Stocked,
  stock: [Scarce; 3],
  first: [(Few, Diet?); 3],
  steps: EarlyRun,
) {
  var day = protein_day([chicken, stock[0], stock[1], stock[2]], first)
  var undeclined = copy day
  for step in steps {
    take_step(edit day, step)
    if step is not :late_decline(_) { take_step(edit undeclined, step) }

    (household, part) = (day.line[0], front_part(day))
    if household.bag.declines.is_empty() {
      expect size_of(part) >= min(size_of(front_part(undeclined)), basic_share_of(household))
    }

    // Once the bag has gone, there's still all that the others would have had set aside.
    var owed = set_aside_for_others(undeclined)
    for place, other in day.others(0) {
      if not other.bag.declines.is_empty() { owed[place] = 0 }
    }

    expect leaves_enough(day, counts_shown(day), owed)
  }
}

test "whatever happens, the bag tells of just the counts that arrivals changed and aren't back" (
  stock: [Scarce; 4],
  people: Few,
  steps: List<LineStep>,
) {
  var day = protein_day(stock.map(left => Stocked(left)), [(people, none)])
  var was = Map<Count, Count>()
  for step in steps {
    (front, before) = (day.line.first()?.ticket, counts_shown(day))
    take_step(edit day, step) catch :not_in_line {}
    now = counts_shown(day)
    if day.line.first()?.ticket != front or step is :late_decline(_) | :late_minus(_) {
      was.clear()
    } else if step is :arrive(_, _) {
      for at, count in before { _ = was.get_or_insert(at, count) }
    }

    was.retain((at, count) => count != now[at])
    expect bag_changes(day).map(change => (change.food_id, change.was, change.now)).sorted()
      == was.map((at, count) => (Int(at) + 1, count, now[at])).sorted()
  }
}

test "a change is told under the food's new name, and still told if the food is removed" {
  var day = protein_day([0, 2, 0, 0], [(4, none)])
  day.arrive(4, [], 0)
  day.relabel_food(:protein, 2, Label { name: "Lentils", emoji: "" }, 0)
  expect bag_changes(day) == [Change { food_id: 2, name: "Lentils", was: 2, now: 1 }]
  day.remove_food(:protein, 2, 0)
  expect bag_changes(day) == [Change { food_id: 2, name: "Black beans", was: 2, now: 0 }]
}

test "plus and Offer again are taps on the bag too, but a late tap on another's bag isn't" {
  var day = protein_day([0, 2, 0, 0], [(4, none)])
  day.arrive(4, [], 0)
  day.decline(2, 1)
  expect bag_changes(day).size == 1
  if each(true, false) { day.take_only(1, 2, 1, 1) } else { day.offer_again(1, 1) }
  expect bag_changes(day).is_empty()
}

// Each item that an arrival takes out of the bag is needed for the line, or is an extra that has to
// wait. The bag can grow only if it was short, and its share had been in food that it turned down.
fn check_arrival(edit day: Day, people: Few, diet: Diet?) {
  (before, was_short) = (counts_shown(day), front_part(day).shortfall is not none)
  take_step(edit day, :arrive(people, diet))
  (after, household) = (counts_shown(day), day.line[0])
  has_turned_down = not household.bag.declines.is_empty() or not household.bag.limits.is_empty()
  expect after.sum() <= before.sum() or (was_short and has_turned_down)

  kept = List<Count>.filled_by(4, at => min(before[at], after[at]))
  is_line_short = not can_cover(
    day.shelf(:protein).foods,
    rest_of_line(day) + [basic_need(household.on_arrival())],
  )
  if is_line_short and kept.sum() >= basic_share_of(household) { return }
  for at, count in before {
    if kept[at] == count { continue }
    one_more = List<Count>.filled_by(4, each => kept[each] + if each == at { 1 } else { 0 })
    expect not leaves_enough(day, one_more, set_aside_for_others(day))
  }
}

test "whatever has been tapped, an arrival changes the bag only for the line's sake" (
  plenty: [Stocked; 2],
  scarce: [Scarce; 4],
  is_all_scarce: Bool,
  first: [(Few, Diet?); 2],
  steps: ShortRun,
) {
  stock: List<Stocked> = if is_all_scarce {
    scarce.map(left => Stocked(left))
  } else {
    [plenty[0], scarce[1], plenty[1], scarce[3]]
  }

  var day = protein_day(stock, first), notes = Notes()
  for step in steps {
    var tried = copy day
    check_arrival(edit tried, 4, :vegetarian)
    if step is :arrive(people, diet) {
      check_arrival(edit day, people, diet)
    } else {
      take_checked_step(edit day, edit notes, step)
    }
  }
}

// The arrival's first item comes before the vegetarian's second, so some beans are no longer set
// aside, and a bag has to be as full as it can be.
test "a short bag gets an item that an arrival has freed, and says so" {
  var day = protein_day([1, 2, 0, 0], [(2, none), (4, :vegetarian)])
  day.decline(1, 1)
  expect counts_shown(day).sum() == 0
  day.arrive(2, [], 0)
  expect bag_changes(day) == [Change { food_id: 2, name: "Black beans", was: 0, now: 1 }]
}

test "so does one that's short after a minus" {
  steps: List<Step> = [
    :recount(1, 4), :serve_another, :recount(3, 2), :minus(1), :arrive(5, :no_nuts),
    :edit_household(3, none),
  ]
  line: List<(Few, Diet?)> = [(1, none), (1, none)]
  expect bag_after([1, 0, 0, 0], line, steps) == [0, 0, 0, 0]
  expect bag_after([1, 0, 0, 0], line, steps + [Step.arrive(4, :vegetarian)]) == [1, 0, 0, 0]
}

// The arrival frees some beans, and the bag is put on record so that it keeps its chicken.
fn held_bag_after(earlier: [Step], later: [Step]) -> List<Int> {
  bag_after([1, 2, 0, 0], [(2, none), (4, :vegetarian)], earlier + [Step.arrive(2, none)] + later)
}

test "a mark applies to a bag that was held still at an arrival, unless it has had a minus" {
  expect held_bag_after([], []) == [1, 0, 0, 0]
  expect held_bag_after([], [:mark(1)]) == [0, 1, 0, 0]
  expect held_bag_after([], [:minus(0), :plus(0), :mark(1)]) == [1, 0, 0, 0]
}

test "that bag is as it was once no food is marked, or every food is" {
  expect held_bag_after([], [:mark(1), :mark(1)]) == [1, 0, 0, 0]
  expect held_bag_after([], [:mark(1), :mark(0), :mark(2), :mark(3)]) == [1, 0, 0, 0]
}

test "an arrival doesn't swap a marked food into the bag, but a delivery of it does" {
  expect held_bag_after([:mark(1)], []) == [1, 0, 0, 0]
  expect held_bag_after([:mark(1)], [:recount(1, 25)]) == [0, 3, 0, 0]
}

// No unmarked item in the bag could be swapped for a marked one, and leave the line its shares.
fn check_marked_first(day: Day) {
  (foods, bag, owed) = (day.shelf(:protein).foods, counts_shown(day), set_aside_for_others(day))
  for at, food in foods {
    if not food.is_marked or not day.line[0].accepts(food) or bag[at] == food.left { continue }
    if day.line[0].bag.is_noted(foods) and not is_spare(day, at) { continue }
    for other_at, other in foods {
      if other.is_marked or bag[other_at] == 0 { continue }
      var swapped = copy bag
      swapped[at] += 1
      swapped[other_at] -= 1
      expect not leaves_enough(day, swapped, owed)
    }
  }
}

// Whether everyone in line could be offered as many items with one fewer of this food.
fn is_spare(day: Day, at: Size) -> Bool {
  var foods = copy day.shelf(:protein).foods, needs = List<Need>()
  foods[at].left -= 1
  first_offer = front_plan(day).first_offer
  for place, share in [first_offer.sum()] + set_aside_for_others(day) {
    household = if place == 0 { day.line[0].on_arrival() } else { day.line[place] }
    needs.push(Need { household, share })
  }

  can_cover(foods, needs)
}

fn check_mark(before: Day, after: Day, has_had_minus: Bool) {
  if has_had_minus { expect counts_shown(after) == counts_shown(before) }
  expect counts_shown(after).sum() == counts_shown(before).sum()
  expect set_aside_for_others(after) == set_aside_for_others(before)
}

fn check_marks(stock: [Stocked], line: [(Few, Diet?)], steps: [Step]) {
  var day = protein_day(stock, line), notes = Notes(), has_had_minus = false
  for step in steps {
    before = copy day
    take_checked_step(edit day, edit notes, step)
    if not notes.is_empty() { has_had_minus = true }
    if step is :mark(_) { check_mark(before, day, has_had_minus) }
    if not has_had_minus { check_marked_first(day) }
  }
}

test "whatever is tapped, marked foods come first until a minus, and cost nobody an item" (
  chicken: Stocked,
  stock: [Scarce; 3],
  first: [(Few, Diet?); 2],
  marked: Row,
  steps: ShortRun,
) {
  check_marks([chicken, stock[0], stock[1], stock[2]], first, [Step.mark(marked)] + steps)
}

test "whatever is tapped, a group with every food marked gives the same bags as with none" (
  chicken: Stocked,
  stock: [Scarce; 3],
  first: [(Few, Diet?); 2],
  steps: ShortRun,
) {
  var day = protein_day([chicken, stock[0], stock[1], stock[2]], first), notes = Notes()
  var marked = copy day, marked_notes = Notes()
  for food in 1..=4 { marked.mark_food(:protein, food, true) }
  for step in steps {
    if step is :mark(_) { continue }
    take_checked_step(edit day, edit notes, step)
    take_checked_step(edit marked, edit marked_notes, step)
    expect counts_shown(marked) == counts_shown(day) and marked.visits == day.visits
  }
}

// The bag has three of each food. One chicken is handed back, and the beans are declined.
fn substituted_bag_after(later: [Step]) -> List<Int> {
  bag_after([25; 4], [(8, none)], [Step.minus(0), :decline(1)] + later)
}

test "after a minus, a mark leaves even the substitutes alone, and Offer again still works" {
  expect substituted_bag_after([]) == [2, 0, 5, 4]
  expect substituted_bag_after([:mark(3)]) == [2, 0, 5, 4]
  expect substituted_bag_after([:mark(3), :offer_again(0)]) == [2, 3, 3, 3]
}

test "what's added to a part after a minus is marked food" {
  expect substituted_bag_after([:mark(3), :offer_again(0), :decline(1)]) == [2, 0, 3, 6]
  expect substituted_bag_after([:mark(3), :recount(2, 1)]) == [2, 0, 1, 8]
}

test "a part that has had a minus keeps its foods if the mark comes while another is called up" {
  var day = protein_day([25; 4], [(8, none), (1, none)]), notes = Notes()
  for step in [Step.minus(0), :decline(1)] { take_checked_step(edit day, edit notes, step) }
  for step in [Step.call(2), :mark(3), :call(1)] { take_step(edit day, step) }
  expect counts_shown(day) == [2, 0, 5, 4]
}

test "unmarking leaves what was kept, in a bag whose portion has come down by what was handed back" {
  line: List<(Few, Diet?)> = [(2, none), (1, :vegetarian)]
  steps: List<Step> = [:mark(0), :minus(0), :arrive(1, none), :serve_another]
  expect bag_after([2, 0, 1, 0], line, steps[..2]) == [1, 0, 1, 0]
  expect bag_after([2, 0, 1, 0], line, steps) == [1, 0, 1, 0]
  expect bag_after([2, 0, 1, 0], line, steps + [Step.mark(0)]) == [1, 0, 1, 0]
}

// Whether the stock, the household's restrictions and what's set aside allow it this bag.
fn is_possible(day: Day, bag: [Count]) -> Bool {
  for at, food in day.shelf(:protein).foods {
    if bag[at] > food.left or (bag[at] > 0 and not day.line[0].accepts(food)) { return false }
  }

  leaves_enough(day, bag, set_aside_for_others(day))
}

// Holds the bag to what the household kept, and to what it handed back, at its last tap.
fn check_against_tap(day: Day, tapped: Shown) {
  (foods, portion) = (day.shelf(:protein).foods, front_plan(day).allowed)
  (bag, kept) = (kept_of(day, shown(day)), kept_of(day, tapped))
  still_kept = List<Count>.filled_by(foods.size, at => min(bag[at], kept[at]))
  for at in 0..foods.size {
    if bag[at] >= kept[at] or still_kept.sum() == portion { continue }
    var one_more = copy still_kept
    one_more[at] += 1
    expect not is_possible(day, one_more)
  }

  // What was handed back isn't made up, unless it's gone from the list or ruled out.
  handed_back = foods.sum(food => {
    offer = tapped.get(food.id) else Offer {}
    if day.line[0].can_eat(food) { offer.offered - offer.kept } else { 0 }
  })

  came_off = max(0, tapped.values().sum(offer => offer.offered) - portion)
  expect bag.sum() <= portion - max(0, handed_back - came_off)
  expect front_plan(day).handed_back.sum() == max(0, handed_back - came_off)
}

// A whole bag that could stay as it is, does, with its substitutes and anything else it has gained.
fn check_is_still(before: Day, after: Day, tapped: Shown) {
  (was, now) = (shown(before), shown(after))
  for id, offer in tapped {
    if before.line[0].bag.declines.has(id) { continue }
    if (was.get(id)?.kept else 0) < offer.kept { return }
  }

  if front_plan(after).allowed < front_plan(before).allowed { return }
  if front_plan(after).handed_back.sum() > front_plan(before).handed_back.sum() { return }
  if not is_possible(after, kept_of(after, was)) { return }
  for id, offer in now { expect offer.kept >= (was.get(id)?.kept else 0) }
}

// What the household has settled on at a tap. That leaves out anything that the tap adds to the
// bag, such as a substitute.
fn settled_at(step: Step, before: Day, after: Day) -> Shown {
  item = tapped_item(before, step) else return shown(after)
  kept = match step {
    :minus(_) => item.count - 1
    :plus(_) => min(item.count + 1, item.offered)
    // If none of the food was kept, it's what was handed back that is declined.
    else => if item.count == 0 { item.offered } else { item.count }
  }

  var bag = shown(before)
  bag[item.food.id] = Offer { kept, offered: item.offered }
  bag
}

fn check_keeping(stock: [Stocked], line: [(Few, Diet?)], steps: [Step]) {
  var day = protein_day(stock, line), tapped = Shown()
  for step in steps {
    before = copy day
    is_tap = tapped_item(day, step) is not none or tapped_decline(day, step) is not none
    take_step(edit day, step)
    if is_tap and (step is :minus(_) or not tapped.is_empty()) {
      tapped = settled_at(step, before, day)
    }

    // Once all the foods that it went through are off the list, it has a new bag.
    if not tapped.any((id, offer) => offer.offered > 0 and day.shelf(:protein).has_food(id)) {
      tapped.clear()
      continue
    }

    if not is_tap { check_is_still(before, day, tapped) }

    // An arrival that would have disturbed the bag for nothing puts it on record as it stands.
    if step is :arrive(_, _) and day.line[0].bag.offers != before.line[0].bag.offers {
      tapped = shown(before)
    }

    check_against_tap(day, tapped)
  }
}

test "whatever follows a minus, the household keeps what it kept, and the rest isn't made up" (
  stock: [Stocked; 3],
  scarce: [Scarce; 3],
  is_scarce: Bool,
  first: [(Few, Diet?); 2],
  row: Row,
  later: MixedRun,
) {
  counts: List<Stocked> = if is_scarce {
    [stock[0], scarce[1], scarce[2]]
  } else {
    stock.map(n => n)
  }

  check_keeping(counts, first, [Step.minus(row)] + in_order(later))
}

// How many of each food a bag has, counting what was handed back.
fn offered_of(bag: Shown) -> Map<Int, Count> {
  Map.of(bag.keys(), id => (id, bag.get(id)?.offered else 0))
}

// For each declined food, how many of each other the volunteer saw go into the bag at that tap.
type Witnessed = Map<Int, Map<Int, Count>>

// Keeps only what's beyond doubt. That leaves out a bag that has been rearranged since, a food that
// wasn't all made up, and one whose substitute was declined in its turn.
fn witness(edit seen: Witnessed, before: Day, after: Day, has_had_minus: Bool) {
  (was, now) = (shown(before), shown(after))
  (earlier, later) = (before.line[0].bag.declines.keys(), after.line[0].bag.declines.keys())
  if later.first_where(id => not earlier.has(id)) is some(declined) {
    var added = Map<Int, Count>(), lost = 0
    for id, offer in now {
      change = offer.offered - (was.get(id)?.offered else 0)
      if change > 0 { added[id] = change } else { lost -= change }
      if change < 0 and id != declined {
        seen.clear()
        return
      }
    }

    seen.retain((_, substitutes) => not substitutes.has(declined))
    if added.values().sum() == lost { seen[declined] = added }
  } else if earlier.first_where(id => not later.has(id)) is some(offered) {
    if seen.swap_remove(offered) is none or not has_had_minus { seen.clear() }
  } else if offered_of(was) != offered_of(now) {
    seen.clear()
  }
}

// Tries Offer again on a part that has had a minus.
fn check_offer_again(day: Day, declined: Int, seen: Witnessed) {
  var after = copy day
  after.offer_again(1, declined)
  expect set_aside_for_others(after) == set_aside_for_others(day) and after.shelves == day.shelves
  expect front_plan(after).handed_back.sum() <= front_plan(day).handed_back.sum()

  // Nothing leaves the bag unless the declined food takes its place.
  (was, now) = (shown(day), shown(after))
  taken_out = was.keys().sum(id => {
    max(0, (was.get(id)?.offered else 0) - (now.get(id)?.offered else 0))
  })

  expect taken_out <= (now.get(declined)?.kept else 0)

  // Only its substitutes leave, and those that were handed back go first.
  substitutes = seen.get(declined) else return
  var right = Shown()
  for id, offer in was {
    offered = offer.offered - (substitutes.get(id) else 0)
    right[id] = Offer { kept: min(offer.kept, offered), offered }
    left = now.get(id) else Offer {}
    expect left.kept >= min(offer.kept, offered)
    expect left.offered - left.kept >= offered - offer.kept
  }

  // They all do, if it can all come back.
  count = substitutes.values().sum()
  right[declined] = Offer { kept: count, offered: count + (was.get(declined)?.offered else 0) }
  if front_part(day).shortfall is none and is_possible(after, kept_of(after, right)) {
    expect now == right
  }
}

// A row is called a substitute just if one has been kept there. A restriction has its own.
fn check_labels(day: Day, seen: Witnessed) {
  household = day.line[0]
  is_all_seen = household.diets.is_empty() and household.bag.declines.all((id, _) => seen.has(id))
  for item in front_part(day).items {
    substitutes = seen.values().sum(added => added.get(item.food.id) else 0)
    is_one_kept = item.count > item.offered - substitutes
    if is_one_kept or is_all_seen { expect item.is_substitute == is_one_kept }
  }
}

fn check_offers_again(stock: [Stocked], line: [(Few, Diet?)], steps: [Step]) {
  var day = protein_day(stock, line), seen = Witnessed(), has_had_minus = false
  for step in steps {
    before = copy day
    take_step(edit day, step)
    witness(edit seen, before, day, has_had_minus)
    if step is :minus(_) and tapped_item(before, step) is not none { has_had_minus = true }

    // Once all the foods that it went through are off the list, it has a new bag.
    if not day.line[0].bag.is_noted(day.shelf(:protein).foods) { has_had_minus = false }
    if not has_had_minus { continue }
    check_labels(day, seen)
    for food in front_part(day).declined { check_offer_again(day, food.id, seen) }
  }
}

test "whatever comes between the taps, Offer again swaps just a food's substitutes for it" (
  stock: [Stocked; 4],
  scarce: [Scarce; 2],
  is_scarce: Bool,
  first: [(Few, Diet?); 2],
  rows: [Row; 2],
  early: Pair,
  later: MixedRun,
) {
  counts: List<Stocked> = if is_scarce {
    [stock[0], scarce[0], stock[2], scarce[1]]
  } else {
    stock.map(n => n)
  }

  opening = [Step.decline(rows[0])] + in_order([early]) + [Step.minus(rows[1])]
  check_offers_again(counts, first, opening + in_order(later))
}

type DecliningStep = Step where it is :decline(_) | :offer_again(_) | :mark(_)
type DecliningRun = List<DecliningStep> where it.size <= 16

test "even if substitutes are declined in turn, offering everything again gives the first bag" (
  people: Few,
  steps: DecliningRun,
  order: [Row; 4],
) {
  var day = protein_day([25; 4], [(people, none)]), notes = Notes()
  for step in [Step.minus(0), :plus(0)] { take_checked_step(edit day, edit notes, step) }
  first = counts_shown(day)
  for step in steps { take_checked_step(edit day, edit notes, step) }
  for row in order { take_checked_step(edit day, edit notes, :offer_again(row)) }
  expect counts_shown(day) == first
}

test "a substitute isn't taken for that of an earlier decline, whose pocket has come off the portion" {
  steps: List<Step> = [
    :edit_household(3, none), :minus(0), :decline(0), :decline(0), :edit_household(1, none),
  ]
  line: List<(Few, Diet?)> = [(1, :vegetarian)]
  expect bag_after([25, 1, 25, 2], line, steps + [Step.decline(0), :offer_again(1)])
    == bag_after([25, 1, 25, 2], line, steps)
}

test "Offer again brings back no more than was declined, in a bag that's short" {
  steps: List<Step> = [
    :serve_another, :recount(1, 2), :arrive(1, none), :minus(0), :decline(1), :offer_again(0),
  ]
  expect bag_after([1, 0, 0, 0], [(2, none), (1, none)], steps) == [0, 1, 0, 0]
}

test "a second Offer again, as from another tab, leaves the bag alone" {
  var day = protein_day([25; 4], [(8, none)]), notes = Notes()
  for step in [Step.minus(0), :decline(1), :offer_again(0), :mark(3)] {
    take_checked_step(edit day, edit notes, step)
  }

  day.offer_again(1, 2)
  expect counts_shown(day) == [2, 3, 3, 3]
}

// The vegetarian needs the beans that were kept, or else the peanut butter that replaced the
// chicken.
test "what was kept comes back, if the line can have the substitute in its place" {
  steps: List<Step> = [
    :mark(1), :decline(0), :minus(0), :plus(0), :mark(1), :mark(3), :arrive(1, :vegetarian),
  ]
  expect bag_after([25, 1, 0, 1], [(1, none)], steps) == [0, 0, 0, 1]
  expect bag_after([25, 1, 0, 1], [(1, none)], steps + [Step.offer_again(0)]) == [1, 1, 0, 0]
}
