// What a volunteer could work out about a bag by plain counting. It shares no search with
// reserve.stet, which it's there to check.
import ./bag { Item, Part, Shortfall }
import ./bag_record { BagRecord }
import ./bag_steps {
  Few, Step, Stocked, count_of, front_part, protein_day, set_aside_for_others, size_of, take_step,
  tapped_item,
}
import ./day { Day }
import ./diet { Diet }
import ./food { Count, Food }
import ./household { Household }

// A household, and how many items have to be found for it.
pub data Need { household: Household, share: Int }

// The basic share of protein is one item for two people.
pub fn basic_share_of(household: Household) -> Int { (household.people + 1) / 2 }

pub fn basic_need(household: Household) -> Need {
  Need { household, share: basic_share_of(household) }
}

// By Hall's theorem, every household can have its share just if each set of foods has enough for
// the part of each share that can't come from outside it.
pub fn can_cover(foods: [Food], needs: [Need]) -> Bool {
  for chosen in 0..(1 << foods.size) {
    var outside = List<Food>()
    for at, food in foods {
      if (chosen >> at) & 1 == 0 { outside.push(food) }
    }

    inside = foods.sum(food => food.left) - outside.sum(food => food.left)
    confined = needs.sum(need => {
      max(0, need.share - outside.sum(food => need.household.takes(food, need.share)))
    })

    if confined > inside { return false }
  }

  true
}

// The households behind the first that food can be set aside for. One that has handed back part of
// its basic share needs only the rest.
pub fn rest_of_line(day: Day) -> List<Need> {
  shelf = day.shelf(:protein)
  var rest = List<Need>()
  for home in day.line[1..] {
    if shelf.foods.all(food => home.takes(food, food.left) == 0) { continue }
    share = basic_share_of(home)
    size = max(share, shelf.portion(home))
    came_off = max(0, home.bag.part(:protein).size - size)
    kept = size - max(0, shelf.foods.sum(food => home.handed_back(food)) - came_off)
    if kept > 0 { rest.push(Need { household: home, share: min(share, kept) }) }
  }

  rest
}

// The household at the table has a share set aside as though it had handed nothing back.
pub fn with_no_minus(household: Household) -> Household {
  Household { ..household, bag: BagRecord { ..household.bag, limits: Map() } }
}

// Whether the others could each have this many items, once this bag had gone.
pub fn leaves_enough(day: Day, bag: [Count], owed: [Int]) -> Bool {
  var rest = copy day.shelf(:protein).foods, needs = List<Need>()
  for at, count in bag { rest[at].left -= count }
  for place, share in owed { needs.push(Need { household: day.line[place + 1], share }) }
  can_cover(rest, needs)
}

// Whether the stock, the household's restrictions and what's set aside allow it this bag.
pub fn is_possible(day: Day, bag: [Count]) -> Bool {
  for at, food in day.shelf(:protein).foods {
    if bag[at] > food.left or (bag[at] > 0 and not day.line[0].accepts(food)) { return false }
  }

  leaves_enough(day, bag, set_aside_for_others(day))
}

// Whether the bag could have one more of this food, and leave the line its basic shares.
fn can_spare(day: Day, part: Part, id: Int) -> Bool {
  foods = day.shelf(:protein).foods
  var rest = copy foods
  for edit food in rest {
    taken = count_of(part, food.id) + if food.id == id { 1 } else { 0 }
    if taken > food.left { return false }
    food.left -= taken
  }

  can_cover(rest, rest_of_line(day))
}

// The foods on the table that the household there would take more of.
fn wanted_foods(day: Day, part: Part) -> List<Food> {
  day.shelf(:protein).foods.filter(food => {
    count = count_of(part, food.id)
    count < food.left and day.line[0].accepts(food) and day.line[0].bag.limits.get(food.id) != count
  })
}

pub fn could_have_more(day: Day, part: Part) -> Bool {
  wanted_foods(day, part).any(food => can_spare(day, part, food.id))
}

// Holds the bag's reason to what a volunteer could count on the table and in the line.
pub fn check_reason(day: Day, part: Part) {
  reason = part.shortfall else return
  (shelf, household) = (day.shelf(:protein), day.line[0])
  others = rest_of_line(day)
  handed_back = shelf.foods.sum(food => household.handed_back(food))
  wanted = wanted_foods(day, part)
  match reason {
    :all_gone => expect shelf.foods.all(food => food.left == 0)
    :not_their_turn => expect shelf.rate.turns < 4 and size_of(part) == 0
    :nothing_else => expect wanted.is_empty()
    :set_aside => {
      shares =
        others.sum(other => if other.household.accepts_any(wanted) { other.share } else { 0 })
      expect 0 < wanted.sum(food => food.left - count_of(part, food.id)) <= shares
      if handed_back == 0 { expect not could_have_more(day, part) }
    }
    :extras_wait => {
      expect size_of(part) + handed_back >= basic_share_of(household)
      expect not can_cover(shelf.foods, others + [basic_need(with_no_minus(household))])
    }
    :not_made_up => expect handed_back > 0 and not wanted.is_empty()
  }
}

// The volunteer's own note of a food that has been handed back.
pub data Note { kept: Count, handed_back: Count }

pub type Notes = Map<Int, Note>

// Minus or plus changes nothing else in a bag that isn't short.
fn check_count(day: Day, before: Part, edit notes: Notes, item: Item, change: Int) {
  (id, count) = (item.food.id, item.count + change)
  handed_back = max(0, (notes.get(id)?.handed_back else 0) - change)
  notes[id] = Note { kept: count, handed_back }
  if count >= item.offered { notes.retain((each, _) => each != id) }

  after = front_part(day)
  if before.shortfall is not none { return }
  expect size_of(after) <= size_of(before) + change

  // What was handed back may have gone to another household since.
  if change > 0 and not can_spare(day, before, id) { return }
  for other in 1..=4 {
    expect count_of(after, other) == count_of(before, other) + if other == id { change } else { 0 }
  }
}

fn check_decline(day: Day, before: Part, edit notes: Notes, item: Item) {
  after = front_part(day)

  // Offer again gives back the very same bag.
  var undone = copy day
  undone.offer_again(1, item.food.id)
  if item.count > 0 {
    for id in 1..=4 {
      expect count_of(front_part(undone), id) == count_of(before, id)
    }
  }

  // If none of the food was kept, it's what was handed back that is declined.
  var due = size_of(before)
  if item.count == 0 {
    due += item.offered
    notes.retain((id, _) => id != item.food.id)
  }

  for id, _ in notes { expect count_of(after, id) <= count_of(before, id) }
  if before.shortfall is none { expect size_of(after) <= due }
  if size_of(after) >= due { return }

  // The bag is short, so there must be nothing that it could have had.
  var reason: Shortfall = if day.shelf(:protein).left() == 0 { :all_gone } else { :nothing_else }
  for food in day.shelf(:protein).foods {
    is_wanted = day.line[0].accepts(food) and not notes.has(food.id)
    if not is_wanted or count_of(after, food.id) == food.left { continue }
    expect not can_spare(day, after, food.id)
    reason = :set_aside
  }

  expect after.shortfall == reason
}

// Takes a step. If it's a minus, a plus or a Decline, that's checked, and the notes follow it.
pub fn take_checked_step(edit day: Day, edit notes: Notes, step: Step) {
  item = tapped_item(day, step) else return take_step(edit day, step)
  (before, set_aside) = (front_part(day), set_aside_for_others(day))
  take_step(edit day, step)
  if step is :decline(_) {
    // A substitute never comes out of what was set aside.
    expect set_aside_for_others(day) == set_aside
    check_decline(day, before, edit notes, item)
  } else {
    check_count(day, before, edit notes, item, if step is :plus(_) { 1 } else { -1 })
  }
}

// The bag of the first household in line, after these taps.
pub fn bag_after(stock: [Stocked], line: [(Few, Diet?)], steps: [Step]) -> List<Int> {
  var day = protein_day(stock, line), notes = Notes()
  for step in steps { take_checked_step(edit day, edit notes, step) }
  List<Int>.filled_by(stock.size, at => count_of(front_part(day), at + 1))
}
