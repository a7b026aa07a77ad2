// What a household keeps after a minus, whatever happens next.
import ./bag_model { bag_after, is_possible }
import ./bag_steps {
  Few, Row, Run, Scarce, Shown, Step, Stocked, front_plan, kept_of, protein_day, shown,
  table_and_setup_steps, take_step, tapped_decline, tapped_item,
}
import ./day { Day }
import ./diet { Diet }

// Holds the bag to what the household kept, and to what it handed back, at its last tap.
fn check_against_tap(day: Day, tapped: Shown) {
  (foods, portion) = (day.shelf(:protein).foods, front_plan(day).allowed)
  (bag, kept) = (kept_of(day, shown(day)), kept_of(day, tapped))
  still_kept = List<Count>.filled_by(foods.size, at => min(bag[at], kept[at]))
  for at in 0..foods.size {
    if bag[at] >= kept[at] or still_kept.sum() == portion { continue }
    var one_more = copy still_kept
    one_more[at] += 1
    expect not is_possible(day, one_more)
  }

  // What was handed back isn't made up, unless it's gone from the list or ruled out.
  handed_back = foods.sum(food => {
    offer = tapped.get(food.id) else Offer {}
    if day.line[0].can_eat(food) { offer.offered - offer.kept } else { 0 }
  })

  came_off = max(0, tapped.values().sum(offer => offer.offered) - portion)
  expect bag.sum() <= portion - max(0, handed_back - came_off)
  expect front_plan(day).handed_back.sum() == max(0, handed_back - came_off)
}

// A whole bag that could stay as it is, does, with its substitutes and anything else it has gained.
fn check_is_still(before: Day, after: Day, tapped: Shown) {
  (was, now) = (shown(before), shown(after))
  for id, offer in tapped {
    if before.line[0].bag.declines.has(id) { continue }
    if (was.get(id)?.kept else 0) < offer.kept { return }
  }

  if front_plan(after).allowed < front_plan(before).allowed { return }
  if front_plan(after).handed_back.sum() > front_plan(before).handed_back.sum() { return }
  if not is_possible(after, kept_of(after, was)) { return }
  for id, offer in now { expect offer.kept >= (was.get(id)?.kept else 0) }
}

// What the household has settled on at a tap. That leaves out anything that the tap adds to the
// bag, such as a substitute.
fn settled_at(step: Step, before: Day, after: Day) -> Shown {
  item = tapped_item(before, step) else return shown(after)
  kept = match step {
    :minus(_) => item.count - 1
    :plus(_) => min(item.count + 1, item.offered)
    // If none of the food was kept, it's what was handed back that is declined.
    else => if item.count == 0 { item.offered } else { item.count }
  }

  var bag = shown(before)
  bag[item.food.id] = Offer { kept, offered: item.offered }
  bag
}

fn check_keeping(stock: [Stocked], line: [(Few, Diet?)], steps: [Step]) {
  var day = protein_day(stock, line), tapped = Shown()
  for step in steps {
    before = copy day
    is_tap = tapped_item(day, step) is not none or tapped_decline(day, step) is not none
    take_step(edit day, step)
    if is_tap and (step is :minus(_) or not tapped.is_empty()) {
      tapped = settled_at(step, before, day)
    }

    // Once all the foods that it went through are off the list, it has a new bag.
    if not tapped.any((id, offer) => offer.offered > 0 and day.shelf(:protein).has_food(id)) {
      tapped.clear()
      continue
    }

    if not is_tap { check_is_still(before, day, tapped) }

    // An arrival that would have disturbed the bag for nothing puts it on record as it stands.
    if step is :arrive(_, _) and day.line[0].bag.offers != before.line[0].bag.offers {
      tapped = shown(before)
    }

    check_against_tap(day, tapped)
  }
}

test "whatever follows a minus, the household keeps what it kept, and the rest isn't made up" (
  stock: [Stocked; 3],
  scarce: [Scarce; 3],
  is_scarce: Bool,
  first: [(Few, Diet?); 2],
  row: Row,
  run: Run,
) {
  counts: List<Stocked> = if is_scarce {
    [stock[0], scarce[1], scarce[2]]
  } else {
    stock.map(n => n)
  }

  check_keeping(counts, first, [Step.minus(row)] + table_and_setup_steps(run))
}

// Drawn runs seldom reach these, in which a step would swap a food that the bag has gained since.
test "after a minus, a bag keeps its foods through a new basic share, a new guess or a removal" {
  check_keeping(
    [7, 1, 0],
    [(7, :no_fish), (7, :no_fish)],
    [:minus(1), :arrive(1, none), :set_basic(true), :recount(2, 3), :set_basic(false)],
  )
  check_keeping([1, 1, 1], [(1, none), (1, :vegetarian)], [:minus(0), :decline(0), :expect_more(4)])
  check_keeping([0, 1, 1], [(3, none), (1, none)], [:minus(0), :add(1), :remove(3)])
}

test "what was handed back isn't made up when the food runs out" {
  steps: List<Step> = [:minus(0), :minus(0), :recount(0, 2), :recount(1, 0), :plus(0)]
  expect bag_after([0, 2, 0, 0], [(1, none)], steps) == [1, 0, 0, 0]
}

test "a bag keeps the rest of its food when what it handed back goes to a new arrival" {
  steps: List<Step> = [:minus(0), :arrive(1, :vegetarian)]
  expect bag_after([25, 1, 0, 1], [(3, :vegetarian)], steps) == [0, 0, 0, 1]
}
