// Random days, in which each bag that's shown is held to the brief's rules by plain counting.
import ./bag_model {
  Need, Notes, bag_after, basic_need, basic_share_of, can_cover, check_reason, could_have_more,
  leaves_enough, rest_of_line, take_checked_step, with_no_minus,
}
import ./bag_steps {
  Few, Run, Scarce, Step, Stocked, count_of, counts_shown, front_part, front_plan, line_steps,
  protein_day, set_aside_for_others, size_of, table_steps, take_step, tapped_item,
}
import ./catalog { common_foods }
import ./diet { Diet }

fn check_front_bag(day: Day) {
  household = day.line.first() else return
  part = front_part(day)
  check_reason(day, part)
  var served = copy day
  served.serve(household.ticket, 0)
  (before, after) = (day.shelf(:protein), served.shelf(:protein))

  for at, food in before.foods {
    shown = part.items.sum(item => if item.food.id == food.id { item.count } else { 0 })
    expect after.foods[at].left == food.left - shown
    expect shown == 0 or household.accepts(food)
  }

  // Neither extras nor a basic share take what the rest of the line could have counted on.
  others = rest_of_line(day)
  could_cover = can_cover(before.foods, others + [basic_need(with_no_minus(household))])
    and not before.basic.is_above(before.rate)
  if part.extras > 0 or could_cover { expect can_cover(after.foods, others) }

  if could_cover and household.bag.limits.is_empty() {
    expect part.items.sum(item => item.offered) >= basic_share_of(household)
  }

  // After a minus too, the bag has as much of its portion as there's room for beside the line's
  // shares, unless the line can spare nothing more that the household would take.
  if not could_have_more(day, part) { return }
  offered =
    part.items.sum(item => item.offered) + part.declined.sum(food => household.handed_back(food))
  if offered < before.portion(household) {
    wanting_one_more = Need { household: with_no_minus(household), share: offered + 1 }
    expect not can_cover(before.foods, others + [wanting_one_more])
  }
}

test "each bag is safe, is what leaves the stock, and leaves the line its share" (
  stock: [Stocked; 4],
  first: [(Few, Diet?); 3],
  run: List<Step>,
) {
  var day = protein_day(stock, first)
  for step in line_steps(run) {
    check_front_bag(day)
    take_step(edit day, step) catch :not_in_line {}
  }
}

test "a very long line is served down to the last item" {
  set_time_limit(60s)
  var day = protein_day([25, 25, 25, 25], [])
  for ticket in 1..=300 { day.arrive(ticket % 99 + 1, [Diet.all[ticket % 8]], 0) }
  for ticket in 1..=300 { day.serve(ticket, 0) }
  expect day.shelf(:protein).left() == 0
  expect day.visits[200..].sum(visit => visit.items.sum()) >= 33
}

test "a food that was handed back can free a substitute that another household needed" {
  line: List<(Few, Diet?)> = [(4, none), (1, :vegetarian)]
  expect bag_after([1, 1, 0, 1], line, []) == [1, 1, 0, 0]
  expect bag_after([1, 1, 0, 1], line, [:minus(1), :decline(0)]) == [0, 0, 0, 1]
}

test "declining the rest of a food takes nothing that was set aside" {
  line: List<(Few, Diet?)> = [(4, none), (4, :vegetarian)]
  expect bag_after([2, 2, 0, 0], line, [:minus(0), :decline(0)]) == [0, 0, 0, 0]
}

fn check_taps(stock: [Stocked], line: [(Few, Diet?)], steps: [Step]) {
  var day = protein_day(stock, line), notes = Notes(), gone_through = 0
  for step in steps {
    (before, household) = (front_part(day), copy day.line[0])
    take_checked_step(edit day, edit notes, step)
    part = front_part(day)
    check_reason(day, part)
    for id, note in notes { expect count_of(part, id) <= note.kept }
    handed_back = notes.values().sum(note => note.handed_back)
    portion = day.shelf(:protein).portion(day.line[0])
    if part.shortfall is none { expect size_of(part) + handed_back >= portion }

    // A bag that the household has gone through loses none of its basic share that can be spared.
    if day.line[0] != household and step is not :offer_again(_) {
      gone_through = before.items.sum(item => item.offered)
    }

    if could_have_more(day, part) {
      basic_share = basic_share_of(day.line[0])
      expect size_of(part) + handed_back >= min(gone_through, min(portion, basic_share))
    }
  }
}

test "whatever is tapped, a bag is short only by what was handed back, or it says why" (
  stock: [Stocked; 4],
  first: [(Few, Diet?); 3],
  run: List<Step>,
) {
  check_taps(stock, first, table_steps(run))
}

// The chicken keeps the portions up, so these bags are often short, and compete for the same foods.
test "where vegetarians share a little food, a bag is short only by a minus, or it says why" (
  beans: Scarce,
  peanut_butter: Scarce,
  people: Few,
  run: List<Step>,
) {
  vegetarian_steps = table_steps(run).map(step => match step {
    :arrive(size, none) => Step.arrive(size, :vegetarian)
    else => step
  })

  check_taps([25, beans, 25, peanut_butter], [(people, :vegetarian)], vegetarian_steps)
}

test "a food that was all handed back can be declined after the group has run out" {
  expect bag_after([1, 0, 0, 0], [(1, none)], [:minus(0), :recount(0, 0), :decline(0)]).sum() == 0
}

test "whatever else is tapped, a declined food counts what its row offered, less what came off" (
  stock: [Stocked; 4],
  first: [(Few, Diet?); 3],
  run: List<Step>,
) {
  var day = protein_day(stock, first), notes = Notes(), declined = Map<Int, Item>()
  for step in table_steps(run) {
    if step is :decline(_) and tapped_item(day, step) is some(item) {
      declined[item.food.id] = item
    }

    take_checked_step(edit day, edit notes, step)
  }

  (household, plan) = (copy day.line[0], front_plan(day))
  day.serve(1, 0)
  for at, food in day.shelf(:protein).foods {
    if not household.bag.declines.has(food.id) { continue }
    item = declined.get(food.id) else panic("it was declined from a row")
    if item.count > 0 and household.can_eat(food) {
      expect food.declined == item.count + plan.handed_back[at]
    } else {
      expect food.declined == item.offered
    }
  }
}

test "whatever is tapped in one group, the bag's other groups stay just as they were" (
  stock: [Scarce; 3],
  people: Few,
  run: Run,
) {
  var day = protein_day([25, stock[0], stock[1], stock[2]], [(people, :vegetarian)])
  var notes = Notes()
  day.add_food(:fruit, common_foods(:fruit)[0], 50, 0)
  apples = day.shelf(:fruit).foods[0].id
  for turn, step in table_steps(run) {
    fruit = front_bag(day)[1]
    take_checked_step(edit day, edit notes, step)
    if step is :minus(_) | :plus(_) | :decline(_) | :offer_again(_) | :mark(_) {
      expect front_bag(day)[1] == fruit
    }

    protein = front_part(day)
    match turn % 3 {
      0 => day.take_only(1, apples, 0, 1)
      1 => day.decline(1, apples)
      else => day.offer_again(1, apples)
    }

    expect front_part(day) == protein
  }
}

// Arrivals, declines of the four foods, and calls of the first three households.
fn steps_before_serving(run: [Step]) -> List<Step> {
  run.filter_map(step => match step {
    :arrive(_, _) => step
    :decline(row) => Step.late_decline(row + 1)
    :late_decline(food_id) => Step.late_decline(food_id % 4 + 1)
    :call(ticket) => Step.call(ticket % 3 + 1)
    else => none
  })
}

test "a household that declines nothing has no less because others have declined something" (
  chicken: Stocked,
  stock: [Scarce; 3],
  first: [(Few, Diet?); 3],
  run: Run,
) {
  var day = protein_day([chicken, stock[0], stock[1], stock[2]], first)
  var undeclined = copy day
  for step in steps_before_serving(run) {
    take_step(edit day, step)
    if step is not :late_decline(_) { take_step(edit undeclined, step) }

    (household, part) = (day.line[0], front_part(day))
    if household.bag.declines.is_empty() {
      expect size_of(part) >= min(size_of(front_part(undeclined)), basic_share_of(household))
    }

    // Once the bag has gone, there's still all that the others would have had set aside.
    var owed = set_aside_for_others(undeclined)
    for place, other in day.others(0) {
      if not other.bag.declines.is_empty() { owed[place] = 0 }
    }

    expect leaves_enough(day, counts_shown(day), owed)
  }
}
