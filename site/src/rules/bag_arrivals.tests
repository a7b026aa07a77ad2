// What an arrival does to the bag at the table, and the notice that says so.
import ./bag { Change, bag_changes }
import ./bag_model {
  Notes, bag_after, basic_need, basic_share_of, can_cover, leaves_enough, rest_of_line,
  take_checked_step,
}
import ./bag_steps {
  Few, Run, Scarce, Step, Stocked, counts_shown, front_part, line_steps, protein_day,
  set_aside_for_others, table_steps, take_step,
}
import ./day { Day }
import ./diet { Diet }
import ./food { Count, Label }

test "whatever happens, the bag tells of just the counts that arrivals changed and aren't back" (
  stock: [Scarce; 4],
  people: Few,
  run: List<Step>,
) {
  var day = protein_day(stock.map(left => Stocked(left)), [(people, none)])
  var was = Map<Count, Count>()
  for step in line_steps(run) {
    (front, before) = (day.line.first()?.ticket, counts_shown(day))
    take_step(edit day, step) catch :not_in_line {}
    now = counts_shown(day)
    if day.line.first()?.ticket != front or step is :late_decline(_) | :late_minus(_) {
      was.clear()
    } else if step is :arrive(_, _) {
      for at, count in before { _ = was.get_or_insert(at, count) }
    }

    was.retain((at, count) => count != now[at])
    expect bag_changes(day).map(change => (change.food_id, change.was, change.now)).sorted()
      == was.map((at, count) => (Int(at) + 1, count, now[at])).sorted()
  }
}

test "a change to the bag is told under the food's new name, and still told if the food is removed" {
  var day = protein_day([0, 2, 0, 0], [(4, none)])
  day.arrive(4, [], 0)
  day.relabel_food(:protein, 2, Label { name: "Lentils", emoji: "" }, 0)
  expect bag_changes(day) == [Change { food_id: 2, name: "Lentils", was: 2, now: 1 }]
  day.remove_food(:protein, 2, 0)
  expect bag_changes(day) == [Change { food_id: 2, name: "Black beans", was: 2, now: 0 }]
}

test "plus and Offer again are taps on the bag too, but a late tap on another's bag isn't" {
  var day = protein_day([0, 2, 0, 0], [(4, none)])
  day.arrive(4, [], 0)
  day.decline(2, 1)
  expect bag_changes(day).size == 1
  if each(true, false) { day.take_only(1, 2, 1, 1) } else { day.offer_again(1, 1) }
  expect bag_changes(day).is_empty()
}

// Each item that an arrival takes out of the bag is needed for the line, or is an extra that has to
// wait. The bag can grow only if it was short, and its share had been in food that it turned down.
fn check_arrival(edit day: Day, people: Few, diet: Diet?) {
  (before, was_short) = (counts_shown(day), front_part(day).shortfall is not none)
  take_step(edit day, :arrive(people, diet))
  (after, household) = (counts_shown(day), day.line[0])
  has_turned_down = not household.bag.declines.is_empty() or not household.bag.limits.is_empty()
  expect after.sum() <= before.sum() or (was_short and has_turned_down)

  kept = List<Count>.filled_by(4, at => min(before[at], after[at]))
  is_line_short = not can_cover(
    day.shelf(:protein).foods,
    rest_of_line(day) + [basic_need(household.on_arrival())],
  )
  if is_line_short and kept.sum() >= basic_share_of(household) { return }
  for at, count in before {
    if kept[at] == count { continue }
    one_more = List<Count>.filled_by(4, each => kept[each] + if each == at { 1 } else { 0 })
    expect not leaves_enough(day, one_more, set_aside_for_others(day))
  }
}

test "whatever has been tapped, an arrival changes the bag only for the line's sake" (
  plenty: [Stocked; 2],
  scarce: [Scarce; 4],
  is_all_scarce: Bool,
  first: [(Few, Diet?); 2],
  run: Run,
) {
  stock: List<Stocked> = if is_all_scarce {
    scarce.map(left => Stocked(left))
  } else {
    [plenty[0], scarce[1], plenty[1], scarce[3]]
  }

  var day = protein_day(stock, first), notes = Notes()
  for step in table_steps(run) {
    var tried = copy day
    check_arrival(edit tried, 4, :vegetarian)
    if step is :arrive(people, diet) {
      check_arrival(edit day, people, diet)
    } else {
      take_checked_step(edit day, edit notes, step)
    }
  }
}

// The arrival's first item comes before the vegetarian's second, so some beans are no longer set
// aside, and a bag has to be as full as it can be.
test "a short bag gets an item that an arrival has freed, and says so" {
  var day = protein_day([1, 2, 0, 0], [(2, none), (4, :vegetarian)])
  day.decline(1, 1)
  expect counts_shown(day).sum() == 0
  day.arrive(2, [], 0)
  expect bag_changes(day) == [Change { food_id: 2, name: "Black beans", was: 0, now: 1 }]
}

test "a bag that's short after a minus gets an item that an arrival has freed" {
  steps: List<Step> = [
    :recount(1, 4), :serve_another, :recount(3, 2), :minus(1), :arrive(5, :no_nuts),
    :edit_household(3, none),
  ]
  line: List<(Few, Diet?)> = [(1, none), (1, none)]
  expect bag_after([1, 0, 0, 0], line, steps) == [0, 0, 0, 0]
  expect bag_after([1, 0, 0, 0], line, steps + [Step.arrive(4, :vegetarian)]) == [1, 0, 0, 0]
}
