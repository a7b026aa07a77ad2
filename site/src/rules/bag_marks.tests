// What marking a food Give first does to a bag.
import ./bag_model { Need, Notes, bag_after, can_cover, leaves_enough, take_checked_step }
import ./bag_steps {
  Few, Row, Run, Scarce, Step, Stocked, counts_shown, front_plan, protein_day, set_aside_for_others,
  table_steps, take_step,
}
import ./day { Day }
import ./diet { Diet }

// The arrival frees some beans, and the bag is put on record so that it keeps its chicken.
fn held_bag_after(earlier: [Step], later: [Step]) -> List<Int> {
  bag_after([1, 2, 0, 0], [(2, none), (4, :vegetarian)], earlier + [Step.arrive(2, none)] + later)
}

test "a mark applies to a bag that was held still at an arrival, unless it has had a minus" {
  expect held_bag_after([], []) == [1, 0, 0, 0]
  expect held_bag_after([], [:mark(1)]) == [0, 1, 0, 0]
  expect held_bag_after([], [:minus(0), :plus(0), :mark(1)]) == [1, 0, 0, 0]
}

test "a bag that an arrival held still is as it was once no food is marked, or every food is" {
  expect held_bag_after([], [:mark(1), :mark(1)]) == [1, 0, 0, 0]
  expect held_bag_after([], [:mark(1), :mark(0), :mark(2), :mark(3)]) == [1, 0, 0, 0]
}

test "an arrival doesn't swap a marked food into the bag, but a delivery of it does" {
  expect held_bag_after([:mark(1)], []) == [1, 0, 0, 0]
  expect held_bag_after([:mark(1)], [:recount(1, 25)]) == [0, 3, 0, 0]
}

// No unmarked item in the bag could be swapped for a marked one, and leave the line its shares.
fn check_marked_first(day: Day) {
  (foods, bag, owed) = (day.shelf(:protein).foods, counts_shown(day), set_aside_for_others(day))
  for at, food in foods {
    if not food.is_marked or not day.line[0].accepts(food) or bag[at] == food.left { continue }
    if day.line[0].bag.is_noted(foods) and not is_spare(day, at) { continue }
    for other_at, other in foods {
      if other.is_marked or bag[other_at] == 0 { continue }
      var swapped = copy bag
      swapped[at] += 1
      swapped[other_at] -= 1
      expect not leaves_enough(day, swapped, owed)
    }
  }
}

// Whether everyone in line could be offered as many items with one fewer of this food.
fn is_spare(day: Day, at: Size) -> Bool {
  var foods = copy day.shelf(:protein).foods, needs = List<Need>()
  foods[at].left -= 1
  first_offer = front_plan(day).first_offer
  for place, share in [first_offer.sum()] + set_aside_for_others(day) {
    household = if place == 0 { day.line[0].on_arrival() } else { day.line[place] }
    needs.push(Need { household, share })
  }

  can_cover(foods, needs)
}

fn check_mark(before: Day, after: Day, has_had_minus: Bool) {
  if has_had_minus { expect counts_shown(after) == counts_shown(before) }
  expect counts_shown(after).sum() == counts_shown(before).sum()
  expect set_aside_for_others(after) == set_aside_for_others(before)
}

fn check_marks(stock: [Stocked], line: [(Few, Diet?)], steps: [Step]) {
  var day = protein_day(stock, line), notes = Notes(), has_had_minus = false
  for step in steps {
    before = copy day
    take_checked_step(edit day, edit notes, step)
    if not notes.is_empty() { has_had_minus = true }
    if step is :mark(_) { check_mark(before, day, has_had_minus) }
    if not has_had_minus { check_marked_first(day) }
  }
}

test "whatever is tapped, marked foods come first until a minus, and cost nobody an item" (
  chicken: Stocked,
  stock: [Scarce; 3],
  first: [(Few, Diet?); 2],
  marked: Row,
  run: Run,
) {
  check_marks(
    [chicken, stock[0], stock[1], stock[2]],
    first,
    [Step.mark(marked)] + table_steps(run),
  )
}

test "whatever is tapped, a group with every food marked gives the same bags as with none" (
  chicken: Stocked,
  stock: [Scarce; 3],
  first: [(Few, Diet?); 2],
  run: Run,
) {
  var day = protein_day([chicken, stock[0], stock[1], stock[2]], first), notes = Notes()
  var marked = copy day, marked_notes = Notes()
  for food in 1..=4 { marked.mark_food(:protein, food, true) }
  for step in table_steps(run) {
    if step is :mark(_) { continue }
    take_checked_step(edit day, edit notes, step)
    take_checked_step(edit marked, edit marked_notes, step)
    expect counts_shown(marked) == counts_shown(day) and marked.visits == day.visits
  }
}

// The bag has three of each food. One chicken is handed back, and the beans are declined.
fn substituted_bag_after(later: [Step]) -> List<Int> {
  bag_after([25; 4], [(8, none)], [Step.minus(0), :decline(1)] + later)
}

test "after a minus, a mark leaves even the substitutes alone, and Offer again still works" {
  expect substituted_bag_after([]) == [2, 0, 5, 4]
  expect substituted_bag_after([:mark(3)]) == [2, 0, 5, 4]
  expect substituted_bag_after([:mark(3), :offer_again(0)]) == [2, 3, 3, 3]
}

test "what's added to a part after a minus is marked food" {
  expect substituted_bag_after([:mark(3), :offer_again(0), :decline(1)]) == [2, 0, 3, 6]
  expect substituted_bag_after([:mark(3), :recount(2, 1)]) == [2, 0, 1, 8]
}

test "a part that has had a minus keeps its foods if the mark comes while another is called up" {
  var day = protein_day([25; 4], [(8, none), (1, none)]), notes = Notes()
  for step in [Step.minus(0), :decline(1)] { take_checked_step(edit day, edit notes, step) }
  for step in [Step.call(2), :mark(3), :call(1)] { take_step(edit day, step) }
  expect counts_shown(day) == [2, 0, 5, 4]
}

test "unmarking leaves what was kept, in a bag whose portion has come down by what was handed back" {
  line: List<(Few, Diet?)> = [(2, none), (1, :vegetarian)]
  steps: List<Step> = [:mark(0), :minus(0), :arrive(1, none), :serve_another]
  expect bag_after([2, 0, 1, 0], line, steps[..2]) == [1, 0, 1, 0]
  expect bag_after([2, 0, 1, 0], line, steps) == [1, 0, 1, 0]
  expect bag_after([2, 0, 1, 0], line, steps + [Step.mark(0)]) == [1, 0, 1, 0]
}
