// Offer again, on drawn runs and on those that once went wrong.
import ./bag_model { Notes, bag_after, is_possible, take_checked_step }
import ./bag_record { Offer }
import ./bag_steps {
  Few, Row, Run, Scarce, Shown, Step, Stocked, counts_shown, front_part, front_plan, kept_of,
  protein_day, set_aside_for_others, shown, table_and_setup_steps, take_step, tapped_item,
}
import ./day { Day }
import ./diet { Diet }
import ./food { Count }

// How many of each food a bag has, counting what was handed back.
fn offered_of(bag: Shown) -> Map<Int, Count> {
  Map.of(bag.keys(), id => (id, bag.get(id)?.offered else 0))
}

// For each declined food, how many of each other the volunteer saw go into the bag at that tap.
type Witnessed = Map<Int, Map<Int, Count>>

// Keeps only what's beyond doubt. That leaves out a bag that has been rearranged since, a food that
// wasn't all made up, and one whose substitute was declined in its turn.
fn witness(edit seen: Witnessed, before: Day, after: Day, has_had_minus: Bool) {
  (was, now) = (shown(before), shown(after))
  (earlier, later) = (before.line[0].bag.declines.keys(), after.line[0].bag.declines.keys())
  if later.first_where(id => not earlier.has(id)) is some(declined) {
    var added = Map<Int, Count>(), lost = 0
    for id, offer in now {
      change = offer.offered - (was.get(id)?.offered else 0)
      if change > 0 { added[id] = change } else { lost -= change }
      if change < 0 and id != declined {
        seen.clear()
        return
      }
    }

    seen.retain((_, substitutes) => not substitutes.has(declined))
    if added.values().sum() == lost { seen[declined] = added }
  } else if earlier.first_where(id => not later.has(id)) is some(offered) {
    if seen.swap_remove(offered) is none or not has_had_minus { seen.clear() }
  } else if offered_of(was) != offered_of(now) {
    seen.clear()
  }
}

// Tries Offer again on a part that has had a minus.
fn check_offer_again(day: Day, declined: Int, seen: Witnessed) {
  var after = copy day
  after.offer_again(1, declined)
  expect set_aside_for_others(after) == set_aside_for_others(day) and after.shelves == day.shelves
  expect front_plan(after).handed_back.sum() <= front_plan(day).handed_back.sum()

  // Nothing leaves the bag unless the declined food takes its place.
  (was, now) = (shown(day), shown(after))
  taken_out = was.keys().sum(id => {
    max(0, (was.get(id)?.offered else 0) - (now.get(id)?.offered else 0))
  })

  expect taken_out <= (now.get(declined)?.kept else 0)

  // Only its substitutes leave, and those that were handed back go first.
  substitutes = seen.get(declined) else return
  var right = Shown()
  for id, offer in was {
    offered = offer.offered - (substitutes.get(id) else 0)
    right[id] = Offer { kept: min(offer.kept, offered), offered }
    left = now.get(id) else Offer {}
    expect left.kept >= min(offer.kept, offered)
    expect left.offered - left.kept >= offered - offer.kept
  }

  // They all do, if it can all come back.
  count = substitutes.values().sum()
  right[declined] = Offer { kept: count, offered: count + (was.get(declined)?.offered else 0) }
  if front_part(day).shortfall is none and is_possible(after, kept_of(after, right)) {
    expect now == right
  }
}

// A row is called a substitute just if one has been kept there. A restriction has its own.
fn check_labels(day: Day, seen: Witnessed) {
  household = day.line[0]
  is_all_seen = household.diets.is_empty() and household.bag.declines.all((id, _) => seen.has(id))
  for item in front_part(day).items {
    substitutes = seen.values().sum(added => added.get(item.food.id) else 0)
    is_one_kept = item.count > item.offered - substitutes
    if is_one_kept or is_all_seen { expect item.is_substitute == is_one_kept }
  }
}

fn check_offers_again(stock: [Stocked], line: [(Few, Diet?)], steps: [Step]) {
  var day = protein_day(stock, line), seen = Witnessed(), has_had_minus = false
  for step in steps {
    before = copy day
    take_step(edit day, step)
    witness(edit seen, before, day, has_had_minus)
    if step is :minus(_) and tapped_item(before, step) is not none { has_had_minus = true }

    // Once all the foods that it went through are off the list, it has a new bag.
    if not day.line[0].bag.is_noted(day.shelf(:protein).foods) { has_had_minus = false }
    if not has_had_minus { continue }
    check_labels(day, seen)
    for food in front_part(day).declined { check_offer_again(day, food.id, seen) }
  }
}

test "whatever comes between the taps, Offer again swaps just a food's substitutes for it" (
  stock: [Stocked; 4],
  scarce: [Scarce; 2],
  is_scarce: Bool,
  first: [(Few, Diet?); 2],
  rows: [Row; 2],
  early: [Step; 2],
  run: Run,
) {
  counts: List<Stocked> = if is_scarce {
    [stock[0], scarce[0], stock[2], scarce[1]]
  } else {
    stock.map(n => n)
  }

  opening = [Step.decline(rows[0])] + table_and_setup_steps(early) + [Step.minus(rows[1])]
  check_offers_again(counts, first, opening + table_and_setup_steps(run))
}

test "even if substitutes are declined in turn, offering everything again gives the first bag" (
  people: Few,
  run: List<Step>,
  order: [Row; 4],
) {
  var day = protein_day([25; 4], [(people, none)]), notes = Notes()
  for step in [Step.minus(0), :plus(0)] { take_checked_step(edit day, edit notes, step) }
  first = counts_shown(day)
  for step in run.filter(each => each is :decline(_) | :offer_again(_) | :mark(_)) {
    take_checked_step(edit day, edit notes, step)
  }

  for row in order { take_checked_step(edit day, edit notes, :offer_again(row)) }
  expect counts_shown(day) == first
}

test "a substitute isn't taken for that of an earlier decline, whose pocket has come off the portion" {
  steps: List<Step> = [
    :edit_household(3, none), :minus(0), :decline(0), :decline(0), :edit_household(1, none),
  ]
  line: List<(Few, Diet?)> = [(1, :vegetarian)]
  expect bag_after([25, 1, 25, 2], line, steps + [Step.decline(0), :offer_again(1)])
    == bag_after([25, 1, 25, 2], line, steps)
}

test "Offer again brings back no more than was declined, in a bag that's short" {
  steps: List<Step> = [
    :serve_another, :recount(1, 2), :arrive(1, none), :minus(0), :decline(1), :offer_again(0),
  ]
  expect bag_after([1, 0, 0, 0], [(2, none), (1, none)], steps) == [0, 1, 0, 0]
}

test "a second Offer again, as from another tab, leaves the bag alone" {
  var day = protein_day([25; 4], [(8, none)]), notes = Notes()
  for step in [Step.minus(0), :decline(1), :offer_again(0), :mark(3)] {
    take_checked_step(edit day, edit notes, step)
  }

  day.offer_again(1, 2)
  expect counts_shown(day) == [2, 3, 3, 3]
}

// The vegetarian needs the beans that were kept, or else the peanut butter that replaced the
// chicken.
test "what was kept comes back, if the line can have the substitute in its place" {
  steps: List<Step> = [
    :mark(1), :decline(0), :minus(0), :plus(0), :mark(1), :mark(3), :arrive(1, :vegetarian),
  ]
  expect bag_after([25, 1, 0, 1], [(1, none)], steps) == [0, 0, 0, 1]
  expect bag_after([25, 1, 0, 1], [(1, none)], steps + [Step.offer_again(0)]) == [1, 1, 0, 0]
}

test "Offer again doesn't make up what was handed back, in a bag that has changed size" {
  steps: List<Step> = [
    :minus(0), :edit_household(3, none), :minus(0), :plus(1), :decline(0), :offer_again(0),
  ]
  expect bag_after([0, 2, 0, 3], [(1, none), (1, none), (1, none)], steps) == [0, 1, 0, 1]
}

test "Offer again fills a bag that had lost an item for want of a substitute" {
  steps: List<Step> = [
    :minus(0), :edit_household(5, none), :decline(1), :recount(3, 1), :recount(2, 0),
    :offer_again(0),
  ]
  expect bag_after([1, 1, 1, 0], [(1, none), (1, none)], steps) == [0, 1, 0, 1]
}
