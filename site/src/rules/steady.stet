// Chooses each shelf's rate, and changes it as seldom as it can. A rate is kept through small
// swings in the forecast, comes down as soon as it won't last, and goes up only with food to spare.
import ./food { Count }
import ./forecast { Crowd, a_lower_rate_needs_no_more, fewer_need_no_more }
import ./rate { Rate, Turn, full_turns }
import ./shelf { Shelf }

// The forecast is allowed to be out by this percentage, and by a few households more.
const doubt_percent = 25
const doubt_households = 3

// A rate is worth raising once it has stood for this many households, with as many still to serve.
pub const steady_households = 12

// However much is over, extras stop this many rungs above the basic share.
const extra_rungs = 3

const lowest = Rate.one_in_four

// What has to be true for a shelf to go from its rate to this one, or to stay where it is.
pub spec fn is_justified(shelf: Shelf, crowd: Crowd, to: Rate, is_news: Bool) -> Bool {
  has_cause(shelf, crowd, to, is_news)
    and keeps_up(shelf, crowd, to)
    and stints_nobody(shelf, crowd, to)
}

// Whether a shelf's rate wouldn't last a quiet day, with its turns where they are.
pub spec fn has_to_come_down(shelf: Shelf, crowd: Crowd) -> Bool {
  not is_enough(shelf, crowd, shelf.rate, quiet_day(crowd))
}

// A rate comes down only when it wouldn't last through a quiet day. It goes up only to one that
// would last through a busy day, though after news it's only extras that need that margin.
spec fn has_cause(shelf: Shelf, crowd: Crowd, to: Rate, is_news: Bool) -> Bool {
  if shelf.rate.is_above(to) { return has_to_come_down(shelf, crowd) }

  to == shelf.rate
    or is_enough(shelf, crowd, to, crowd.to_come + margin(crowd))
    or (is_news and not to.is_above(shelf.basic) and is_enough(shelf, crowd, to, crowd.to_come))
}

// Steadiness mustn't cost the end of the line its food, so no rate is kept that would run out even
// on a quiet day.
pub spec fn keeps_up(shelf: Shelf, crowd: Crowd, to: Rate) -> Bool {
  to == lowest
    or shelf.left() == 0
    or crowd.size() == 0
    or is_enough(shelf, crowd, to, quiet_day(crowd))
}

// Nor may it cost anyone food that's plainly there. If a busy day could have one item each, nobody
// goes without, and if it could have the basic share, nobody has less.
pub spec fn stints_nobody(shelf: Shelf, crowd: Crowd, to: Rate) -> Bool {
  busy_day = crowd.to_come + margin(crowd)
  shelf.left() == 0 or crowd.size() == 0 or every floor in [Rate.per_household, shelf.basic] {
    if crowd.capped_portions_in_line(shelf, floor) returns _
        and is_enough(shelf, crowd, floor, busy_day) {
      not floor.is_above(to)
    }
  }
}

spec fn margin(crowd: Crowd) -> Int {
  if crowd.to_come == 0 { 0 } else { crowd.to_come / 4 + 3 }
}

spec fn quiet_day(crowd: Crowd) -> Int { max(0, crowd.to_come - margin(crowd) / 2) }

spec fn is_enough(shelf: Shelf, crowd: Crowd, rate: Rate, later: Int) -> Bool {
  crowd.capped_portions_in_line(shelf, rate) + crowd.exact_portions_to_come(rate, later)
    <= shelf.left()
}

fn doubt(crowd: Crowd) -> Count {
  if crowd.to_come == 0 { 0 } else { crowd.to_come * doubt_percent / 100 + doubt_households }
}

// A rate is kept while it would last through a quiet day, and is raised only to one that would last
// through a busy day. The gap between the two is what stops it from going back and forth.
// It's narrower on the quiet side, since the end of the line pays for a rate that's kept too long.
fn if_quiet(crowd: Crowd) -> Count { max(0, crowd.to_come - doubt(crowd) / 2) }

fn if_busy(crowd: Crowd) -> Count { crowd.to_come + doubt(crowd) }

// Whether there's enough for the whole line, and for `later` more households.
fn lasts(shelf: Shelf, crowd: Crowd, rate: Rate, later: Count) -> Bool {
  claim result == is_enough(shelf, crowd, rate, later)

  crowd.capped_portions_in_line(shelf, rate) + crowd.whole_portions_to_come(rate, later)
    <= shelf.left()
}

// A rate that lasts through a busy day lasts through the forecast, and `lower` through a quiet day.
proof fn a_busy_day_is_the_test(shelf: Shelf, crowd: Crowd, lower: Rate) {
  claim every rate: Rate {
    if is_enough(shelf, crowd, rate, crowd.to_come + margin(crowd)) {
      is_enough(shelf, crowd, rate, crowd.to_come)
        and if not lower.is_above(rate)
            and crowd.capped_portions_in_line(shelf, rate) returns _
            and crowd.capped_portions_in_line(shelf, lower) returns _ {
              is_enough(shelf, crowd, lower, quiet_day(crowd))
            }
    }
  } by {
    fewer_need_no_more(crowd, rate, crowd.to_come, crowd.to_come + margin(crowd))
    fewer_need_no_more(crowd, rate, quiet_day(crowd), crowd.to_come)
    if not lower.is_above(rate) {
      a_lower_rate_needs_no_more(crowd, shelf, lower, rate, quiet_day(crowd))
    }
  }
}

fn highest_lasting(shelf: Shelf, crowd: Crowd, later: Count, up_to: Int) -> Rate {
  claim result == lowest or (Int(result) <= up_to and lasts(shelf, crowd, result, later))
  claim if later >= crowd.to_come { keeps_up(shelf, crowd, result) }
  claim every rate: Rate {
    if rate.is_above(result) and Int(rate) <= up_to { not is_enough(shelf, crowd, rate, later) }
  }

  highest =
    Rate.all.last_where(rate => Int(rate) <= up_to and lasts(shelf, crowd, rate, later)) else lowest
  proof fewer_need_no_more(crowd, highest, quiet_day(crowd), later)
  highest
}

// The best rate for a shelf with no past to keep to. Only extras need food to spare.
pub fn fresh_rate(shelf: Shelf, crowd: Crowd) -> Rate {
  claim result == lowest or crowd.capped_portions_in_line(shelf, result) <= shelf.left()
  claim keeps_up(shelf, crowd, result) and stints_nobody(shelf, crowd, result)

  proof a_busy_day_is_the_test(shelf, crowd, shelf.rate)
  generous = highest_lasting(shelf, crowd, if_busy(crowd), Int(shelf.basic) + extra_rungs)
  if generous.is_above(shelf.basic) { return generous }
  highest_lasting(shelf, crowd, crowd.to_come, Int(shelf.basic))
}

// `is_settled` says that the rate has stood long enough for a rise to be worth the disturbance.
pub fn next_rate(shelf: Shelf, crowd: Crowd, is_settled: Bool) -> Rate {
  // A rate comes down only when it wouldn't last, and goes up only to one that lasts with room.
  claim if shelf.rate.is_above(result) { not lasts(shelf, crowd, shelf.rate, if_quiet(crowd)) }
  claim if result.is_above(shelf.rate) { lasts(shelf, crowd, result, if_busy(crowd)) }
  claim is_justified(shelf, crowd, result, false)

  // It comes down no further than the forecast calls for.
  claim every rate: Rate {
    if shelf.rate.is_above(rate) and rate.is_above(result) {
      not is_enough(shelf, crowd, rate, crowd.to_come)
    }
  }

  // Until it has settled, a rate doesn't rise to extras.
  claim if result.is_above(shelf.rate) and not is_settled { not result.is_above(shelf.basic) }

  // A rate is never one that would run out before the last household that's standing in line,
  // while there's any food and a lower rate to go to.
  claim result == lowest
    or shelf.left() == 0
    or crowd.capped_portions_in_line(shelf, result) <= shelf.left()

  if shelf.left() == 0 or crowd.size() == 0 { return shelf.rate }
  if not lasts(shelf, crowd, shelf.rate, if_quiet(crowd)) {
    proof a_busy_day_is_the_test(shelf, crowd, shelf.rate)
    return highest_lasting(shelf, crowd, crowd.to_come, Int(shelf.rate) - 1)
  }

  up_to = Int(shelf.basic) + if is_settled { extra_rungs } else { 0 }
  higher = highest_lasting(shelf, crowd, if_busy(crowd), up_to)

  // Nobody is kept from a first item, a basic share or the last of the food just to avoid a change.
  ends_turns = shelf.rate.turns < full_turns and higher.turns == full_turns
  is_urgent = ends_turns or higher == shelf.basic or crowd.to_come == 0
  if higher.is_above(shelf.rate) and (is_settled or is_urgent) { higher } else { shelf.rate }
}

// News, such as a delivery or a new guess, isn't a swing in the forecast. If it allows a better
// rate, that starts at once.
pub fn rate_after_news(shelf: Shelf, crowd: Crowd) -> Rate {
  claim is_justified(shelf, crowd, result, true)
  claim result == lowest
    or shelf.left() == 0
    or crowd.capped_portions_in_line(shelf, result) <= shelf.left()

  if shelf.left() == 0 or crowd.size() == 0 { return shelf.rate }
  fresh = fresh_rate(shelf, crowd)
  if fresh.is_above(shelf.rate) { fresh } else { next_rate(shelf, crowd, false) }
}

// A shelf's next rate, and where its turns begin. They move to `wanted`, unless that would bring
// the rate down further than it has to come anyway.
pub fn next_turn_and_rate(
  shelf: Shelf,
  crowd: Crowd,
  wanted: Turn,
  is_news: Bool,
  is_settled: Bool,
) -> (Turn, Rate) {
  claim is_justified(Shelf { ..shelf, first_turn: result.0 }, crowd, result.1, is_news)
  claim if shelf.rate.is_above(result.1) { has_to_come_down(shelf, crowd) }
  claim result.0 == wanted
    or (result.0 == shelf.first_turn
      and has_to_come_down(Shelf { ..shelf, first_turn: wanted }, crowd))

  if_moved = rate_for(Shelf { ..shelf, first_turn: wanted }, crowd, is_news, is_settled)
  if wanted == shelf.first_turn or not shelf.rate.is_above(if_moved) { return (wanted, if_moved) }

  if_left = rate_for(shelf, crowd, is_news, is_settled)
  if if_left.is_above(if_moved) { (shelf.first_turn, if_left) } else { (wanted, if_moved) }
}

fn rate_for(shelf: Shelf, crowd: Crowd, is_news: Bool, is_settled: Bool) -> Rate {
  claim is_justified(shelf, crowd, result, is_news)

  if is_news { rate_after_news(shelf, crowd) } else { next_rate(shelf, crowd, is_settled) }
}
