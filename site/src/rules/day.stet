// One day's distribution: the shelves, the line, and the record of who got what.
import json { Json }
import ./bag_record { BagRecord, PartRecord }
import ./diet { Diet }
import ./food { Count, Food, Group, Label, Stock }
import ./forecast { Crowd, Outlook, households_to_come }
import ./household { Household, Minute, People, Ticket }
import ./noting { note_part, notes_part }
import ./offer_again { offered_again }
import ./packed { Packing, differs_in, packed, record_changes, records_changes, taken_out }
import ./pockets { pockets_after_decline }
import ./rate { Basic, Rate }
import ./shelf { Shelf, counted_declines, gave_bag, gave_only_accepted, has_distinct_foods }
import ./site { Site }
import ./steady {
  fresh_rate, has_to_come_down, is_justified, keeps_up, next_turn_and_rate, steady_households,
}

pub type Phase = setting_up | open | closed

pub type Refusal =
  | not_open
  | not_closed
  | not_in_line
  | no_such_food
  | already_given
  | in_practice
  | no_such_day
  | deleting_in_practice

// `items` has a count for each shelf, and `basic_share` is what a full basic bag would have held
// of the groups that came on the truck.
pub data Visit { household: Household, items: List<Count>, basic_share: Count }

// `served` is how many households had been served when the rate changed.
pub data RateChange { group: Group, from: Rate, to: Rate, served: Count }

pub type Day {
  pub readonly phase: Phase = :setting_up,
  pub readonly outlook: Outlook = Outlook {},
  pub readonly site: Site? = none,
  pub readonly shelves: List<Shelf>,
  pub readonly line: List<Household> = [],
  pub readonly visits: List<Visit> = [],
  // The households that left without being served.
  pub readonly gone: List<Household> = [],
  pub readonly changes: List<RateChange> = [],
  pub readonly last_ticket: Count = 0,
  last_food_id: Count = 0,
  // The foods in the bag at the table that an arrival has changed, as they were before it did.
  pub readonly bag_was: Packing = Map(),
}
  claim @shelves.size == Group.all.size
  claim every at, shelf in @shelves { Int(shelf.group) == at }
  // Every household that took a ticket is waiting, was served or has left.
  claim @last_ticket == @line.size + @visits.size + @gone.size
  claim every visit in @visits { visit.items.size == @shelves.size }
  // The households received just what the shelves gave out.
  // allow(slow-guard): There are only five shelves.
  claim every shelf in @shelves {
    shelf.foods.sum(food => food.given) == @visits.sum(visit => visit.items[Int(shelf.group)])
  }
  // No two households in line have the same ticket, so a tap can't land on the wrong one.
  claim every home in @line { home.ticket <= @last_ticket }
  // allow(slow-guard): A line has a few hundred households at most.
  claim every at, home in @line {
    every other_at, other in @line { at == other_at or home.ticket != other.ticket }
  }
  // Nor do two foods have the same id, so turning one down can't affect another.
  claim every shelf in @shelves {
    every food in shelf.foods { food.id <= @last_food_id }
  }
  // allow(slow-guard): Foods are entered by hand, so there are a few dozen at most.
  claim has_distinct_foods(@shelves)
  // A household keeps its place in line, its ticket, its size and its restrictions. Each exception
  // claims just what it does to the line.
  claim every pub method except [arrive, correct, call, leave, serve] {
    @line.size == old @line.size and every at, home in old @line { @line[at].is_same_as(home) }
  }
  claim every pub method except [
    arrive,
    correct,
    call,
    leave,
    serve,
    decline,
    take_only,
    offer_again,
  ] { @has_line_of(old self, Group.all) }
  // What's recorded with a decline stays with its household until it's taken back.
  claim every pub method except [decline, offer_again] {
    every home in @line {
      every before in old @line {
        home.ticket != before.ticket or identical(home.bag.declines, before.bag.declines)
      }
    }
  }
  claim every pub method except [serve] { identical(@visits, old @visits) }
  claim every pub method except [leave] { identical(@gone, old @gone) }
  claim every pub method except [set_site] { identical(@site, old @site) }
  // Nobody is served before opening.
  claim every pub method {
    if old @phase == :setting_up { identical(@visits, old @visits) }
  }
  // Only serving and the Stock screen change the stock, so declined food stays in it.
  claim every pub method except [
    serve,
    add_food,
    recount_food,
    relabel_food,
    mark_food,
    remove_food,
  ] {
    every at, shelf in old @shelves { identical(@shelves[at].foods, shelf.foods) }
  }
  // A bag holds still while it's being packed. No other step changes a portion or whose turn it is,
  // and an arrival does so only if nobody was at the table. Marking claims that it never does.
  claim every pub method except [
    arrive,
    correct,
    leave,
    serve,
    set_outlook,
    set_site,
    set_basic,
    add_food,
    recount_food,
    relabel_food,
    mark_food,
    remove_food,
  ] { identical(@shelves, old @shelves) }
  // One household is never told of a change to another's bag.
  claim every pub method {
    if old @line.size > 0 and @line.first()?.ticket != (old @line)[0].ticket { @bag_was.is_empty() }
  }
  // No change of portion is recorded before anyone has been served.
  claim every method {
    if @visits.is_empty() and old @changes.is_empty() { @changes.is_empty() }
  }
  // Nor is one recorded for a group that nobody has had any of.
  claim every method { @records_only_real_changes(old @changes) }
  // Once the line has opened, no step changes a portion without cause, unless it sets a basic
  // share.
  claim every pub method except [set_basic] {
    every at, shelf in @shelves {
      unchanged = Shelf { ..shelf, rate: (old @shelves)[at].rate }
      @phase == :setting_up
        or shelf.rate == unchanged.rate
        or any now: Minute { is_justified(unchanged, @crowd(now), shelf.rate, true) }
    }
  }

pub Day is Json

spec fn Day.records_only_real_changes(self, earlier: [RateChange]) -> Bool {
  every change in @changes {
    earlier.has(change) or @shelves[Int(change.group)].foods.any(food => food.given > 0)
  }
}

// The line is the same, but for a memory of what the bag at the table showed of these groups.
spec fn Day.has_line_of(self, before: Day, groups: [Group]) -> Bool {
  @line.size == before.line.size
    and every place, home in before.line { @line[place].differs_only_in_shown(home, groups) }
}

table usual_basic(group: Group) -> Basic {
  :protein or :grains or :vegetables => :per_two
  :fruit or :dairy                   => :per_three
}

pub fn Day.new() -> Day {
  Day {
    shelves: Group.all.map(group => Shelf {
      group,
      basic: usual_basic(group),
      rate: usual_basic(group),
    }),
  }
}

pub fn Day.shelf(self, group: Group) -> read Shelf { @shelves[Int(group)] }

// It's none if the food is off the list, as when another tab has just removed it.
fn Day.shelf_with(self, food_id: Int) -> read Shelf? {
  @shelves.first_where(shelf => shelf.has_food(food_id))
}

// The shelves of the groups that came on the truck, even if they're now empty.
pub fn Day.stocked_shelves(self) -> List<Shelf> {
  @shelves.filter(shelf => not shelf.foods.is_empty())
}

pub fn Day.arrivals(self) -> List<Household> {
  @visits.map(visit => visit.household) + @gone + @line
}

pub fn Day.crowd(self, now: Minute) -> Crowd {
  claim identical(result.waiting, @line)

  arrivals = @arrivals()
  to_come = if @site is some(site) and site.days.size > 0 {
    site.households_to_come(@outlook, arrivals.size, now)
  } else {
    households_to_come(@outlook, arrivals.map(home => home.arrived), now)
  }

  Crowd { waiting: @line, to_come, sizes: arrivals.map(home => home.people) }
}

// Everyone in line but the household at this place.
pub fn Day.others(self, place: Size) -> List<Household> {
  require place < @line.size
  claim identical(result, @line.without(place))

  var others = copy @line
  others.remove(place)
  others
}

pub fn Day.open(edit self) { @phase = :open }

pub fn Day.close(edit self) { @phase = :closed }

spec fn Day.is_unstarted(self) -> Bool {
  @phase == :setting_up and @last_ticket == 0 and @changes.is_empty() and @site is none
}

// The next distribution starts with the same guess and shares, and with the food that was left
// over.
pub fn Day.next(self) -> Day {
  claim result.is_unstarted()
  claim result.outlook == Outlook { ..@outlook, is_line_closed: false }
  claim every at, shelf in @shelves { result.shelves[at].carries_over(shelf, shelf.foods.size) }

  var next = Day()
  next.set_outlook(Outlook { ..@outlook, is_line_closed: false }, 0)
  for done, shelf in @shelves {
    invariant next.is_unstarted() and next.outlook == Outlook { ..@outlook, is_line_closed: false }
    invariant every at, each in @shelves {
      if at < done {
        next.shelves[at].carries_over(each, each.foods.size)
      } else {
        next.shelves[at].foods.is_empty()
      }
    }

    next.set_basic(shelf.group, shelf.basic, 0)
    spec begun = next
    for seen, food in shelf.foods {
      invariant next.is_unstarted() and next.differs_only_in_stock(begun, shelf.group)
      invariant next.shelves[done].carries_over(shelf, seen)

      if food.left > 0 {
        next.add_food(shelf.group, food.label, food.left, 0, is_marked: food.is_marked)
      }
    }
  }

  next
}

pub fn Day.set_outlook(edit self, outlook: Outlook, now: Minute) {
  claim @outlook == outlook
  claim @has_reconsidered(old self, now, Group.all)

  @remember_bag(Group.all)
  @outlook = outlook
  @reconsider_portions(now, news_for: Group.all)
}

// A site comes with a guess, so that the portions are reconsidered once, for both.
pub fn Day.set_site(edit self, site: Site?, outlook: Outlook, now: Minute) {
  claim succeeds == (old @phase != :closed)
  claim if fails { identical(self, old self) }
  claim if succeeds {
    identical(@site, site) and @outlook == outlook and @has_reconsidered(old self, now, Group.all)
  }

  if @phase == :closed { fail Refusal.not_open }

  @site = site
  @set_outlook(outlook, now)
}

// Puts a household at the end of the line. Before opening, nobody is at the table.
pub fn Day.arrive(edit self, people: People, diets: [Diet], now: Minute) {
  spec is_packing = old @phase == :open and old @line.size > 0
  claim succeeds == (old @phase != :closed)
  claim if fails { identical(self, old self) }
  claim if succeeds {
    minute = if @phase == :setting_up { 0 } else { now }
    arrival = Household { ticket: @last_ticket, people, diets, arrived: minute }
    @line.size == old @line.size + 1
      and identical(@line[@line.size - 1], arrival)
      and every place, home in old @line {
        identical(@line[place], home)
          or (is_packing and place == 0 and (old self).has_only_noted(@line[0]))
      }
  }

  claim if succeeds and not is_packing { @has_reconsidered(old self, now, no_news) }
  claim if is_packing { identical(@shelves, old @shelves) }

  // An arrival never changes the bag at the table without saying so.
  claim if succeeds
      and is_packing
      and packed(old @shelves, old @line) returns before
      and packed(@shelves, @line) returns after {
    records_changes(old @bag_was, before, after, @bag_was)
  }

  if @phase == :closed { fail Refusal.not_open }

  arrived = if @phase == :setting_up { 0 } else { now }
  has_bag = @phase == :open and @line.size > 0
  var line = copy @line
  line.push(Household { ticket: @last_ticket + 1, people, diets, arrived })
  if has_bag {
    before = packed(@shelves, @line)
    after = @hold_bag(edit line, before)
    record_changes(edit @bag_was, before, after)
  }

  @last_ticket += 1
  @line = line
  if not has_bag { @reconsider_portions(now) }
}

// Returns the bag at the table once the line is `longer`. If working it out afresh would disturb
// more of it than the line needs, it's first put on record, as it is at a minus.
fn Day.hold_bag(self, edit longer: List<Household>, before: Packing) -> Packing {
  require 0 < @line.size < longer.size
  claim identical(result, packed(@shelves, longer))
  claim longer.size == old longer.size and every place, home in old longer {
    identical(longer[place], home) or (place == 0 and @has_only_noted(longer[0]))
  }

  afresh = packed(@shelves, longer)
  if afresh == before { return afresh }

  var noted = copy longer
  noted[0] = @with_bag_noted(0, shelf => differs_in(shelf, before, afresh))
  held = packed(@shelves, noted)
  if held == afresh { return afresh }

  // A new note erases what was kept at a minus, so it has to be the only way to spare that part.
  longer[0] = @with_bag_noted(0, shelf => if @line[0].bag.has_had_minus(shelf.group, shelf.foods) {
    taken_out(shelf, before, held) < taken_out(shelf, before, afresh)
  } else {
    differs_in(shelf, before, afresh)
  })

  packed(@shelves, longer)
}

// Before a step that could rearrange them, remembers these parts of the bag at the table, if
// they've had a minus. Noting them would keep their foods too, but would forget what the household
// had kept of a larger bag, and a substitute would then not give way at Offer again.
fn Day.remember_bag(edit self, groups: [Group]) {
  claim identical(self, Day { ..old self, line: @line }) and @has_line_of(old self, groups)

  if @line.is_empty() { return }

  var household = copy @line[0]
  for group in groups {
    if not household.bag.has_had_minus(group, @shelf(group).foods) { continue }
    household.bag.edit_part(group).last_shown = @shelf(group).plan(@line[0], @others(0)).offers()
  }

  @line[0] = household
}

// Whether this is the household at the table, with some of its bag put on record as it stands.
spec fn Day.has_only_noted(self, after: Household) -> Bool {
  @line.size > 0 and after.differs_only_in_notes(@line[0]) and every shelf in @shelves {
    @has_noted(shelf, 0, after, true, none) or @has_noted(shelf, 0, after, false, none)
  }
}

// A food whose count is back is no longer a change, even if a later recount moves it again.
fn Day.forget_restored(edit self) {
  if @bag_was.is_empty() { return }
  record_changes(edit @bag_was, Packing(), packed(@shelves, @line))
}

// Corrects a waiting household's size or restrictions.
pub fn Day.correct(edit self, ticket: Ticket, people: People, diets: [Diet], now: Minute) {
  claim succeeds == old @is_waiting(ticket)
  claim if fails { identical(self, old self) }
  claim if succeeds {
    @line.size == old @line.size and every at, home in old @line {
      if home.ticket == ticket {
        @line[at].differs_only_in_shown(Household { ..home, people, diets }, Group.all)
      } else {
        @line[at].differs_only_in_shown(home, Group.all)
      }
    }
  }

  claim if succeeds { @has_reconsidered(old self, now, no_news) }

  place = @place_of(ticket)
  @remember_bag(Group.all)
  @line[place].people = people
  @line[place].diets = diets
  @reconsider_portions(now)
}

// Records that a household wants a substitute for a food.
pub fn Day.decline(edit self, ticket: Ticket, food_id: Int) {
  claim succeeds == old @is_waiting(ticket)
  claim if fails { identical(self, old self) }
  claim @line.size == old @line.size and every place, before in old @line {
    after = @line[place]
    if succeeds and before.ticket == ticket {
      (every id: Int {
        after.bag.declines.has(id) == (id == food_id or before.bag.declines.has(id))
      })
        and every shelf in old @shelves {
          (old self).has_noted_decline(shelf, place, after, food_id)
        }
    } else {
      identical(after, before)
    }
  }

  // The count that's recorded is what the bag was offering of that food. No other count changes,
  // and nor does this one if the food was already declined.
  claim every place, before in old @line {
    declines = @line[place].bag.declines
    (every id: Int {
      (id == food_id and not before.bag.declines.has(id))
        or declines.get(id) == before.bag.declines.get(id)
    })
      and if succeeds and before.ticket == ticket and not before.bag.declines.has(food_id) {
        declines.get(food_id)?.offered is some(count) and (old self).offers(place, food_id, count)
      }
  }

  place = @place_of(ticket)
  var household = @with_bag_noted(
    place,
    shelf => shelf.has_food(food_id) and @line[place].bag.is_noted(shelf.foods),
  )
  household.bag.decline(food_id, @on_offer(place, food_id))
  @note_pockets(place, edit household, food_id)
  prove every shelf in @shelves { @has_noted_decline(shelf, place, household, food_id) }

  @line[place] = household
  if place == 0 { @bag_was.clear() }
}

// Notes which items are substitutes, once a household has declined a food.
fn Day.note_pockets(self, place: Size, edit household: Household, food_id: Int) {
  require place < @line.size
  claim household.is_same_as(old household)
  claim identical(household.bag, BagRecord { ..old household.bag, parts: household.bag.parts })
  claim every shelf in @shelves {
    (before, after) = (old household.bag.part(shelf.group), household.bag.part(shelf.group))
    identical(
      after,
      if shelf.has_food(food_id) {
        PartRecord { ..before, pockets: after.pockets }
      } else {
        before
      },
    )
  }

  shelf = @shelf_with(food_id) else return
  pockets = pockets_after_decline(shelf, @line[place], household, food_id, @others(place)) else return
  household.bag.edit_part(shelf.group).pockets = pockets
}

// The declined food's group has new pockets, and is noted if it's on record. No other group
// changes.
spec fn Day.has_noted_decline(
  self,
  shelf: Shelf,
  place: Size,
  after: Household,
  food_id: Int,
) -> Bool {
  require place < @line.size

  before = @line[place]
  if not shelf.has_food(food_id) { return has_same_notes(shelf, before, after) }
  if before.bag.is_noted(shelf.foods) {
    tapped = if after.bag.limits.has(food_id) { none } else { some(food_id) }
    return @has_noted(shelf, place, after, true, tapped)
  }

  (was, now) = (before.bag.part(shelf.group), after.bag.part(shelf.group))
  identical(now, PartRecord { ..was, pockets: now.pockets })
    and every food in shelf.foods { after.bag.has_same_note(before.bag, food.id) }
}

// Whether this household's bag shows `count` of a food, counting any that it has handed back.
spec fn Day.offers(self, place: Size, food_id: Int, count: Count) -> Bool {
  require place < @line.size

  every shelf in @shelves {
    if shelf.plan(@line[place], @line.without(place)) returns plan {
      every at, food in shelf.foods {
        food.id != food_id or count == plan.reserve.held[0][at] + plan.handed_back[at]
      }
    }
  }
}

fn Day.on_offer(self, place: Size, food_id: Int) -> Count {
  require place < @line.size
  claim @offers(place, food_id, result)

  for shelf in @shelves {
    at = shelf.foods.find_where(food => food.id == food_id) else continue
    plan = shelf.plan(@line[place], @others(place))
    return plan.reserve.held[0][at] + plan.handed_back[at]
  }

  0
}

// Records that a household keeps `count` of a food, out of the `offered` that its bag shows.
pub fn Day.take_only(edit self, ticket: Ticket, food_id: Int, count: Count, offered: Count) {
  claim succeeds == old @is_waiting(ticket)
  claim if fails { identical(self, old self) }
  claim @line.size == old @line.size and every place, before in old @line {
    after = @line[place]
    if succeeds and before.ticket == ticket {
      after.bag.declines == before.bag.declines
        and (if count < offered {
          after.bag.limits.get(food_id) == count
        } else {
          not after.bag.limits.has(food_id)
        })
        and every shelf in old @shelves {
          (old self).has_noted(shelf, place, after, shelf.has_food(food_id), food_id)
        }
    } else {
      identical(after, before)
    }
  }

  place = @place_of(ticket)
  var household = @with_bag_noted(place, shelf => shelf.has_food(food_id))
  household.bag.take_only(food_id, count, offered)
  if @shelf_with(food_id) is some(shelf) {
    household.bag.edit_part(shelf.group).cause = :minus
  }

  prove every shelf in @shelves {
    @has_noted(shelf, place, household, shelf.has_food(food_id), food_id)
  }

  @line[place] = household
  if place == 0 { @bag_was.clear() }
}

// If a note of this group `is_due`, then `after` has the bag that was showing on record. Otherwise
// its record is as it was.
spec fn Day.has_noted(
  self,
  shelf: Shelf,
  place: Size,
  after: Household,
  is_due: Bool,
  tapped: Int?,
) -> Bool {
  require place < @line.size

  before = @line[place]
  if is_due {
    if shelf.plan(before, @line.without(place)) returns plan {
      notes_part(plan, shelf.group, before, after, tapped)
    }
  } else {
    has_same_notes(shelf, before, after)
  }
}

spec fn has_same_notes(shelf: Shelf, before: Household, after: Household) -> Bool {
  after.bag.has_same_part(before.bag, shelf.group)
    and every food in shelf.foods { after.bag.has_same_note(before.bag, food.id) }
}

// The household at this place, with a note of each part of its bag for which one `is_due`.
fn Day.with_bag_noted(self, place: Size, is_due: pure fn(Shelf) -> Bool) -> Household {
  require place < @line.size
  claim result.differs_only_in_notes(@line[place])
  claim every shelf in @shelves { @has_noted(shelf, place, result, is_due(shelf), none) }

  others = @others(place)
  var household = @line[place]
  for done, shelf in @shelves {
    invariant household.differs_only_in_notes(@line[place])
    invariant every at, each in @shelves {
      @has_noted(each, place, household, at < done and is_due(each), none)
    }

    if not is_due(shelf) { continue }

    spec so_far = household
    note_part(shelf.plan(@line[place], others), edit household, shelf.group)
    prove every food in shelf.foods { so_far.has_lost(food) == @line[place].has_lost(food) }
    prove @has_noted(shelf, place, household, true, none)
    prove every at, each in @shelves { at == done or has_same_notes(each, so_far, household) }
  }

  household
}

// Takes back a decline, and its substitutes.
pub fn Day.offer_again(edit self, ticket: Ticket, food_id: Int) {
  claim succeeds == old @is_waiting(ticket)
  claim if fails { identical(self, old self) }
  claim @line.size == old @line.size and every place, before in old @line {
    after = @line[place]
    if succeeds and before.ticket == ticket {
      after.is_same_as(before)
        and after.bag.has_taken_back(before.bag, food_id)
        and every shelf in @shelves {
          shelf.has_food(food_id) or has_same_notes(shelf, before, after)
        }
    } else {
      identical(after, before)
    }
  }

  // A household may have no more of a food that it handed back than it could before.
  claim every place, before in old @line { @line[place].bag.has_undone_no_minus(before.bag) }

  place = @place_of(ticket)
  if @shelf_with(food_id) is some(shelf) {
    @line[place] = offered_again(shelf, @line[place], food_id, @others(place))
  } else {
    @line[place].bag.take_back_decline(food_id)
  }

  if place == 0 { @bag_was.clear() }
}

// Brings a household to the table out of turn. The others stay in the order of their tickets.
pub fn Day.call(edit self, ticket: Ticket) {
  claim succeeds == old @is_waiting(ticket)
  claim @line.size == old @line.size and every home in old @line {
    any after in @line { after.differs_only_in_shown(home, Group.all) }
  }

  claim if succeeds { @line[0].ticket == ticket }

  if @place_of(ticket) > 0 {
    @remember_bag(Group.all)
    @bag_was.clear()
  }

  @line.sort_by(home => if home.ticket == ticket { 0 } else { home.ticket })
}

pub fn Day.leave(edit self, ticket: Ticket, now: Minute) {
  claim succeeds == old @is_waiting(ticket)
  claim if fails { identical(self, old self) }
  claim every place, home in old @line {
    if succeeds and home.ticket == ticket {
      identical(@line, (old @line).without(place)) and identical(@gone, old @gone + [home])
    }
  }

  claim if succeeds { @has_reconsidered(old self, now, no_news) }

  place = @place_of(ticket)
  @gone.push(@line.remove(place))
  if place == 0 { @bag_was.clear() }
  @reconsider_portions(now)
}

// Gives a household the bag that's suggested for it.
pub fn Day.serve(edit self, ticket: Ticket, now: Minute) {
  claim if succeeds { @has_reconsidered(old self, now, no_news) }
  claim succeeds == old @is_waiting(ticket)
  claim if fails { identical(self, old self) }
  claim every place, home in old @line {
    if succeeds and home.ticket == ticket {
      identical(@line, (old @line).without(place))
        and @visits.last() is some(visit)
        and identical(visit.household, home)
        and identical(@visits, old @visits + [visit])
    }
  }

  // Each shelf plans the bag against everyone who's left in line.
  claim if succeeds and @visits.last() is some(visit) {
    every at, shelf in old @shelves {
      gave_bag(shelf, @shelves[at], visit.household, @line)
        and counted_declines(shelf, @shelves[at], visit.household, @line)
    }
  }

  // Nothing leaves the shelves that the household with this ticket can't eat, or has declined.
  claim if succeeds and @visits.last() is some(visit) {
    visit.household.ticket == ticket
      and (old @line).has(visit.household)
      and every at, shelf in old @shelves {
        gave_only_accepted(shelf, @shelves[at], visit.household)
      }
  }

  place = @place_of(ticket)
  (household, others) = (copy @line[place], @others(place))
  basic_share = @stocked_shelves().sum(shelf => shelf.basic_share(household))

  var items = List<Count>()
  for at in 0..@shelves.size {
    invariant items.size == at and @shelves.size == old @shelves.size
    invariant every each, shelf in @shelves {
      shelf.foods.sum(food => food.given)
        == @visits.sum(visit => visit.items[each]) + if each < at { items[each] } else { 0 }
    }

    invariant every each, shelf in old @shelves {
      if each < at {
        gave_only_accepted(shelf, @shelves[each], household)
          and gave_bag(shelf, @shelves[each], household, others)
          and counted_declines(shelf, @shelves[each], household, others)
      } else {
        identical(shelf, @shelves[each])
      }
    }

    items.push(@shelves[at].hand_out(household, others))
  }

  @visits.push(Visit { household, items, basic_share })
  @line = others
  if place == 0 { @bag_was.clear() }
  @reconsider_portions(now)
}

spec fn Day.is_waiting(self, ticket: Ticket) -> Bool {
  @phase == :open and @line.any(home => home.ticket == ticket)
}

fn Day.place_of(self, ticket: Ticket) -> Size {
  if @phase != :open { fail Refusal.not_open }
  @line.find_where(home => home.ticket == ticket) else fail Refusal.not_in_line
}

// The settings are as they were, and so are the other groups' foods.
spec fn Day.differs_only_in_stock(self, before: Day, group: Group) -> Bool {
  (@phase, @outlook) == (before.phase, before.outlook) and every at, shelf in before.shelves {
    @shelves[at].basic == shelf.basic
      and (shelf.group == group or identical(@shelves[at].foods, shelf.foods))
  }
}

pub fn Day.add_food(
  edit self,
  group: Group,
  label: Label,
  left: Stock,
  now: Minute,
  is_marked: Bool = false,
) {
  claim identical(
    @shelf(group).foods,
    old @shelf(group).foods + [Food { id: @last_food_id, label, left, is_marked }],
  )
  claim @differs_only_in_stock(old self, group)
  claim @has_reconsidered(old self, now, [group])

  @remember_bag([group])
  @last_food_id += 1
  @shelves[Int(group)].foods.push(Food { id: @last_food_id, label, left, is_marked })
  @reconsider_portions(now, news_for: [group])
}

// Sets how many of a food are left, after a recount or a second delivery.
pub fn Day.recount_food(edit self, group: Group, id: Int, left: Stock, now: Minute) {
  spec before = old @shelf(group).foods
  claim @shelf(group).foods.size == before.size and every at, food in before {
    @shelf(group).foods[at] == if food.id == id { Food { ..food, left } } else { food }
  }

  claim @differs_only_in_stock(old self, group)
  claim if succeeds { @has_reconsidered(old self, now, [group]) }

  at = @find_food(group, id)
  @remember_bag([group])
  @shelves[Int(group)].foods[at].left = left
  @reconsider_portions(now, news_for: [group])
}

pub fn Day.relabel_food(edit self, group: Group, id: Int, label: Label, now: Minute) {
  spec before = old @shelf(group).foods
  claim @shelf(group).foods.size == before.size and every at, food in before {
    @shelf(group).foods[at] == if food.id == id { Food { ..food, label } } else { food }
  }

  claim @differs_only_in_stock(old self, group)
  claim if succeeds { @has_reconsidered(old self, now, no_news) }

  at = @find_food(group, id)
  @remember_bag([group])
  @shelves[Int(group)].foods[at].label = label
  @reconsider_portions(now)
}

// Marks a food Give first, or unmarks it. The stock is the same, so no portion is reconsidered.
pub fn Day.mark_food(edit self, group: Group, id: Int, is_marked: Bool) {
  spec before = old @shelf(group).foods
  claim succeeds == (old @phase != :closed and before.any(food => food.id == id))
  claim if fails { identical(self, old self) }
  claim @shelf(group).foods.size == before.size and every at, food in before {
    @shelf(group).foods[at]
      == if succeeds and food.id == id { Food { ..food, is_marked } } else { food }
  }

  claim @differs_only_in_stock(old self, group) and identical(@changes, old @changes)
  claim every at, shelf in old @shelves {
    identical(@shelves[at], Shelf { ..shelf, foods: @shelves[at].foods })
  }

  claim @has_line_of(old self, [group])

  if @phase == :closed { fail Refusal.not_open }

  at = @find_food(group, id)
  @remember_bag([group])
  @shelves[Int(group)].foods[at].is_marked = is_marked
  @forget_restored()
}

// A food that anyone has been given stays, since it's part of the day's totals.
pub fn Day.remove_food(edit self, group: Group, id: Int, now: Minute) {
  spec before = old @shelf(group).foods
  claim succeeds == before.any(food => food.id == id and food.given == 0)
  claim if fails { identical(self, old self) }
  claim every at, food in before {
    if succeeds and food.id == id { identical(@shelf(group).foods, before.without(at)) }
  }

  claim @differs_only_in_stock(old self, group)
  claim if succeeds { @has_reconsidered(old self, now, [group]) }

  at = @find_food(group, id)
  if @shelf(group).foods[at].given > 0 { fail Refusal.already_given }
  @remember_bag([group])
  @shelves[Int(group)].foods.remove(at)
  @reconsider_portions(now, news_for: [group])
}

fn Day.find_food(self, group: Group, id: Int) -> Size {
  @shelf(group).foods.find_where(food => food.id == id) else fail Refusal.no_such_food
}

pub fn Day.set_basic(edit self, group: Group, basic: Basic, now: Minute) {
  claim @shelf(group).basic == basic and keeps_up(@shelf(group), @crowd(now), @shelf(group).rate)
  claim every at, shelf in old @shelves { shelf.group == group or identical(@shelves[at], shelf) }

  @remember_bag([group])
  @shelves[Int(group)].basic = basic
  @set_rate(group, fresh_rate(@shelf(group), @crowd(now)))
  @forget_restored()
}

const no_news: List<Group> = []

// Each rate has been reconsidered for the stock and the line as they are now, and has changed only
// if it had to. Before the line opens there's no past to keep to.
spec fn Day.has_reconsidered(self, before: Day, now: Minute, news_for: [Group]) -> Bool {
  (every at, shelf in before.shelves { @has_fair_turns(at, shelf, @crowd(now)) })
    and (@phase == :setting_up or every at, shelf in @shelves {
      unchanged = Shelf { ..shelf, rate: before.shelves[at].rate }
      is_justified(unchanged, @crowd(now), shelf.rate, news_for.has(shelf.group))
    })
}

// A group's turns take up where the last group's left off, unless that would lower its rate. A rate
// comes down only if it had to with the turns that it had, so never for another group's sake.
spec fn Day.has_fair_turns(self, at: Size, before: Shelf, crowd: Crowd) -> Bool {
  require at < @shelves.size

  shelf = @shelves[at]
  unchanged = Shelf { ..shelf, rate: before.rate, first_turn: before.first_turn }
  (if at > 0 and @shelves[at - 1].next_turn() returns turn and shelf.first_turn != turn {
    @phase != :setting_up
      and shelf.first_turn == before.first_turn
      and has_to_come_down(Shelf { ..unchanged, first_turn: turn }, crowd)
  })
    and if @phase != :setting_up and before.rate.is_above(shelf.rate) {
      has_to_come_down(unchanged, crowd)
    }
}

spec fn Day.differs_only_in_portions(self, before: Day) -> Bool {
  identical((@line, @visits, @gone, @site), (before.line, before.visits, before.gone, before.site))
    and (@phase, @outlook) == (before.phase, before.outlook)
    and (@last_ticket, @last_food_id) == (before.last_ticket, before.last_food_id)
    and every at, shelf in before.shelves {
      identical(@shelves[at], Shelf {
        ..shelf,
        rate: @shelves[at].rate,
        first_turn: @shelves[at].first_turn,
      })
    }
}

// Reconsiders each rate. The clock never calls this, and nor does a tap on the bag or an arrival
// behind it, so a portion doesn't change while it's being packed.
fn Day.reconsider_portions(edit self, now: Minute, news_for: [Group] = []) {
  claim @differs_only_in_portions(old self)
  claim @has_reconsidered(old self, now, news_for)
  claim if old @bag_was.is_empty() { @bag_was.is_empty() }

  crowd = @crowd(now)
  for done, group in Group.all {
    invariant @differs_only_in_portions(old self)
    invariant every at, shelf in old @shelves {
      if at >= done {
        identical(@shelves[at], shelf)
      } else {
        @has_fair_turns(at, shelf, crowd)
          and (@phase == :setting_up
            or is_justified(
              Shelf { ..@shelves[at], rate: shelf.rate },
              crowd,
              @shelves[at].rate,
              news_for.has(shelf.group),
            ))
      }
    }

    wanted = if done > 0 { @shelves[done - 1].next_turn() } else { @shelves[done].first_turn }
    (turn, rate) = if @phase == :setting_up {
      (wanted, fresh_rate(Shelf { ..@shelf(group), first_turn: wanted }, crowd))
    } else {
      is_settled = @is_settled(group, crowd)
      next_turn_and_rate(@shelf(group), crowd, wanted, news_for.has(group), is_settled)
    }

    @shelves[done].first_turn = turn
    @set_rate(group, rate)
  }

  @forget_restored()
}

fn Day.last_change(self, group: Group) -> RateChange? {
  @changes.last_where(change => change.group == group)
}

// A change stays news until this many households have been served at the new rate.
const news_households = 3

pub fn Day.recent_change(self, group: Group) -> RateChange? {
  change = try @last_change(group)
  if @visits.size - change.served < news_households { change } else { none }
}

fn Day.is_settled(self, group: Group, crowd: Crowd) -> Bool {
  served_since = @visits.size - (@last_change(group)?.served else 0)
  @visits.is_empty() or min(served_since, crowd.size()) >= steady_households
}

// A change is recorded only from a rate that someone was served at, once the group has been given
// out.
fn Day.set_rate(edit self, group: Group, to: Rate) {
  claim @differs_only_in_portions(old self)
  claim every at, shelf in old @shelves {
    identical(@shelves[at], if shelf.group == group { Shelf { ..shelf, rate: to } } else { shelf })
  }

  var from = @shelf(group).rate
  @shelves[Int(group)].rate = to

  served = @visits.size
  if @changes.find_where(change => change.group == group and change.served == served) is some(at) {
    from = @changes.remove(at).from
  }

  has_been_given = served > 0 and @shelf(group).foods.any(food => food.given > 0)
  if to != from and has_been_given { @changes.push(RateChange { group, from, to, served }) }
}
