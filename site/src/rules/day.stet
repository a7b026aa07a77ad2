// One day's distribution: the shelves, the line, and the record of who got what. This file has the
// rules that every step keeps, and the steps themselves are in the parts under day/.
import json { Json }
import ./bag_record { BagRecord, PartRecord }
import ./diet { Diet }
import ./food { Count, Food, Group, Label, Stock }
import ./forecast { Crowd, Outlook, households_to_come }
import ./household { Household, Minute, People, Ticket }
import ./noting { note_part, notes_part }
import ./offer_again { offered_again }
import ./packed { Packing, differs_in, packed, record_changes, records_changes, taken_out }
import ./pockets { pockets_after_decline }
import ./rate { Basic, Rate }
import ./shelf { Shelf, counted_declines, gave_bag, gave_only_accepted, has_distinct_foods }
import ./site { Site }
import ./steady {
  fresh_rate, has_to_come_down, is_justified, keeps_up, next_turn_and_rate, steady_households,
}

part day/stock, day/line, day/taps, day/holding, day/portions

pub type Phase = setting_up | open | closed

pub type Refusal = not_open | not_in_line | no_such_food | already_given

// `items` has a count for each shelf, and `basic_share` is what a full basic bag would have held
// of the groups that came on the truck.
pub data Visit { household: Household, items: List<Count>, basic_share: Count }

// `served` is how many households had been served when the rate changed.
pub data RateChange { group: Group, from: Rate, to: Rate, served: Count }

pub type Day {
  pub readonly phase: Phase = :setting_up,
  pub readonly outlook: Outlook = Outlook {},
  pub readonly site: Site? = none,
  pub readonly shelves: List<Shelf>,
  pub readonly line: List<Household> = [],
  pub readonly visits: List<Visit> = [],
  // The households that left without being served.
  pub readonly gone: List<Household> = [],
  pub readonly changes: List<RateChange> = [],
  pub readonly last_ticket: Count = 0,
  last_food_id: Count = 0,
  // The foods in the bag at the table that an arrival has changed, as they were before it did.
  pub readonly bag_was: Packing = Map(),
}
  claim @shelves.size == Group.all.size
  claim every at, shelf in @shelves { Int(shelf.group) == at }
  // Every household that took a ticket is waiting, was served or has left.
  claim @last_ticket == @line.size + @visits.size + @gone.size
  claim every visit in @visits { visit.items.size == @shelves.size }
  // The households received just what the shelves gave out.
  // allow(slow-guard): There are only five shelves.
  claim every shelf in @shelves {
    shelf.foods.sum(food => food.given) == @visits.sum(visit => visit.items[Int(shelf.group)])
  }
  // No two households in line have the same ticket, so a tap can't land on the wrong one.
  claim every home in @line { home.ticket <= @last_ticket }
  // allow(slow-guard): A line has a few hundred households at most.
  claim every at, home in @line {
    every other_at, other in @line { at == other_at or home.ticket != other.ticket }
  }
  // Nor do two foods have the same id, so turning one down can't affect another.
  claim every shelf in @shelves {
    every food in shelf.foods { food.id <= @last_food_id }
  }
  // allow(slow-guard): Foods are entered by hand, so there are a few dozen at most.
  claim has_distinct_foods(@shelves)
  // A household keeps its place in line, its ticket, its size and its restrictions. Each exception
  // claims just what it does to the line.
  claim every pub method except [arrive, correct, call, leave, serve] {
    @line.size == old @line.size and every at, home in old @line { @line[at].is_same_as(home) }
  }
  claim every pub method except [
    arrive,
    correct,
    call,
    leave,
    serve,
    decline,
    take_only,
    offer_again,
  ] { @has_line_of(old self, Group.all) }
  // What's recorded with a decline stays with its household until it's taken back.
  claim every pub method except [decline, offer_again] {
    every home in @line {
      every before in old @line {
        home.ticket != before.ticket or identical(home.bag.declines, before.bag.declines)
      }
    }
  }
  claim every pub method except [serve] { identical(@visits, old @visits) }
  claim every pub method except [leave] { identical(@gone, old @gone) }
  claim every pub method except [set_site] { identical(@site, old @site) }
  // Nobody is served before opening.
  claim every pub method {
    if old @phase == :setting_up { identical(@visits, old @visits) }
  }
  // Only serving and the Stock screen change the stock, so declined food stays in it.
  claim every pub method except [
    serve,
    add_food,
    recount_food,
    relabel_food,
    mark_food,
    remove_food,
  ] {
    every at, shelf in old @shelves { identical(@shelves[at].foods, shelf.foods) }
  }
  // A bag holds still while it's being packed. No other step changes a portion or whose turn it is,
  // and an arrival does so only if nobody was at the table. Marking claims that it never does.
  claim every pub method except [
    arrive,
    correct,
    leave,
    serve,
    set_outlook,
    set_site,
    set_basic,
    add_food,
    recount_food,
    relabel_food,
    mark_food,
    remove_food,
  ] { identical(@shelves, old @shelves) }
  // One household is never told of a change to another's bag.
  claim every pub method {
    if old @line.size > 0 and @line.first()?.ticket != (old @line)[0].ticket { @bag_was.is_empty() }
  }
  // No change of portion is recorded before anyone has been served.
  claim every method {
    if @visits.is_empty() and old @changes.is_empty() { @changes.is_empty() }
  }
  // Nor is one recorded for a group that nobody has had any of.
  claim every method { @records_only_real_changes(old @changes) }
  // Once the line has opened, no step changes a portion without cause, unless it sets a basic
  // share.
  claim every pub method except [set_basic] {
    every at, shelf in @shelves {
      unchanged = Shelf { ..shelf, rate: (old @shelves)[at].rate }
      @phase == :setting_up
        or shelf.rate == unchanged.rate
        or any now: Minute { is_justified(unchanged, @crowd(now), shelf.rate, true) }
    }
  }

pub Day is Json

spec fn Day.records_only_real_changes(self, earlier: [RateChange]) -> Bool {
  every change in @changes {
    earlier.has(change) or @shelves[Int(change.group)].foods.any(food => food.given > 0)
  }
}

// The line is the same, but for a memory of what the bag at the table showed of these groups.
spec fn Day.has_line_of(self, before: Day, groups: [Group]) -> Bool {
  @line.size == before.line.size
    and every place, home in before.line { @line[place].differs_only_in_shown(home, groups) }
}

table usual_basic(group: Group) -> Basic {
  :protein or :grains or :vegetables => :per_two
  :fruit or :dairy                   => :per_three
}

pub fn Day.new() -> Day {
  Day {
    shelves: Group.all.map(group => Shelf {
      group,
      basic: usual_basic(group),
      rate: usual_basic(group),
    }),
  }
}

pub fn Day.shelf(self, group: Group) -> read Shelf { @shelves[Int(group)] }

// It's none if the food is off the list, as when another tab has just removed it.
fn Day.shelf_with(self, food_id: Int) -> read Shelf? {
  @shelves.first_where(shelf => shelf.has_food(food_id))
}

// The shelves of the groups that came on the truck, even if they're now empty.
pub fn Day.stocked_shelves(self) -> List<Shelf> {
  @shelves.filter(shelf => not shelf.foods.is_empty())
}

pub fn Day.arrivals(self) -> List<Household> {
  @visits.map(visit => visit.household) + @gone + @line
}

pub fn Day.crowd(self, now: Minute) -> Crowd {
  claim identical(result.waiting, @line)

  arrivals = @arrivals()
  to_come = if @site is some(site) and site.days.size > 0 {
    site.households_to_come(@outlook, arrivals.size, now)
  } else {
    households_to_come(@outlook, arrivals.map(home => home.arrived), now)
  }

  Crowd { waiting: @line, to_come, sizes: arrivals.map(home => home.people) }
}

// Everyone in line but the household at this place.
pub fn Day.others(self, place: Size) -> List<Household> {
  require place < @line.size
  claim identical(result, @line.without(place))

  var others = copy @line
  others.remove(place)
  others
}

pub fn Day.open(edit self) { @phase = :open }

pub fn Day.close(edit self) { @phase = :closed }

spec fn Day.is_unstarted(self) -> Bool {
  @phase == :setting_up and @last_ticket == 0 and @changes.is_empty() and @site is none
}

// The next distribution starts with the same guess and shares, and with the food that was left
// over.
pub fn Day.next(self) -> Day {
  claim result.is_unstarted()
  claim result.outlook == Outlook { ..@outlook, is_line_closed: false }
  claim every at, shelf in @shelves { result.shelves[at].carries_over(shelf, shelf.foods.size) }

  var next = Day()
  next.set_outlook(Outlook { ..@outlook, is_line_closed: false }, 0)
  for done, shelf in @shelves {
    invariant next.is_unstarted() and next.outlook == Outlook { ..@outlook, is_line_closed: false }
    invariant every at, each in @shelves {
      if at < done {
        next.shelves[at].carries_over(each, each.foods.size)
      } else {
        next.shelves[at].foods.is_empty()
      }
    }

    next.set_basic(shelf.group, shelf.basic, 0)
    spec begun = next
    for seen, food in shelf.foods {
      invariant next.is_unstarted() and next.differs_only_in_stock(begun, shelf.group)
      invariant next.shelves[done].carries_over(shelf, seen)

      if food.left > 0 {
        next.add_food(shelf.group, food.label, food.left, 0, is_marked: food.is_marked)
      }
    }
  }

  next
}
