// A household as it's saved. Each version of the page added a field to this, and the layout stays
// as it is so that earlier days open, and a tab that still runs an earlier version can share today.
import json { Json }
import ./bag_record { BagRecord, Decline, Offer }
import ./diet { Diet }
import ./food { Count, Group }
import ./household { Household, Minute, People, Ticket }
import ./pockets { Pocket }

pub type SavedHousehold {
  ticket: Ticket,
  people: People,
  diets: List<Diet> = [],
  arrived: Minute = 0,
  declined: List<Int> = [],
  limits: Map<Int, Count> = Map(),
  offers: Map<Int, Count> = Map(),
  // Each noted part's size. Its cause is a minus, unless `noted_firsts` has it too.
  offered_in_all: Map<Group, Count> = Map(),
  noted_firsts: Map<Group, List<Int>> = Map(),
  // Each part's `last_shown`, which was at first recorded only before a food was marked.
  before_mark: Map<Group, Map<Int, Offer>> = Map(),
  declined_counts: Map<Int, Count> = Map(),
  // Each part's `pockets`.
  places: Map<Group, List<Pocket>> = Map(),
}

pub SavedHousehold is Json

pub fn SavedHousehold.new(household: Household) -> SavedHousehold {
  var saved = SavedHousehold {
    ticket: household.ticket,
    people: household.people,
    diets: household.diets,
    arrived: household.arrived,
    limits: household.bag.limits,
    offers: household.bag.offers,
  }

  for id, decline in household.bag.declines {
    saved.declined.push(id)
    if decline.offered is some(count) { saved.declined_counts[id] = count }
  }

  for group, part in household.bag.parts {
    if part.cause is not none { saved.offered_in_all[group] = part.size }
    if part.cause is some(:arrival(firsts)) { saved.noted_firsts[group] = firsts }
    if not part.last_shown.is_empty() { saved.before_mark[group] = part.last_shown }
    if part.pockets is some(pockets) { saved.places[group] = pockets }
  }

  saved
}

pub fn SavedHousehold.restored(self) -> Household {
  var bag = BagRecord { limits: @limits, offers: @offers }
  for id in @declined {
    bag.declines[id] = Decline { offered: @declined_counts.get(id) }
  }

  for group, size in @offered_in_all {
    edit part = bag.edit_part(group)
    (part.cause, part.size) = (:minus, size)
  }

  for group, firsts in @noted_firsts { bag.edit_part(group).cause = :arrival(firsts) }
  for group, shown in @before_mark { bag.edit_part(group).last_shown = shown }
  for group, pockets in @places { bag.edit_part(group).pockets = pockets }
  Household { ticket: @ticket, people: @people, diets: @diets, arrived: @arrived, bag }
}
