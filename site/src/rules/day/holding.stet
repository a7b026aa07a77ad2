// Holds the bag at the table still through other steps, and keeps the notice of what arrivals have
// changed in it.
part of day

// If a note of this group `is_due`, then `after` has the bag that was showing on record. Otherwise
// its record is as it was.
spec fn Day.has_noted(
  self,
  shelf: Shelf,
  place: Size,
  after: Household,
  is_due: Bool,
  tapped: Int?,
) -> Bool {
  require place < @line.size

  before = @line[place]
  if is_due {
    if shelf.plan(before, @line.without(place)) returns plan {
      notes_part(plan, shelf.group, before, after, tapped)
    }
  } else {
    has_same_notes(shelf, before, after)
  }
}

spec fn has_same_notes(shelf: Shelf, before: Household, after: Household) -> Bool {
  after.bag.has_same_part(before.bag, shelf.group)
    and every food in shelf.foods { after.bag.has_same_note(before.bag, food.id) }
}

// The household at this place, with a note of each part of its bag for which one `is_due`.
fn Day.with_bag_noted(self, place: Size, is_due: pure fn(Shelf) -> Bool) -> Household {
  require place < @line.size
  claim result.differs_only_in_notes(@line[place])
  claim every shelf in @shelves { @has_noted(shelf, place, result, is_due(shelf), none) }

  others = @others(place)
  var household = @line[place]
  for done, shelf in @shelves {
    invariant household.differs_only_in_notes(@line[place])
    invariant every at, each in @shelves {
      @has_noted(each, place, household, at < done and is_due(each), none)
    }

    if not is_due(shelf) { continue }

    spec so_far = household
    note_part(shelf.plan(@line[place], others), edit household, shelf.group)
    prove every food in shelf.foods { so_far.has_lost(food) == @line[place].has_lost(food) }
    prove @has_noted(shelf, place, household, true, none)
    prove every at, each in @shelves { at == done or has_same_notes(each, so_far, household) }
  }

  household
}

// Returns the bag at the table once the line is `longer`. If working it out afresh would disturb
// more of it than the line needs, it's first put on record, as it is at a minus.
fn Day.hold_bag(self, edit longer: List<Household>, before: Packing) -> Packing {
  require 0 < @line.size < longer.size
  claim identical(result, packed(@shelves, longer))
  claim longer.size == old longer.size and every place, home in old longer {
    identical(longer[place], home) or (place == 0 and @has_only_noted(longer[0]))
  }

  afresh = packed(@shelves, longer)
  if afresh == before { return afresh }

  var noted = copy longer
  noted[0] = @with_bag_noted(0, shelf => differs_in(shelf, before, afresh))
  held = packed(@shelves, noted)
  if held == afresh { return afresh }

  // A new note erases what was kept at a minus, so it has to be the only way to spare that part.
  longer[0] = @with_bag_noted(0, shelf => if @line[0].bag.has_had_minus(shelf.group, shelf.foods) {
    taken_out(shelf, before, held) < taken_out(shelf, before, afresh)
  } else {
    differs_in(shelf, before, afresh)
  })

  packed(@shelves, longer)
}

// Before a step that could rearrange them, remembers these parts of the bag at the table, if
// they've had a minus. Noting them would keep their foods too, but would forget what the household
// had kept of a larger bag, and a substitute would then not give way at Offer again.
fn Day.remember_bag(edit self, groups: [Group]) {
  claim identical(self, Day { ..old self, line: @line }) and @has_line_of(old self, groups)

  if @line.is_empty() { return }

  var household = copy @line[0]
  for group in groups {
    if not household.bag.has_had_minus(group, @shelf(group).foods) { continue }
    household.bag.edit_part(group).last_shown = @shelf(group).plan(@line[0], @others(0)).offers()
  }

  @line[0] = household
}

// Whether this is the household at the table, with some of its bag put on record as it stands.
spec fn Day.has_only_noted(self, after: Household) -> Bool {
  @line.size > 0 and after.differs_only_in_notes(@line[0]) and every shelf in @shelves {
    @has_noted(shelf, 0, after, true, none) or @has_noted(shelf, 0, after, false, none)
  }
}

// "This bag has changed" ends when that bag is tapped, or its household is no longer at the table.
// Only the household at the table has such a notice.
fn Day.end_notice_for(edit self, place: Size) {
  if place == 0 { @bag_was.clear() }
}

// A food whose count is back is no longer a change, even if a later recount moves it again.
fn Day.forget_restored(edit self) {
  if @bag_was.is_empty() { return }
  record_changes(edit @bag_was, Packing(), packed(@shelves, @line))
}
