// What's on record of one household's bag. The bag itself isn't stored: it's worked out from the
// stock, the line and this record whenever it's needed. Foods are known here by their ids.
import ./food { Count, Food, Group }
import ./pockets { Pocket }

// The first two fields are what the household has asked for, and every bag obeys them. The other
// two are what the page has noted, so that a bag isn't rearranged while it's being gone through.
// They give way to the portion, the stock, a restriction and what's set aside.
pub data BagRecord {
  // The foods that it has turned down. It's offered substitutes for them.
  declines: Map<Int, Decline> = Map(),
  // For a food that it wants fewer of, the most that it will take. It wants no substitute.
  limits: Map<Int, Count> = Map(),
  // How many of each food it was offered when that food's part was last noted. What's over the
  // food's limit is what it handed back.
  offers: Map<Int, Count> = Map(),
  parts: Map<Group, PartRecord> = Map(),
}

// How many of the food the bag was offering at the tap. The earliest versions didn't save that.
pub data Decline { offered: Count? }

// A *part* is what a bag has of one group. It's *noted* by recording what it has just then.
pub data PartRecord {
  // Why it has been noted, if it has.
  cause: Cause? = none,
  // How many items it was offered in all when it was last noted.
  size: Count = 0,
  // After a minus, what it showed before the latest step that could have rearranged it. Noting the
  // part again empties this.
  last_shown: Map<Int, Offer> = Map(),
  // From the first decline, what each item stood in for at the last tap.
  pockets: List<Pocket>? = none,
}

pub type Cause =
  // It has had a minus, even if plus has since put everything back.
  | minus
  // It has had none, but an arrival would have disturbed it. These foods came first at the time.
  | arrival(firsts: List<Int>)

// How many of a food are in a bag, and how many that makes with those that were handed back.
pub data Offer { kept: Count = 0, offered: Count = 0 }

const blank_part = PartRecord {}

pub fn BagRecord.part(self, group: Group) -> read PartRecord { @parts.get(group) else blank_part }

pub fn BagRecord.edit_part(edit self, group: Group) -> edit PartRecord {
  @parts.get_or_insert(group, blank_part)
}

pub spec fn BagRecord.has_same_part(self, other: BagRecord, group: Group) -> Bool {
  identical(@part(group), other.part(group))
}

pub spec fn BagRecord.has_same_note(self, other: BagRecord, food_id: Int) -> Bool {
  @limits.get(food_id) == other.limits.get(food_id)
    and @offers.get(food_id) == other.offers.get(food_id)
}

pub spec fn BagRecord.differs_only_in_shown(self, other: BagRecord, groups: [Group]) -> Bool {
  identical(self, BagRecord { ..other, parts: @parts }) and every group: Group {
    identical(@part(group), PartRecord { ..other.part(group), last_shown: @part(group).last_shown })
      and (groups.has(group) or @part(group).last_shown == other.part(group).last_shown)
  }
}

// Whether it has a limit on just the same foods as `before`, and none of them is higher.
pub spec fn BagRecord.has_undone_no_minus(self, before: BagRecord) -> Bool {
  every id: Int {
    if before.limits.get(id) is some(kept) {
      @limits.get(id) is some(most) and most <= kept
    } else {
      not @limits.has(id)
    }
  }
}

// Whether it has just the declines of `before`, but for this food's.
pub spec fn BagRecord.has_taken_back(self, before: BagRecord, food_id: Int) -> Bool {
  every id: Int {
    @declines.get(id) == if id == food_id { none } else { before.declines.get(id) }
  }
}

// Whether the part with these foods has been noted, whatever the cause. Once all the foods that
// were noted are off the list, it starts afresh.
pub fn BagRecord.is_noted(self, foods: [Food]) -> Bool {
  foods.any(food => @limits.has(food.id) or @offers.has(food.id))
}

// Why the part with these foods is noted, if it is.
pub fn BagRecord.cause(self, group: Group, foods: [Food]) -> Cause? {
  if not @is_noted(foods) { return none }

  // The earliest versions saved only the foods, and did that only at a minus.
  @part(group).cause else Cause.minus
}

pub fn BagRecord.has_had_minus(self, group: Group, foods: [Food]) -> Bool {
  @cause(group, foods) == :minus
}

pub fn BagRecord.has_declined(self, foods: [Food]) -> Bool {
  foods.any(food => @declines.has(food.id))
}

// How many items the part had when it was last noted or shown, if that was more.
pub fn PartRecord.last_size(self) -> Count {
  max(@size, @last_shown.values().sum(offer => offer.offered))
}

// It's what was kept that is declined. If none was, the tap can only mean that the household wants
// a substitute for what it handed back after all.
pub fn BagRecord.decline(edit self, food_id: Int, offered: Count) {
  claim @declines.has(food_id)
  claim every id: Int {
    if id == food_id and (old @limits).get(id) == 0 {
      not @limits.has(id)
    } else {
      @limits.get(id) == (old @limits).get(id)
    }
  }

  _ = @declines.get_or_insert(food_id, Decline { offered })
  @limits.retain((id, kept) => id != food_id or kept > 0)
}

// Taking all that's offered lifts the limit, so that it can't hold back a later substitute.
pub fn BagRecord.take_only(edit self, food_id: Int, count: Count, offered: Count) {
  claim identical(self, BagRecord { ..old self, limits: @limits, offers: @offers })
  claim if count < offered { @limits.get(food_id) == count } else { not @limits.has(food_id) }
  claim @offers.get(food_id) == ((old @offers).get(food_id) else offered)
  claim every id: Int { id == food_id or @has_same_note(old self, id) }

  _ = @offers.get_or_insert(food_id, offered)
  if count < offered { @limits[food_id] = count } else { @limits.retain((id, _) => id != food_id) }
}
