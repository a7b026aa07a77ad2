// Which foods a part of a bag holds on to when it's chosen again, so that one that a household has
// begun to go through isn't rearranged. Foods are known here by their ids.
import ./bag_record { BagRecord, Offer }
import ./food { Count, Food, Group, firsts }
import ./reserve { Reserve }

pub data Keeping {
  // How many of each food the household was last offered.
  offers: Map<Int, Count> = Map(),
  // After a minus, a food that isn't among those has to wait for them all.
  is_after_minus: Bool = false,
  // The marked foods that may take the place of an unmarked one even so.
  gives_way_to: List<Int> = [],
  // What it has shown since, which decides among foods that those leave equal.
  last_shown: Map<Int, Offer> = Map(),
}

pub spec fn Keeping.is_blank(self, foods: [Food]) -> Bool {
  not @is_after_minus
    and @last_shown.is_empty()
    and every food in foods { not @offers.has(food.id) }
}

// A part that has had a minus keeps its foods whatever is marked. One that's noted only because of
// an arrival starts afresh under other marks, and gives way to a marked food that's spare. It
// doesn't give way to one that the line needs all of, or an arrival could rearrange it.
pub fn keeping_of(bag: BagRecord, group: Group, reserve: Reserve) -> Keeping {
  (offers, last_shown) = (bag.offers, bag.part(group).last_shown)
  match bag.cause(group, reserve.foods) {
    none => Keeping { last_shown }
    some(:minus) => Keeping { offers, is_after_minus: true, last_shown }
    some(:arrival(noted)) if noted != firsts(reserve.foods) => Keeping {}
    some(:arrival(noted)) => Keeping {
      offers,
      gives_way_to: noted.filter(id => reserve.has_spare(id)),
    }
  }
}

// The reasons for a food to wait, strongest first. The food with the lowest rank gives the bag its
// next item.
pub data Rank {
  waits_for_noted_foods: Bool,
  has_as_many_kept_as_shown: Bool,
  has_as_many_offered_as_shown: Bool,
  is_unmarked: Bool,
  is_beyond_note: Bool,
}

pub Rank is Ordered

// `so_far` is how many of this food the bag has been given already.
pub fn Keeping.rank(self, food: Food, so_far: Offer) -> Rank {
  is_beyond_note = @offers.get(food.id).map(noted => so_far.offered >= noted) else @is_after_minus
  shown = @last_shown.get(food.id) else Offer {}
  Rank {
    waits_for_noted_foods: is_beyond_note and not @gives_way_to.has(food.id),
    has_as_many_kept_as_shown: so_far.kept >= shown.kept,
    has_as_many_offered_as_shown: so_far.offered >= shown.offered,
    is_unmarked: not food.is_marked,
    is_beyond_note,
  }
}
