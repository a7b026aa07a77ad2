// One group's part of a bag, as it's worked out against the rest of the line.
import ./bag_record { Offer }
import ./food { Count }
import ./household { Household }
import ./reserve { Reserve }

pub data Plan {
  // The household at the table is its first.
  reserve: Reserve,
  // Its portion, less any extras that have to wait.
  allowed: Count,
  // How many of each food that household has handed back.
  handed_back: List<Count>,
  // How many items it has lost since its first minus, for want of a substitute.
  missing: Count,
  // How many of each food it would have had if it had turned nothing down.
  first_offer: List<Count>,
}

// The bag has no more of any food than the household kept at a minus.
pub spec fn Plan.is_within_limits(self, household: Household) -> Bool {
  @reserve.line.size > 0 and every at, food in @reserve.foods {
    if household.bag.limits.get(food.id) is some(kept) { @reserve.held[0][at] <= kept }
  }
}

// How many items the bag has, counting those that were handed back.
pub fn Plan.size(self) -> Count { @reserve.held[0].sum() + @handed_back.sum() }

pub fn Plan.offers(self) -> Map<Int, Offer> {
  var offers = Map<Int, Offer>()
  for at, kept in @reserve.held[0] {
    offers[@reserve.foods[at].id] = Offer { kept, offered: kept + @handed_back[at] }
  }

  offers
}
