// Compares what's left on each shelf with what the rest of the day will need at the basic share, to
// warn of a shortage while there's still time to do something about it.
import ./day { Day }
import ./diet { Diet }
import ./food { Group }
import ./forecast { Crowd }
import ./household { Household }
import ./shelf { Shelf }

pub table Status | label: Str {
  extras         | "Extras"
  on_track       | "On track"
  tight          | "Tight"
  stretched      | "Stretched"
  gone           | "All gone"
}

// Too little of a shelf suits the households that have all of these restrictions.
pub data DietGap { diets: List<Diet>, suitable: Int, needed: Int }

pub data Supply {
  key group: Group,
  status: Status,
  left: Int,
  needed: Int,
  // If there's too little, how many more households could have the basic share.
  runs_out_after: Int?,
  gaps: List<DietGap>,
}

pub fn supplies(day: Day, crowd: Crowd) -> List<Supply> {
  arrivals = day.arrivals()
  day.stocked_shelves().map(shelf => supply_of(shelf, crowd, arrivals))
}

pub fn supply_of(shelf: Shelf, crowd: Crowd, arrivals: [Household]) -> Supply {
  (left, needed) = (shelf.left(), basic_needs(shelf, crowd))
  Supply {
    group: shelf.group,
    status: status_of(shelf, needed),
    left,
    needed,
    runs_out_after: if needed > left { households_covered(shelf, crowd) } else { none },
    gaps: diet_gaps(shelf, crowd, arrivals),
  }
}

// Nobody accepts anything from an empty shelf, but the line still needs its share.
fn basic_needs(shelf: Shelf, crowd: Crowd) -> Int {
  if shelf.left() > 0 { return crowd.needs(shelf, shelf.basic) }
  crowd.waiting.sum(household => shelf.basic_share(household))
    + crowd.later_needs(shelf.basic, crowd.to_come)
}

fn status_of(shelf: Shelf, needed: Int) -> Status {
  if shelf.left() == 0 { return :gone }
  if shelf.basic.is_above(shelf.rate) { return :stretched }
  if needed > shelf.left() { return :tight }
  if shelf.rate.is_above(shelf.basic) { :extras } else { :on_track }
}

// This is only asked of a shelf that's short, so if it covers the line, more are expected.
fn households_covered(shelf: Shelf, crowd: Crowd) -> Int {
  var left = shelf.left()
  if left == 0 { return 0 }
  for place, household in crowd.waiting {
    if household.accepts_any(shelf.foods) { left -= shelf.basic_share(household) }
    if left < 0 { return place }
  }

  crowd.waiting.size + left * crowd.to_come / crowd.later_needs(shelf.basic, crowd.to_come)
}

// So that the first arrival's restriction isn't taken to be everyone's, the share of households
// that have it is worked out as if this many more had come without it.
const unrestricted_allowance = 10

fn diet_gaps(shelf: Shelf, crowd: Crowd, arrivals: [Household]) -> List<DietGap> {
  restrictions = Set.of(arrivals.map(household => diets_that_matter(shelf, household)))
  var gaps = List<DietGap>()
  for diets in restrictions {
    if diets.is_empty() { continue }
    suitable =
      shelf.foods.sum(food => if diets.all(diet => food.suits(diet)) { food.left } else { 0 })
    seen = arrivals.count(household => has_all(household, diets))
    later = crowd.to_come * seen / (arrivals.size + unrestricted_allowance)
    waiting = crowd.waiting.filter(household => has_all(household, diets))
    needed =
      waiting.sum(household => shelf.basic_share(household)) + crowd.later_needs(shelf.basic, later)
    if needed > suitable { gaps.push(DietGap { diets, suitable, needed }) }
  }

  gaps
}

fn diets_that_matter(shelf: Shelf, household: Household) -> List<Diet> {
  Diet.all.filter(diet => {
    household.diets.has(diet) and shelf.foods.any(food => food.left > 0 and not food.suits(diet))
  })
}

fn has_all(household: Household, diets: [Diet]) -> Bool {
  diets.all(diet => household.diets.has(diet))
}
