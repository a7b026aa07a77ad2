// Compares what's left on each shelf with what the rest of the day will need at the basic share, to
// warn of a shortage while there's still time to do something about it.
import ./day { Day }
import ./diet { Diet }
import ./food { Group }
import ./forecast { Crowd }
import ./household { Household }
import ./reserve { set_aside }
import ./shelf { Shelf }

pub table Status | label: Str {
  extras         | "Extras"
  on_track       | "On track"
  tight          | "Tight"
  stretched      | "Stretched"
  gone           | "All gone"
}

// Too little of a shelf suits the households that have any one of these sets of restrictions.
pub data DietGap { restrictions: List<List<Diet>>, suitable: Int, needed: Int }

pub data Supply {
  key group: Group,
  status: Status,
  left: Int,
  needed: Int,
  // If there's too little, how many more households could have the basic share.
  runs_out_after: Int?,
  gaps: List<DietGap>,
}

pub fn supplies(day: Day, crowd: Crowd) -> List<Supply> {
  arrivals = day.arrivals()
  day.stocked_shelves().map(shelf => supply_of(shelf, crowd, arrivals))
}

pub fn supply_of(shelf: Shelf, crowd: Crowd, arrivals: [Household]) -> Supply {
  (left, needed) = (shelf.left(), basic_needs(shelf, crowd))
  Supply {
    group: shelf.group,
    status: status_of(shelf, needed),
    left,
    needed,
    runs_out_after: if needed > left { households_covered(shelf, crowd) } else { none },
    gaps: diet_gaps(shelf, crowd, arrivals),
  }
}

// Nobody accepts anything from an empty shelf, but the line still needs its share.
fn basic_needs(shelf: Shelf, crowd: Crowd) -> Int {
  if shelf.left() > 0 { return crowd.whole_portions_in_all(shelf, shelf.basic) }
  crowd.waiting.sum(household => shelf.basic_share(household))
    + crowd.whole_portions_to_come(shelf.basic, crowd.to_come)
}

fn status_of(shelf: Shelf, needed: Int) -> Status {
  if shelf.left() == 0 { return :gone }
  if shelf.basic.is_above(shelf.rate) { return :stretched }
  if needed > shelf.left() { return :tight }
  if shelf.rate.is_above(shelf.basic) { :extras } else { :on_track }
}

// This is only asked of a shelf that's short, so if it covers the line, more are expected.
fn households_covered(shelf: Shelf, crowd: Crowd) -> Int {
  var left = shelf.left()
  if left == 0 { return 0 }
  for place, household in crowd.waiting {
    if household.accepts_any(shelf.foods) { left -= shelf.basic_share(household) }
    if left < 0 { return place }
  }

  crowd.waiting.size
    + left * crowd.to_come / crowd.whole_portions_to_come(shelf.basic, crowd.to_come)
}

// So that the first arrival's restriction isn't taken to be everyone's, the share of households
// that have it is worked out as if this many more had come without it.
const unrestricted_allowance = 10

fn diet_gaps(shelf: Shelf, crowd: Crowd, arrivals: [Household]) -> List<DietGap> {
  var gaps = List<DietGap>()
  for pool in Set.of(arrivals.map(household => edible_by(shelf, [household]))) {
    if gap_in(pool, shelf, crowd, arrivals) is some(gap) { gaps.push(gap) }
  }

  // Households that each have enough to choose from can still be short together.
  if gaps.is_empty()
      and gap_in(contested(shelf, crowd.waiting), shelf, crowd, arrivals) is some(gap) {
    gaps.push(gap)
  }

  gaps
}

// The ids of some of the foods in stock.
type Pool = List<Int>

fn edible_by(shelf: Shelf, households: [Household]) -> Pool {
  shelf.foods
    .filter(food => food.left > 0 and households.any(home => home.can_eat(food)))
    .map(food => food.id)
}

// Compares these foods with the needs of every household that can eat nothing else.
fn gap_in(pool: Pool, shelf: Shelf, crowd: Crowd, arrivals: [Household]) -> DietGap? {
  rest = shelf.foods.filter(food => food.left > 0 and not pool.has(food.id))

  // A shortage of the whole group has its own warning.
  if rest.is_empty() { return none }

  seen = arrivals.filter(home => not rest.any(food => home.can_eat(food)))
  waiting = crowd.waiting.filter(home => not rest.any(food => home.can_eat(food)))
  later = crowd.to_come * seen.size / (arrivals.size + unrestricted_allowance)
  needed =
    waiting.sum(home => shelf.basic_share(home)) + crowd.whole_portions_to_come(shelf.basic, later)
  suitable = shelf.left() - rest.sum(food => food.left)
  if needed <= suitable { return none }
  DietGap { restrictions: name_restrictions(shelf, seen), suitable, needed }
}

// The foods that the line would run out of: those that a household that's left short can eat, and
// in turn those of any household that has some of them set aside.
fn contested(shelf: Shelf, waiting: [Household]) -> Pool {
  line = waiting.map(household => household.on_arrival())
  shares = line.map(household => shelf.basic_share(household))
  held = set_aside(shelf.foods, line, shares).held

  var pool = Pool()
  loop {
    var competing = List<Household>()
    for place, household in line {
      var is_competing = held[place].sum() < shares[place]
      for at, food in shelf.foods {
        if held[place][at] > 0 and pool.has(food.id) { is_competing = true }
      }

      if is_competing { competing.push(household) }
    }

    wider = edible_by(shelf, competing)
    if wider == pool { return pool }
    pool = wider
  }
}

// Where "No gluten" is named, "No gluten + No nuts" goes without saying.
fn name_restrictions(shelf: Shelf, households: [Household]) -> List<List<Diet>> {
  var all = List<List<Diet>>()
  for household in households {
    diets = diets_that_matter(shelf, household)
    if not all.has(diets) { all.push(diets) }
  }

  all.filter(diets => not all.any(fewer => fewer != diets and fewer.all(diet => diets.has(diet))))
}

fn diets_that_matter(shelf: Shelf, household: Household) -> List<Diet> {
  Diet.all.filter(diet => {
    household.diets.has(diet) and shelf.foods.any(food => food.left > 0 and not food.suits(diet))
  })
}
