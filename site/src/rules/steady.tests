import ./diet { Diet, Ingredient }
import ./food { Food }
import ./helpers { food_of, home }
import ./household { Household }

fn beans(left: Count, rate: Rate = :per_two) -> Shelf {
  Shelf { group: :protein, foods: [food_of(0, "Beans", left)], basic: :per_two, rate }
}

// These need 48 items at one per household, 68 at one per three, 84 at one per two, 116 at two per
// three, 148 at one per person and 232 at three per two. A quiet day would have 41 of them, and a
// busy one 63.
const coming = Crowd { waiting: [], to_come: 48 }

test "a fresh rate is the basic share if that will last, and extras need room to spare" {
  expect fresh_rate(beans(83), coming) == :per_three
  expect fresh_rate(beans(84), coming) == :per_two
  expect fresh_rate(beans(152), coming) == :per_two
  expect fresh_rate(beans(153), coming) == :two_per_three
  expect fresh_rate(beans(24), coming) == :one_in_two
  expect fresh_rate(beans(9999), coming) == :three_per_two
}

test "a rate stays put through a wide swing" {
  for left in 72..=152 { expect next_rate(beans(left), coming, true) == :per_two }
}

test "a rate that won't last comes down at once, and as far as it has to" {
  expect next_rate(beans(71), coming, false) == :per_three
  expect next_rate(beans(24), coming, false) == :one_in_two
}

test "extras wait until the rate has settled, but a basic share doesn't" {
  expect next_rate(beans(153), coming, false) == :per_two
  expect next_rate(beans(153), coming, true) == :two_per_three
  expect next_rate(beans(153, rate: :per_household), coming, false) == :per_two
  expect next_rate(beans(90, rate: :per_household), coming, false) == :per_household
}

test "a delivery restores the basic share as soon as it covers the forecast" {
  expect rate_after_news(beans(84, rate: :per_household), coming) == :per_two
  expect rate_after_news(beans(72), coming) == :per_two
  expect rate_after_news(beans(71), coming) == :per_three
}

test "the last household isn't sent away with less than is there" {
  last = Crowd { waiting: [home(1, 8)], to_come: 0 }
  expect next_rate(beans(3, rate: :one_in_four), last, false) == :per_two
}

test "a new rate isn't changed again until something else changes" (
  left: u8,
  rate: Rate,
  to_come: u8,
  is_settled: Bool,
) {
  crowd = Crowd { waiting: [home(1, 2), home(2, 5), home(3, 1)], to_come }
  first = next_rate(beans(left, rate: rate), crowd, is_settled)
  expect next_rate(beans(left, rate: first), crowd, is_settled) == first
}

type Few = Int where 0 <= it <= 6
type Reason = restriction | decline | minus

// A set of the three foods, with a bit for each.
type Foods = Int where 0 <= it <= 7

const unsuitable: List<(Ingredient, Diet)> = [
  (:gluten, :no_gluten), (:soy, :no_soy), (:egg, :no_egg),
]

// What this household would take, and why it won't take the rest.
data Taker { more_people: Few, choice: Foods, reason: Reason }

fn Taker.household(self, ticket: Size) -> Household {
  var household = home(ticket + 1, 1 + @more_people)
  for id, (_, diet) in unsuitable {
    if (@choice >> id) & 1 == 1 { continue }
    match @reason {
      :restriction => household.diets.push(diet)
      :decline => household.bag.decline(id, 1)
      :minus => household.bag.take_only(id, 0, 1)
    }
  }

  household
}

fn left_of(stock: [Few], foods: Foods) -> Int {
  var left = 0
  for id, count in stock {
    if (foods >> id) & 1 == 1 { left += count }
  }

  left
}

// Each household counts for no more than is left of its foods. Whichever foods are picked, short of
// all that are left, those that can take nothing else count together for no more than those.
fn counted(stock: [Few], takers: [Taker], portions: [Int]) -> Int {
  var fewest = portions.sum()
  for foods in 0..8 {
    if left_of(stock, Foods(foods)) == left_of(stock, 7) { continue }
    var count = left_of(stock, Foods(foods))
    for place, taker in takers {
      if left_of(stock, Foods(taker.choice & ~foods)) > 0 {
        count += min(portions[place], left_of(stock, taker.choice))
      }
    }

    fewest = min(fewest, count)
  }

  fewest
}

test "the last households get the highest portion that lasts, counting only what they could take" (
  stock: [Few; 3],
  takers: [Taker; 5],
  rate: Rate,
) {
  foods =
    List<Food>.filled_by(3, id => food_of(id, "Food", stock[id], contains: [unsuitable[id].0]))
  shelf = Shelf { group: :grains, foods, basic: :per_two, rate }
  waiting = List<Household>.filled_by(takers.size, place => takers[place].household(place))

  var highest = Rate.one_in_four
  for each in Rate.all[..Int(Rate.three_per_two) + 1] {
    portions =
      waiting.map(home => if home.accepts_any(foods) { Int(each.portion(home, 0)) } else { 0 })
    needed = if each.is_above(:per_two) { portions.sum() } else { counted(stock, takers, portions) }
    if needed <= shelf.left() { highest = each }
  }

  crowd = Crowd { waiting, to_come: 0 }
  expect fresh_rate(shelf, crowd) == highest
  if shelf.left() > 0 and not rate.is_above(:three_per_two) {
    expect next_rate(shelf, crowd, true) == highest
  }
}

test "however many wait who can't eat a food, those who can aren't cut while it covers them" (
  sizes: [Few; 3],
  rice: Few,
  behind: [Few; 8],
  rate: Rate,
) {
  var waiting = List<Household>()
  for more in sizes { waiting.push(home(waiting.size + 1, 1 + more)) }
  bread = waiting.sum(household => (household.people + 1) / 2)
  for more in behind {
    waiting.push(home(waiting.size + 1, 1 + more, diets: [:no_gluten]))
  }

  foods = [food_of(0, "Bread", bread, contains: [:gluten]), food_of(1, "Rice", rice)]
  shelf = Shelf { group: :grains, foods, basic: :per_two, rate }
  expect not Rate.per_two.is_above(next_rate(shelf, Crowd { waiting, to_come: 0 }, false))
}

test "one household's minus doesn't limit the others that would take the same foods" {
  foods = [food_of(0, "Bread", 1, contains: [:gluten]), food_of(1, "Rice", 5)]
  shelf = Shelf { group: :grains, foods, basic: :per_two, rate: :per_two }
  var first = home(1, 4, diets: [:no_gluten])
  first.bag.take_only(1, 1, 2)
  crowd = Crowd { waiting: [first, home(2, 4, diets: [:no_gluten])], to_come: 0 }
  expect crowd.capped_portions_in_line(shelf, :per_two) == 4
}

test "households that between them are short of every food are still cut" {
  foods = [
    food_of(0, "Chicken", 6, contains: [:meat]),
    food_of(1, "Peanut butter", 6, contains: [:nuts]),
  ]
  shelf = Shelf { group: :protein, foods, basic: :per_two, rate: :per_two }
  waiting = List<Household>.filled_by(12, place => {
    home(place + 1, 4, diets: [if place < 6 { Diet.vegetarian } else { Diet.no_nuts }])
  })

  expect next_rate(shelf, Crowd { waiting, to_come: 0 }, false) == :per_four
}
