import ./diet { Diet }
import ./helpers { food_of, home }
import ./household { Household }

fn beans(left: Count, rate: Rate = :per_two) -> Shelf {
  Shelf { group: :protein, foods: [food_of(0, "Beans", left)], basic: :per_two, rate }
}

// These need 48 items at one per household, 68 at one per three, 84 at one per two, 116 at two per
// three, 148 at one per person and 232 at three per two. A quiet day would have 41 of them, and a
// busy one 63.
const coming = Crowd { waiting: [], to_come: 48 }

test "a fresh rate is the basic share if that will last, and extras need room to spare" {
  expect fresh_rate(beans(83), coming) == :per_three
  expect fresh_rate(beans(84), coming) == :per_two
  expect fresh_rate(beans(152), coming) == :per_two
  expect fresh_rate(beans(153), coming) == :two_per_three
  expect fresh_rate(beans(24), coming) == :one_in_two
  expect fresh_rate(beans(9999), coming) == :three_per_two
}

test "a rate stays put through a wide swing" {
  for left in 72..=152 { expect next_rate(beans(left), coming, true) == :per_two }
}

test "a rate that won't last comes down at once, and as far as it has to" {
  expect next_rate(beans(71), coming, false) == :per_three
  expect next_rate(beans(24), coming, false) == :one_in_two
}

test "extras wait until the rate has settled, but a basic share doesn't" {
  expect next_rate(beans(153), coming, false) == :per_two
  expect next_rate(beans(153), coming, true) == :two_per_three
  expect next_rate(beans(153, rate: :per_household), coming, false) == :per_two
  expect next_rate(beans(90, rate: :per_household), coming, false) == :per_household
}

test "a delivery restores the basic share as soon as it covers the forecast" {
  expect rate_after_news(beans(84, rate: :per_household), coming) == :per_two
  expect rate_after_news(beans(72), coming) == :per_two
  expect rate_after_news(beans(71), coming) == :per_three
}

test "the last household isn't sent away with less than is there" {
  last = Crowd { waiting: [home(1, 8)], to_come: 0 }
  expect next_rate(beans(3, rate: :one_in_four), last, false) == :per_two
}

test "a new rate isn't changed again until something else changes" (
  left: u8,
  rate: Rate,
  to_come: u8,
  is_settled: Bool,
) {
  crowd = Crowd { waiting: [home(1, 2), home(2, 5), home(3, 1)], to_come }
  first = next_rate(beans(left, rate: rate), crowd, is_settled)
  expect next_rate(beans(left, rate: first), crowd, is_settled) == first
}

type Few = Int where 0 <= it <= 6
type Choice = bread | rice | both | neither
type Reason = restriction | decline | minus

// What this household would take, and why it won't take the rest.
data Taker { more_people: Few, choice: Choice, reason: Reason }

fn Taker.household(self, ticket: Size) -> Household {
  var household = home(ticket + 1, 1 + @more_people)
  for id, (only, diet) in [(Choice.bread, Diet.no_gluten), (:rice, :no_soy)] {
    if @choice == only or @choice == :both { continue }
    match @reason {
      :restriction => household.diets.push(diet)
      :decline => household.decline(id, 1)
      :minus => household.take_only(id, 0, 1)
    }
  }

  household
}

fn Taker.within_reach(self, bread: Few, rice: Few) -> Int {
  match @choice {
    :bread => bread
    :rice => rice
    :both => bread + rice
    :neither => 0
  }
}

test "the last households get the highest portion that lasts, counting only what each could take" (
  bread: Few,
  rice: Few,
  takers: [Taker; 3],
  rate: Rate,
) {
  foods = [
    food_of(0, "Bread", bread, contains: [:gluten]),
    food_of(1, "Rice", rice, contains: [:soy]),
  ]
  shelf = Shelf { group: :grains, foods, basic: :per_two, rate }
  waiting = List<Household>.filled_by(takers.size, place => takers[place].household(place))

  var highest = Rate.one_in_four
  for each in Rate.all[..Int(Rate.three_per_two) + 1] {
    var needed = 0
    for place, taker in takers {
      portion = each.portion(waiting[place], 0)
      if not each.is_above(:per_two) {
        needed += min(portion, taker.within_reach(bread, rice))
      } else if waiting[place].accepts_any(foods) {
        needed += portion
      }
    }

    if needed <= bread + rice { highest = each }
  }

  crowd = Crowd { waiting, to_come: 0 }
  expect fresh_rate(shelf, crowd) == highest
  if bread + rice > 0 and not rate.is_above(:three_per_two) {
    expect next_rate(shelf, crowd, true) == highest
  }
}
