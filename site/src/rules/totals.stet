// The day's totals, and how evenly the food was spread along the line.
import csv
import fields
import ./day { Day, Visit }

pub data Totals {
  households: Int,
  people: Int,
  given: Int,
  declined: Int,
  left: Int,
  // The households that left the line, or were still in it when the day closed.
  unserved: Int,
}

pub fn totals(day: Day) -> Totals {
  claim result.households == day.visits.size
  claim result.people == day.visits.sum(visit => visit.household.people)

  // Every ticket is counted once, as served or not, but for those still waiting on an open day.
  claim result.households + result.unserved
    == day.last_ticket - if day.phase == :closed { 0 } else { day.line.size }

  // What's given out is what the households received.
  claim result.given == day.visits.sum(visit => visit.items.sum())

  // The food table's columns add up to these.
  claim if food_totals(day) returns rows {
    result.given == rows.sum(row => row.given)
      and result.declined == rows.sum(row => row.declined)
      and result.left == rows.sum(row => row.left)
  }

  proof shelves_add_up(day, day.shelves.size)
  Totals {
    households: day.visits.size,
    people: day.visits.sum(visit => visit.household.people),
    given: day.shelves.sum(shelf => shelf.given()),
    declined: day.shelves.sum(shelf => shelf.foods.sum(food => food.declined)),
    left: day.shelves.sum(shelf => shelf.left()),
    unserved: day.gone.size + if day.phase == :closed { day.line.size } else { 0 },
  }
}

// The books balance for each group, so they do for the first few groups together.
proof fn shelves_add_up(day: Day, groups: Size) {
  require groups <= day.shelves.size
  claim day.shelves[..groups].sum(shelf => shelf.foods.sum(food => food.given))
    == day.visits.sum(visit => visit.items[..groups].sum())

  if groups > 0 { shelves_add_up(day, groups - 1) }
}

pub data FoodTotal { id: Int, name: Text, group: Text, given: Int, declined: Int, left: Int }
pub FoodTotal is fields.Fields

pub fn food_totals(day: Day) -> List<FoodTotal> {
  // Each food has one row, with its own counts.
  claim result.size == day.shelves.sum(shelf => shelf.foods.size)
  claim every shelf in day.shelves {
    every food in shelf.foods {
      any row in result {
        (row.id, row.name, row.group) == (food.id, food.label.name, shelf.group.label)
          and row.given == food.given
          and row.declined == food.declined
          and row.left == food.left
      }
    }
  }

  claim result.sum(row => row.given)
    == day.shelves.sum(shelf => shelf.foods.sum(food => food.given))
  claim result.sum(row => row.declined)
    == day.shelves.sum(shelf => shelf.foods.sum(food => food.declined))
  claim result.sum(row => row.left) == day.shelves.sum(shelf => shelf.foods.sum(food => food.left))

  var rows = List<FoodTotal>()
  for shelf in day.shelves {
    for food in shelf.foods {
      rows.push(FoodTotal {
        id: food.id,
        name: food.label.name,
        group: shelf.group.label,
        given: food.given,
        declined: food.declined,
        left: food.left,
      })
    }
  }

  rows
}

// What these households took, as a percentage of their basic shares, to the nearest whole number.
pub fn percent_of_basic(visits: [Visit]) -> Int {
  basic = visits.sum(visit => visit.basic_share)
  if basic == 0 { return 0 }
  (100 * visits.sum(visit => visit.items.sum()) + basic / 2) / basic
}

// The front, the middle and the end of the line, once there's a household for each.
pub fn thirds(visits: [Visit]) -> (Int, Int, Int)? {
  third = visits.size / 3
  if third == 0 { return none }
  end = visits.size - third
  (
    percent_of_basic(visits[..third]),
    percent_of_basic(visits[third..end]),
    percent_of_basic(visits[end..]),
  )
}

pub fn spreadsheet(day: Day) -> Text {
  sums = totals(day)
  var sheet = csv.Writer.for_people(',')
  sheet.write_row(["Households served", "{sums.households}", "", "", ""])
  sheet.write_row(["People served", "{sums.people}", "", "", ""])
  sheet.write_row(["Households not served", "{sums.unserved}", "", "", ""])
  sheet.write_row(["Food", "Group", "Given out", "Declined", "Left"])
  for food in food_totals(day) {
    sheet.write_row([food.name, food.group, "{food.given}", "{food.declined}", "{food.left}"])
  }

  sheet.write_row(["All food", "", "{sums.given}", "{sums.declined}", "{sums.left}"])

  // Excel needs this mark to read the file as UTF-8.
  "\u{feff}{sheet.take_text()}"
}
