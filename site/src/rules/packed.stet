// What's in the bag at the table, food by food, so that it can be compared with an earlier one.
import ./food { Count }
import ./household { Household }
import ./shelf { Shelf, has_distinct_foods }

// The name is kept, since the food may be removed from the list while it's still in the bag.
pub data Packed { name: Text, count: Count }

// Foods are known here by their ids.
pub type Packing = Map<Int, Packed>

pub fn packed(shelves: [Shelf], line: [Household]) -> Packing {
  claim if line.size > 0 and has_distinct_foods(shelves) {
    every shelf in shelves { lists_bag(result, shelf, line) }
  }

  var packing = Packing()
  if line.is_empty() { return packing }
  for shelf in shelves {
    if shelf.foods.is_empty() { continue }
    bag = shelf.suggest(line[0], line[1..])
    spec so_far = packing
    for at, food in shelf.foods {
      invariant every id: Int { shelf.has_food(id) or packing.get(id) == so_far.get(id) }
      invariant if has_distinct_foods(shelves) {
        every each, other in shelf.foods[..at] {
          packing.get(other.id) == Packed { name: other.label.name, count: bag[each] }
        }
      }

      packing[food.id] = Packed { name: food.label.name, count: bag[at] }
    }
  }

  packing
}

spec fn lists_bag(packing: Packing, shelf: Shelf, line: [Household]) -> Bool {
  require line.size > 0

  if shelf.suggest(line[0], line[1..]) returns bag {
    every at, food in shelf.foods {
      packing.get(food.id) == Packed { name: food.label.name, count: bag[at] }
    }
  }
}

pub fn count_in_bag(packing: Packing, food_id: Int) -> Count { packing.get(food_id)?.count else 0 }

pub fn differs_in(shelf: Shelf, before: Packing, after: Packing) -> Bool {
  shelf.foods.any(food => after.get(food.id) != before.get(food.id))
}

// How many items of this shelf's foods have to come out of a bag, to make it the one `after`.
pub fn taken_out(shelf: Shelf, before: Packing, after: Packing) -> Count {
  shelf.foods.sum(food => max(0, count_in_bag(before, food.id) - count_in_bag(after, food.id)))
}

// As the bag goes from `before` to `after`, its record goes from `earlier` to `later`. That has
// each food that has changed, now or earlier, as it was before the first change, unless its count
// is back.
pub spec fn records_changes(
  earlier: Packing,
  before: Packing,
  after: Packing,
  later: Packing,
) -> Bool {
  every id: Int {
    if (earlier.get(id) else before.get(id)) is some(first) {
      later.get(id) == if first.count == count_in_bag(after, id) { none } else { some(first) }
    } else {
      not later.has(id)
    }
  }
}

pub fn record_changes(edit was: Packing, before: Packing, after: Packing) {
  claim records_changes(old was, before, after, was)

  for id, first in before {
    invariant every each: Int {
      was.get(each)
        == if (old was).has(each) or _rest.has(each) {
          (old was).get(each)
        } else {
          before.get(each)
        }
    }

    _ = was.get_or_insert(id, first)
  }

  was.retain((id, first) => first.count != count_in_bag(after, id))
}
