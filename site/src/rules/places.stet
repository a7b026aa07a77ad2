// Which items in a part of a bag are substitutes, and for what. Foods are known here by their ids.
import ./food { Count }
import ./household { Offer }

// Room for one item. `food` is what's in it, even if that was handed back, and `declined` has the
// foods that were in it until they were declined, earliest first.
pub data Place { food: Int?, declined: List<Int> = [] }

pub fn Place.is_substitute(self) -> Bool { not @declined.is_empty() }

// Of a food's items, a substitute is the first to be lost or handed back. A place that was already
// empty is the last to be filled.
fn Place.rank(self) -> (Bool, Bool) { (@food is none, @is_substitute()) }

// The places in this bag. Each keeps its food if it can, and any that can't gets one of the items
// that are over. If there are too few, it's a substitute that's missing.
pub fn refilled(places: [Place], bag: Map<Int, Offer>) -> List<Place> {
  ranked = places.sorted_by(place => place.rank())
  var filled = List<Place>(), over = List<Int>()
  for at, place in ranked {
    offer = place.food.map(id => bag.get(id) else Offer {}) else Offer {}
    is_kept = count_holding(ranked[..at], place.food) < offer.kept
    is_handed_back = count_holding(ranked[at + 1..], place.food) < offer.offered - offer.kept
    filled.push(if is_kept or is_handed_back { place } else { Place { ..place, food: none } })
  }

  for id, offer in bag { over.grow_by(offer.offered - count_holding(filled, id), id) }
  for edit place in filled {
    if place.food is none and not over.is_empty() { place.food = over.remove(0) }
  }

  filled.retain(place => place.food is not none or place.is_substitute())
  filled + over.map(id => Place { food: id })
}

fn count_holding(places: [Place], food: Int?) -> Count { places.count(place => place.food == food) }

// Whether there's a substitute among this many items of a food that the household has kept.
pub fn keeps_substitute(places: [Place], food_id: Int, kept: Count) -> Bool {
  kept > places.count(place => place.food == food_id and not place.is_substitute())
}

// Empties the places of a food that has been declined, but for this many that were handed back.
pub fn vacate(edit places: List<Place>, food_id: Int, handed_back: Count) {
  var due = count_holding(places, food_id) - handed_back
  places.sort_by(place => place.rank())
  for edit place in places {
    if place.food != food_id or due <= 0 { continue }
    place = Place { food: none, declined: place.declined + [food_id] }
    due -= 1
  }
}

// Takes back a decline of this food. If it's back in this place, whatever stood in for it has gone.
pub fn Place.offer_again(edit self, food_id: Int, is_back: Bool) {
  at = @declined.find(food_id) else return
  if is_back {
    @food = food_id
    @declined.truncate(at)
  } else {
    _ = @declined.remove(at)
  }
}
