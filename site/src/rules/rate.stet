// The ladder of rates that a food group can be handed out at. A rate turns a household's size into
// a whole number of items. One rung is the group's basic share, and the rungs above it give extras.
import ./food { Count }
import ./household { Household, People }

// `turns` is how many households in every four get anything. It's under four only when there's less
// than an item for each household, and taking turns is all that gets some to the end of the line.
// A rate with no `people` is the same for a household of any size.
pub table Rate  | label: Str                  | turns: Int | items: Int | people: Int? {
  one_in_four   | "1 for every 4th household" | 1          | 1          | none
  one_in_two    | "1 for every 2nd household" | 2          | 1          | none
  three_in_four | "1 for 3 households in 4"   | 3          | 1          | none
  per_household | "1 per household"           | 4          | 1          | none
  per_four      | "1 per 4 people"            | 4          | 1          | 4
  per_three     | "1 per 3 people"            | 4          | 1          | 3
  per_two       | "1 per 2 people"            | 4          | 1          | 2
  two_per_three | "2 per 3 people"            | 4          | 2          | 3
  per_person    | "1 per person"              | 4          | 1          | 1
  three_per_two | "3 per 2 people"            | 4          | 3          | 2
  two_each      | "2 per person"              | 4          | 2          | 1
  three_each    | "3 per person"              | 4          | 3          | 1
}

pub const full_turns = 4

pub type Turn = Int where 0 <= it < full_turns

// A basic share leaves no household out.
pub type Basic = Rate where it.turns == full_turns

pub fn Rate.is_above(self, other: Rate) -> Bool { Int(self) > Int(other) }

// What a household of this size gets when it's its turn. A part of an item is rounded up.
pub fn Rate.items_for(self, people: People) -> Count {
  claim result >= 1

  // It's the fewest whole items that give everyone the rate.
  claim if @people is some(sharing) { (result - 1) * sharing < people * @items <= result * sharing }

  if @people is some(sharing) { (people * @items).ceil_div(sharing) } else { @items }
}

// `first_turn` is where in the round of four this rate's turns begin.
pub fn Rate.portion(self, household: Household, first_turn: Turn) -> Count {
  claim if @turns == full_turns { result == @items_for(household.people) }

  is_its_turn = (place_in_round(household) - first_turn).floor_mod(full_turns) < @turns
  if is_its_turn { @items_for(household.people) } else { 0 }
}

// Tickets are ranked 0, 2, 1, 3, so that the turns are spread along the line at every rate.
fn place_in_round(household: Household) -> Turn {
  match household.ticket % full_turns {
    1 => 0
    2 => 2
    3 => 1
    else => 3
  }
}

pub proof fn a_higher_rate_never_gives_less(low: Rate, high: Rate, home: Household, first: Turn) {
  claim if high.is_above(low) { high.portion(home, first) >= low.portion(home, first) }
}

pub proof fn a_larger_household_never_gets_less(rate: Rate, few: People, many: People) {
  claim if many > few { rate.items_for(many) >= rate.items_for(few) }
}
