fn by_size(rate: Rate) -> List<Int> {
  [1, 2, 3, 4, 5, 9].map(people => rate.portion(Household { ticket: 1, people }, 0))
}

fn by_ticket(rate: Rate, first_turn: Turn) -> List<Int> {
  [1, 2, 3, 4, 5, 6, 7, 8].map(ticket => rate.portion(Household { ticket, people: 6 }, first_turn))
}

test "each rate gives what its label says, rounded up to whole items" {
  expect by_size(:per_household) == [1, 1, 1, 1, 1, 1]
  expect by_size(:per_four) == [1, 1, 1, 1, 2, 3]
  expect by_size(:per_three) == [1, 1, 1, 2, 2, 3]
  expect by_size(:per_two) == [1, 1, 2, 2, 3, 5]
  expect by_size(:two_per_three) == [1, 2, 2, 3, 4, 6]
  expect by_size(:per_person) == [1, 2, 3, 4, 5, 9]
  expect by_size(:three_per_two) == [2, 3, 5, 6, 8, 14]
  expect by_size(:two_each) == [2, 4, 6, 8, 10, 18]
  expect by_size(:three_each) == [3, 6, 9, 12, 15, 27]
}

test "with less than an item each, households take evenly spaced turns" {
  expect by_ticket(:one_in_four, 0) == [1, 0, 0, 0, 1, 0, 0, 0]
  expect by_ticket(:one_in_two, 0) == [1, 0, 1, 0, 1, 0, 1, 0]
  expect by_ticket(:three_in_four, 0) == [1, 1, 1, 0, 1, 1, 1, 0]
}

test "a household that misses one group's turn gets the next group's" {
  expect by_ticket(:one_in_two, 2) == [0, 1, 0, 1, 0, 1, 0, 1]
}
