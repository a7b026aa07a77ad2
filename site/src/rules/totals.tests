import ./food { Count }
import ./helpers { home }

fn visits_of(counts: [Count]) -> List<Visit> {
  counts.map(count => Visit { household: home(1, 1), items: [count], basic_share: 3 })
}

test "the ends of the line are the same size, and the middle has the rest" {
  expect thirds(visits_of([3, 3])) is none
  expect thirds(visits_of([6, 3, 3, 2, 1, 2, 1, 1])) == (150, 67, 33)
}
