import ./helpers { day_serving, opening_at }

test "the same month of another year has its own total, and the newest comes first" {
  days = [(1, 0), (2, 365), (4, 30), (8, 1)].map(((households, later)) => {
    day_serving(households, opening_at(24 * later, 0))
  })

  expect month_totals(days).map(total => "{total.month}: {total.households}")
    == ["2028-01: 2", "2027-02: 4", "2027-01: 9"]
  expect month_totals([]).is_empty()
}
