import tasks

fn days(first: DayNumber, last: DayNumber) -> Period { Period { first, last } }

expect without([days(1, 9)], [days(4, 5)]) == [days(1, 3), days(6, 9)]
expect without([days(1, 9)], [days(9, 20), days(0, 1)]) == [days(2, 8)]
expect without([days(1, last_day)], [days(1, last_day)]).is_empty()
expect overlap([days(1, 5)], [days(5, 9)]) == [days(5, 5)]
expect overlap([days(1, 5)], [days(6, 9)]).is_empty()
expect without([days(1, 3), days(4, 9)], [days(6, 6)]) == [days(1, 3), days(4, 5), days(7, 9)]

expect merged([days(9, last_day), days(4, 7), days(1, 3), days(5, 6)])
  == [days(1, 7), days(9, last_day)]

expect are_in_order([days(1, 5), days(6, 9)]) and not are_in_order([days(1, 5), days(5, 9)])

test "a period is written as dates, and one with no end has no `through`" {
  expect json.encode(days(0, 31)) == `{"from":"1970-01-01","through":"1970-02-01"}`
  expect json.encode(days(0, last_day)) == `{"from":"1970-01-01"}`
  expect json.try_decode<Period>(`{"from":"1970-01-01","through":"9999-12-31"}`)
    == days(0, last_day)
  expect json.try_decode<Period>(`{"from":"1970-01-02","through":"1970-01-01"}`) is none
}

test "a period reads back as it was written" (period: Period) {
  expect json.try_decode<Period>(json.encode(period)) == period
}

test "periods stay in order" (cuts: List<Period>, others: List<Period>) {
  periods = without([days(-719_528, last_day)], cuts)
  expect are_in_order(periods) and are_in_order(overlap(periods, others))
}

// A test's CPU time is counted in steps, so this doesn't depend on the machine.
test "two long lists are compared quickly" {
  odd = List.filled_by(50_000, i => days(DayNumber(2 * i + 1), DayNumber(2 * i + 1)))
  sizes = tasks.isolated(limits: tasks.Limits { cpu: :total(250ms) }, () => {
    even = without([days(0, 99_999)], odd)
    (even.size, overlap(even, odd).size, merged(even + odd).size)
  })

  expect sizes == (50_000, 0, 1)
}
