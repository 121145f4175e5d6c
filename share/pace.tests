fn march(day: Int) -> time.Date { time.Date.of(2027, 3, day) else panic("not a day in March") }

test "today and the due date are both days for reading" {
  expect days_left(march(1), march(10)) == 10
  expect days_left(march(10), march(10)) == 1
  expect days_left(march(each(11, 31)), march(10)) == 0
}

test "the days are counted across a new year and a leap day" {
  new_years_eve = time.Date { year: 2027, month: 12, day: 31 }
  expect days_left(new_years_eve, time.Date { year: 2028, month: 3, day: 1 }) == 1 + 31 + 29 + 1
}

test "the pace is rounded up, even for a date far in the future" {
  expect needed(100, 10) == :daily(10) and needed(101, 10) == :daily(11)
  expect needed(1, days_left(march(1), time.Date { year: 9999, month: 12, day: 31 })) == :daily(1)
}

test "a finished book is never overdue" {
  expect needed(0, 0) == :finished and needed(1, 0) == :overdue
}
