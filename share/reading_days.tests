import ./schedule { march, march_break }

const weekends = DaysOff { weekdays: [:saturday, :sunday] }

test "weekends aren't reading days" {
  expect count(march(1), march(each(5, 6, 7)), weekends) == 5
  expect count(march(1), march(19), weekends) == 15
  expect count(march(6), march(7), weekends) == 0
}

test "a day that's in two breaks and a weekend is taken off once" {
  days_off = DaysOff { ..weekends, breaks: [march_break(4, 7), march_break(3, 4)] }
  expect count(march(1), march(5), days_off) == 2 and count(march(1), march(12), days_off) == 7
}

test "the days are counted across the whole calendar" {
  first = time.Date { year: 0, month: 1, day: 1 }
  last = time.Date { year: 9999, month: 12, day: 31 }
  expect count(first, last, DaysOff {}) == 3_652_425 and count(last, first, DaysOff {}) == 0
  expect count(first, last, weekends) == 3_652_425 / 7 * 5
}

type Day = Int where -10 <= it <= 50

test "the count matches a walk through the calendar" (
  first: Day,
  last: Day,
  weekdays: List<Weekday>,
  ends: List<(Day, Day)>,
) {
  breaks = ends.map(((a, b)) => march_break(min(a, b), max(a, b)))
  var expected = 0
  for day in first..=last {
    is_in_break = ends.any(((a, b)) => a <= day <= b or b <= day <= a)
    if not is_in_break and not weekdays.has(Weekday.all[(day + 13) % 7]) { expected += 1 }
  }

  expect count(march(first), march(last), DaysOff { weekdays, breaks }) == expected
}
