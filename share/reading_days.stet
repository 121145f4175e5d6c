// How many days are left for reading. A due date can be centuries away, so this takes whole weeks
// and whole breaks at a time. It works in day numbers, and a range of them leaves out its `end`.
import time
import ./schedule { DaysOff, Weekday }

// Counts both `first` and `last`.
pub fn count(first: time.Date, last: time.Date, days_off: DaysOff) -> Int {
  claim result == first.through(last).count(date => not days_off.has(date))

  // With no days off, a student has time left on the due date itself, and none after it.
  claim if days_off == DaysOff {} { (result > 0) == (first <= last) }

  start = Int(first.day_number())
  end = max(start, last.day_number() + 1)
  breaks =
    days_off.breaks.map(it => Days { start: it.first.day_number(), end: it.last.day_number() + 1 })
  count_between_breaks(start, end, days_off.weekdays, breaks.sorted_by(it => it.start))
}

data Days { start: Int, end: Int }

// `breaks` are in order of their starts.
fn count_between_breaks(start: Int, end: Int, weekdays_off: [Weekday], breaks: [Days]) -> Int {
  var total = 0, next = start
  for days in breaks {
    stop = days.start.clamp(next, end)
    total += count_by_weeks(next, stop, weekdays_off)
    next = days.end.clamp(stop, end)
  }

  total + count_by_weeks(next, end, weekdays_off)
}

fn count_by_weeks(start: Int, end: Int, weekdays_off: [Weekday]) -> Int {
  weeks = (end - start) / 7
  rest = count_by_days(start + weeks * 7, end, weekdays_off)
  if weeks == 0 { rest } else { weeks * count_by_days(start, start + 7, weekdays_off) + rest }
}

fn count_by_days(start: Int, end: Int, weekdays_off: [Weekday]) -> Int {
  var total = 0
  for day in start..end {
    if not is_weekday_off(day, weekdays_off) { total += 1 }
  }

  total
}

// Day 0 was a Thursday.
fn is_weekday_off(day: Int, weekdays_off: [Weekday]) -> Bool {
  weekdays_off.any(weekday => Int(weekday) == (day + 3).floor_mod(7))
}
