// How many days are left for reading. A due date can be centuries away, so this takes whole weeks
// and whole breaks at a time. It works in day numbers, and a range of them leaves out its `end`.
import time
import ./schedule { DaysOff, Weekday }

// Counts both `first` and `last`.
pub fn count(first: time.Date, last: time.Date, days_off: DaysOff) -> Int {
  claim result == first.through(last).count(date => not days_off.has(date))

  // With no days off, a student has time left on the due date itself, and none after it.
  claim if days_off == DaysOff {} { (result > 0) == (first <= last) }

  start = Int(first.day_number())
  end = max(start, last.day_number() + 1)
  breaks = days_off.breaks
    .map(it => Days { start: it.first.day_number(), end: it.last.day_number() + 1 })
    .sorted_by(it => it.start)

  prove every date: time.Date {
    is_reading_day(date.day_number(), days_off.weekdays, breaks) == not days_off.has(date)
  }

  prove first.through(last).map(date => Int(date.day_number())) == range_list(start, end)
  count_between_breaks(start, end, days_off.weekdays, breaks)
}

data Days { start: Int, end: Int }

// Day 0 was a Thursday.
spec fn is_open_weekday(day: Int, weekdays_off: [Weekday]) -> Bool {
  every weekday in weekdays_off { (day + 3 - Int(weekday)) % 7 != 0 }
}

spec fn is_reading_day(day: Int, weekdays_off: [Weekday], breaks: [Days]) -> Bool {
  is_open_weekday(day, weekdays_off) and every it in breaks { day < it.start or day >= it.end }
}

spec fn reading_days(start: Int, end: Int, weekdays_off: [Weekday], breaks: [Days]) -> Int {
  range_list(start, end).count(day => is_reading_day(day, weekdays_off, breaks))
}

spec fn open_weekdays(start: Int, end: Int, weekdays_off: [Weekday]) -> Int {
  range_list(start, end).count(day => is_open_weekday(day, weekdays_off))
}

fn count_between_breaks(start: Int, end: Int, weekdays_off: [Weekday], breaks: [Days]) -> Int {
  proved require start <= end and breaks.is_sorted_by(it => it.start)
  claim result == reading_days(start, end, weekdays_off, breaks)

  var total = 0, next = start
  for done, days in breaks {
    invariant start <= next <= end and total == reading_days(start, next, weekdays_off, breaks)
    invariant next == end or every it in breaks[..done] { it.end <= next }

    stop = days.start.clamp(next, end)
    total += count_by_weeks(next, stop, weekdays_off)
    proof range_list_join(start, next, stop)
    prove reading_days(next, stop, weekdays_off, breaks) == open_weekdays(next, stop, weekdays_off)
    next = days.end.clamp(stop, end)
    proof range_list_join(start, stop, next)
    prove reading_days(stop, next, weekdays_off, breaks) == 0
  }

  proof range_list_join(start, next, end)
  total + count_by_weeks(next, end, weekdays_off)
}

fn count_by_weeks(start: Int, end: Int, weekdays_off: [Weekday]) -> Int {
  proved require start <= end
  claim result == open_weekdays(start, end, weekdays_off)

  weeks = (end - start) / 7
  proof weeks_are_alike(start, weeks, weekdays_off)
  proof range_list_join(start, start + weeks * 7, end)
  weeks * count_by_days(0, 7, weekdays_off) + count_by_days(start + weeks * 7, end, weekdays_off)
}

proof fn weeks_are_alike(start: Int, weeks: Int, weekdays_off: [Weekday]) {
  require weeks >= 0
  claim open_weekdays(start, start + weeks * 7, weekdays_off)
    == weeks * open_weekdays(0, 7, weekdays_off)

  if weeks > 0 {
    weeks_are_alike(start + 7, weeks - 1, weekdays_off)
    range_list_join(start, start + 7, start + weeks * 7)
    week_is_like_first(start, weekdays_off)
  }
}

proof fn week_is_like_first(start: Int, weekdays_off: [Weekday]) {
  claim open_weekdays(start, start + 7, weekdays_off) == open_weekdays(0, 7, weekdays_off)
  decreases start.abs()

  if start > 0 {
    week_is_like_first(start - 1, weekdays_off)
    week_slides(start - 1, weekdays_off)
  } else if start < 0 {
    week_is_like_first(start + 1, weekdays_off)
    week_slides(start, weekdays_off)
  }
}

// Sliding a week by a day drops one weekday and adds the same one.
proof fn week_slides(day: Int, weekdays_off: [Weekday]) {
  claim open_weekdays(day, day + 7, weekdays_off) == open_weekdays(day + 1, day + 8, weekdays_off)

  prove is_open_weekday(day, weekdays_off) == is_open_weekday(day + 7, weekdays_off)

  open_weekdays_add_up(day, day + 1, day + 8, weekdays_off)
  open_weekdays_add_up(day, day + 7, day + 8, weekdays_off)
  prove open_weekdays(day, day + 1, weekdays_off) == open_weekdays(day + 7, day + 8, weekdays_off)
}

proof fn open_weekdays_add_up(start: Int, middle: Int, end: Int, weekdays_off: [Weekday]) {
  require start <= middle <= end
  claim open_weekdays(start, end, weekdays_off)
    == open_weekdays(start, middle, weekdays_off) + open_weekdays(middle, end, weekdays_off)

  range_list_join(start, middle, end)
}

fn count_by_days(start: Int, end: Int, weekdays_off: [Weekday]) -> Int {
  claim result == open_weekdays(start, end, weekdays_off)

  var total = 0
  for day in start..end {
    if not weekdays_off.any(weekday => Int(weekday) == (day + 3).floor_mod(7)) { total += 1 }
  }

  total
}
