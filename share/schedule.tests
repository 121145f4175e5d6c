// Scenes start on Monday, March 1. A day past 31 is in April, and one under 1 is in February.
pub fn march(day: Int) -> time.Date {
  time.Date { year: 2027, month: 3, day: 1 }.plus_days(day - 1) else panic("not a date")
}

pub fn by_march(page: PageNumber, day: Int) -> Checkpoint { Checkpoint { page, date: march(day) } }

pub fn march_break(first: Int, last: Int) -> Break {
  Break { first: march(first), last: march(last) }
}

test "an extension can go past 2099, and stops only where the calendar does" {
  for (due, own) in [("2099-12-31", "2100-03-01"), ("9999-12-01", "9999-12-31")] {
    date = time.Date.parse(due) else panic("not a date")
    book = Assignment { class_name: "A", title: "Emma", author: "", length: 200, due: date }
    expect "{Plan(book, Schedule {}, 60).final.date}" == own
  }
}
