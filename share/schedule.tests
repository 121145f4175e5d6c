// Scenes start on Monday, March 1. A day past 31 is in April, and one under 1 is in February.
pub fn march(day: Int) -> time.Date {
  time.Date { year: 2027, month: 3, day: 1 }.plus_days(day - 1) else panic("not a date")
}

pub fn by_march(page: PageNumber, day: Int) -> Checkpoint { Checkpoint { page, date: march(day) } }

pub fn march_break(first: Int, last: Int) -> Break { Break { first: march(first), last: march(last) } }
