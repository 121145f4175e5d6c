// How fast a student has to read to finish on time.
import time

pub type Pace = finished | overdue | daily(pages: Int)

// The days that are left for reading, counting both today and the due date.
pub fn days_left(today: time.Date, due: time.Date) -> Int {
  claim result == today.through(due).size

  // A student has time left on the due date itself, and none after it.
  claim (result > 0) == (today <= due)

  max(0, Int(due.day_number()) - today.day_number() + 1)
}

pub fn needed(pages_left: Int, days: Int) -> Pace {
  claim (result is :finished) == (pages_left <= 0)
  claim (result is :overdue) == (pages_left > 0 and days <= 0)

  // A student who keeps to the pace isn't late, and isn't asked for a page a day more than it
  // takes.
  claim if result is :daily(pages) { pages * days >= pages_left > (pages - 1) * days }

  if pages_left <= 0 { return :finished }
  if days <= 0 { return :overdue }
  :daily(pages_left.ceil_div(days))
}
