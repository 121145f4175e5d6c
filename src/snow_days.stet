// A day that school is closed, which becomes a break and pushes back the dates from then on.
import calls
import time
import server/backend { User }
import ../share/book { Assignment }
import ../share/pace
import ../share/pages { Span }
import ../share/schedule {
  Break, Checkpoint, DaysOff, Extension, Plan, final_checkpoint, last_year,
}
import ./access
import ./form_checks
import ./state { Class, State }

// A snow day that's this many days before the due date, or more, is taken for a mistyped year.
const days_in_year = 365

// A class's checkpoints, with the final one. This checks `final_checkpoint`, so it doesn't call it.
spec fn deadlines(class: Class) -> [Checkpoint] {
  class.schedule.checkpoints
    + [Checkpoint { page: class.assignment.length, date: class.assignment.due }]
}

spec fn is_next_reading_day(next: time.Date, after: time.Date, days_off: DaysOff) -> Bool {
  next > after and not days_off.has(next) and every day: time.Date {
    if after < day < next { days_off.has(day) }
  }
}

// Whether each date from `from` on has moved to its next reading day, and nothing else differs.
spec fn are_pushed(
  now: [Checkpoint],
  was: [Checkpoint],
  from: time.Date,
  days_off: DaysOff,
) -> Bool {
  now.size == was.size and every i in 0..was.size {
    now[i].page == was[i].page
      and if was[i].date < from {
        now[i].date == was[i].date
      } else {
        is_next_reading_day(now[i].date, was[i].date, days_off)
      }
  }
}

// Whether each date from `from` on has a reading day to move to, before it would pass the next date
// or the end of 2099.
spec fn have_room(all: [Checkpoint], from: time.Date, days_off: DaysOff) -> Bool {
  every i in 0..all.size {
    all[i].date < from or any day: time.Date {
      day > all[i].date
        and not days_off.has(day)
        and day.year <= 2099
        and (i + 1 == all.size or day <= all[i + 1].date)
    }
  }
}

spec fn may_close(class: Class, date: time.Date) -> Bool {
  days_off = class.schedule.days_off
  2000 <= date.year <= 2099
    and not days_off.has(date)
    and date <= class.assignment.due
    and time.days_between(date, class.assignment.due) < 365
    and days_off.breaks.size < 50
    and have_room(deadlines(class), date, days_off)
}

// Whether `now` is `was` with this snow day, and nothing else differs.
spec fn is_closed(now: Class, was: Class, date: time.Date) -> Bool {
  days_off = now.schedule.days_off
  now == Class {
    ..was,
    assignment: Assignment { ..was.assignment, due: now.assignment.due },
    schedule: now.schedule,
  }
    and days_off.weekdays == was.schedule.days_off.weekdays
    and days_off.breaks == was.schedule.days_off.breaks + [Break { first: date, last: date }]
    and are_pushed(deadlines(now), deadlines(was), date, was.schedule.days_off)
}

// Returns the new due date.
export mutation call(user: User, edit db: State, class_id: Text, date: time.Date) -> time.Date {
  spec before = (old db).classes.row(class_id)
  claim if (old db).is_valid() {
    succeeds
      == ((old db).is_taught_by(class_id, user.id, user.role)
        and before is some(was)
        and may_close(was, date))
  }

  claim if fails { identical(db, old db) } else { db.differs_only_in_class(old db, class_id) }
  claim if succeeds {
    before is some(was)
      and db.classes.row(class_id) is some(now)
      and is_closed(now, was, date)
      and result == now.assignment.due
  }

  // A mistyped year moves nothing, whatever today is.
  claim if before is some(was) and time.days_between(date, was.assignment.due) >= 365 {
    identical(db, old db)
  }

  // A day only pushes the dates as it gets its break, so it can't again while that stands.
  spec has_break =
    (old db).saved_schedule(class_id).days_off.breaks.any(it => it.first <= date <= it.last)
  claim if succeeds {
    not has_break
      and db.saved_schedule(class_id).days_off.breaks.has(Break { first: date, last: date })
  }

  class = with_snow_day(access.teacher(db, user, class_id).class, date)
  db.classes.put(class_id, class)
  class.assignment.due
}

fn with_snow_day(was: Class, date: time.Date) -> Class {
  spec is_valid = state.are_valid_checkpoints(was.schedule.checkpoints, was.assignment)
  claim if is_valid { succeeds == may_close(was, date) }
  claim if succeeds {
    is_closed(result, was, date) and 2000 <= result.assignment.due.year <= 2099
  }

  claim if succeeds and is_valid {
    state.are_valid_checkpoints(result.schedule.checkpoints, result.assignment)
  }

  days_off = was.schedule.days_off
  form_checks.check_year(date, field: "date")
  if days_off.has(date) {
    fail calls.invalid("That day is already off.", field: "date")
  }

  if date > was.assignment.due {
    fail calls.invalid("Enter a day no later than the book's due date.", field: "date")
  }

  form_checks.check_room_for_break(days_off, field: "date")
  all = pushed_back(was.schedule.checkpoints + [final_checkpoint(was.assignment)], date, days_off)

  // This comes last, so that a day with another fault is refused for that.
  if time.days_between(date, was.assignment.due) >= days_in_year {
    fail calls.invalid(
      "That's {days_in_year} days or more before the book's due date. Check the year.",
      field: "date",
    )
  }

  var class = was
  class.schedule.checkpoints = all[..all.size - 1]
  class.assignment.due = all[all.size - 1].date
  class.schedule.days_off.breaks.push(Break { first: date, last: date })
  class
}

spec fn dates_run_forward(all: [Checkpoint]) -> Bool {
  every j in 0..all.size {
    every i in 0..j { all[i].date < all[j].date }
  }
}

// A checkpoint may fall on a day off, so two can have the same reading day after them.
fn pushed_back(all: [Checkpoint], from: time.Date, days_off: DaysOff) -> List<Checkpoint> {
  claim if dates_run_forward(all) { succeeds == have_room(all, from, days_off) }
  claim if succeeds {
    are_pushed(result, all, from, days_off) and dates_run_forward(result)
  }

  claim if succeeds {
    every it in result { it.date < from or it.date.year <= 2099 }
  }

  var pushed = List<Checkpoint>()
  for done, it in all {
    invariant are_pushed(pushed, all[..done], from, days_off) and dates_run_forward(pushed)
    invariant every it in pushed { it.date < from or it.date.year <= 2099 }

    date = if it.date < from { it.date } else { next_reading_day(it.date, days_off) }
    if pushed.last() is some(previous) and previous.date >= date {
      fail calls.invalid(
        "That would make pages {previous.page} and {it.page} due on the same day. "
          + "Change one of their dates first.",
        field: "date",
      )
    }

    pushed.push(Checkpoint { page: it.page, date })
  }

  pushed
}

fn next_reading_day(after: time.Date, days_off: DaysOff) -> time.Date {
  claim succeeds
    == any day: time.Date { day > after and not days_off.has(day) and day.year <= 2099 }
  claim if succeeds {
    is_next_reading_day(result, after, days_off) and result.year <= 2099
  }

  var date = after
  loop {
    invariant date >= after and every day: time.Date {
      if after < day <= date { days_off.has(day) }
    }

    date = match date.plus_days(1) {
      some(next) if next.year <= last_year => next
      else => fail calls.invalid("That would put the due date after {last_year}.", field: "date")
    }

    if not days_off.has(date) { return date }
  }
}

// A snow day moves no date earlier, and leaves no student further behind on any day, whatever
// they've read and whatever their extension.
pub proof fn harms_nobody(
  now: Class,
  was: Class,
  date: time.Date,
  spans: [Span],
  extension: Extension?,
  today: time.Date,
) {
  require is_closed(now, was, date)
  require state.are_valid_checkpoints(was.schedule.checkpoints, was.assignment)

  spec after = Plan(now.assignment, now.schedule, extension)
  spec before = Plan(was.assignment, was.schedule, extension)
  claim pace.are_no_earlier(deadlines(now), deadlines(was))
  claim pace.are_no_earlier(after.checkpoints + [after.final], before.checkpoints + [before.final])
  claim pace.pages_behind(spans, after, today) <= pace.pages_behind(spans, before, today)

  pace.later_dates_add_no_pages_behind(spans, after, before, today)
}
