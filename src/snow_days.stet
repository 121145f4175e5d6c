// A day that school is closed, which becomes a break and pushes back the dates from then on.
import calls
import time
import server/backend { User }
import ../share/schedule { Break, Checkpoint, DaysOff, max_breaks }
import ./access
import ./state { Class, State }

// Returns the new due date.
export mutation call(user: User, edit db: State, class_id: Text, date: time.Date) -> time.Date {
  class = with_snow_day(access.teacher(db, user, class_id).class, date)
  db.classes.put(class_id, class)
  class.assignment.due
}

fn with_snow_day(was: Class, date: time.Date) -> Class {
  days_off = was.schedule.days_off
  state.check_year(date, field: "date")
  if days_off.has(date) {
    fail calls.invalid("That day is already off.", field: "date")
  }

  if date > was.assignment.due {
    fail calls.invalid("Enter a day no later than the book's due date.", field: "date")
  }

  if days_off.breaks.size >= max_breaks {
    fail calls.invalid("A class can have up to {max_breaks} breaks.", field: "date")
  }

  final = Checkpoint { page: was.assignment.length, date: was.assignment.due }
  all = pushed_back(was.schedule.checkpoints + [final], date, days_off)
  var class = was
  class.schedule.checkpoints = all[..all.size - 1]
  class.assignment.due = all[all.size - 1].date
  class.schedule.days_off.breaks.push(Break { first: date, last: date })
  class
}

// A checkpoint may fall on a day off, so two can have the same reading day after them.
fn pushed_back(all: [Checkpoint], from: time.Date, days_off: DaysOff) -> List<Checkpoint> {
  var pushed = List<Checkpoint>()
  for it in all {
    date = if it.date < from { it.date } else { next_reading_day(it.date, days_off) }
    if pushed.last() is some(previous) and previous.date >= date {
      fail calls.invalid(
        "That would make pages {previous.page} and {it.page} due on the same day. "
          + "Change one of their dates first.",
        field: "date",
      )
    }

    pushed.push(Checkpoint { page: it.page, date })
  }

  pushed
}

fn next_reading_day(after: time.Date, days_off: DaysOff) -> time.Date {
  var date = after
  loop {
    date = match date.plus_days(1) {
      some(next) if next.year <= 2099 => next
      else => fail calls.invalid("That would put the due date after 2099.", field: "date")
    }

    if not days_off.has(date) { return date }
  }
}
