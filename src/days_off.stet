// The days on which a class isn't expected to read.
import calls { Edit }
import server/backend { User }
import ../share/schedule { Break, DaysOff, Schedule, Weekday }
import ./access { Teacher }
import ./form_checks
import ./state { State }

// Whether the class now has these days off, and nothing else differs.
spec fn only_sets(
  db: State,
  before: State,
  id: Text,
  weekdays: [Weekday],
  breaks: [Break],
) -> Bool {
  days_off = db.saved_schedule(id).days_off
  days_off.weekdays == weekdays
    and days_off.breaks == breaks
    and db.differs_only_in_schedule(before, id, Schedule { ..before.saved_schedule(id), days_off })
}

// They're saved once each, from Monday to Sunday.
export mutation set_weekdays(
  user: User,
  edit db: State,
  class_id: Text,
  change: Edit<List<Weekday>>,
) -> List<Weekday> {
  spec was = (old db).saved_schedule(class_id).days_off
  claim if succeeds { only_sets(db, old db, class_id, result, was.breaks) }
  claim if succeeds {
    change.over(was.weekdays) returns typed
      and every day: Weekday { result.has(day) == typed.has(day) }
  }

  teacher = access.teacher(db, user, class_id)
  days_off = teacher.class.schedule.days_off
  ticked = change.over(days_off.weekdays)
  weekdays = Weekday.all.filter(day => ticked.has(day))
  if weekdays.size == Weekday.all.size {
    fail calls.invalid("Leave at least one day of the week for reading.", field: "weekdays")
  }

  save(edit db, teacher, DaysOff { ..days_off, weekdays })
  weekdays
}

export mutation add_break(user: User, edit db: State, class_id: Text, dates: Break) {
  spec was = (old db).saved_schedule(class_id).days_off
  claim succeeds
    == ((old db).is_taught_by(class_id, user.id, user.role)
      and was.breaks.size < 50
      and 2000 <= dates.first.year
      and dates.first <= dates.last
      and dates.last.year <= 2099)
  claim if succeeds {
    only_sets(db, old db, class_id, was.weekdays, was.breaks + [dates])
  }

  teacher = access.teacher(db, user, class_id)
  var days_off = copy teacher.class.schedule.days_off
  form_checks.check_room_for_break(days_off, field: "first")
  form_checks.check_year(dates.first, field: "first")
  form_checks.check_year(dates.last, field: "last")
  if dates.last < dates.first {
    fail calls.invalid("The last day can't come before the first.", field: "last")
  }

  days_off.breaks.push(dates)
  save(edit db, teacher, days_off)
}

// A break never changes, so its dates identify it. If it was added twice, one is left.
export mutation delete_break(user: User, edit db: State, class_id: Text, dates: Break) {
  spec was = (old db).saved_schedule(class_id).days_off
  claim if succeeds {
    was.breaks.find(dates) is some(at)
      and only_sets(db, old db, class_id, was.weekdays, was.breaks[..at] + was.breaks[at + 1..])
  }

  teacher = access.teacher(db, user, class_id)
  var days_off = copy teacher.class.schedule.days_off
  position = days_off.breaks.find(dates) else fail calls.not_found("That break has been deleted.")
  _ = days_off.breaks.remove(position)
  save(edit db, teacher, days_off)
}

fn save(edit db: State, teacher: Teacher, days_off: DaysOff) {
  var class = teacher.class
  class.schedule.days_off = days_off
  db.classes.put(teacher.class_id, class)
}
