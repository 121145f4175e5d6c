// The pages that a teacher sets a date for. No two share a page, so that identifies one.
import calls { Edit, Seen }
import time
import server/backend { User }
import ../share/book { Assignment, PageNumber }
import ../share/schedule { Checkpoint, Schedule, first_year, last_year, max_checkpoints }
import ./access { Teacher }
import ./form_checks
import ./state { State }

spec fn may_join(new: Checkpoint, others: [Checkpoint], book: Assignment) -> Bool {
  others.size < 100
    and new.page < book.length
    and new.date < book.due
    and 2000 <= new.date.year <= 2099
    and every other in others {
      (other.page < new.page and other.date < new.date)
        or (other.page > new.page and other.date > new.date)
    }
}

// Whether the checkpoint at the page `gone` has gone, `added` has come, and nothing else differs.
spec fn only_swaps(db: State, before: State, id: Text, gone: Int?, added: Checkpoint?) -> Bool {
  (was, now) = (before.saved_schedule(id), db.saved_schedule(id).checkpoints)
  db.differs_only_in_schedule(before, id, Schedule { ..was, checkpoints: now })
    and every checkpoint: Checkpoint {
      now.has(checkpoint)
        == (added == checkpoint
          or (was.checkpoints.has(checkpoint) and gone != Int(checkpoint.page)))
    }
}

export mutation add(user: User, edit db: State, class_id: Text, checkpoint: Checkpoint) {
  claim succeeds
    == ((old db).is_taught_by(class_id, user.id, user.role)
      and (old db).classes.row(class_id) is some(was)
      and may_join(checkpoint, was.schedule.checkpoints, was.assignment))
  claim if succeeds { only_swaps(db, old db, class_id, none, checkpoint) }

  teacher = access.teacher(db, user, class_id)
  others = teacher.class.schedule.checkpoints
  save(edit db, teacher, joined(checkpoint, others, teacher.class.assignment))
}

export mutation update(
  user: User,
  edit db: State,
  class_id: Text,
  page: PageNumber,
  change: Edit<Checkpoint>,
) -> Checkpoint {
  claim if succeeds { only_swaps(db, old db, class_id, Int(page), result) }
  claim if succeeds {
    any was in (old db).saved_schedule(class_id).checkpoints {
      was.page == page and change.over(was) returns typed and result == typed
    }
  }

  teacher = access.teacher(db, user, class_id)
  checkpoint = change.over(find(teacher, page))
  save(edit db, teacher, joined(checkpoint, all_but(teacher, page), teacher.class.assignment))
  checkpoint
}

export mutation delete(user: User, edit db: State, class_id: Text, seen: Seen<Checkpoint>) {
  claim if succeeds { only_swaps(db, old db, class_id, Int(seen.value.page), none) }

  teacher = access.teacher(db, user, class_id)
  seen.check_unchanged(find(teacher, seen.value.page))
  save(edit db, teacher, all_but(teacher, seen.value.page))
}

fn find(teacher: Teacher, page: PageNumber) -> Checkpoint {
  teacher.class.schedule.checkpoints.first_where(it => it.page == page)
    else fail calls.not_found("That checkpoint has been moved or deleted.")
}

fn all_but(teacher: Teacher, page: PageNumber) -> List<Checkpoint> {
  spec all = teacher.class.schedule.checkpoints
  spec book = teacher.class.assignment
  claim every it: Checkpoint { result.has(it) == (all.has(it) and it.page != page) }
  claim if state.are_valid_checkpoints(all, book) { state.are_valid_checkpoints(result, book) }

  teacher.class.schedule.checkpoints.filter(it => it.page != page)
}

fn save(edit db: State, teacher: Teacher, checkpoints: [Checkpoint]) {
  var class = teacher.class
  class.schedule.checkpoints = checkpoints
  db.classes.put(teacher.class_id, class)
}

// Puts a checkpoint in its place among the others, or says why it has none.
fn joined(new: Checkpoint, others: [Checkpoint], book: Assignment) -> List<Checkpoint> {
  claim succeeds == may_join(new, others, book)
  claim if succeeds {
    every it: Checkpoint { result.has(it) == (it == new or others.has(it)) }
  }

  claim if succeeds and state.are_valid_checkpoints(others, book) {
    state.are_valid_checkpoints(result, book)
  }

  if others.size >= max_checkpoints {
    fail calls.invalid("A class can have up to {max_checkpoints} checkpoints.", field: "page")
  }

  if new.page >= book.length {
    fail calls.invalid(
      "Enter a page before the book's last, which is {book.length}.",
      field: "page",
    )
  }

  if others.any(other => other.page == new.page) {
    fail calls.invalid("Page {new.page} already has a checkpoint.", field: "page")
  }

  form_checks.check_year(new.date, field: "date")
  if new.date >= book.due {
    fail calls.invalid("Enter a date before the book's due date.", field: "date")
  }

  if others.first_where(other => other.date == new.date) is some(other) {
    fail calls.invalid("Page {other.page} is already due that day.", field: "date")
  }

  if others.last_where(other => other.page < new.page and other.date > new.date) is some(other) {
    fail calls.invalid("Enter a later date than page {other.page} has.", field: "date")
  }

  if others.first_where(other => other.page > new.page and other.date < new.date) is some(other) {
    fail calls.invalid("Enter an earlier date than page {other.page} has.", field: "date")
  }

  place = others.find_where(other => other.page > new.page) else others.size
  others[..place] + [new] + others[place..]
}

// Refuses a length or a due date that wouldn't come after every checkpoint.
pub fn check_all_before(checkpoints: [Checkpoint], book: Assignment) {
  claim succeeds == every it in checkpoints { it.page < book.length and it.date < book.due }

  if checkpoints.last_where(it => it.page >= book.length) is some(last) {
    fail calls.invalid(
      "The book has to end after the checkpoint at page {last.page}. Move it or delete it first.",
      field: "length",
    )
  }

  if checkpoints.last_where(it => it.date >= book.due) is some(last) {
    fail calls.invalid(
      "The book has to be due after the checkpoint at page {last.page}. Move it or delete it first.",
      field: "due",
    )
  }
}

// Whether `now` has the same pages as `was`, each that many days later.
pub spec fn are_moved(now: [Checkpoint], was: [Checkpoint], days: Int) -> Bool {
  now.size == was.size and every i in 0..was.size {
    now[i].page == was[i].page and time.days_between(was[i].date, now[i].date) == days
  }
}

// The checkpoints for a copy of a class, which is due `days` later.
pub fn moved(checkpoints: [Checkpoint], days: Int) -> List<Checkpoint> {
  claim if succeeds {
    are_moved(result, checkpoints, days) and every it in result { 2000 <= it.date.year <= 2099 }
  }

  checkpoints.map(it => match it.date.plus_days(days) {
    some(date) if schedule.is_in_allowed_years(date) => Checkpoint { page: it.page, date }
    else => fail calls.invalid(
      "That would move the checkpoint at page {it.page} out of the years {first_year} to {last_year}.",
      field: "due",
    )
  })
}
