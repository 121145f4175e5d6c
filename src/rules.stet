// The conditions behind `State.rules`. Each says whether the saved data may go from `before` to
// `after`. They don't call access.stet, so a slip there can't get past them too.
part of state

fn State.teaches(self, user_id: Str, class_id: Str) -> Bool {
  @classes.get(class_id)?.teacher_id == user_id
}

fn State.attends(self, user_id: Str, class_id: Str) -> Bool {
  @seats.get((class_id, user_id))?.is_removed == false
}

fn State.has_page(self, class_id: Str, page: Int) -> Bool {
  @classes.get(class_id) is some(class) and page <= class.assignment.length
}

fn only_own_classes(before: State, after: State, user_id: Str, rank: Int) -> Bool {
  after.classes.all_old_rows(before.classes, class => class.teacher_id == user_id)
    and after.classes.all_new_values(
      before.classes,
      class => class.teacher_id,
      id => id == user_id and rank >= Role.teacher.rank(),
    )
}

// This isn't a `where` or an invariant, since older data with any other year still has to open.
fn due_this_century(before: State, after: State) -> Bool {
  after.classes.all_new_values(
    before.classes,
    class => class.assignment,
    assignment => 2000 <= assignment.due.year <= 2099,
  )
}

fn only_own_new_seat(before: State, after: State, user_id: Str) -> Bool {
  after.seats.all_changes(before.seats, ((class_id, student_id), old_seat, _) => {
    old_seat is not none or (student_id == user_id and not after.teaches(user_id, class_id))
  })
}

fn only_teacher_changes_seats(before: State, after: State, user_id: Str) -> Bool {
  after.seats.all_changes(before.seats, ((class_id, _), old_seat, _) => {
    old_seat is none or before.teaches(user_id, class_id)
  })
}

fn seats_stay(before: State, after: State) -> Bool {
  after.seats.all_changes(before.seats, ((class_id, _), old_seat, new_seat) => {
    was = old_seat else return true
    new_seat?.email == was.email or not after.classes.has(class_id)
  })
}

fn only_own_log(before: State, after: State, user_id: Str) -> Bool {
  after.logs.all_changes(before.logs, ((class_id, student_id), _, new_log) => {
    stored = new_log else return not after.classes.has(class_id)
    student_id == user_id and stored.owner == user_id and before.attends(user_id, class_id)
  })
}

// `own` opens the rows of whoever is making the change.
fn logs_only_grow_within_book(before: State, after: State, own: Reader, time: Moment) -> Bool {
  after.logs.all_changes(before.logs, ((class_id, _), old_log, new_log) => {
    if new_log is none { return not after.classes.has(class_id) }
    (was, now) = (open_log(old_log, own).entries, open_log(new_log, own).entries)
    if now.size < was.size { return false }
    for position, entry in now {
      is_fair = match was.get(position) {
        some(earlier) => entry == Entry { ..earlier, is_crossed_out: entry.is_crossed_out }
        none => after.has_page(class_id, entry.last) and entry.logged_at == time
      }

      if not is_fair { return false }
    }

    true
  })
}

// A class's questions can come with it, as in a copy, or go with it.
fn only_teacher_changes_questions(before: State, after: State, user_id: Str) -> Bool {
  after.pins.all_changes(before.pins, ((class_id, _), _, _) => {
    before.teaches(user_id, class_id) or after.teaches(user_id, class_id)
  })
    and after.prompts.all_changes(before.prompts, ((class_id, _), _, _) => {
      before.teaches(user_id, class_id) or after.teaches(user_id, class_id)
    })
}

fn pins_fit_book(before: State, after: State) -> Bool {
  after.pins.all_changes(before.pins, ((class_id, _), _, new_page) => {
    page = new_page else return true
    after.has_page(class_id, page)
  })
    and after.classes.all_changes(before.classes, (id, old_class, new_class) => {
      (some(was), some(now)) = (old_class, new_class) else return true
      length = now.assignment.length
      length >= was.assignment.length or after.pins_are_within(id, length)
    })
}

fn only_own_open_answers(before: State, after: State, own: Reader) -> Bool {
  after.answers.all_changes(
    before.answers,
    ((class_id, question_id, student_id), _, new_answer) => {
      stored = new_answer else return true
      page = before.pins.get((class_id, question_id)) else return false
      log = open_log(before.logs.get((class_id, student_id)), own)
      student_id == own.owner
        and stored.owner == student_id
        and before.attends(student_id, class_id)
        and pages.reached(log.spans(), page) == page
    },
  )
}

fn answers_stay(before: State, after: State) -> Bool {
  after.answers.all_changes(before.answers, ((class_id, question_id, _), _, new_answer) => {
    new_answer is not none
      or not after.pins.has((class_id, question_id))
      or not after.classes.has(class_id)
  })
}

fn only_teacher_replies(before: State, after: State, user_id: Str) -> Bool {
  after.replies.all_changes(before.replies, ((class_id, _, _), _, _) => {
    before.teaches(user_id, class_id)
  })
}

fn only_teacher_extends(before: State, after: State, user_id: Str) -> Bool {
  after.extensions.all_changes(before.extensions, ((class_id, _), _, _) => {
    before.teaches(user_id, class_id)
  })
}
