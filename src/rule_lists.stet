// Every rule that a change has to pass, by name. Their conditions are in rules.stet and
// invariants.stet.
part of state

pub State is saved_state.Stored {
  keeps_members = true
  keeps_jobs = true
  staff_role = Role.admin.rank()  // The lowest rank for an export that takes `Staff`.

  // This runs after every change, whichever mutation, job or sign-up made it. If a rule is broken,
  // nothing is saved. Each `proved require` has `stet prove` show that no mutation breaks its rule.
  fn rules(before: State, after: State, edit tx: saved_state.Tx) {
    // A new table won't compile until it's listed here.
    State {
      names,
      classes: _,
      seats: _,
      logs: _,
      pins: _,
      prompts: _,
      answers: _,
      replies: _,
      extensions: _,
    } = after

    user_id = copy tx.user_id
    own = private_rows.read_as(user_id)

    only_own_name = names.all_changes(before.names, (member_id, _, _) => member_id == user_id)
    tx.guard_rule(
      "only an admin can set someone else's name",
      only_own_name or tx.role >= Role.admin.rank(),
    )

    kept_classes = tx.keeps_rule(
      "only a teacher has a class, and only they change it",
      only_own_classes(before, after, user_id, tx.role),
    )
    proved require kept_classes

    kept_dates = tx.keeps_rule(
      "a book that's set or changed is due in a year from 2000 to 2099",
      due_this_century(before, after),
    )
    proved require kept_dates

    kept_joining = tx.keeps_rule(
      "a student takes their own seat, and a teacher has none in their class",
      only_own_new_seat(before, after, user_id),
    )
    proved require kept_joining

    kept_roll = tx.keeps_rule(
      "a seat keeps its address, and is only deleted with its class",
      seats_stay(before, after),
    )
    proved require kept_roll

    kept_seats = tx.keeps_rule(
      "only a class's teacher removes a student or lets them back",
      only_teacher_changes_seats(before, after, user_id),
    )
    proved require kept_seats

    kept_logs = tx.keeps_rule(
      "only a student in the class writes in their own log",
      only_own_log(before, after, user_id),
    )
    proved require kept_logs

    kept_entries = tx.keeps_rule(
      "a new entry is within the book and dated now, and an old one keeps its pages and time",
      logs_only_grow_within_book(before, after, own, tx.now),
    )
    proved require kept_entries

    kept_questions = tx.keeps_rule(
      "only a class's teacher changes its questions",
      only_teacher_changes_questions(before, after, user_id),
    )
    proved require kept_questions

    kept_pins =
      tx.keeps_rule("every question is on a page of the book", pins_fit_book(before, after))
    proved require kept_pins

    kept_answers = tx.keeps_rule(
      "a student answers only for themselves, and only an open question",
      only_own_open_answers(before, after, own),
    )
    proved require kept_answers

    kept_work = tx.keeps_rule(
      "an answer is only deleted with its question or its class",
      answers_stay(before, after),
    )
    proved require kept_work

    kept_replies = tx.keeps_rule(
      "only a class's teacher writes its replies",
      only_teacher_replies(before, after, user_id),
    )
    proved require kept_replies

    kept_extensions = tx.keeps_rule(
      "only a class's teacher changes its extensions",
      only_teacher_extends(before, after, user_id),
    )
    proved require kept_extensions

    // `invariants` guards this. A changed or copied schedule only fits if the saved one did.
    if not tx.skips_proof {
      proved require if before.is_valid() {
        every id: Text { after.is_valid_class(id) }
      }
    }
  }

  // This runs after `rules`. It also runs on all the rows, when a new release starts on older data.
  fn invariants(before: State, after: State, edit checks: saved_state.Checks) {
    kept_classes =
      checks.keeps_rule("a seat or a question belongs to a class", rows_have_classes(before, after))
    proved require kept_classes

    kept_logs = checks.keeps_rule(
      "a log belongs to a seat, and is owned by its student",
      logs_have_students(before, after),
    )
    proved require kept_logs

    kept_prompts = checks.keeps_rule(
      "a question has both a page and a text, which its class owns",
      pins_have_prompts(before, after),
    )
    proved require kept_prompts

    kept_answers = checks.keeps_rule(
      "an answer belongs to a question, and is owned by its student",
      answers_have_questions(before, after),
    )
    proved require kept_answers

    kept_replies = checks.keeps_rule(
      "a reply belongs to an answer, and is owned by that answer's student",
      replies_have_answers(before, after),
    )
    proved require kept_replies

    kept_extensions = checks.keeps_rule(
      "an extension belongs to a seat, and is owned by its student",
      extensions_have_students(before, after),
    )
    proved require kept_extensions

    // `rules` proves that no mutation breaks these two.
    checks.guard_rule(
      "up to 100 checkpoints run forward, inside the book and before its due date",
      checkpoints_fit_books(before, after),
    )

    checks.guard_rule(
      "a class has up to six weekdays off, and up to 50 breaks that run forward",
      days_off_fit_limits(before, after),
    )

    // `is_valid` includes the first half, but the proof of a start isn't found unless it's stated.
    proved require if before.is_valid() and checks.have_passed() {
      (every key: SeatKey { after.is_valid_seat(key) }) and after.is_valid()
    }
  }
}
