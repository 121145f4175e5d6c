// Starting a class, and joining one by its code.
import calls { CallError }
import time
import server/backend { After, Tx, User }
import ../share/book { Assignment, ClassName }
import ../share/discussion { Quorum }
import ../share/schedule { Schedule }
import ./access
import ./checkpoints
import ./form_checks
import ./join_codes
import ./questions
import ./state { Class, QuestionKey, Seat, State }

pub data TaughtClass {
  key id: Text,
  assignment: Assignment,
  join_code: Text,
  quorum: Quorum?,
  schedule: Schedule,
}

export query taught(user: User, db: State, class_id: Text) -> TaughtClass {
  Class { assignment, join_code, quorum, schedule, .. } = access.teacher(db, user, class_id).class
  TaughtClass { id: class_id, assignment, join_code, quorum, schedule }
}

// Returns the new class's id. A transaction can't draw random numbers, so the code comes first.
export mutation start(_user: User, assignment: Assignment) -> After<NewClass, Text> {
  After(NewClass { assignment, join_code: join_codes.random() })
}

data NewClass { assignment: Assignment, join_code: Text }

NewClass is backend.Change {
  fn save(self, user: User, edit db: State, edit tx: Tx) -> Text {
    claim if succeeds {
      (old db).classes.row(result) is none and db.differs_only_in_class(old db, result)
    }

    claim if succeeds {
      db.classes.row(result)
        == Class { teacher_id: user.id, assignment: @assignment, join_code: @join_code }
    }

    @add(user, edit db, edit tx, Schedule {})
  }
}

fn NewClass.add(self, user: User, edit db: State, edit tx: Tx, schedule: Schedule) -> Text {
  access.check_may_teach(user)
  form_checks.check_year(@assignment.due, field: "due")
  id = tx.new_id()
  db.classes.insert(id, Class {
    teacher_id: user.id,
    assignment: @assignment,
    join_code: @join_code,
    schedule,
  })

  id
}

// Starts a class with a copy of another's book, schedule and questions, and returns its id.
export mutation reuse(
  _user: User,
  class_id: Text,
  class_name: ClassName,
  due: time.Date,
) -> After<CopiedClass, Text> {
  After(CopiedClass { source_id: class_id, class_name, due, join_code: join_codes.random() })
}

data CopiedClass { source_id: Text, class_name: ClassName, due: time.Date, join_code: Text }

// Whether each of a class's questions has the page and the text of one that the source had.
spec fn has_only_copies(db: State, class_id: Text, before: State, source_id: Text) -> Bool {
  every id: Text {
    db.pins.row((class_id, id)) is none or any original: Text {
      db.pins.row((class_id, id)) == before.pins.row((source_id, original))
        and db.saved_question(class_id, id)?.text
          == before.saved_question(source_id, original)?.text
    }
  }
}

CopiedClass is backend.Change {
  fn save(self, user: User, edit db: State, edit tx: Tx) -> Text {
    claim if not (old db).is_taught_by(@source_id, user.id, user.role) {
      fails CallError(refusal) and access.tells_nothing(refusal)
    }

    claim if succeeds {
      (old db).classes.row(result) is none
        and db.differs_only_in_class_and_questions(old db, result)
    }

    claim if succeeds and (old db).classes.row(@source_id) is some(original) {
      db.classes.row(result) == Class {
        teacher_id: user.id,
        assignment: Assignment { ..original.assignment, class_name: @class_name, due: @due },
        join_code: @join_code,
        schedule: Schedule {
          ..original.schedule,
          checkpoints: db.saved_schedule(result).checkpoints,
        },
      }
    }

    claim if succeeds and (old db).classes.row(@source_id) is some(original) {
      checkpoints.are_moved(
        db.saved_schedule(result).checkpoints,
        original.schedule.checkpoints,
        time.days_between(original.assignment.due, @due),
      )
    }

    // No text lands on an earlier page than its own, where it would open too soon.
    claim if succeeds and (old db).is_valid() { has_only_copies(db, result, old db, @source_id) }

    spec before = db
    source = access.teacher(db, user, @source_id)
    pinned = questions.in_page_order(db, source)
    assignment = Assignment { ..source.class.assignment, class_name: @class_name, due: @due }
    schedule = moved_schedule(source.class, @due)
    id = NewClass { assignment, join_code: @join_code }.add(user, edit db, edit tx, schedule)
    teacher = access.teacher(db, user, id)
    spec earlier_pins = db.pins
    for question in pinned {
      invariant every key: QuestionKey {
        earlier_pins.row(key) is none or db.pins.row(key) is not none
      }

      invariant db.differs_only_in_class_and_questions(before, id)
      invariant if before.is_valid() { has_only_copies(db, id, before, @source_id) }

      questions.save(edit db, teacher, tx.new_id(), question.details)
    }

    id
  }
}

// A mistyped year is refused as that, before it's blamed on a checkpoint.
fn moved_schedule(original: Class, due: time.Date) -> Schedule {
  form_checks.check_year(due, field: "due")
  days = time.days_between(original.assignment.due, due)
  Schedule {
    ..original.schedule,
    checkpoints: checkpoints.moved(original.schedule.checkpoints, days),
  }
}

// The old code stops working, and those who joined with it stay.
export mutation change_code(_user: User, class_id: Text) -> After<NewCode, ()> {
  After(NewCode { class_id, join_code: join_codes.random() })
}

data NewCode { class_id: Text, join_code: Text }

NewCode is backend.Change {
  fn save(self, user: User, edit db: State, edit _tx: Tx) {
    claim if not (old db).is_taught_by(@class_id, user.id, user.role) {
      fails CallError(refusal) and access.tells_nothing(refusal)
    }

    claim db.differs_only_in_class(old db, @class_id)
    claim if succeeds {
      (old db).classes.row(@class_id) is some(was)
        and db.classes.row(@class_id) == Class { ..was, join_code: @join_code }
    }

    teacher = access.teacher(db, user, @class_id)
    db.classes.put(@class_id, Class { ..teacher.class, join_code: @join_code })
  }
}

// Returns the class's id. Joining a second time changes nothing.
export mutation join(user: User, edit db: State, edit tx: Tx, code: Text) -> Text {
  claim if succeeds {
    db.is_in_class(result, user.id)
      and db.classes.row(result) is some(class)
      and join_codes.lookup_key(class.join_code) == join_codes.lookup_key(code)
  }

  claim if succeeds { db.differs_only_in_seat(old db, (result, user.id)) }

  class_id = access.class_to_join(db, user, code)
  if not db.seats.has((class_id, user.id)) {
    email = tx.members.get(user.id)?.name else panic("a caller has an account")
    db.seats.insert((class_id, user.id), Seat { email, is_removed: false })
  }

  class_id
}
