// Changing a class's book, and deleting the class.
import calls { Edit, Seen }
import server/backend { User }
import ../share/book { Assignment }
import ./access
import ./checkpoints
import ./form_checks
import ./state { Class, State }

// A student's log never stops the length from being corrected. Pages past the end just don't count.
export mutation update(
  user: User,
  edit db: State,
  class_id: Text,
  change: Edit<Assignment>,
) -> Assignment {
  claim db.differs_only_in_class(old db, class_id)
  claim if succeeds {
    (old db).classes.row(class_id) is some(was)
      and change.over(was.assignment) returns typed
      and db.classes.row(class_id) == Class { ..was, assignment: typed }
  }

  teacher = access.teacher(db, user, class_id)
  assignment = change.over(teacher.class.assignment)
  form_checks.check_year(assignment.due, field: "due")
  if not db.pins_are_within(class_id, assignment.length) {
    fail calls.invalid(
      "A question is pinned after that page. Move it or delete it first.",
      field: "length",
    )
  }

  checkpoints.check_all_before(teacher.class.schedule.checkpoints, assignment)
  db.classes.put(class_id, Class { ..teacher.class, assignment })
  assignment
}

// What would be lost with a class.
pub data Contents { students: Int, questions: Int, answers: Int }

export query contents(user: User, db: State, class_id: Text) -> Contents {
  contents_of(db, access.teacher(db, user, class_id))
}

fn contents_of(db: State, teacher: access.Teacher) -> Contents {
  Contents {
    students: db.seats.count_under(teacher.class_id),
    questions: db.pins.count_under(teacher.class_id),
    answers: db.answers.count_under(teacher.class_id),
  }
}

export mutation delete(user: User, edit db: State, class_id: Text, seen: Seen<Contents>) {
  claim if succeeds { db.lacks_only_class(old db, class_id) }

  seen.check_unchanged(contents_of(db, access.teacher(db, user, class_id)))
  db.remove_class(class_id)
}
