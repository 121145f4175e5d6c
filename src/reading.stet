// A student's book.
import server/backend { User }
import ../share/book { Assignment }
import ../share/pages { Span }
import ../share/schedule { Extension, Schedule }
import ./access
import ./account
import ./logs { LoggedRange }
import ./state { State }

pub data Reading {
  assignment: Assignment,
  schedule: Schedule,
  extension: Extension?,
  teacher_name: Text,
  spans: List<Span>,
  log: List<LoggedRange>,
}

export query mine(user: User, db: State, class_id: Text) -> Reading {
  claim if db.is_valid() { succeeds == db.is_in_class(class_id, user.id) }
  claim if succeeds { db.classes.row(class_id)?.assignment == result.assignment }
  claim if succeeds { result.schedule == db.saved_schedule(class_id) }
  claim if succeeds { result.extension == db.saved_extension(class_id, user.id) }
  claim if succeeds { result.spans == db.saved_log(class_id, user.id).spans() }

  student = access.student(db, user, class_id)
  log = access.own_log(db, student)
  Reading {
    assignment: student.class.assignment,
    schedule: student.class.schedule,
    extension: access.own_extension(db, student),
    teacher_name: account.name_of(db, student.class.teacher_id),
    spans: log.spans(),
    log: logs.newest_first(log),
  }
}
