// A student's book.
import server/backend { User }
import ../share/book { Assignment }
import ../share/pages { Span }
import ./access
import ./account
import ./logs { LoggedRange }
import ./state { State }

pub data Reading {
  assignment: Assignment,
  teacher_name: Text,
  spans: List<Span>,
  log: List<LoggedRange>,
}

export query mine(user: User, db: State, class_id: Text) -> Reading {
  student = access.student(db, user, class_id)
  log = access.own_log(db, student)
  Reading {
    assignment: student.class.assignment,
    teacher_name: account.name_of(db, student.class.teacher_id),
    spans: log.spans(),
    log: logs.newest_first(log),
  }
}
