// A student's book.
import server/backend { User }
import ../share/book { Assignment }
import ./access
import ./account
import ./state { State }

pub data Reading { assignment: Assignment, teacher_name: Text }

export query mine(user: User, db: State, class_id: Text) -> Reading {
  student = access.student(db, user, class_id)
  Reading {
    assignment: student.class.assignment,
    teacher_name: account.name_of(db, student.class.teacher_id),
  }
}
