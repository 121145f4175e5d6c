// A class's questions as one student sees them.
import server/backend { User }
import ../share/book { PageNumber }
import ./access { Student }
import ./state { State }

pub data OpenQuestion { text: Text }

// `open` is none while the question is locked, so its page is all that's sent.
pub data MyQuestion { key id: Text, page: PageNumber, open: OpenQuestion? }

export query mine(user: User, db: State, class_id: Text) -> List<MyQuestion> {
  student = access.student(db, user, class_id)
  db.pins_in(class_id).map(pin => MyQuestion {
    id: pin.question_id,
    page: pin.page,
    open: opened(db, student, pin.question_id),
  })
}

fn opened(db: State, student: Student, question_id: Str) -> OpenQuestion? {
  text = try access.open_question(db, student, question_id)
  OpenQuestion { text }
}
