// Starting a class, and joining one by its code.
import server/backend { After, Tx, User }
import ../share/book { Assignment }
import ../share/discussion { Quorum }
import ./access
import ./join_codes
import ./state { Class, Seat, State }

pub data TaughtClass { key id: Text, assignment: Assignment, join_code: Text, quorum: Quorum? }

export query taught(user: User, db: State, class_id: Text) -> TaughtClass {
  Class { assignment, join_code, quorum, .. } = access.teacher(db, user, class_id).class
  TaughtClass { id: class_id, assignment, join_code, quorum }
}

// Returns the new class's id. A transaction can't draw random numbers, so the code comes first.
export mutation start(_user: User, assignment: Assignment) -> After<NewClass, Text> {
  After(NewClass { assignment, join_code: join_codes.random() })
}

data NewClass { assignment: Assignment, join_code: Text }

NewClass is backend.Change {
  fn save(self, user: User, edit db: State, edit tx: Tx) -> Text {
    access.check_may_teach(user)
    id = tx.new_id()
    class = Class { teacher_id: user.id, assignment: @assignment, join_code: @join_code }
    db.classes.insert(id, class)
    id
  }
}

// The old code stops working, and those who joined with it stay.
export mutation change_code(_user: User, class_id: Text) -> After<NewCode, ()> {
  After(NewCode { class_id, join_code: join_codes.random() })
}

data NewCode { class_id: Text, join_code: Text }

NewCode is backend.Change {
  fn save(self, user: User, edit db: State, edit _tx: Tx) {
    teacher = access.teacher(db, user, @class_id)
    db.classes.put(@class_id, Class { ..teacher.class, join_code: @join_code })
  }
}

// Returns the class's id. Joining a second time changes nothing.
export mutation join(user: User, edit db: State, code: Text) -> Text {
  class_id = access.class_to_join(db, user, code)
  db.seats.put((class_id, user.id), Seat { is_removed: false })
  class_id
}
