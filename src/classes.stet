// Starting a class.
import server/backend { Tx, User }
import ../share/book { Assignment }
import ./access
import ./state { Class, State }

// Returns the new class's id.
export mutation start(user: User, edit db: State, edit tx: Tx, assignment: Assignment) -> Text {
  access.check_may_teach(user)
  id = tx.new_id()
  db.classes.insert(id, Class { teacher_id: user.id, assignment })
  id
}
