// The books on someone's home screen.
import server/backend { User }
import ../share/book { Assignment }
import ./access
import ./state { State }

pub data TaughtBook { key class_id: Text, assignment: Assignment }

pub data Shelf { may_teach: Bool, teaching: List<TaughtBook> }

export query mine(user: User, db: State) -> Shelf {
  Shelf {
    may_teach: access.may_teach(user),
    teaching: access.taught_classes(db, user).map(id => taught_book(db, user, id)),
  }
}

fn taught_book(db: State, user: User, class_id: Str) -> TaughtBook {
  teacher = access.teacher(db, user, class_id)
  TaughtBook { class_id, assignment: teacher.class.assignment }
}
