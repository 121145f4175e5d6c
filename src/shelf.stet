// The books on someone's home screen.
import server/backend { User }
import ../share/book { Assignment }
import ../share/discussion
import ../share/pages { Span }
import ./access
import ./roster
import ./state { State }

pub data TaughtBook {
  key class_id: Text,
  assignment: Assignment,
  class_size: Int,
  quorum: Int,
  safe_page: Int,
}

pub data JoinedBook { key class_id: Text, assignment: Assignment, spans: List<Span> }

pub data Shelf { may_teach: Bool, teaching: List<TaughtBook>, reading: List<JoinedBook> }

export query mine(user: User, db: State) -> Shelf {
  Shelf {
    may_teach: access.may_teach(user),
    teaching: access.taught_classes(db, user).map(id => taught_book(db, user, id)),
    reading: access.joined_classes(db, user).map(id => joined_book(db, user, id)),
  }
}

fn taught_book(db: State, user: User, class_id: Str) -> TaughtBook {
  teacher = access.teacher(db, user, class_id)
  assignment = teacher.class.assignment
  bookmarks = roster.members_of(db, teacher).map(member => member.reached)
  quorum = discussion.quorum_for(teacher.class.quorum, bookmarks.size)
  safe_page = discussion.safe_page(bookmarks, quorum, assignment.length)
  TaughtBook { class_id, assignment, class_size: bookmarks.size, quorum, safe_page }
}

fn joined_book(db: State, user: User, class_id: Str) -> JoinedBook {
  student = access.student(db, user, class_id)
  spans = access.own_log(db, student).spans()
  JoinedBook { class_id, assignment: student.class.assignment, spans }
}
