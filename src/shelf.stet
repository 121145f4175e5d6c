// The books on someone's home screen.
import server/backend { User }
import ../share/book { Assignment }
import ../share/discussion { Quorum }
import ../share/pages { Span }
import ../share/schedule { Extension, Schedule }
import ./access
import ./roster
import ./state { State }

// `quorum` is as the teacher chose it, so it may be more than the class.
pub data TaughtBook {
  key class_id: Text,
  assignment: Assignment,
  class_size: Int,
  quorum: Quorum?,
  safe_page: Int,
}

pub data JoinedBook {
  key class_id: Text,
  assignment: Assignment,
  schedule: Schedule,
  extension: Extension?,
  spans: List<Span>,
}

pub data Shelf { may_teach: Bool, teaching: List<TaughtBook>, reading: List<JoinedBook> }

// A page is safe exactly when enough of those in the class have logged every page up to it.
spec fn is_true_of_class(db: State, book: TaughtBook) -> Bool {
  class = db.classes.row(book.class_id) else return false
  roll = db.students_in(book.class_id, is_removed: false)
  needed = discussion.quorum_for(class.quorum, roll.size)
  book.assignment == class.assignment
    and book.class_size == roll.size
    and book.quorum == class.quorum
    and 0 <= book.safe_page <= class.assignment.length
    and every page in 1..=class.assignment.length {
      (page <= book.safe_page)
        == (roll.count(id => db.has_reached(book.class_id, id, page)) >= needed)
    }
}

export query mine(user: User, db: State) -> Shelf {
  claim if succeeds {
    every book in result.teaching { is_true_of_class(db, book) }
  }

  claim if succeeds {
    every book in result.reading {
      db.is_in_class(book.class_id, user.id)
        and db.classes.row(book.class_id)?.assignment == book.assignment
        and book.schedule == db.saved_schedule(book.class_id)
        and book.extension == db.saved_extension(book.class_id, user.id)
        and book.spans == db.saved_log(book.class_id, user.id).spans()
    }
  }

  // Nobody's book goes missing from their shelf.
  claim if db.is_valid() { succeeds }
  claim every id: Text {
    if succeeds and db.is_in_class(id, user.id) {
      any book in result.reading { book.class_id == id }
    }
  }

  claim every id: Text {
    if succeeds {
      db.is_taught_by(id, user.id, user.role) == any book in result.teaching { book.class_id == id }
    }
  }

  Shelf {
    may_teach: access.may_teach(user),
    teaching: access.taught_classes(db, user).map(id => taught_book(db, user, id)),
    reading: access.joined_classes(db, user).map(id => joined_book(db, user, id)),
  }
}

fn taught_book(db: State, user: User, class_id: Str) -> TaughtBook {
  claim if succeeds { is_true_of_class(db, result) }

  teacher = access.teacher(db, user, class_id)
  assignment = teacher.class.assignment
  members = roster.members_of(db, teacher)
  bookmarks = members.map(member => member.reached)
  spec roll = db.students_in(class_id, is_removed: false)
  prove every page in 1..=assignment.length {
    bookmarks.count(reached => reached >= page)
      == roll.count(id => db.has_reached(class_id, id, page))
  } by {
    prove bookmarks.count(reached => reached >= page)
      == members.map(it => it.id).count(id => db.has_reached(class_id, id, page))
  }

  quorum = teacher.class.quorum
  needed = discussion.quorum_for(quorum, bookmarks.size)
  safe_page = discussion.safe_page(bookmarks, needed, assignment.length)
  TaughtBook { class_id, assignment, class_size: bookmarks.size, quorum, safe_page }
}

fn joined_book(db: State, user: User, class_id: Str) -> JoinedBook {
  student = access.student(db, user, class_id)
  JoinedBook {
    class_id,
    assignment: student.class.assignment,
    schedule: student.class.schedule,
    extension: access.own_extension(db, student),
    spans: access.own_log(db, student).spans(),
  }
}
