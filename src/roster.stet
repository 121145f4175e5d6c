// A class's students, as its teacher sees them.
import calls { Edit }
import server/backend { User }
import server/private_rows { Private }
import ../share/discussion { Quorum }
import ../share/pages { Span }
import ../share/schedule { Extension }
import ./access { Teacher }
import ./account
import ./logs { LoggedRange }
import ./state { Class, Seat, State }

pub data ClassMember {
  key id: Text,
  name: Text,
  spans: List<Span>,
  reached: Int,
  answer_count: Int,
  last_logged_at: Moment?,
  crossed_out_count: Int,
  extension: Extension?,
}

spec fn is_true_to_log(db: State, class_id: Str, member: ClassMember, length: Int) -> Bool {
  0 <= member.reached <= length and every page in 1..=length {
    (page <= member.reached) == db.has_reached(class_id, member.id, page)
      and pages.is_logged(member.spans, page) == db.saved_log(class_id, member.id).includes(page)
  }
}

// Crossing an entry out doesn't hide from the teacher that it was logged.
spec fn shows_all_logging(db: State, class_id: Str, member: ClassMember) -> Bool {
  entries = db.saved_log(class_id, member.id).entries
  member.last_logged_at == entries.last()?.logged_at
    and member.crossed_out_count == entries.count(entry => entry.is_crossed_out)
}

spec fn is_whole_class(db: State, class_id: Str, listed: [ClassMember]) -> Bool {
  db.is_roll(class_id, listed.map(member => member.id))
    and db.classes.row(class_id) is some(class)
    and every member in listed {
      is_true_to_log(db, class_id, member, class.assignment.length)
        and shows_all_logging(db, class_id, member)
        and member.extension == db.saved_extension(class_id, member.id)
    }
}

export query members(user: User, db: State, class_id: Text) -> List<ClassMember> {
  claim if succeeds { is_whole_class(db, class_id, result) }

  members_of(db, access.teacher(db, user, class_id))
}

// Those who are furthest on come first. Anyone who has been removed is left out.
pub fn members_of(db: State, teacher: Teacher) -> List<ClassMember> {
  claim is_permutation(result.map(it => it.id), db.students_in(teacher.class_id, is_removed: false))
  claim every member in result {
    is_true_to_log(db, teacher.class_id, member, teacher.class.assignment.length)
      and shows_all_logging(db, teacher.class_id, member)
      and member.extension == db.saved_extension(teacher.class_id, member.id)
  }

  ids = db.students_in(teacher.class_id, is_removed: false)
  ids.map(id => member(db, teacher, id)).sorted_by(it => (-it.reached, it.name[..]))
}

fn member(db: State, teacher: Teacher, id: Str) -> ClassMember {
  claim result.id == id
  claim is_true_to_log(db, teacher.class_id, result, teacher.class.assignment.length)
  claim shows_all_logging(db, teacher.class_id, result)
  claim result.extension == db.saved_extension(teacher.class_id, id)

  log = access.students_log(db, teacher, id)
  pins = db.pins_in(teacher.class_id)
  ClassMember {
    id,
    name: account.name_of(db, id),
    spans: log.spans(),
    reached: pages.reached(log.spans(), teacher.class.assignment.length),
    answer_count: pins.count(pin => db.answers.has((teacher.class_id, pin.question_id, id))),
    last_logged_at: log.entries.last()?.logged_at,
    crossed_out_count: log.entries.count(entry => entry.is_crossed_out),
    extension: access.students_extension(db, teacher, id),
  }
}

pub data StudentRecord {
  name: Text,
  email: Text,
  is_removed: Bool,
  spans: List<Span>,
  log: List<LoggedRange>,
  extension: Extension?,
}

export query one(user: User, db: State, class_id: Text, student_id: Text) -> StudentRecord {
  claim if succeeds { result.extension == db.saved_extension(class_id, student_id) }

  teacher = access.teacher(db, user, class_id)
  log = access.students_log(db, teacher, student_id)
  Seat { email, is_removed } = seat_of(db, teacher, student_id)
  StudentRecord {
    name: account.name_of(db, student_id),
    email,
    is_removed,
    spans: log.spans(),
    log: logs.newest_first(log),
    extension: access.students_extension(db, teacher, student_id),
  }
}

fn seat_of(db: State, teacher: Teacher, student_id: Str) -> Seat {
  db.seats.get((teacher.class_id, student_id))
    else fail calls.not_found("That student isn't in this class.")
}

pub data RemovedStudent { key id: Text, name: Text }

export query removed(user: User, db: State, class_id: Text) -> List<RemovedStudent> {
  ids = db.students_in(access.teacher(db, user, class_id).class_id, is_removed: true)
  ids.map(id => RemovedStudent { id, name: account.name_of(db, id) })
}

export mutation set_removed(
  user: User,
  edit db: State,
  class_id: Text,
  student_id: Text,
  is_removed: Bool,
) {
  spec key = (class_id, student_id)
  claim db.differs_only_in_seat(old db, key)
  claim if succeeds {
    (old db).seats.row(key) is some(was) and db.seats.row(key) == Seat { ..was, is_removed }
  }

  var seat = seat_of(db, access.teacher(db, user, class_id), student_id)
  seat.is_removed = is_removed
  db.seats.put((class_id, student_id), seat)
}

// Gives, changes or takes back a student's extension.
export mutation set_extension(
  user: User,
  edit db: State,
  class_id: Text,
  student_id: Text,
  change: Edit<Extension?>,
) -> Extension? {
  spec earlier = (old db).saved_extension(class_id, student_id)
  claim succeeds
    == ((old db).is_taught_by(class_id, user.id, user.role)
      and (old db).seats.has((class_id, student_id))
      and change.over(earlier) returns _)
  claim if succeeds {
    change.over(earlier) returns typed
      and result == typed
      and db.saved_extension(class_id, student_id) == typed
  }

  claim db.differs_only_in_extension(old db, (class_id, student_id))

  teacher = access.teacher(db, user, class_id)
  _ = seat_of(db, teacher, student_id)
  extension = change.over(access.students_extension(db, teacher, student_id))
  match extension {
    some(days) => db.extensions.put((class_id, student_id), Private(student_id, days))
    none => db.extensions.remove((class_id, student_id))
  }

  extension
}

// With none, the teacher waits for everyone, including those who join later.
export mutation set_quorum(user: User, edit db: State, class_id: Text, quorum: Quorum?) {
  claim db.differs_only_in_class(old db, class_id)
  claim if succeeds {
    (old db).classes.row(class_id) is some(was)
      and db.classes.row(class_id) == Class { ..was, quorum }
  }

  teacher = access.teacher(db, user, class_id)
  db.classes.put(class_id, Class { ..teacher.class, quorum })
}
