// Who may see and do what. Queries and mutations get their rows from these functions, and don't
// test the user themselves.
import calls
import server/backend { User }
import server/private_rows { Private }
import ../share/pages
import ../share/schedule { Extension }
import ./join_codes
import ./roles { Role }
import ./state { Class, Messages, Prompt, ReadingLog, State }

pub fn may_teach(user: User) -> Bool { user.role >= Role.teacher.rank() }

pub fn check_may_teach(user: User) {
  if not may_teach(user) { fail calls.forbidden("Only a teacher can start a class.") }
}

// A stranger is told the same as if there were no such class.
const no_such_class = "That class has been deleted, or isn't one of yours."

pub spec fn tells_nothing(refusal: calls.CallError) -> Bool {
  identical(refusal, calls.not_found(no_such_class))
}

// A user in a class that they teach. Only this module can make one.
pub check Teacher { pub readonly class_id: Text, pub readonly class: Class }

pub fn teacher(db: State, user: User, class_id: Str) -> Teacher {
  claim succeeds
    == (user.role >= Role.teacher.rank() and db.classes.get(class_id)?.teacher_id == user.id)
  claim if succeeds {
    result.class_id == class_id and db.classes.get(class_id) == result.class
  }

  class = db.classes.get(class_id) else fail calls.not_found(no_such_class)
  if class.teacher_id != user.id or not may_teach(user) { fail calls.not_found(no_such_class) }
  Teacher { class_id, class }
}

// The ids of the classes that the user teaches, newest first.
pub fn taught_classes(db: State, user: User) -> List<Text> {
  if not may_teach(user) { return [] }
  db.classes.all_with_key(it => it.teacher, user.id).reversed().keys()
}

pub fn any_question(db: State, teacher: Teacher, question_id: Str) -> Prompt? {
  spec saved = db.prompts.get((teacher.class_id, question_id))
  claim (result is not none) == (saved?.owner == teacher.class_id)
  claim if result is some(prompt) { saved == Private(teacher.class_id, prompt) }

  // So `questions.find` never panics for want of a text.
  claim if db.is_valid() and db.pins.has((teacher.class_id, question_id)) { result is not none }

  stored = try db.prompts.get((teacher.class_id, question_id))
  stored.read(private_rows.read_as(teacher.class_id))
}

pub fn students_log(db: State, teacher: Teacher, student_id: Str) -> ReadingLog {
  claim result == db.saved_log(teacher.class_id, student_id)

  state.open_log(db.logs.get((teacher.class_id, student_id)), private_rows.read_as(student_id))
}

pub fn students_extension(db: State, teacher: Teacher, student_id: Str) -> Extension? {
  claim result == db.saved_extension(teacher.class_id, student_id)

  stored = try db.extensions.get((teacher.class_id, student_id))
  stored.read(private_rows.read_as(student_id))
}

pub fn students_message<T: Copy + Owned>(
  messages: Messages<T>,
  teacher: Teacher,
  question_id: Str,
  student_id: Str,
) -> T? {
  spec saved = messages.get((teacher.class_id, question_id, student_id))
  claim (result is not none) == (saved?.owner == student_id)
  claim if result is some(message) { saved == Private(student_id, message) }

  stored = try messages.get((teacher.class_id, question_id, student_id))
  stored.read(private_rows.read_as(student_id))
}

// A user in a class that they've joined, and haven't been removed from.
pub check Student { pub readonly id: Text, pub readonly class_id: Text, pub readonly class: Class }

pub fn student(db: State, user: User, class_id: Str) -> Student {
  claim succeeds
    == (db.classes.has(class_id) and db.seats.get((class_id, user.id))?.is_removed == false)
  claim if succeeds { result.id == user.id and result.class_id == class_id }
  claim if succeeds { db.classes.get(class_id) == result.class }

  class = db.classes.get(class_id) else fail calls.not_found(no_such_class)
  seat = db.seats.get((class_id, user.id)) else fail calls.not_found(no_such_class)
  if seat.is_removed { fail calls.forbidden(was_removed) }
  Student { id: user.id, class_id, class }
}

const was_removed = "Your teacher has removed you from this class. Ask them to let you back in."

// The ids of the classes that the user is a student in, newest first.
pub fn joined_classes(db: State, user: User) -> List<Text> {
  db.seats.all_with_key(it => it.student, user.id).reversed().keys().map(key => key.0)
}

pub fn class_to_join(db: State, user: User, code: Str) -> Text {
  (class_id, class) = db.classes.find(it => it.code, join_codes.lookup_key(code))
    else fail calls.invalid("No class has that code. Check it with your teacher.", field: "code")

  if class.teacher_id == user.id {
    fail calls.invalid("That's your own class. Its code is for your students.", field: "code")
  }

  if db.seats.get((class_id, user.id))?.is_removed == true { fail calls.forbidden(was_removed) }
  class_id
}

pub fn own_log(db: State, student: Student) -> ReadingLog {
  claim result == db.saved_log(student.class_id, student.id)

  state.open_log(db.logs.get((student.class_id, student.id)), private_rows.read_as(student.id))
}

pub fn own_extension(db: State, student: Student) -> Extension? {
  claim result == db.saved_extension(student.class_id, student.id)

  stored = try db.extensions.get((student.class_id, student.id))
  stored.read(private_rows.read_as(student.id))
}

// Returns none while the question is locked for this student.
pub fn open_question(db: State, student: Student, question_id: Str) -> Prompt? {
  spec saved = db.prompts.get((student.class_id, question_id))
  claim (result is not none)
    == (db.is_open(student.class_id, question_id, student.id) and saved?.owner == student.class_id)
  claim if result is some(prompt) { saved == Private(student.class_id, prompt) }

  page = try db.pins.get((student.class_id, question_id))
  log = own_log(db, student)
  reached = pages.reached(log.spans(), page)
  if reached < page { return none }

  stored = try db.prompts.get((student.class_id, question_id))
  stored.read(private_rows.read_as(student.class_id))
}

pub fn own_message<T: Copy + Owned>(
  messages: Messages<T>,
  student: Student,
  question_id: Str,
) -> T? {
  spec saved = messages.get((student.class_id, question_id, student.id))
  claim (result is not none) == (saved?.owner == student.id)
  claim if result is some(message) { saved == Private(student.id, message) }

  stored = try messages.get((student.class_id, question_id, student.id))
  stored.read(private_rows.read_as(student.id))
}
