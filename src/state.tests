// These tests break each rule in `State.rules` on purpose. The mutations never do, so nothing else
// would notice if a rule were weakened or removed. Each names its rule, since another might refuse
// the same change.
import time
import ../share/schedule { Weekday, by_march, march_break }
import ./classroom { gatsby }

fn class_of(teacher_id: Str) -> Class {
  Class { teacher_id, assignment: gatsby(), join_code: teacher_id }
}

fn log_of(owner: Str, ranges: [(Int, Int)]) -> Private<ReadingLog> {
  entries = ranges.map(((first, last)) => Entry { first, last, logged_at: Moment.epoch() })
  Private(owner, ReadingLog { entries })
}

fn answer_for(owner: Str, text: MessageText) -> Private<Answer> {
  Private(owner, Answer { text, written_at: Moment.epoch() })
}

fn reply_for(owner: Str, text: MessageText) -> Private<Reply> {
  Private(owner, Reply { text, written_at: Moment.epoch() })
}

// Tess teaches the class "c". Ann is in it and has skipped page 21, and Cy has been removed.
fn sample_state() -> State {
  var db = State {}
  db.classes.insert("c", class_of("tess"))
  db.seats.insert(("c", "ann"), Seat { email: "", is_removed: false })
  db.seats.insert(("c", "cy"), Seat { email: "", is_removed: true })
  db.logs.insert(("c", "ann"), log_of("ann", [(1, 20), (22, 60)]))
  db.extensions.insert(("c", "ann"), Private("ann", 3))
  db.pins.insert(("c", "open"), 20)
  db.pins.insert(("c", "locked"), 30)
  for id in ["open", "locked"] {
    db.prompts.insert(("c", id), Private("c", Prompt { text: "Who?" }))
  }

  db.answers.insert(("c", "open", "ann"), answer_for("ann", "Pride."))
  db.replies.insert(("c", "open", "ann"), reply_for("ann", "Whose?"))
  db
}

// Everyone is a teacher unless a test says otherwise, since that alone mustn't be enough.
fn broken_by(user_id: Str, role: Role = :teacher, make_edit: fn(edit State)) -> Text? {
  broken_from(sample_state(), user_id, role, make_edit)
}

fn broken_from(before: State, user_id: Str, role: Role, make_edit: fn(edit State)) -> Text? {
  var after = copy before, tx = saved_state.fake_tx(user_id, Moment.epoch(), role.rank())
  make_edit(edit after)
  saved_state.run_rules(before, after, edit tx)
  tx.broken_rule.map(rule => "{rule}")
}

test "only an admin can set someone else's name" {
  rule = "only an admin can set someone else's name"
  expect broken_by("ann", db => db.names.put("ann", "Ann")) is none
  expect broken_by("bo", db => db.names.put("ann", "Ann")) == rule
  expect broken_by("bo", :admin, db => db.names.put("ann", "Ann")) is none
}

test "only a teacher has a class, and only they change it" {
  rule = "only a teacher has a class, and only they change it"
  expect broken_by("tom", db => db.classes.put("d", class_of("tom"))) is none
  expect broken_by("ann", :student, db => db.classes.put("d", class_of("ann"))) == rule
  expect broken_by("tom", db => db.classes.put("d", class_of("una"))) == rule
  expect broken_by("tom", :admin, db => db.classes.put("c", class_of("tom"))) == rule
}

fn due_in(year: Int) -> Class {
  var class = class_of("tess")
  class.assignment.due = time.Date { year, month: 3, day: 10 }
  class
}

test "a book that's set or changed is due in a year from 2000 to 2099" {
  rule = "a book that's set or changed is due in a year from 2000 to 2099"
  expect broken_by("tess", db => db.classes.put("c", due_in(each(2000, 2099)))) is none
  expect broken_by("tess", db => db.classes.put("c", due_in(each(1999, 2100)))) == rule
  expect broken_from(State {}, "tess", :teacher, db => db.classes.put("c", due_in(27))) == rule

  var older = sample_state()
  older.classes.put("c", due_in(27))
  waiting = Class { ..due_in(27), quorum: 1 }
  expect broken_from(older, "tess", :teacher, db => db.classes.put("c", waiting)) is none
}

test "a student takes their own seat, and a teacher has none in their class" {
  rule = "a student takes their own seat, and a teacher has none in their class"
  seat = Seat { email: "", is_removed: false }
  expect broken_by("di", db => db.seats.put(("c", "di"), seat)) is none
  expect broken_by(each("ann", "tess"), db => db.seats.put(("c", "di"), seat)) == rule
  expect broken_by("tess", db => db.seats.put(("c", "tess"), seat)) == rule
}

test "a seat keeps its address, and is only deleted with its class" {
  rule = "a seat keeps its address, and is only deleted with its class"
  forged = Seat { email: "bo@example.com", is_removed: false }
  expect broken_by("tess", db => db.seats.put(("c", "ann"), forged)) == rule
  expect broken_by(each("tess", "cy"), db => db.seats.remove(("c", "cy"))) == rule
}

test "only a class's teacher removes a student or lets them back" {
  rule = "only a class's teacher removes a student or lets them back"
  seat = Seat { email: "", is_removed: false }
  expect broken_by("tess", db => db.seats.put(("c", "cy"), seat)) is none
  expect broken_by(each("cy", "tom"), db => db.seats.put(("c", "cy"), seat)) == rule
}

fn broken_by_log(user_id: Str, owner: Str, ranges: [(Int, Int)]) -> Text? {
  broken_by(user_id, db => db.logs.put(("c", owner), log_of(owner, ranges)))
}

test "only a student in the class writes in their own log" {
  rule = "only a student in the class writes in their own log"
  expect broken_by_log("ann", "ann", [(1, 20), (22, 60), (61, 200)]) is none
  expect broken_by_log("tess", "ann", [(1, 20), (22, 60), (61, 200)]) == rule
  expect broken_by_log("cy", "cy", [(1, 20)]) == rule
  expect broken_by_log("di", "di", [(1, 20)]) == rule
  expect broken_by("ann", db => db.logs.put(("c", "cy"), log_of("ann", [(1, 20)]))) == rule
  expect broken_by("ann", db => db.logs.put(("c", "ann"), log_of("cy", [(1, 20)]))) == rule
  expect broken_by(each("ann", "tess"), db => db.logs.remove(("c", "ann"))) == rule
}

const entry_rule =
  "a new entry is within the book and dated now, and an old one keeps its pages and time"

test "a new entry is within the book, and an old one keeps its pages" {
  expect broken_by_log("ann", "ann", [(1, 20), (22, 60), (61, 201)]) == entry_rule
  expect broken_by_log("ann", "ann", [(1, 21), (22, 60)]) == entry_rule
  expect broken_by_log("ann", "ann", [(1, 20), (21, 60)]) == entry_rule
  expect broken_by_log("ann", "ann", [(1, 20)]) == entry_rule
}

fn broken_by_own_log(make_edit: fn(edit List<Entry>)) -> Text? {
  var log = open_log(sample_state().logs.get(("c", "ann")), private_rows.read_as("ann"))
  make_edit(edit log.entries)
  broken_by("ann", db => db.logs.put(("c", "ann"), Private("ann", log)))
}

test "an entry can be crossed out, but its time can't be made up or rewritten" {
  other_time = Moment.epoch() + each(-1h, 1h)
  expect broken_by_own_log(entries => { entries[0].is_crossed_out = true }) is none
  expect broken_by_own_log(entries => { entries[0].logged_at = other_time }) == entry_rule
  misdated = Entry { first: 1, last: 2, logged_at: other_time }
  expect broken_by_own_log(entries => entries.push(misdated)) == entry_rule
}

test "only a class's teacher changes its questions" {
  rule = "only a class's teacher changes its questions"
  prompt = Private("c", Prompt { text: "Why?" })
  expect broken_by("tess", db => db.prompts.put(("c", "open"), prompt)) is none
  other = each("ann", "tom")
  expect broken_by(other, db => db.prompts.put(("c", "open"), prompt)) == rule
  expect broken_by(other, db => db.pins.put(("c", "locked"), 1)) == rule
}

test "every question is on a page of the book" {
  rule = "every question is on a page of the book"
  expect broken_by("tess", db => db.pins.put(("c", "open"), 200)) is none
  expect broken_by("tess", db => db.pins.put(("c", each("open", "new")), 201)) == rule

  just_fits = Class { ..class_of("tess"), assignment: gatsby(length: 30) }
  expect broken_by("tess", db => db.classes.put("c", just_fits)) is none
  shortened = Class { ..class_of("tess"), assignment: gatsby(length: 29) }
  expect broken_by("tess", db => db.classes.put("c", shortened)) == rule
}

fn broken_by_answer(user_id: Str, question_id: Str) -> Text? {
  broken_by(user_id, db => db.answers.put(("c", question_id, "ann"), answer_for("ann", "Money.")))
}

test "a student answers only for themselves, and only an open question" {
  rule = "a student answers only for themselves, and only an open question"
  expect broken_by_answer("ann", "open") is none
  expect broken_by_answer("ann", "locked") == rule
  expect broken_by_answer("ann", "missing") == rule
  expect broken_by_answer("tess", "open") == rule
  expect broken_by("ann", db => db.answers.put(("c", "open", "ann"), answer_for("cy", "Money.")))
    == rule

  // Ann has been removed, has crossed out her reading, or is one page short.
  var removed = sample_state(), crossed_out = sample_state(), short = sample_state()
  removed.seats.put(("c", "ann"), Seat { email: "", is_removed: true })
  mistake = Entry { first: 1, last: 20, logged_at: Moment.epoch(), is_crossed_out: true }
  crossed_out.logs.put(("c", "ann"), Private("ann", ReadingLog { entries: [mistake] }))
  short.pins.put(("c", "open"), 21)
  answer = answer_for("ann", "Money.")
  for before in [removed, crossed_out, short] {
    expect broken_from(before, "ann", :student, db => db.answers.put(("c", "open", "ann"), answer))
      == rule
  }
}

test "an answer is only deleted with its question or its class" {
  rule = "an answer is only deleted with its question or its class"
  expect broken_by("tess", db => db.remove_question("c", "open")) is none
  expect broken_by("tess", db => db.remove_class("c")) is none
  expect broken_by(each("ann", "tess"), db => db.answers.remove(("c", "open", "ann"))) == rule
}

test "only a class's teacher writes its replies" {
  rule = "only a class's teacher writes its replies"
  praise = reply_for("ann", "Brilliant!")
  expect broken_by("tess", db => db.replies.put(("c", "open", "ann"), praise)) is none
  expect broken_by(each("ann", "tom"), db => db.replies.put(("c", "open", "ann"), praise)) == rule
}

test "only a class's teacher changes its extensions" {
  rule = "only a class's teacher changes its extensions"
  expect broken_by("tess", db => db.extensions.put(("c", "ann"), Private("ann", 60))) is none
  other = each("ann", "tom")
  expect broken_by(other, :admin, db => db.extensions.put(("c", "ann"), Private("ann", 60))) == rule
  expect broken_by(other, db => db.extensions.remove(("c", "ann"))) == rule
}

test "a class that's removed leaves no rows behind" {
  var db = sample_state()
  db.remove_class("c")
  State { names: _, classes, seats, logs, pins, prompts, answers, replies, extensions } = db
  expect classes.size() + seats.size() + logs.size() + extensions.size() == 0
  expect pins.size() + prompts.size() + answers.size() + replies.size() == 0
}

// The rest break `State.invariants`. The teacher makes each change, so `rules` has no objection.
test "a class that's deleted can't leave a seat, a question or a log" {
  rule = "a seat or a question belongs to a class"
  leaving_seat = broken_by("tess", db => {
    db.remove_class("c")
    db.seats.put(("c", "cy"), Seat { email: "", is_removed: true })
  })

  expect leaving_seat == rule

  leaving_pin = broken_by("tess", db => {
    db.remove_class("c")
    db.pins.put(("c", "open"), 20)
  })

  expect leaving_pin == rule

  leaving_log = broken_by("tess", db => {
    db.remove_class("c")
    db.logs.put(("c", "ann"), log_of("ann", [(1, 20), (22, 60)]))
  })

  expect leaving_log == "a log belongs to a seat, and is owned by its student"
}

test "a question has both a page and a text, which its class owns" {
  rule = "a question has both a page and a text, which its class owns"
  prompt = Prompt { text: "Why?" }
  expect broken_by("tess", db => db.pins.put(("c", "new"), 5)) == rule
  expect broken_by("tess", db => db.pins.remove(("c", "locked"))) == rule
  expect broken_by("tess", db => db.prompts.put(("c", "new"), Private("c", prompt))) == rule
  expect broken_by("tess", db => db.prompts.put(("c", "open"), Private("ann", prompt))) == rule
  expect broken_by("tess", db => db.prompts.remove(("c", "open"))) == rule
}

test "a question that's deleted can't leave an answer" {
  leaving_answer = broken_by("tess", db => {
    db.remove_question("c", "open")
    db.answers.put(("c", "open", "ann"), answer_for("ann", "Pride."))
  })

  expect leaving_answer == "an answer belongs to a question, and is owned by its student"
}

test "a reply belongs to an answer, and is owned by that answer's student" {
  rule = "a reply belongs to an answer, and is owned by that answer's student"
  for_cy = reply_for("cy", "Whose?")
  expect broken_by("tess", db => db.replies.put(("c", "open", each("ann", "cy")), for_cy)) == rule

  leaving_reply = broken_by("tess", db => {
    db.remove_question("c", "open")
    db.replies.put(("c", "open", "ann"), reply_for("ann", "Whose?"))
  })

  expect leaving_reply == rule
}

test "an extension belongs to a seat, and is owned by its student" {
  rule = "an extension belongs to a seat, and is owned by its student"
  expect broken_by("tess", db => db.extensions.put(("c", "di"), Private("di", 3))) == rule
  expect broken_by("tess", db => db.extensions.put(("c", "ann"), Private("cy", 3))) == rule

  leaving_extension = broken_by("tess", db => {
    db.remove_class("c")
    db.extensions.put(("c", "ann"), Private("ann", 3))
  })

  expect leaving_extension == rule
}

fn broken_by_schedule(schedule: Schedule) -> Text? {
  broken_by("tess", db => db.classes.put("c", Class { ..class_of("tess"), schedule }))
}

fn broken_by_checkpoints(pages_and_days: [(Int, Int)]) -> Text? {
  checkpoints = pages_and_days.map(((page, day)) => by_march(page, day))
  broken_by_schedule(Schedule { checkpoints })
}

test "up to 100 checkpoints run forward, inside the book and before its due date" {
  rule = "up to 100 checkpoints run forward, inside the book and before its due date"
  expect broken_by_checkpoints([(1, 1), (2, 2), (199, 9)]) is none
  expect broken_by_checkpoints([(1, 1), (80, 5), each((80, 6), (79, 6), (81, 5), (81, 4))]) == rule
  expect broken_by_checkpoints([each((200, 9), (199, 10), (1, -10_000))]) == rule
  expect broken_by_checkpoints(List.filled_by(100, i => (i + 1, i - 100))) is none
  expect broken_by_checkpoints(List.filled_by(101, i => (i + 1, i - 100))) == rule
}

fn broken_by_days_off(days_off: DaysOff) -> Text? { broken_by_schedule(Schedule { days_off }) }

test "a class has up to six weekdays off, and up to 50 breaks that run forward" {
  rule = "a class has up to six weekdays off, and up to 50 breaks that run forward"
  most = DaysOff { weekdays: Weekday.all[1..], breaks: List.filled(50, march_break(3, 3)) }
  expect broken_by_days_off(most) is none
  expect broken_by_days_off(DaysOff { weekdays: Weekday.all }) == rule
  expect broken_by_days_off(DaysOff { breaks: List.filled(51, march_break(3, 3)) }) == rule
  (first, last) = each((4, 3), (-10_000, 3), (3, 30_000))
  expect broken_by_days_off(DaysOff { breaks: [march_break(first, last)] }) == rule
}
