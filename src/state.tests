// These tests break each rule in `State.rules` on purpose. The mutations never do, so nothing else
// would notice if a rule were weakened or removed.
import ./classroom { gatsby }

fn class_of(teacher_id: Str) -> Class {
  Class { teacher_id, assignment: gatsby(), join_code: teacher_id }
}

fn log_of(owner: Str, ranges: [(Int, Int)]) -> Private<ReadingLog> {
  entries = ranges.map(((first, last)) => Entry { first, last, logged_at: Moment.epoch() })
  Private(owner, ReadingLog { entries })
}

fn message_for(owner: Str, text: MessageText) -> Private<Message> {
  Private(owner, Message { text, written_at: Moment.epoch() })
}

// Tess teaches the class "c". Ann is in it and has skipped page 21, and Cy has been removed.
fn sample_state() -> State {
  var db = State {}
  db.classes.insert("c", class_of("tess"))
  db.seats.insert(("c", "ann"), Seat { email: "", is_removed: false })
  db.seats.insert(("c", "cy"), Seat { email: "", is_removed: true })
  db.logs.insert(("c", "ann"), log_of("ann", [(1, 20), (22, 60)]))
  db.pins.insert(("c", "open"), 20)
  db.pins.insert(("c", "locked"), 30)
  db.answers.insert(("c", "open", "ann"), message_for("ann", "Pride."))
  db
}

// Everyone is a teacher unless a test says otherwise, since that alone mustn't be enough.
fn is_allowed(user_id: Str, role: Role = :teacher, make_edit: fn(edit State)) -> Bool {
  before = sample_state()
  var after = copy before, tx = saved_state.fake_tx(user_id, Moment.epoch(), role.rank())
  make_edit(edit after)
  saved_state.run_rules(before, after, edit tx)
  tx.broken_rule is none
}

test "only an admin can set someone else's name" {
  expect is_allowed("ann", db => db.names.put("ann", "Ann"))
  expect not is_allowed("bo", db => db.names.put("ann", "Ann"))
  expect is_allowed("bo", :admin, db => db.names.put("ann", "Ann"))
}

test "only a teacher has a class, and only they change it" {
  expect is_allowed("tom", db => db.classes.put("d", class_of("tom")))
  expect not is_allowed("ann", :student, db => db.classes.put("d", class_of("ann")))
  expect not is_allowed("tom", db => db.classes.put("d", class_of("una")))
  expect not is_allowed("tom", :admin, db => db.classes.put("c", class_of("tom")))
}

test "a student takes their own seat, and a teacher has none in their class" {
  seat = Seat { email: "", is_removed: false }
  expect is_allowed("di", db => db.seats.put(("c", "di"), seat))
  expect not is_allowed(each("ann", "tess"), db => db.seats.put(("c", "di"), seat))
  expect not is_allowed("tess", db => db.seats.put(("c", "tess"), seat))
}

test "a seat keeps its address, and is only deleted with its class" {
  forged = Seat { email: "bo@example.com", is_removed: false }
  expect not is_allowed("tess", db => db.seats.put(("c", "ann"), forged))
  expect not is_allowed("tess", db => db.seats.remove(("c", "cy")))
}

test "only a class's teacher removes a student or lets them back" {
  seat = Seat { email: "", is_removed: false }
  expect is_allowed("tess", db => db.seats.put(("c", "cy"), seat))
  expect not is_allowed(each("cy", "tom"), db => db.seats.put(("c", "cy"), seat))
  expect not is_allowed("cy", db => db.seats.remove(("c", "cy")))
}

fn may_log(user_id: Str, owner: Str, ranges: [(Int, Int)]) -> Bool {
  is_allowed(user_id, db => db.logs.put(("c", owner), log_of(owner, ranges)))
}

test "only a student in the class writes in their own log" {
  expect may_log("ann", "ann", [(1, 20), (22, 60), (61, 200)])
  expect not may_log("tess", "ann", [(1, 20), (22, 60), (61, 200)])
  expect not may_log("cy", "cy", [(1, 20)]) and not may_log("di", "di", [(1, 20)])
  expect not is_allowed(each("ann", "tess"), db => db.logs.remove(("c", "ann")))
}

test "a new entry is within the book, and an old one keeps its pages" {
  expect not may_log("ann", "ann", [(1, 20), (22, 60), (61, 201)])
  expect not may_log("ann", "ann", [(1, 21), (22, 60)])
  expect not may_log("ann", "ann", [(1, 20)])
}

fn may_edit_own_log(make_edit: fn(edit List<Entry>)) -> Bool {
  var log = open_log(sample_state().logs.get(("c", "ann")), private_rows.read_as("ann"))
  make_edit(edit log.entries)
  is_allowed("ann", db => db.logs.put(("c", "ann"), Private("ann", log)))
}

test "an entry can be crossed out, but its time can't be made up or rewritten" {
  other_time = Moment.epoch() + each(-1h, 1h)
  expect may_edit_own_log(entries => { entries[0].is_crossed_out = true })
  expect not may_edit_own_log(entries => { entries[0].logged_at = other_time })
  expect not may_edit_own_log(entries => entries.push(Entry {
    first: 1,
    last: 2,
    logged_at: other_time,
  }))
}

test "only a class's teacher changes its questions" {
  prompt = Private("c", Prompt { text: "Why?" })
  expect is_allowed("tess", db => db.prompts.put(("c", "open"), prompt))
  other = each("ann", "tom")
  expect not is_allowed(other, db => db.prompts.put(("c", "open"), prompt))
  expect not is_allowed(other, db => db.pins.put(("c", "locked"), 1))
}

test "every question is on a page of the book" {
  expect is_allowed("tess", db => db.pins.put(("c", "open"), 200))
  expect not is_allowed("tess", db => db.pins.put(("c", each("open", "new")), 201))

  shortened = Class { ..class_of("tess"), assignment: gatsby(length: 29) }
  expect not is_allowed("tess", db => db.classes.put("c", shortened))
}

fn may_answer(user_id: Str, question_id: Str) -> Bool {
  is_allowed(user_id, db => db.answers.put(("c", question_id, "ann"), message_for("ann", "Money.")))
}

test "a student answers only for themselves, and only an open question" {
  expect may_answer("ann", "open")
  expect not may_answer("ann", "locked") and not may_answer("ann", "missing")
  expect not may_answer("tess", "open")
}

test "an answer is only deleted with its question or its class" {
  expect is_allowed("tess", db => db.remove_question("c", "open"))
  expect is_allowed("tess", db => db.remove_class("c"))
  expect not is_allowed(each("ann", "tess"), db => db.answers.remove(("c", "open", "ann")))
}

test "only a class's teacher writes its replies" {
  praise = message_for("ann", "Brilliant!")
  expect is_allowed("tess", db => db.replies.put(("c", "open", "ann"), praise))
  expect not is_allowed(each("ann", "tom"), db => db.replies.put(("c", "open", "ann"), praise))
}

test "a class that's removed leaves no rows behind" {
  var db = sample_state()
  db.prompts.put(("c", "open"), Private("c", Prompt { text: "Why?" }))
  db.replies.put(("c", "open", "ann"), message_for("ann", "Whose?"))
  db.remove_class("c")
  State { names: _, classes, seats, logs, pins, prompts, answers, replies } = db
  expect classes.size() + seats.size() + logs.size() == 0
  expect pins.size() + prompts.size() + answers.size() + replies.size() == 0
}
