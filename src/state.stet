// What the server saves, and the rules that it follows. Rows are held in memory, and each change is
// synced to a log on disk before the reply is sent.
part differences
part invariants
part meanings
part rules

import calls
import time
import server/members
import server/private_rows { Private, Reader }
import server/saved_state
import server/store
import ../share/book { Assignment, PageNumber }
import ../share/discussion { Quorum }
import ../share/pages { Span }
import ../share/schedule { Checkpoint, DaysOff, Extension, Schedule }
import ./join_codes
import ./roles { Role }

// A form shows the message that follows each `where`.
pub type UserName = Text
  where not it.is_blank() and it.char_count() <= 100, "Enter a name of up to 100 characters."

// `quorum` is none if discussion waits for every student.
pub data Class {
  teacher_id: Text,
  assignment: Assignment,
  join_code: Text,
  quorum: Quorum? = none,
  schedule: Schedule = Schedule {},
}

// `field` is the form's field that the page was typed in.
pub fn Class.check_has_page(self, page: PageNumber, field: Str) {
  length = @assignment.length
  if page > length {
    fail calls.invalid("The book ends at page {length}.", field: field)
  }
}

pub fn check_year(date: time.Date, field: Str) {
  claim succeeds == (2000 <= date.year <= 2099)

  if date.year < 2000 or date.year > 2099 {
    fail calls.invalid("Enter a year from 2000 to 2099.", field: field)
  }
}

pub data ClassIndexes { teacher: store.Index<Text>, code: store.Index<Text> }

pub ClassIndexes is store.Indexes<Text, Class> {
  fn add_keys(edit self, _id: Text, class: Class) {
    @teacher.add(class.teacher_id)
    @code.add_unique(join_codes.lookup_key(class.join_code))
  }
}

// A class's id, and then a student's.
pub type SeatKey = (Text, Text)

// A student who is removed keeps their seat, so that the code doesn't let them back in. People
// choose their own names, so the teacher is also shown the confirmed address that they joined with.
pub data Seat { email: Text, is_removed: Bool }

pub data SeatIndexes { student: store.Index<Text> }

pub SeatIndexes is store.Indexes<SeatKey, Seat> {
  fn add_keys(edit self, key: SeatKey, seat: Seat) {
    if not seat.is_removed { @student.add(key.1) }
  }
}

pub data Entry {
  first: PageNumber,
  last: PageNumber,
  logged_at: Moment,
  is_crossed_out: Bool = false,
} where first <= last

// One student's entries for one book, oldest first.
pub data ReadingLog { entries: List<Entry> = [] }

pub spec fn ReadingLog.includes(self, page: Int) -> Bool {
  any entry in @entries {
    not entry.is_crossed_out and entry.first <= page <= entry.last
  }
}

// Whether any entry has the page, crossed out or not.
pub spec fn ReadingLog.has_entry_for(self, page: Int) -> Bool {
  any entry in @entries { entry.first <= page <= entry.last }
}

// The ranges that count.
pub fn ReadingLog.spans(self) -> List<Span> {
  claim every page: Int { pages.is_logged(result, page) == @includes(page) }

  // So a page only shows as reread if it was.
  claim every page: Int {
    result.count(it => it.first <= page <= it.last)
      == @entries.count(it => not it.is_crossed_out and it.first <= page <= it.last)
  }

  @entries.filter(it => not it.is_crossed_out).map(it => Span { first: it.first, last: it.last })
}

// A student who has logged nothing has no row.
pub fn open_log(stored: Private<ReadingLog>?, reader: Reader) -> ReadingLog {
  if stored is some(row) and row.read(reader) is some(log) { log } else { ReadingLog {} }
}

// A class's id, and then a question's.
pub type QuestionKey = (Text, Text)

pub type QuestionText = Text
  where not it.is_blank() and it.char_count() <= 2_000,
    "Write a question of up to 2,000 characters."

// `revision` counts the changes to the text. Unlike a time, it can't tie or go backward.
pub data Prompt { text: QuestionText, revision: Int = 0 }

// The ids of a class, a question and a student.
pub type AnswerKey = (Text, Text, Text)

pub type MessageText = Text
  where not it.is_blank() and it.char_count() <= 10_000,
    "Write something, in up to 10,000 characters."

// A student's answer, or their teacher's reply to it. An answer has the `revision` of the question
// that it was written for, and a reply leaves that at 0.
// An answer's `version` counts its changes, and a reply has that of the answer it was saved for.
// It's none in a message from before there were versions.
pub data Message { text: MessageText, written_at: Moment, revision: Int = 0, version: Int? = none }

pub fn Message.is_changed_since(self, reply: Message) -> Bool {
  match reply.version {
    some(seen) => seen < (@version else 0)
    none => @version is not none or reply.written_at < @written_at
  }
}

pub fn Prompt.is_reworded_since(self, answer: Message) -> Bool { answer.revision < @revision }

// Each row is owned by the student in its key.
pub type Messages = store.Table<AnswerKey, Private<Message>>

pub type State {
  pub names: store.Table<Text, UserName> = store.Table(),  // by user id
  pub classes: store.Table<Text, Class, store.InMemory, ClassIndexes> = store.Table(),  // by id
  pub seats: store.Table<SeatKey, Seat, store.InMemory, SeatIndexes> = store.Table(),
  pub logs: store.Table<SeatKey, Private<ReadingLog>> = store.Table(),  // owned by the student

  // Every student may know where a question is, so its page is kept apart from its text.
  pub pins: store.Table<QuestionKey, PageNumber> = store.Table(),
  pub prompts: store.Table<QuestionKey, Private<Prompt>> = store.Table(),  // owned by the class

  pub answers: Messages = store.Table(),
  pub replies: Messages = store.Table(),

  // Each is owned by its student.
  pub extensions: store.Table<SeatKey, Private<Extension>> = store.Table(),
}

pub State is store.Tables

// The ids of those who are in a class, or else of those who have been removed from it.
pub fn State.students_in(self, class_id: Str, is_removed: Bool) -> List<Text> {
  claim every id: Text {
    result.has(id) == (@seats.row((class_id, id))?.is_removed == is_removed)
  }

  claim result.all_distinct(id => id)

  keys = @seats.keys_in(:under(class_id))
  prove every id: Text { keys.has((Text(class_id), id)) == @seats.has((class_id, id)) }
  prove keys.all_distinct(key => key.1)
  keys.filter(key => @seats.get(key)?.is_removed == is_removed).map(key => key.1)
}

pub data Pin { question_id: Text, page: PageNumber }

// In page order. Those on one page are in the order that they were pinned.
pub fn State.pins_in(self, class_id: Str) -> List<Pin> {
  claim every pin in result { @pins.row((class_id, pin.question_id)) == pin.page }
  claim every id: Text {
    if @pins.row((class_id, id)) is not none {
      any pin in result { pin.question_id == id }
    }
  }

  pins = @pins.all().under(class_id).map(row => Pin { question_id: row.key().1, page: row.value() })
  pins.sorted_by(pin => pin.page)
}

pub fn State.page_of(self, class_id: Str, question_id: Str) -> PageNumber {
  @pins.get((class_id, question_id)) else fail calls.not_found("That question has been deleted.")
}

pub fn State.pins_are_within(self, class_id: Str, length: PageNumber) -> Bool {
  claim result == every id: Text { (@pins.get((class_id, id)) else 0) <= length }

  @pins.keys_in(:under(class_id)).all(key => (@pins.get(key) else 0) <= length)
}

pub fn State.remove_question(edit self, class_id: Str, question_id: Str) {
  @pins.remove((class_id, question_id))
  @prompts.remove((class_id, question_id))
  _ = @replies.remove_range(:under((class_id, question_id)))
  _ = @answers.remove_range(:under((class_id, question_id)))
}

pub fn State.remove_class(edit self, class_id: Str) {
  @classes.remove(class_id)
  _ = @seats.remove_range(:under(class_id))
  _ = @logs.remove_range(:under(class_id))
  _ = @extensions.remove_range(:under(class_id))
  _ = @pins.remove_range(:under(class_id))
  _ = @prompts.remove_range(:under(class_id))
  _ = @answers.remove_range(:under(class_id))
  _ = @replies.remove_range(:under(class_id))
}

pub const database = saved_state.Database<State>.new()

// Users sign in with an email address that they've shown is theirs. Their session is in a cookie.
pub const store_options: saved_state.Options = saved_state.Options {
  members: members.Options {
    token_transport: :cookie,
    names: :confirmed_emails,
    // So that an admin who leaves can be removed by another.
    top_role: Role.admin.rank(),
  },
}

pub State is saved_state.Stored {
  keeps_members = true
  keeps_jobs = true
  staff_role = Role.admin.rank()  // The lowest rank for an export that takes `Staff`.

  // This runs after every change, whichever mutation, job or sign-up made it. If a rule is broken,
  // nothing is saved. Each `proved require` has `stet prove` show that no mutation breaks its rule.
  fn rules(before: State, after: State, edit tx: saved_state.Tx) {
    // A new table won't compile until it's listed here.
    State {
      names,
      classes: _,
      seats: _,
      logs: _,
      pins: _,
      prompts: _,
      answers: _,
      replies: _,
      extensions: _,
    } = after

    user_id = copy tx.user_id
    own = private_rows.read_as(user_id)

    only_own_name = names.all_changes(before.names, (member_id, _, _) => member_id == user_id)
    tx.guard_rule(
      "only an admin can set someone else's name",
      only_own_name or tx.role >= Role.admin.rank(),
    )

    kept_classes = tx.keeps_rule(
      "only a teacher has a class, and only they change it",
      only_own_classes(before, after, user_id, tx.role),
    )
    proved require kept_classes

    kept_dates = tx.keeps_rule(
      "a book that's set or changed is due in a year from 2000 to 2099",
      due_this_century(before, after),
    )
    proved require kept_dates

    kept_joining = tx.keeps_rule(
      "a student takes their own seat, and a teacher has none in their class",
      only_own_new_seat(before, after, user_id),
    )
    proved require kept_joining

    kept_roll = tx.keeps_rule(
      "a seat keeps its address, and is only deleted with its class",
      seats_stay(before, after),
    )
    proved require kept_roll

    kept_seats = tx.keeps_rule(
      "only a class's teacher removes a student or lets them back",
      only_teacher_changes_seats(before, after, user_id),
    )
    proved require kept_seats

    kept_logs = tx.keeps_rule(
      "only a student in the class writes in their own log",
      only_own_log(before, after, user_id),
    )
    proved require kept_logs

    kept_entries = tx.keeps_rule(
      "a new entry is within the book and dated now, and an old one keeps its pages and time",
      logs_only_grow_within_book(before, after, own, tx.now),
    )
    proved require kept_entries

    kept_questions = tx.keeps_rule(
      "only a class's teacher changes its questions",
      only_teacher_changes_questions(before, after, user_id),
    )
    proved require kept_questions

    kept_pins =
      tx.keeps_rule("every question is on a page of the book", pins_fit_book(before, after))
    proved require kept_pins

    kept_answers = tx.keeps_rule(
      "a student answers only for themselves, and only an open question",
      only_own_open_answers(before, after, own),
    )
    proved require kept_answers

    kept_work = tx.keeps_rule(
      "an answer is only deleted with its question or its class",
      answers_stay(before, after),
    )
    proved require kept_work

    kept_replies = tx.keeps_rule(
      "only a class's teacher writes its replies",
      only_teacher_replies(before, after, user_id),
    )
    proved require kept_replies

    kept_extensions = tx.keeps_rule(
      "only a class's teacher changes its extensions",
      only_teacher_extends(before, after, user_id),
    )
    proved require kept_extensions

    // `invariants` guards this. A changed or copied schedule only fits if the saved one did.
    if not tx.skips_proof {
      proved require if before.is_valid() {
        every id: Text { after.is_valid_class(id) }
      }
    }
  }

  // This runs after `rules`. It also runs on all the rows, when a new release starts on older data.
  fn invariants(before: State, after: State, edit checks: saved_state.Checks) {
    kept_classes =
      checks.keeps_rule("a seat or a question belongs to a class", rows_have_classes(before, after))
    proved require kept_classes

    kept_logs = checks.keeps_rule(
      "a log belongs to a seat, and is owned by its student",
      logs_have_students(before, after),
    )
    proved require kept_logs

    kept_prompts = checks.keeps_rule(
      "a question has both a page and a text, which its class owns",
      pins_have_prompts(before, after),
    )
    proved require kept_prompts

    kept_answers = checks.keeps_rule(
      "an answer belongs to a question, and is owned by its student",
      answers_have_questions(before, after),
    )
    proved require kept_answers

    kept_replies = checks.keeps_rule(
      "a reply belongs to an answer, and is owned by that answer's student",
      replies_have_answers(before, after),
    )
    proved require kept_replies

    kept_extensions = checks.keeps_rule(
      "an extension belongs to a seat, and is owned by its student",
      extensions_have_students(before, after),
    )
    proved require kept_extensions

    // `rules` proves that no mutation breaks these two.
    checks.guard_rule(
      "up to 100 checkpoints run forward, inside the book and before its due date",
      checkpoints_fit_books(before, after),
    )

    checks.guard_rule(
      "a class has up to six weekdays off, and up to 50 breaks that run forward",
      days_off_fit_limits(before, after),
    )

    // `is_valid` includes the first half, but the proof of a start isn't found unless it's stated.
    proved require if before.is_valid() and checks.have_passed() {
      (every key: SeatKey { after.is_valid_seat(key) }) and after.is_valid()
    }
  }
}
