// The rows that the server saves. They're held in memory, and each change is synced to a log on
// disk before the reply is sent.
part differences
part invariants
part meanings
part messages
part rule_lists
part rules
part tables

import calls
import server/members
import server/private_rows { Private, Reader }
import server/saved_state
import server/store
import ../share/book { Assignment, PageNumber }
import ../share/discussion { Quorum }
import ../share/pages { Span }
import ../share/schedule { Checkpoint, DaysOff, Extension, Schedule }
import ./join_codes
import ./roles { Role }

// A form shows the message that follows each `where`.
pub type UserName = Text
  where not it.is_blank() and it.char_count() <= 100, "Enter a name of up to 100 characters."

// `quorum` is none if discussion waits for every student.
pub data Class {
  teacher_id: Text,
  assignment: Assignment,
  join_code: Text,
  quorum: Quorum? = none,
  schedule: Schedule = Schedule {},
}

pub data ClassIndexes { teacher: store.Index<Text>, code: store.Index<Text> }

pub ClassIndexes is store.Indexes<Text, Class> {
  fn add_keys(edit self, _id: Text, class: Class) {
    @teacher.add(class.teacher_id)
    @code.add_unique(join_codes.lookup_key(class.join_code))
  }
}

// A class's id, and then a student's.
pub type SeatKey = (Text, Text)

// A student who is removed keeps their seat, so that the code doesn't let them back in. People
// choose their own names, so the teacher is also shown the confirmed address that they joined with.
pub data Seat { email: Text, is_removed: Bool }

pub data SeatIndexes { student: store.Index<Text> }

pub SeatIndexes is store.Indexes<SeatKey, Seat> {
  fn add_keys(edit self, key: SeatKey, seat: Seat) {
    if not seat.is_removed { @student.add(key.1) }
  }
}

pub data Entry {
  first: PageNumber,
  last: PageNumber,
  logged_at: Moment,
  is_crossed_out: Bool = false,
} where first <= last

// One student's entries for one book, oldest first.
pub data ReadingLog { entries: List<Entry> = [] }

// The ranges that count.
pub fn ReadingLog.spans(self) -> List<Span> {
  claim every page: Int { pages.is_logged(result, page) == @includes(page) }

  // So a page only shows as reread if it was.
  claim every page: Int {
    result.count(it => it.first <= page <= it.last)
      == @entries.count(it => not it.is_crossed_out and it.first <= page <= it.last)
  }

  @entries.filter(it => not it.is_crossed_out).map(it => Span { first: it.first, last: it.last })
}

pub type State {
  pub names: store.Table<Text, UserName> = store.Table(),  // by user id
  pub classes: store.Table<Text, Class, store.InMemory, ClassIndexes> = store.Table(),  // by id
  pub seats: store.Table<SeatKey, Seat, store.InMemory, SeatIndexes> = store.Table(),
  pub logs: store.Table<SeatKey, Private<ReadingLog>> = store.Table(),  // owned by the student

  // Every student may know where a question is, so its page is kept apart from its text.
  pub pins: store.Table<QuestionKey, PageNumber> = store.Table(),
  pub prompts: store.Table<QuestionKey, Private<Prompt>> = store.Table(),  // owned by the class

  pub answers: Messages<Answer> = store.Table(),
  pub replies: Messages<Reply> = store.Table(),

  // Each is owned by its student.
  pub extensions: store.Table<SeatKey, Private<Extension>> = store.Table(),
}

pub State is store.Tables

pub const database = saved_state.Database<State>.new()

// Users sign in with an email address that they've shown is theirs. Their session is in a cookie.
pub const store_options: saved_state.Options = saved_state.Options {
  members: members.Options {
    token_transport: :cookie,
    names: :confirmed_emails,
    // So that an admin who leaves can be removed by another.
    top_role: Role.admin.rank(),
  },
}
