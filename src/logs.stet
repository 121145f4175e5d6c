// Logging the pages that a student has read.
import calls
import server/backend { Tx, User }
import server/private_rows { Private }
import ../share/book { PageNumber }
import ../share/pages { Span }
import ./access
import ./form_checks
import ./state { Entry, ReadingLog, State }

// A log this long only takes entries that have a new page. That keeps a prank from growing it
// without end, and still lets its student finish.
const full_size = 500

// Entries are never erased, so an entry's position in its log identifies it.
pub data LoggedRange { key position: Int, pages: Span, logged_at: Moment, is_crossed_out: Bool }

pub fn newest_first(log: ReadingLog) -> List<LoggedRange> {
  var lines = List<LoggedRange>()
  for position, entry in reverse log.entries {
    Entry { first, last, logged_at, is_crossed_out } = entry
    lines.push(LoggedRange { position, pages: Span { first, last }, logged_at, is_crossed_out })
  }

  lines
}

export mutation add(
  user: User,
  edit db: State,
  edit tx: Tx,
  class_id: Text,
  first: PageNumber,
  last: PageNumber,
) {
  spec earlier = (old db).saved_log(class_id, user.id).entries
  spec is_valid =
    (old db).is_in_class(class_id, user.id) and first <= last <= (old db).book_length(class_id)
  spec is_new = any page in first..=last {
    not (old db).saved_log(class_id, user.id).has_entry_for(page)
  }

  claim succeeds == (is_valid and (earlier.size < 500 or is_new))
  claim if succeeds {
    db.saved_log(class_id, user.id).entries == earlier + [Entry { first, last, logged_at: tx.now }]
  }

  claim db.differs_only_in_log(old db, (class_id, user.id))

  // However full the log is, each of these pages now counts, or is in an entry that can be
  // restored.
  claim if is_valid {
    every page in first..=last { db.saved_log(class_id, user.id).has_entry_for(page) }
  }

  student = access.student(db, user, class_id)
  if last < first {
    fail calls.invalid("The last page can't come before the first.", field: "last")
  }

  form_checks.check_has_page(student.class.assignment, last, field: "last")

  var log = access.own_log(db, student)
  if log.entries.size >= full_size and not has_new_page(log, first, last) {
    fail calls.invalid(
      "Your log is full, so only new pages fit now. A crossed-out entry can be restored."
    )
  }

  log.entries.push(Entry { first, last, logged_at: tx.now })
  db.logs.put((class_id, user.id), Private(user.id, log))
}

// A crossed-out entry's pages aren't new, or crossing out would make room without end.
fn has_new_page(log: ReadingLog, first: PageNumber, last: PageNumber) -> Bool {
  claim result == any page in first..=last { not log.has_entry_for(page) }

  for page in first..=last {
    if not log.entries.any(entry => entry.first <= page <= entry.last) { return true }
  }

  false
}

// For an entry that was a mistake. It stops counting, but stays in the log.
export mutation set_crossed_out(
  user: User,
  edit db: State,
  class_id: Text,
  position: Int,
  is_crossed_out: Bool,
) {
  spec earlier = (old db).saved_log(class_id, user.id).entries
  claim if (old db).is_valid() {
    succeeds == ((old db).is_in_class(class_id, user.id) and 0 <= position < earlier.size)
  }

  claim if succeeds {
    db.saved_log(class_id, user.id).entries
      == earlier.with_item_at(position, Entry { ..earlier[position], is_crossed_out })
  }

  claim db.differs_only_in_log(old db, (class_id, user.id))

  var log = access.own_log(db, access.student(db, user, class_id))
  if not (0 <= position < log.entries.size) { fail calls.not_found("That isn't in your log.") }
  log.entries[position].is_crossed_out = is_crossed_out
  db.logs.put((class_id, user.id), Private(user.id, log))
}
