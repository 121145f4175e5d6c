// The questions that a teacher pins to a book's pages.
import calls { Edit, Seen }
import server/backend { Tx, User }
import server/private_rows { Private }
import ../share/book { PageNumber }
import ./access { Teacher }
import ./form_checks
import ./state { Prompt, QuestionText, State }

pub data QuestionDetails { page: PageNumber, text: QuestionText }

spec fn QuestionDetails.is_saved_as(self, db: State, class_id: Str, id: Str) -> Bool {
  db.pins.row((class_id, id)) == @page and db.saved_question(class_id, id)?.text == @text
}

// The count is here so that Delete is refused if an answer has come in that the teacher hasn't
// seen.
pub data Question { key id: Text, details: QuestionDetails, answer_count: Int }

export query list(user: User, db: State, class_id: Text) -> List<Question> {
  in_page_order(db, access.teacher(db, user, class_id))
}

pub fn in_page_order(db: State, teacher: Teacher) -> List<Question> {
  db.pins_in(teacher.class_id).map(pin => find(db, teacher, pin.question_id))
}

pub fn find(db: State, teacher: Teacher, id: Str) -> Question {
  claim succeeds == db.pins.has((teacher.class_id, id))
  claim if succeeds { result.details.is_saved_as(db, teacher.class_id, id) }

  page = db.page_of(teacher.class_id, id)
  text = access.any_question(db, teacher, id)?.text else panic("every pin has a prompt")
  answer_count = db.answers.count_under((teacher.class_id, id))
  Question { id, details: QuestionDetails { page, text }, answer_count }
}

pub fn save(edit db: State, teacher: Teacher, id: Str, details: QuestionDetails) {
  form_checks.check_has_page(teacher.class.assignment, details.page, field: "page")
  class_id = teacher.class_id
  rewordings = match access.any_question(db, teacher, id) {
    none => 0
    some(earlier) if earlier.text == details.text => earlier.rewordings
    some(earlier) => earlier.rewordings + 1
  }

  db.pins.put((class_id, id), details.page)
  db.prompts.put((class_id, id), Private(class_id, Prompt { text: details.text, rewordings }))
}

// Returns the new question's id.
export mutation pin(
  user: User,
  edit db: State,
  edit tx: Tx,
  class_id: Text,
  details: QuestionDetails,
) -> Text {
  claim succeeds
    == ((old db).is_taught_by(class_id, user.id, user.role)
      and details.page <= (old db).book_length(class_id))
  claim if succeeds { details.is_saved_as(db, class_id, result) }
  claim if succeeds { db.differs_only_in_question(old db, (class_id, result)) }

  teacher = access.teacher(db, user, class_id)
  id = tx.new_id()
  save(edit db, teacher, id, details)
  id
}

export mutation update(
  user: User,
  edit db: State,
  class_id: Text,
  id: Text,
  change: Edit<QuestionDetails>,
) -> QuestionDetails {
  claim if succeeds { result.is_saved_as(db, class_id, id) }
  claim if succeeds { db.differs_only_in_question(old db, (class_id, id)) }
  claim every was: QuestionDetails {
    if succeeds and was.is_saved_as(old db, class_id, id) {
      change.over(was) returns typed and result == typed
    }
  }

  // So a new text marks every answer to an earlier one, and a move neither adds nor clears a mark.
  claim if succeeds {
    (old db).saved_question(class_id, id) is some(was)
      and db.saved_question(class_id, id) is some(now)
      and now.rewordings == was.rewordings + if now.text == was.text { 0 } else { 1 }
  }

  teacher = access.teacher(db, user, class_id)
  details = change.over(find(db, teacher, id).details)
  save(edit db, teacher, id, details)
  details
}

export mutation delete(user: User, edit db: State, class_id: Text, seen: Seen<Question>) {
  claim if succeeds { db.lacks_only_question(old db, (class_id, seen.value.id)) }

  teacher = access.teacher(db, user, class_id)
  seen.check_unchanged(find(db, teacher, seen.value.id))
  db.remove_question(class_id, seen.value.id)
}
