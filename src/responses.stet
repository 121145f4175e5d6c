// Students' answers, as their teacher reads them and replies to them.
import calls { Edit, Seen }
import server/backend { Tx, User }
import server/private_rows { Private }
import ./access { Teacher }
import ./account
import ./answers { ShownMessage }
import ./questions { Question }
import ./roster
import ./state { MessageText, Reply, State }

// `is_reworded` says that the question's text has changed since the answer was written.
// `is_changed` says that the answer has changed since the reply was last saved.
pub data Response {
  question_id: Text,
  student_id: Text,
  student_name: Text,
  answer: ShownMessage,
  is_reworded: Bool,
  reply: ShownMessage?,
  is_changed: Bool,
}

// `yet_to_answer` and `yet_to_reach` are the names of those in the class who have no answer.
pub data QuestionReview {
  question: Question,
  responses: List<Response>,
  yet_to_answer: List<Text>,
  yet_to_reach: List<Text>,
}

export query to_question(user: User, db: State, class_id: Text, id: Text) -> QuestionReview {
  teacher = access.teacher(db, user, class_id)
  question = questions.find(db, teacher, id)
  page = question.details.page
  keys = db.answers.all().under((class_id, id)).keys()
  responses = keys.filter_map(key => find(db, teacher, id, key.2))
  silent = roster.members_of(db, teacher).filter(it => not db.answers.has((class_id, id, it.id)))
  QuestionReview {
    question,
    responses: responses.sorted_by(response => response.student_name[..]),
    yet_to_answer: silent.filter(it => it.reached >= page).map(it => it.name),
    yet_to_reach: silent.filter(it => it.reached < page).map(it => it.name),
  }
}

pub data StudentWork { question: Question, response: Response? }

// Has every question, in page order, whether or not the student has answered it.
export query by_student(
  user: User,
  db: State,
  class_id: Text,
  student_id: Text,
) -> List<StudentWork> {
  teacher = access.teacher(db, user, class_id)
  questions.in_page_order(db, teacher)
    .map(question => StudentWork { question, response: find(db, teacher, question.id, student_id) })
}

fn find(db: State, teacher: Teacher, question_id: Str, student_id: Str) -> Response? {
  spec key = (teacher.class_id, Text(question_id), Text(student_id))
  claim if db.is_valid() {
    answers.is_saved_answer(result?.answer, db, key)
      and answers.is_saved_reply(result?.reply, db, key)
  }

  claim if result is some(response) { response.is_reworded == db.is_reworded_after(key) }
  claim if result is some(response) { response.is_changed == db.is_changed_since_reply(key) }

  answer = try access.students_message(db.answers, teacher, question_id, student_id)
  prompt = access.any_question(db, teacher, question_id) else panic("every answer has a question")
  replied = access.students_message(db.replies, teacher, question_id, student_id)
  Response {
    question_id,
    student_id,
    student_name: account.name_of(db, student_id),
    answer: answers.shown_answer(answer),
    is_reworded: prompt.is_reworded_since(answer),
    reply: replied.map(answers.shown_reply),
    is_changed: replied is some(last) and answer.is_changed_since(last),
  }
}

// Writes, changes or takes back a reply. `answer` is the student's, as the teacher read it.
export mutation reply(
  user: User,
  edit db: State,
  edit tx: Tx,
  class_id: Text,
  question_id: Text,
  student_id: Text,
  answer: Seen<ShownMessage>,
  change: Edit<MessageText?>,
) -> MessageText? {
  spec place = (class_id, question_id, student_id)
  spec earlier = (old db).saved_reply(place)?.text
  spec may_reply = (old db).is_taught_by(class_id, user.id, user.role)
    and answers.is_saved_answer(answer.value, old db, place)
  claim if may_reply and change.over(earlier) returns text { succeeds and result == text }
  claim if succeeds { may_reply and db.saved_reply(place)?.text == result }

  claim if succeeds { change.over(earlier) returns text and result == text }
  claim db.differs_only_in_reply(old db, place)
  claim if succeeds and result is some(text) {
    db.saved_reply(place)
      == Reply { text, written_at: tx.now, changes_seen: db.saved_changes(place) }
  }

  // Saving clears "Changed since your reply", even with the same words, but only for the answer
  // that was read.
  claim if succeeds {
    db.is_reply_in_step(place) and not db.is_changed_since_reply(place)
  }

  claim if fails { identical(db, old db) }

  teacher = access.teacher(db, user, class_id)
  saved = access.students_message(db.answers, teacher, question_id, student_id)
    else fail calls.not_found("That answer is no longer there.")
  answer.check_unchanged(
    answers.shown_answer(saved),
    message: "That wasn't saved, because the answer has changed. Read it, and then save again.",
  )

  key = (class_id, question_id, student_id)
  typed = change.over(access.students_message(db.replies, teacher, question_id, student_id)?.text)
  match typed {
    some(text) => db.replies.put(key, Private(student_id, Reply(text, tx.now, saved)))
    none => db.replies.remove(key)
  }

  typed
}
