// Proofs that a student's screen for a book keeps its secrets. Each function asks what the screen
// would, changes a secret, and asks again. Nothing calls them.
import calls { CallError }
import error
import server/backend { User }
import server/private_rows { Private }
import ../share/pages
import ./access
import ./answers { MyQuestion }
import ./reading { Reading }
import ./state { AnswerKey, Message, Prompt, ReadingLog, SeatKey, State }

type Screen = shown(Reading, List<MyQuestion>) | refused(CallError) | broken(error.Error)

fn screen(db: State, user: User, class_id: Text) -> Screen {
  Screen.shown(reading.mine(user, db, class_id), answers.mine(user, db, class_id)) catch failure {
    match failure {
      CallError(refusal) => :refused(refusal)
      error.Error(fault) => :broken(fault)
    }
  }
}

// A question's text makes no difference to someone who has `skipped` any page up to its own.
pub fn hides_locked_question(
  edit db: State,
  user: User,
  class_id: Text,
  question_id: Text,
  skipped: Int,
  other_text: Private<Prompt>,
) -> ProofOnly<Bool> fails nothing {
  claim result

  student = access.student(db, user, class_id) catch _ { return proof_only(true) }
  page = db.pins.get((class_id, question_id)) else return proof_only(true)
  spans = access.own_log(db, student).spans()
  is_logged = spans.any(span => span.first <= skipped <= span.last)
  if is_logged or not (1 <= skipped <= page) { return proof_only(true) }

  before = screen(db, user, class_id)
  prove not pages.is_logged(spans, skipped)
  prove pages.reached(spans, page) < page
  db.prompts.put((class_id, question_id), other_text)
  after = screen(db, user, class_id)
  proof_only(identical(before, after))
}

// Nor does someone else's answer, or the reply to it.
pub fn hides_others_answers(
  edit db: State,
  user: User,
  class_id: Text,
  key: AnswerKey,
  answer: Private<Message>,
  reply: Private<Message>,
) -> ProofOnly<Bool> fails nothing {
  claim result

  if key.2 == user.id { return proof_only(true) }
  before = screen(db, user, class_id)
  db.answers.put(key, answer)
  db.replies.put(key, reply)
  after = screen(db, user, class_id)
  proof_only(identical(before, after))
}

// Nor does someone else's log.
pub fn hides_others_logs(
  edit db: State,
  user: User,
  class_id: Text,
  key: SeatKey,
  log: Private<ReadingLog>,
) -> ProofOnly<Bool> fails nothing {
  claim result

  if key.1 == user.id { return proof_only(true) }
  before = screen(db, user, class_id)
  db.logs.put(key, log)
  after = screen(db, user, class_id)
  proof_only(identical(before, after))
}
