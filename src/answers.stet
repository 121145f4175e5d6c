// A class's questions as one student sees them, and their answers.
import calls { Edit, Seen }
import server/backend { Tx, User }
import server/private_rows { Private }
import ../share/book { PageNumber }
import ./access { Student }
import ./state { Message, MessageText, State }

pub data ShownMessage { text: MessageText, written_at: Moment }

pub fn shown(message: Message) -> ShownMessage {
  ShownMessage { text: message.text, written_at: message.written_at }
}

pub data OpenQuestion { text: Text, answer: ShownMessage?, reply: ShownMessage? }

// `open` is none while the question is locked, so its page is all that's sent.
pub data MyQuestion { key id: Text, page: PageNumber, open: OpenQuestion? }

export query mine(user: User, db: State, class_id: Text) -> List<MyQuestion> {
  student = access.student(db, user, class_id)
  db.pins_in(class_id).map(pin => MyQuestion {
    id: pin.question_id,
    page: pin.page,
    open: opened(db, student, pin.question_id),
  })
}

fn opened(db: State, student: Student, question_id: Str) -> OpenQuestion? {
  text = try access.open_question(db, student, question_id)
  OpenQuestion {
    text,
    answer: access.own_message(db.answers, student, question_id).map(shown),
    reply: access.own_message(db.replies, student, question_id).map(shown),
  }
}

// Saves a first answer, or a change to one. `wording` is the question as the student read it.
export mutation write(
  user: User,
  edit db: State,
  edit tx: Tx,
  class_id: Text,
  question_id: Text,
  wording: Seen<Text>,
  change: Edit<MessageText?>,
) -> MessageText? {
  student = access.student(db, user, class_id)
  page = db.page_of(class_id, question_id)

  // This comes before the wording is compared, so that nobody can test a guess at a locked
  // question.
  question = opened(db, student, question_id) else fail calls.forbidden(
    "This question is locked until you've logged every page up to {page}."
  )
  wording.check_unchanged(
    question.text,
    message: "Your teacher has reworded this question. Read it, and then save again.",
  )

  text = change.over(question.answer?.text) else fail calls.invalid("Write your answer first.")
  if text != question.answer?.text {
    answer = Message { text, written_at: tx.now }
    db.answers.put((class_id, question_id, user.id), Private(user.id, answer))
  }

  text
}
