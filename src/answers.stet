// A class's questions as one student sees them, and their answers.
import calls { Edit, Seen }
import server/backend { Tx, User }
import server/private_rows { Private }
import ../share/book { PageNumber }
import ./access { Student }
import ./state { Answer, AnswerKey, MessageText, Reply, State }

pub data ShownMessage { text: MessageText, written_at: Moment }

pub fn shown_answer(answer: Answer) -> ShownMessage {
  ShownMessage { text: answer.text, written_at: answer.written_at }
}

pub fn shown_reply(reply: Reply) -> ShownMessage {
  ShownMessage { text: reply.text, written_at: reply.written_at }
}

// `is_reworded` says that the text has changed since the answer was written.
pub data OpenQuestion { text: Text, answer: ShownMessage?, is_reworded: Bool, reply: ShownMessage? }

// `open` is none while the question is locked, so its page is all that's sent.
pub data MyQuestion { key id: Text, page: PageNumber, open: OpenQuestion? }

pub spec fn is_saved_answer(shown: ShownMessage?, db: State, key: AnswerKey) -> Bool {
  sent = shown else return db.answers.row(key) is none
  db.saved_answer(key) is some(saved)
    and saved.text == sent.text
    and saved.written_at == sent.written_at
}

pub spec fn is_saved_reply(shown: ShownMessage?, db: State, key: AnswerKey) -> Bool {
  sent = shown else return db.replies.row(key) is none
  db.saved_reply(key) is some(saved)
    and saved.text == sent.text
    and saved.written_at == sent.written_at
}

spec fn MyQuestion.is_true_for(self, db: State, class_id: Text, student_id: Text) -> Bool {
  key = (class_id, @id, student_id)
  db.pins.row((class_id, @id)) == @page
    and (@open is not none) == db.has_reached(class_id, student_id, @page)
    and if @open is some(open) {
      db.saved_question(class_id, @id)?.text == open.text
        and is_saved_answer(open.answer, db, key)
        and open.is_reworded == db.is_reworded_after(key)
        and is_saved_reply(open.reply, db, key)
    }
}

export query mine(user: User, db: State, class_id: Text) -> List<MyQuestion> {
  claim if db.is_valid() { succeeds == db.is_in_class(class_id, user.id) }
  claim if db.is_valid() and succeeds {
    every question in result { question.is_true_for(db, class_id, user.id) }
  }

  claim every id: Text {
    if succeeds and db.pins.has((class_id, id)) {
      any question in result { question.id == id }
    }
  }

  student = access.student(db, user, class_id)
  db.pins_in(class_id).map(pin => MyQuestion {
    id: pin.question_id,
    page: pin.page,
    open: opened(db, student, pin.question_id),
  })
}

fn opened(db: State, student: Student, question_id: Str) -> OpenQuestion? {
  prompt = try access.open_question(db, student, question_id)
  answer = access.own_message(db.answers, student, question_id)
  OpenQuestion {
    text: prompt.text,
    answer: answer.map(shown_answer),
    is_reworded: answer is some(written) and prompt.is_reworded_since(written),
    reply: access.own_message(db.replies, student, question_id).map(shown_reply),
  }
}

// Saves a first answer, or a change to one. `wording` is the question as the student read it.
export mutation write(
  user: User,
  edit db: State,
  edit tx: Tx,
  class_id: Text,
  question_id: Text,
  wording: Seen<Text>,
  change: Edit<MessageText?>,
) -> MessageText? {
  spec key = (class_id, question_id, user.id)
  spec earlier = (old db).saved_answer(key)?.text
  spec may_answer = (old db).is_in_class(class_id, user.id)
    and (old db).is_open(class_id, question_id, user.id)
    and (old db).saved_question(class_id, question_id)?.text == wording.value
  claim if (old db).is_valid() and may_answer and change.over(earlier) returns some(text) {
    succeeds and result == text
  }

  claim if succeeds { may_answer and db.saved_answer(key)?.text == result }

  claim if succeeds { change.over(earlier) returns typed and result == typed }
  claim db.differs_only_in_answer(old db, key)

  claim if succeeds and result != earlier { db.saved_answer(key)?.written_at == tx.now }

  // The teacher is shown every change to an answer that they've replied to.
  claim if succeeds and result != earlier and (old db).is_reply_in_step(key) {
    db.is_reply_in_step(key) and db.is_changed_since_reply(key) == (db.saved_reply(key) is not none)
  }

  // A changed answer is for today's wording, so it isn't marked as reworded until that changes.
  claim if succeeds and result != earlier {
    db.saved_answer(key)?.rewordings_seen == db.saved_question(class_id, question_id)?.rewordings
      and not db.is_reworded_after(key)
  }

  claim if succeeds and result == earlier { db.answers.row(key) == (old db).answers.row(key) }

  student = access.student(db, user, class_id)
  page = db.page_of(class_id, question_id)

  // This comes before the wording is compared, so that nobody can test a guess at a locked
  // question.
  question = access.open_question(db, student, question_id) else fail calls.forbidden(
    "This question is locked until you've logged every page up to {page}."
  )
  wording.check_unchanged(
    question.text,
    message: "Your teacher has reworded this question. Read it, and then save again.",
  )

  saved = access.own_message(db.answers, student, question_id)
  text = change.over(saved?.text) else fail calls.invalid("Write your answer first.")
  if text != saved?.text {
    answer = Answer(text, tx.now, question, earlier: saved)
    db.answers.put((class_id, question_id, user.id), Private(user.id, answer))
  }

  text
}
