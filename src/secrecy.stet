// Proofs that a student's queries and mutations keep their secrets. Each function makes a call,
// changes a secret, and makes the call again. Nothing calls them.
import calls { CallError, Edit, Seen }
import error
import server/backend { Tx, User }
import server/private_rows { Private }
import ../share/book { PageNumber }
import ../share/schedule { Extension }
import ./answers { MyQuestion }
import ./classes
import ./logs
import ./reading { Reading }
import ./shelf
import ./state {
  Answer, AnswerKey, MessageText, Prompt, QuestionKey, ReadingLog, Reply, SeatKey, State,
}

// A row to save under its key, in any class, and whether or not one is there.
pub type Secret =
  | question(QuestionKey, Private<Prompt>)
  | log(SeatKey, Private<ReadingLog>)
  | extension(SeatKey, Private<Extension>)
  | answer(AnswerKey, Private<Answer>)
  | reply(AnswerKey, Private<Reply>)

spec fn Secret.is_kept_from(self, user: User, db: State) -> Bool {
  match self {
    :question((class_id, question_id), _) => not db.is_open(class_id, question_id, user.id)
    :log((_, student_id), _) | :extension((_, student_id), _) => student_id != user.id
    :answer((_, _, student_id), _) | :reply((_, _, student_id), _) => student_id != user.id
  }
}

fn with_secret(db: State, secret: Secret) -> State {
  var other = copy db
  match secret {
    :question(key, row) => other.prompts.put(key, row)
    :log(key, row) => other.logs.put(key, row)
    :extension(key, row) => other.extensions.put(key, row)
    :answer(key, row) => other.answers.put(key, row)
    :reply(key, row) => other.replies.put(key, row)
  }

  other
}

type Outcome<T, E> = replied(T) | refused(E)

fn outcome<T, E>(call: fn() -> T fails E) -> Outcome<T, E> {
  :replied(call() catch failure { return :refused(failure) })
}

type Screen = shown(Reading, List<MyQuestion>) | refused(CallError) | broken(error.Error)

fn screen(db: State, user: User, class_id: Text) -> Screen {
  Screen.shown(reading.mine(user, db, class_id), answers.mine(user, db, class_id)) catch failure {
    match failure {
      CallError(refusal) => :refused(refusal)
      error.Error(fault) => :broken(fault)
    }
  }
}

pub fn screen_hides_secrets(
  db: State,
  user: User,
  secret: Secret,
  class_id: Text,
) -> ProofOnly<Bool> fails nothing {
  claim result

  before = screen(db, user, class_id)
  after = screen(with_secret(db, secret), user, class_id)
  proof_only(if secret.is_kept_from(user, db) { identical(before, after) })
}

// A teacher's home screen has their classes' safe pages, so it does depend on their students' logs.
pub fn home_hides_secrets(db: State, user: User, secret: Secret) -> ProofOnly<Bool> fails nothing {
  claim result

  spec teaches_nothing = every id: Text { not db.is_taught_by(id, user.id, user.role) }
  other = with_secret(db, secret)
  before = outcome(() => shelf.mine(user, db))
  after = outcome(() => shelf.mine(user, other))
  proof_only(if teaches_nothing and secret.is_kept_from(user, db) { identical(before, after) })
}

// So a refusal doesn't say whether a guess at a locked question's wording was right.
pub fn answering_hides_secrets(
  edit db: State,
  edit tx: Tx,
  user: User,
  secret: Secret,
  class_id: Text,
  question_id: Text,
  wording: Seen<Text>,
  change: Edit<MessageText?>,
) -> ProofOnly<Bool> fails nothing {
  claim result

  spec is_kept = secret.is_kept_from(user, db)
  other = with_secret(db, secret)
  before =
    outcome(() => answers.write(user, edit db, edit tx, class_id, question_id, wording, change))
  db = other
  after =
    outcome(() => answers.write(user, edit db, edit tx, class_id, question_id, wording, change))
  proof_only(if is_kept { identical(before, after) })
}

pub fn logging_hides_secrets(
  edit db: State,
  edit tx: Tx,
  user: User,
  secret: Secret,
  class_id: Text,
  first: PageNumber,
  last: PageNumber,
) -> ProofOnly<Bool> fails nothing {
  claim result

  spec is_kept = secret.is_kept_from(user, db)
  other = with_secret(db, secret)
  before = outcome(() => logs.add(user, edit db, edit tx, class_id, first, last))
  db = other
  after = outcome(() => logs.add(user, edit db, edit tx, class_id, first, last))
  proof_only(if is_kept { identical(before, after) })
}

pub fn crossing_out_hides_secrets(
  edit db: State,
  user: User,
  secret: Secret,
  class_id: Text,
  position: Int,
  is_crossed_out: Bool,
) -> ProofOnly<Bool> fails nothing {
  claim result

  spec is_kept = secret.is_kept_from(user, db)
  other = with_secret(db, secret)
  before = outcome(() => logs.set_crossed_out(user, edit db, class_id, position, is_crossed_out))
  db = other
  after = outcome(() => logs.set_crossed_out(user, edit db, class_id, position, is_crossed_out))
  proof_only(if is_kept { identical(before, after) })
}

pub fn joining_hides_secrets(
  edit db: State,
  edit tx: Tx,
  user: User,
  secret: Secret,
  code: Text,
) -> ProofOnly<Bool> fails nothing {
  claim result

  spec is_kept = secret.is_kept_from(user, db)
  other = with_secret(db, secret)
  before = outcome(() => classes.join(user, edit db, edit tx, code))
  db = other
  after = outcome(() => classes.join(user, edit db, edit tx, code))
  proof_only(if is_kept { identical(before, after) })
}
