// A proof that a teacher's queries and mutations tell nobody else anything. Nothing calls it.
import calls { CallError, Edit, Seen }
import time
import server/backend { Tx, User }
import ../share/book { Assignment, PageNumber }
import ../share/discussion { Quorum }
import ../share/schedule { Break, Checkpoint, Extension, Weekday }
import ./access
import ./answers { ShownMessage }
import ./checkpoints
import ./class_settings { Contents }
import ./classes
import ./days_off
import ./questions { Question, QuestionDetails }
import ./responses
import ./roster
import ./snow_days
import ./state { MessageText, State }

// Every export for a class's teacher, with its arguments. `classes.reuse` and `classes.change_code`
// do their work in a `save`, which has the same claim.
pub type TeacherCall =
  | class
  | update_class(change: Edit<Assignment>)
  | contents
  | delete_class(seen: Seen<Contents>)
  | questions
  | pin(details: QuestionDetails)
  | update_question(id: Text, change: Edit<QuestionDetails>)
  | delete_question(seen: Seen<Question>)
  | answers_to(question_id: Text)
  | answers_by(student_id: Text)
  | reply(question_id: Text, student_id: Text, seen: Seen<ShownMessage>, change: Edit<MessageText?>)
  | members
  | student(id: Text)
  | removed
  | set_removed(student_id: Text, is_removed: Bool)
  | set_extension(student_id: Text, change: Edit<Extension?>)
  | set_quorum(quorum: Quorum?)
  | add_checkpoint(checkpoint: Checkpoint)
  | update_checkpoint(page: PageNumber, change: Edit<Checkpoint>)
  | delete_checkpoint(seen: Seen<Checkpoint>)
  | set_weekdays(change: Edit<List<Weekday>>)
  | add_break(dates: Break)
  | delete_break(dates: Break)
  | call_snow_day(date: time.Date)

pub fn refuses_others(
  user: User,
  edit db: State,
  edit tx: Tx,
  class_id: Text,
  call: TeacherCall,
) -> ProofOnly<Bool> fails nothing {
  claim result

  spec is_teacher = db.is_taught_by(class_id, user.id, user.role)
  make_call(user, edit db, edit tx, class_id, call) catch failure {
    return proof_only(
      is_teacher or (failure is CallError(refusal) and access.tells_nothing(refusal))
    )
  }

  proof_only(is_teacher)
}

fn make_call(user: User, edit db: State, edit tx: Tx, class_id: Text, call: TeacherCall) {
  match call {
    :class => _ = classes.taught(user, db, class_id)
    :update_class(change) => _ = class_settings.update(user, edit db, class_id, change)
    :contents => _ = class_settings.contents(user, db, class_id)
    :delete_class(seen) => class_settings.delete(user, edit db, class_id, seen)
    :questions => _ = questions.list(user, db, class_id)
    :pin(details) => _ = questions.pin(user, edit db, edit tx, class_id, details)
    :update_question(id, change) => _ = questions.update(user, edit db, class_id, id, change)
    :delete_question(seen) => questions.delete(user, edit db, class_id, seen)
    :answers_to(id) => _ = responses.to_question(user, db, class_id, id)
    :answers_by(id) => _ = responses.by_student(user, db, class_id, id)
    :reply(question_id, student_id, seen, change) => {
      _ = responses.reply(user, edit db, edit tx, class_id, question_id, student_id, seen, change)
    }
    :members => _ = roster.members(user, db, class_id)
    :student(id) => _ = roster.one(user, db, class_id, id)
    :removed => _ = roster.removed(user, db, class_id)
    :set_removed(id, is_removed) => roster.set_removed(user, edit db, class_id, id, is_removed)
    :set_extension(id, change) => _ = roster.set_extension(user, edit db, class_id, id, change)
    :set_quorum(quorum) => roster.set_quorum(user, edit db, class_id, quorum)
    :add_checkpoint(checkpoint) => checkpoints.add(user, edit db, class_id, checkpoint)
    :update_checkpoint(page, change) =>
      _ = checkpoints.update(user, edit db, class_id, page, change)
    :delete_checkpoint(seen) => checkpoints.delete(user, edit db, class_id, seen)
    :set_weekdays(change) => _ = days_off.set_weekdays(user, edit db, class_id, change)
    :add_break(dates) => days_off.add_break(user, edit db, class_id, dates)
    :delete_break(dates) => days_off.delete_break(user, edit db, class_id, dates)
    :call_snow_day(date) => _ = snow_days.call(user, edit db, class_id, date)
  }
}
