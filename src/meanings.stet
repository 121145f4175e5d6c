// What the saved rows mean, in the words that claims use. None of this runs. It reads the tables
// itself, so a slip in the code that a claim checks can't be in the claim too.
part of state

pub spec fn State.is_taught_by(self, class_id: Str, user_id: Str, rank: Int) -> Bool {
  rank >= Role.teacher.rank() and @classes.row(class_id)?.teacher_id == user_id
}

// This is 0 if there's no such class.
pub spec fn State.book_length(self, class_id: Str) -> Int {
  @classes.row(class_id)?.assignment.length else 0
}

// This is empty if there's no such class.
pub spec fn State.saved_schedule(self, class_id: Str) -> Schedule {
  @classes.row(class_id)?.schedule else Schedule {}
}

pub spec fn State.is_in_class(self, class_id: Str, user_id: Str) -> Bool {
  @seats.row((class_id, user_id))?.is_removed == false
}

// Whether `ids` has each of the class's students once, and nobody else.
pub spec fn State.is_roll(self, class_id: Str, ids: [Text]) -> Bool {
  (every id: Text { ids.has(id) == @is_in_class(class_id, id) }) and ids.all_distinct(id => id)
}

// Whether an entry that isn't crossed out has the page.
pub spec fn ReadingLog.includes(self, page: Int) -> Bool {
  any entry in @entries {
    not entry.is_crossed_out and entry.first <= page <= entry.last
  }
}

// Whether any entry has the page, crossed out or not.
pub spec fn ReadingLog.has_entry_for(self, page: Int) -> Bool {
  any entry in @entries { entry.first <= page <= entry.last }
}

// A student who has no row has logged nothing.
pub spec fn State.saved_log(self, class_id: Str, student_id: Str) -> ReadingLog {
  stored = @logs.row((class_id, student_id)) else return ReadingLog {}
  stored.read(private_rows.read_as(student_id)) else ReadingLog {}
}

pub spec fn State.saved_extension(self, class_id: Str, student_id: Str) -> Extension? {
  stored = try @extensions.row((class_id, student_id))
  stored.read(private_rows.read_as(student_id))
}

pub spec fn State.saved_question(self, class_id: Str, question_id: Str) -> Prompt? {
  stored = try @prompts.row((class_id, question_id))
  stored.read(private_rows.read_as(class_id))
}

pub spec fn State.saved_answer(self, key: AnswerKey) -> Answer? {
  stored = try @answers.row(key)
  stored.read(private_rows.read_as(key.2))
}

pub spec fn State.saved_reply(self, key: AnswerKey) -> Reply? {
  stored = try @replies.row(key)
  stored.read(private_rows.read_as(key.2))
}

// Whether there's an answer, and it was written for an earlier wording of its question.
pub spec fn State.is_reworded_after(self, key: AnswerKey) -> Bool {
  @saved_answer(key) is some(answer)
    and @saved_question(key.0, key.1) is some(prompt)
    and answer.rewordings_seen < prompt.rewordings
}

// This is 0 if there's no such answer, or it's from before changes were counted.
pub spec fn State.saved_changes(self, key: AnswerKey) -> Int { @saved_answer(key)?.changes else 0 }

// Whether any reply has seen only changes that its answer has had.
pub spec fn State.is_reply_in_step(self, key: AnswerKey) -> Bool {
  if @saved_reply(key)?.changes_seen is some(seen) { seen <= @saved_changes(key) }
}

// Whether there's a reply, and its answer has changed since it was last saved. Times only decide
// if both are from before changes were counted.
pub spec fn State.is_changed_since_reply(self, key: AnswerKey) -> Bool {
  @saved_answer(key) is some(answer)
    and @saved_reply(key) is some(reply)
    and match reply.changes_seen {
      some(seen) => seen < @saved_changes(key)
      none => answer.changes is not none or reply.written_at < answer.written_at
    }
}

// Whether a student has logged every page from 1 through `last`.
pub spec fn State.has_reached(self, class_id: Str, student_id: Str, last: Int) -> Bool {
  every page in 1..=last { @saved_log(class_id, student_id).includes(page) }
}

pub spec fn State.is_open(self, class_id: Str, question_id: Str, student_id: Str) -> Bool {
  @pins.row((class_id, question_id)) is some(page) and @has_reached(class_id, student_id, page)
}
