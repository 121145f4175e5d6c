// The rows for a question's text, a student's answer and their teacher's reply.
//
// An answer can have two marks, and each compares a count with what it was when someone last wrote.
// Unlike a time, a count can't tie or go backward.
// - "The question was reworded after this answer": a Prompt's `rewordings` and an Answer's
//   `rewordings_seen`.
// - "Changed since your reply": an Answer's `changes` and a Reply's `changes_seen`.
//
// The lines for `store.Row` keep the names that those fields were first saved under.
part of state

// A class's id, and then a question's.
pub type QuestionKey = (Text, Text)

pub type QuestionText = Text
  where not it.is_blank() and it.char_count() <= 2_000,
    "Write a question of up to 2,000 characters."

pub data Prompt { text: QuestionText, rewordings: Int = 0 }

pub Prompt is store.Row { rewordings as "revision" }

// The ids of a class, a question and a student.
pub type AnswerKey = (Text, Text, Text)

pub type MessageText = Text
  where not it.is_blank() and it.char_count() <= 10_000,
    "Write something, in up to 10,000 characters."

// `changes` counts the first save too. It's none if the answer is from before they were counted.
pub data Answer {
  text: MessageText,
  written_at: Moment,
  rewordings_seen: Int = 0,
  changes: Int? = none,
}

pub Answer is store.Row { rewordings_seen as "revision", changes as "version" }

// `changes_seen` is none if the reply is from before changes were counted. `unused` is always 0.
// It's in the saved rows, and an earlier release couldn't start on them if it were dropped.
pub data Reply { text: MessageText, written_at: Moment, unused: Int = 0, changes_seen: Int? = none }

pub Reply is store.Row { unused as "revision", changes_seen as "version" }

// Answers or replies. Each row is owned by the student in its key.
pub type Messages<T: Copy + Owned> = store.Table<AnswerKey, Private<T>>

// `earlier` is the answer that this one replaces, if any.
pub fn Answer.new(
  text: MessageText,
  written_at: Moment,
  prompt: Prompt,
  earlier: Answer?,
) -> Answer {
  Answer {
    text,
    written_at,
    rewordings_seen: prompt.rewordings,
    changes: counted_changes(earlier) + 1,
  }
}

pub fn Reply.new(text: MessageText, written_at: Moment, answer: Answer) -> Reply {
  Reply { text, written_at, changes_seen: counted_changes(answer) }
}

// The count starts from 0, both for a first answer and for one from before there were counts.
fn counted_changes(answer: Answer?) -> Int { answer?.changes else 0 }

pub fn Prompt.is_reworded_since(self, answer: Answer) -> Bool {
  answer.rewordings_seen < @rewordings
}

pub fn Answer.is_changed_since(self, reply: Reply) -> Bool {
  if reply.changes_seen is some(seen) { return seen < counted_changes(self) }

  // The reply is from before there were counts, so any change that was counted came after it. If
  // the answer is that old too, their times are all that there is to go by.
  @changes is not none or reply.written_at < @written_at
}
