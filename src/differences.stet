// How a mutation claims to leave everything else alone. It also claims what's in the rows that it
// does save, so there's nowhere left to copy a secret to. Each of these compares the whole State,
// so it covers a table that's added later. None of this runs.
part of state

pub spec fn State.differs_only_in_name(self, before: State, user_id: Text) -> Bool {
  identical(self, State { ..before, names: @names })
    and @names.differs_only_at(before.names, user_id)
}

pub spec fn State.differs_only_in_class(self, before: State, id: Text) -> Bool {
  identical(self, State { ..before, classes: @classes })
    and @classes.differs_only_at(before.classes, id)
}

pub spec fn State.differs_only_in_schedule(self, before: State, id: Text, now: Schedule) -> Bool {
  @differs_only_in_class(before, id)
    and before.classes.row(id) is some(was)
    and @classes.row(id) == Class { ..was, schedule: now }
}

pub spec fn State.differs_only_in_seat(self, before: State, key: SeatKey) -> Bool {
  identical(self, State { ..before, seats: @seats }) and @seats.differs_only_at(before.seats, key)
}

pub spec fn State.differs_only_in_log(self, before: State, key: SeatKey) -> Bool {
  identical(self, State { ..before, logs: @logs }) and @logs.differs_only_at(before.logs, key)
}

pub spec fn State.differs_only_in_extension(self, before: State, key: SeatKey) -> Bool {
  identical(self, State { ..before, extensions: @extensions })
    and @extensions.differs_only_at(before.extensions, key)
}

pub spec fn State.differs_only_in_question(self, before: State, key: QuestionKey) -> Bool {
  identical(self, State { ..before, pins: @pins, prompts: @prompts })
    and @pins.differs_only_at(before.pins, key)
    and @prompts.differs_only_at(before.prompts, key)
}

pub spec fn State.differs_only_in_answer(self, before: State, key: AnswerKey) -> Bool {
  identical(self, State { ..before, answers: @answers })
    and @answers.differs_only_at(before.answers, key)
}

pub spec fn State.differs_only_in_reply(self, before: State, key: AnswerKey) -> Bool {
  identical(self, State { ..before, replies: @replies })
    and @replies.differs_only_at(before.replies, key)
}

pub spec fn State.differs_only_in_class_and_questions(self, before: State, id: Text) -> Bool {
  identical(self, State { ..before, classes: @classes, pins: @pins, prompts: @prompts })
    and @classes.differs_only_at(before.classes, id)
    and every key: QuestionKey {
      key.0 == id
        or (@pins.row(key) == before.pins.row(key) and @prompts.row(key) == before.prompts.row(key))
    }
}

// Whether a question has gone with its answers and replies, and every other row is as it was.
pub spec fn State.lacks_only_question(self, before: State, question: QuestionKey) -> Bool {
  identical(self, State {
    ..before,
    pins: @pins,
    prompts: @prompts,
    answers: @answers,
    replies: @replies,
  })
    and (every key: QuestionKey { @keeps_question_unless(before, key, key == question) })
    and every key: AnswerKey {
      @keeps_answer_unless(before, key, (key.0, key.1) == question)
    }
}

// Whether a class has gone with all that was in it, and every other row is as it was.
pub spec fn State.lacks_only_class(self, before: State, id: Text) -> Bool {
  // A new table won't compile until it's listed here.
  State {
    names,
    classes,
    seats: _,
    logs: _,
    pins: _,
    prompts: _,
    answers: _,
    replies: _,
    extensions: _,
  } = self

  identical(names, before.names)
    and classes.row(id) is none
    and classes.differs_only_at(before.classes, id)
    and (every key: SeatKey { @keeps_seat_unless(before, key, key.0 == id) })
    and (every key: QuestionKey { @keeps_question_unless(before, key, key.0 == id) })
    and every key: AnswerKey { @keeps_answer_unless(before, key, key.0 == id) }
}

spec fn State.keeps_seat_unless(self, before: State, key: SeatKey, is_deleted: Bool) -> Bool {
  if is_deleted {
    return @seats.row(key) is none and @logs.row(key) is none and @extensions.row(key) is none
  }

  @seats.row(key) == before.seats.row(key)
    and @logs.row(key) == before.logs.row(key)
    and @extensions.row(key) == before.extensions.row(key)
}

spec fn State.keeps_question_unless(
  self,
  before: State,
  key: QuestionKey,
  is_deleted: Bool,
) -> Bool {
  if is_deleted { return @pins.row(key) is none and @prompts.row(key) is none }
  @pins.row(key) == before.pins.row(key) and @prompts.row(key) == before.prompts.row(key)
}

spec fn State.keeps_answer_unless(self, before: State, key: AnswerKey, is_deleted: Bool) -> Bool {
  if is_deleted {
    return @answers.row(key) is none and @replies.row(key) is none
  }

  @answers.row(key) == before.answers.row(key) and @replies.row(key) == before.replies.row(key)
}
