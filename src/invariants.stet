// The conditions behind `State.invariants`, which say how the saved rows fit together. A reference
// can be broken from either end, so each looks at the changes to both tables.
part of state

// What those conditions add up to. Every state that the server saves or starts on is valid.
pub spec fn State.is_valid(self) -> Bool {
  (every id: Text { @is_valid_class(id) })
    and (every key: SeatKey { @is_valid_seat(key) })
    and (every key: QuestionKey { @is_valid_question(key) })
    and every key: AnswerKey { @is_valid_answer(key) }
}

spec fn State.is_valid_class(self, id: Text) -> Bool {
  class = @classes.row(id) else return true
  are_valid_checkpoints(class.schedule.checkpoints, class.assignment)
    and are_valid_days_off(class.schedule.days_off)
}

pub spec fn are_valid_checkpoints(all: [Checkpoint], book: Assignment) -> Bool {
  all.size <= 100
    and (every it in all {
      it.page < book.length and it.date < book.due and 2000 <= it.date.year <= 2099
    })
    and every j in 0..all.size {
      every i in 0..j { all[i].page < all[j].page and all[i].date < all[j].date }
    }
}

spec fn are_valid_days_off(days_off: DaysOff) -> Bool {
  days_off.weekdays.size <= 6 and days_off.breaks.size <= 50 and every it in days_off.breaks {
    2000 <= it.first.year and it.first <= it.last and it.last.year <= 2099
  }
}

spec fn State.is_valid_seat(self, key: SeatKey) -> Bool {
  if @seats.row(key) is none {
    return @logs.row(key) is none and @extensions.row(key) is none
  }

  @classes.row(key.0) is not none
    and (if @logs.row(key) is some(log) { log.owner == key.1 })
    and if @extensions.row(key) is some(extension) { extension.owner == key.1 }
}

spec fn State.is_valid_question(self, key: QuestionKey) -> Bool {
  if @pins.row(key) is none { return @prompts.row(key) is none }
  @classes.row(key.0) is not none and @prompts.row(key)?.owner == key.0
}

spec fn State.is_valid_answer(self, key: AnswerKey) -> Bool {
  answer = @answers.row(key) else return @replies.row(key) is none
  answer.owner == key.2
    and @pins.row((key.0, key.1)) is not none
    and if @replies.row(key) is some(reply) { reply.owner == key.2 }
}

pub proof fn new_state_is_valid() { claim State {}.is_valid() }

fn rows_have_classes(before: State, after: State) -> Bool {
  after.seats.all_changes(before.seats, (key, _, seat) => seat is none or after.classes.has(key.0))
    and after.pins.all_changes(
      before.pins,
      (key, _, pin) => pin is none or after.classes.has(key.0),
    )
    and after.classes.all_changes(before.classes, (id, _, class) => {
      class is not none or (after.seats.count_under(id) == 0 and after.pins.count_under(id) == 0)
    })
}

fn logs_have_students(before: State, after: State) -> Bool {
  after.logs.all_changes(before.logs, (key, _, log) => {
    log is none or (log?.owner == key.1 and after.seats.has(key))
  })
    and after.seats.all_changes(before.seats, (key, _, seat) => {
      seat is not none or not after.logs.has(key)
    })
}

fn extensions_have_students(before: State, after: State) -> Bool {
  after.extensions.all_changes(before.extensions, (key, _, extension) => {
    extension is none or (extension?.owner == key.1 and after.seats.has(key))
  })
    and after.seats.all_changes(before.seats, (key, _, seat) => {
      seat is not none or not after.extensions.has(key)
    })
}

fn State.prompt_fits(self, key: QuestionKey) -> Bool {
  if @pins.has(key) { @prompts.get(key)?.owner == key.0 } else { not @prompts.has(key) }
}

fn pins_have_prompts(before: State, after: State) -> Bool {
  after.pins.all_changes(before.pins, (key, _, _) => after.prompt_fits(key))
    and after.prompts.all_changes(before.prompts, (key, _, _) => after.prompt_fits(key))
}

fn answers_have_questions(before: State, after: State) -> Bool {
  after.answers.all_changes(before.answers, (key, _, answer) => {
    answer is none or (answer?.owner == key.2 and after.pins.has((key.0, key.1)))
  })
    and after.pins.all_changes(before.pins, (key, _, pin) => {
      pin is not none or after.is_unanswered(key.0, key.1)
    })
}

fn State.is_unanswered(self, class_id: Str, question_id: Str) -> Bool {
  claim result == every id: Text { @answers.row((class_id, question_id, id)) is none }

  @answers.keys_in(:under((class_id, question_id))).is_empty()
}

fn replies_have_answers(before: State, after: State) -> Bool {
  after.replies.all_changes(before.replies, (key, _, reply) => {
    reply is none or (reply?.owner == key.2 and after.answers.has(key))
  })
    and after.answers.all_changes(before.answers, (key, _, answer) => {
      answer is not none or not after.replies.has(key)
    })
}

fn checkpoints_fit_books(before: State, after: State) -> Bool {
  after.classes.all_changes(before.classes, (_, _, new_class) => {
    class = new_class else return true
    class.checkpoints_fit()
  })
}

fn Class.checkpoints_fit(self) -> Bool {
  claim result == are_valid_checkpoints(@schedule.checkpoints, @assignment)

  all = @schedule.checkpoints
  all.size <= 100
    and all.all(it => it.page < @assignment.length and it.date < @assignment.due)
    and all.all(it => 2000 <= it.date.year <= 2099)
    and pages_and_dates_run_forward(all)
}

fn pages_and_dates_run_forward(all: [Checkpoint]) -> Bool {
  claim result == every j in 0..all.size {
    every i in 0..j { all[i].page < all[j].page and all[i].date < all[j].date }
  }

  for j in 1..all.size {
    if all[j - 1].page >= all[j].page or all[j - 1].date >= all[j].date { return false }
  }

  true
}

fn days_off_fit_limits(before: State, after: State) -> Bool {
  after.classes.all_changes(before.classes, (_, _, new_class) => {
    class = new_class else return true
    fits_limits(class.schedule.days_off)
  })
}

fn fits_limits(days_off: DaysOff) -> Bool {
  claim result == are_valid_days_off(days_off)

  DaysOff { weekdays, breaks } = days_off
  weekdays.size <= 6
    and breaks.size <= 50
    and breaks.all(it => 2000 <= it.first.year and it.first <= it.last and it.last.year <= 2099)
}
