// Plays generated actions on the server and on a plain model of NOTES.md, and compares them after
// each one. The book is short, so that ranges often overlap and questions often open.
import calls { Edit, Seen }
import time
import server/scenarios { TestClient, kill, move_clock, start }
import ../share/book { Assignment }
import ../share/schedule { Checkpoint, DaysOff, Extension, Weekday, by_march, march, march_break }
import ./answers
import ./checkpoints
import ./class_settings
import ./classroom { Classroom, gatsby }
import ./days_off
import ./logs
import ./main { play }
import ./questions { QuestionDetails }
import ./responses
import ./roster
import ./shelf
import ./snow_days
import ./state { MessageText }

with scenarios

type Who = ann | bo | cy
type Wording = why | how
type Page = Int where 1 <= it <= 6
type Day = Int where 5 <= it <= 11
type Choice = Int where 0 <= it <= 3

type Action =
  | log(Who, Page, Page)
  | cross_out(Who, Choice, Bool)
  | answer(Who, Choice)
  | save_again(Who, Choice)
  | reply(Who, Choice, Wording?)
  | set_removed(Who, Bool)
  | pin(Page)
  | move(Choice, Page)
  | reword(Choice, Wording)
  | delete(Choice)
  | set_length(Page)
  | wait_for(Page?)
  | set_due(Day)
  | add_checkpoint(Page, Day)
  | move_checkpoint(Choice, Page, Day)
  | delete_checkpoint(Choice)
  | toggle_weekday(Weekday)
  | add_break(Day, Day)
  | delete_break(Choice)
  | snow_day(Day)
  | old_snow_day(Day)
  | extend(Who, Extension?)
  | set_clock_back
  | crash

type Actions = List<Action> where it.size <= 24

data Line { first: Int, last: Int, counts: Bool = true }

data Pupil {
  id: Text,
  client: TestClient,
  log: List<Line>,
  is_removed: Bool = false,
  extension: Extension? = none,
}

// Each list has a place for each pupil. `is_reworded` says that the question was reworded after
// their answer, and `is_changed` that their answer has changed since its reply.
data Asked {
  id: Text,
  page: Int,
  text: Text,
  answers: List<MessageText?>,
  is_reworded: List<Bool> = [false, false, false],
  replies: List<MessageText?> = [none, none, none],
  is_changed: List<Bool> = [false, false, false],
}

data Model {
  room: Classroom,
  pupils: List<Pupil>,
  asked: List<Asked> = [],
  length: Int = 200,
  quorum: Int? = none,
  due: Int = 10,
  checkpoints: List<Checkpoint> = [],
  days_off: DaysOff = DaysOff {},
}

fn book(length: Int, due: Int) -> Assignment {
  Assignment { ..gatsby(length: length), due: march(due) }
}

// With the book's end added, no two may share a page or a date, or be in a different order by each.
fn fit_together(checkpoints: [Checkpoint], length: Int, due: Int) -> Bool {
  all = checkpoints + [by_march(length, due)]
  all.sorted_by(it => it.page) == all.sorted_by(it => it.date)
    and all.sorted_by(it => it.page).last() == all.last()
    and all.all(it => all.count(other => other.page == it.page or other.date == it.date) == 1)
}

fn Pupil.has_reached(self, last: Int) -> Bool {
  for page in 1..=last {
    if not @log.any(line => line.counts and line.first <= page <= line.last) { return false }
  }

  true
}

// March 1 is a Monday.
fn Model.is_off(self, day: Int) -> Bool {
  @days_off.weekdays.has(Weekday.all[(day - 1).floor_mod(7)])
    or @days_off.breaks.any(it => it.first.through(it.last).has(march(day)))
}

// Where a snow day on `closed` leaves a date.
fn Model.pushed(self, day: Int, closed: Int) -> Int {
  if day < closed { return day }
  var next = day + 1
  while @is_off(next) { next += 1 }
  next
}

fn Model.new() -> Model {
  room = Classroom()
  clients = Who.all.map(who => room.enroll(who.name))
  listed = room.teacher.send(Server.roster.members(room.id))
  Model {
    room,
    pupils: List.filled_by(3, i => Pupil { id: listed[i].id, client: clients[i], log: [] }),
  }
}

// Makes a call, and expects it to be accepted if it's fair, and otherwise refused without a fault.
fn attempt<T: Owned>(client: TestClient, call: calls.ExportCall<T>, is_fair: Bool) -> Bool {
  status = client.post_call(call).status()
  expect status / 100 == if is_fair { 2 } else { 4 }
  is_fair
}

fn Model.call_snow_day(edit self, closed: Int) {
  due = @pushed(@due, closed)
  wanted =
    @checkpoints.map(it => by_march(it.page, @pushed(time.days_between(march(0), it.date), closed)))
  is_fair =
    not @is_off(closed) and @due - 365 < closed <= @due and fit_together(wanted, @length, due)
  if attempt(@room.teacher, Server.snow_days.call(@room.id, march(closed)), is_fair) {
    @due = due
    @checkpoints = wanted
    @days_off.breaks.push(march_break(closed, closed))
  }
}

// `text` is for a new question or answer.
fn Model.act(edit self, action: Action, text: MessageText) {
  room = copy @room
  match action {
    :log(who, first, last) => {
      edit pupil = @pupils[Int(who)]
      is_fair = not pupil.is_removed and first <= last <= @length
      if attempt(pupil.client, Server.logs.add(room.id, first, last), is_fair) {
        pupil.log.push(Line { first, last })
      }
    }
    :cross_out(who, position, is_crossed_out) => {
      edit pupil = @pupils[Int(who)]
      call = Server.logs.set_crossed_out(room.id, position, is_crossed_out)
      if attempt(pupil.client, call, not pupil.is_removed and position < pupil.log.size) {
        pupil.log[position].counts = not is_crossed_out
      }
    }
    :answer(who, choice) => if choice < @asked.size {
      pupil = @pupils[Int(who)]
      edit asked = @asked[choice]
      change = Edit.of(asked.answers[Int(who)], text)
      call = Server.answers.write(room.id, asked.id, Seen.of(asked.text), change)
      if attempt(pupil.client, call, not pupil.is_removed and pupil.has_reached(asked.page)) {
        if asked.answers[Int(who)] != text {
          asked.is_reworded[Int(who)] = false
          asked.is_changed[Int(who)] = asked.replies[Int(who)] is not none
        }

        asked.answers[Int(who)] = text
      }
    }
    :save_again(who, choice) => if choice < @asked.size {
      same = copy (@asked[choice].answers[Int(who)] else text)
      @act(:answer(who, choice), same)
    }
    :reply(who, choice, wording) => if choice < @asked.size {
      student_id = @pupils[Int(who)].id
      edit asked = @asked[choice]
      listed = room.teacher.send(Server.responses.to_question(room.id, asked.id)).responses
      if listed.first_where(it => it.student_id == student_id) is some(response) {
        words: MessageText? = if wording is some(chosen) { some(chosen.name) } else { none }
        (seen, change) = (Seen.of(response.answer), Edit.of(asked.replies[Int(who)], words))
        _ = room.teacher.send(Server.responses.reply(room.id, asked.id, student_id, seen, change))
        asked.replies[Int(who)] = words
        asked.is_changed[Int(who)] = false
      }
    }
    :set_removed(who, is_removed) => {
      room.teacher.send(Server.roster.set_removed(room.id, @pupils[Int(who)].id, is_removed))
      @pupils[Int(who)].is_removed = is_removed
    }
    :pin(page) => {
      call = Server.questions.pin(room.id, QuestionDetails { page, text })
      if attempt(room.teacher, call, page <= @length) {
        id = room.questions().first_where(it => it.details.text == text)?.id
          else panic("not pinned")
        @asked.push(Asked { id, page, text, answers: [none, none, none] })
      }
    }
    :move(choice, page) => if choice < @asked.size {
      edit asked = @asked[choice]
      change = Edit.of(room.question(asked.id).details, QuestionDetails { page, text: asked.text })
      call = Server.questions.update(room.id, asked.id, change)
      if attempt(room.teacher, call, page <= @length) { asked.page = page }
    }
    :reword(choice, wording) => if choice < @asked.size {
      edit asked = @asked[choice]
      _ = room.teacher.send(room.reword(asked.id, wording.name))
      if asked.text != wording.name { asked.is_reworded = asked.answers.map(it => it is not none) }
      asked.text = wording.name
    }
    :delete(choice) => if choice < @asked.size {
      seen = Seen.of(room.question(@asked.remove(choice).id))
      room.teacher.send(Server.questions.delete(room.id, seen))
    }
    :set_length(length) => {
      call = Server.class_settings.update(room.id, Edit.of(book(@length, @due), book(length, @due)))
      is_fair = @asked.all(it => it.page <= length) and fit_together(@checkpoints, length, @due)
      if attempt(room.teacher, call, is_fair) { @length = length }
    }
    :wait_for(number) => {
      room.teacher.send(Server.roster.set_quorum(room.id, number))
      @quorum = number
    }
    :set_due(due) => {
      call = Server.class_settings.update(room.id, Edit.of(book(@length, @due), book(@length, due)))
      if attempt(room.teacher, call, fit_together(@checkpoints, @length, due)) { @due = due }
    }
    :add_checkpoint(page, day) => {
      wanted = @checkpoints + [by_march(page, day)]
      call = Server.checkpoints.add(room.id, by_march(page, day))
      if attempt(room.teacher, call, fit_together(wanted, @length, @due)) { @checkpoints = wanted }
    }
    :move_checkpoint(choice, page, day) => if choice < @checkpoints.size {
      var wanted = @checkpoints
      was = replace(edit wanted[choice], by_march(page, day))
      call = Server.checkpoints.update(room.id, was.page, Edit.of(was, wanted[choice]))
      if attempt(room.teacher, call, fit_together(wanted, @length, @due)) { @checkpoints = wanted }
    }
    :delete_checkpoint(choice) => if choice < @checkpoints.size {
      room.teacher.send(Server.checkpoints.delete(room.id, Seen.of(@checkpoints.remove(choice))))
    }
    :toggle_weekday(day) => {
      wanted = Weekday.all.filter(it => @days_off.weekdays.has(it) != (it == day))
      call = Server.days_off.set_weekdays(room.id, Edit.of(@days_off.weekdays, wanted))
      if attempt(room.teacher, call, wanted.size < 7) { @days_off.weekdays = wanted }
    }
    :add_break(first, last) => {
      call = Server.days_off.add_break(room.id, march_break(first, last))
      if attempt(room.teacher, call, first <= last) {
        @days_off.breaks.push(march_break(first, last))
      }
    }
    :delete_break(choice) => if choice < @days_off.breaks.size {
      room.teacher.send(Server.days_off.delete_break(room.id, @days_off.breaks.remove(choice)))
    }
    :snow_day(closed) => @call_snow_day(closed)
    :old_snow_day(day) => @call_snow_day(day - 364)
    :extend(who, days) => {
      edit pupil = @pupils[Int(who)]
      change = Edit.of(pupil.extension, days)
      _ = room.teacher.send(Server.roster.set_extension(room.id, pupil.id, change))
      pupil.extension = days
    }
    :set_clock_back => move_clock(-10m)
    :crash => {
      kill()
      start([])
    }
  }
}

fn Model.check_pupil(self, index: Int) {
  (pupil, in_order) = (@pupils[index], @asked.sorted_by(it => it.page))
  work = @room.teacher.send(Server.responses.by_student(@room.id, pupil.id))
  expect work.map(it => it.response?.answer.text) == in_order.map(it => it.answers[index])
  expect work.map(it => it.response?.is_reworded == true)
    == in_order.map(it => it.is_reworded[index])
  expect work.map(it => it.response?.reply?.text) == in_order.map(it => it.replies[index])
  expect work.map(it => it.response?.is_changed == true) == in_order.map(it => it.is_changed[index])

  if pupil.is_removed {
    expect pupil.client.send(Server.answers.mine(@room.id)) fails e and e.kind is :forbidden
    return
  }

  reading = @room.reading(pupil.client)
  expect reading.assignment == book(@length, @due) and reading.extension == pupil.extension
  expect reading.schedule.checkpoints == @checkpoints.sorted_by(it => it.page)
  expect reading.schedule.days_off.weekdays == @days_off.weekdays
  expect reading.schedule.days_off.breaks.sorted_by(it => (it.first, it.last))
    == @days_off.breaks.sorted_by(it => (it.first, it.last))

  sent = pupil.client.send(Server.answers.mine(@room.id))
  expect sent.map(it => it.id) == in_order.map(it => it.id)
  for position, asked in in_order {
    is_open = pupil.has_reached(asked.page)
    expect sent[position].open?.text == if is_open { some(asked.text) } else { none }
    expect sent[position].open?.answer?.text == if is_open { asked.answers[index] } else { none }
    expect sent[position].open?.is_reworded
      == if is_open { some(asked.is_reworded[index]) } else { none }
  }
}

fn Model.check_discussion(self) {
  present = @pupils.filter(pupil => not pupil.is_removed)
  var safe_page = 0
  for page in 1..=@length {
    there = present.count(pupil => pupil.has_reached(page))
    is_enough = there == present.size or (@quorum is some(number) and there >= number)
    if there > 0 and is_enough { safe_page = page }
  }

  expect @room.teacher.send(Server.shelf.mine()).teaching[0].safe_page == safe_page
}

fn play_actions(actions: [Action]) {
  opening: List<Action> = [
    :set_length(6), :pin(2), :pin(4), :log(:ann, 1, 5), :log(:bo, 1, 3), :log(:cy, 1, 1),
    :log(:cy, 3, 6), :answer(:bo, 0), :reply(:bo, 0, :why),
  ]
  play(() => {
    var model = Model()
    for step, action in opening + actions {
      model.act(action, "Step {step}")
      for index in 0..3 { model.check_pupil(index) }
      model.check_discussion()
    }
  })
}

test "the server agrees with a plain model of a class" (actions: Actions) {
  set_time_limit(5m)
  play_actions(actions)
}

test "the model also agrees as a class shrinks to nobody, and a book shrinks and grows" {
  play_actions([
    :answer(:ann, 1), :answer(:cy, 0), :log(:cy, 2, 2), :answer(:cy, 0), :answer(:cy, 0),
    :wait_for(3), :set_removed(:bo, true), :set_length(3), :set_length(4), :log(:ann, 5, 5),
    :pin(5), :move(0, 5), :set_length(6), :move(0, 4), :cross_out(:ann, 0, true), :crash,
    :set_removed(:ann, true), :set_removed(:cy, true), :delete(0), :set_removed(:ann, false),
    :cross_out(:ann, 0, false),
  ])
}

test "the model also agrees as a question is reworded, put back, and reworded while it's locked" {
  play_actions([
    :reword(0, :why), :answer(:ann, 0), :answer(:ann, 1), :reword(0, :why), :reword(0, :how),
    :reword(0, :why), :save_again(:ann, 0), :move(0, 3), :answer(:bo, 0), :move(0, 4),
    :reword(0, :how), :answer(:bo, 0), :crash, :log(:bo, 4, 4), :answer(:bo, 0),
    :set_removed(:ann, true), :reword(1, :why), :set_removed(:ann, false),
  ])
}

test "the model also agrees as answers and replies take turns, whatever the clock does" {
  play_actions([
    :set_clock_back, :answer(:bo, 0), :answer(:bo, 0), :set_clock_back, :reply(:bo, 0, :why),
    :save_again(:bo, 0), :reword(0, :how), :reply(:bo, 0, :why), :answer(:bo, 0), :crash,
    :reply(:bo, 0, :how), :answer(:bo, 0), :reply(:bo, 0, none), :answer(:bo, 0), :answer(:ann, 0),
    :reply(:ann, 0, :why), :reply(:bo, 0, :why), :answer(:ann, 0), :set_removed(:ann, true),
    :reply(:ann, 0, :why),
  ])
}

test "the model also agrees as a schedule is made, pressed against the book's end, and undone" {
  play_actions([
    :add_checkpoint(5, 8), :add_checkpoint(2, 6), :add_checkpoint(3, 9), :add_checkpoint(3, 7),
    :set_length(5), :set_due(8), :set_due(9), :move_checkpoint(1, 4, 6), :move_checkpoint(0, 1, 5),
    :set_length(4), :toggle_weekday(:sunday), :toggle_weekday(:monday), :add_break(7, 6),
    :add_break(6, 7), :add_break(5, 5), :extend(:bo, 60), :set_removed(:bo, true), :extend(:bo, 1),
    :crash, :set_removed(:bo, false), :log(:bo, 4, 4), :answer(:bo, 1), :extend(:bo, none),
    :delete_checkpoint(2), :delete_break(0), :toggle_weekday(:sunday),
  ])
}

test "the model also agrees as snow days push a schedule over days off, or would bunch it up" {
  play_actions([
    :add_checkpoint(2, 6), :add_checkpoint(3, 7), :add_checkpoint(5, 9), :extend(:bo, 2),
    :toggle_weekday(:sunday), :snow_day(5), :snow_day(7), :snow_day(11), :snow_day(8),
    :snow_day(8), :crash, :delete_checkpoint(1), :snow_day(5), :add_break(11, 11), :snow_day(9),
    :delete_checkpoint(1), :snow_day(9), :delete_break(0), :snow_day(8), :snow_day(10),
  ])
}

test "the model also agrees on snow days that are about a year before the due date" {
  play_actions([:old_snow_day(9), :old_snow_day(10), :delete_break(0), :old_snow_day(10)])
}
