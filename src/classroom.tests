// The class that most scenes begin with, and what its people do there. screens.tests has the
// helpers that read a screen.
import calls { Edit, ExportCall, Seen }
import test_tabs { BrowserTab }
import time
import server/scenarios { TestClient, wait }
import ../share/book { Assignment, PageNumber }
import ../share/schedule { Break, Checkpoint, Extension, Schedule, Weekday, by_march, march }
import ./account { joined }
import ./answers
import ./checkpoints
import ./class_settings
import ./classes
import ./days_off
import ./logs
import ./people { invited }
import ./questions { Question, QuestionDetails }
import ./reading { Reading }
import ./responses
import ./roster
import ./state { MessageText, QuestionText }

// Scenes start on March 1, so this leaves ten days to read.
pub fn gatsby(length: PageNumber = 200) -> Assignment {
  due = time.Date { year: 2027, month: 3, day: 10 }
  Assignment {
    class_name: "Period 3",
    title: "The Great Gatsby",
    author: "F. Scott Fitzgerald",
    length,
    due,
  }
}

pub data Classroom { id: Text, teacher: TestClient }

// A class that's reading 200 pages, and has no students or questions yet.
pub fn Classroom.new(teacher_name: Str = "Tess") -> Classroom {
  (teacher, _) = invited(teacher_name, :teacher)
  Classroom { id: teacher.send(Server.classes.start(gatsby())), teacher }
}

// The book is due March 19, with page 80 by March 5 and page 140 by March 12. Weekends are off.
pub fn Classroom.scheduled() -> Classroom {
  (teacher, _) = invited("Tess", :teacher)
  book = Assignment { ..gatsby(), due: march(19) }
  room = Classroom { id: teacher.send(Server.classes.start(book)), teacher }
  room.add_checkpoint(by_march(140, 12))
  room.add_checkpoint(by_march(80, 5))
  room.set_weekdays([:saturday, :sunday])
  room
}

// With no gaps, Ann has reached 120, Bo 60 and Cy 20. Cy has read the most, but skipped two pages.
pub fn Classroom.enroll_three(self) -> (TestClient, TestClient, TestClient) {
  cy = @enroll("Cy", [(1, 20), (23, 200)])
  (@enroll("Ann", [(1, 80), (50, 120)]), @enroll("Bo", [(31, 60), (1, 30)]), cy)
}

// Ann, Bo, Cy and Di, in that order.
pub fn Classroom.enroll_four(self) -> List<TestClient> {
  [
    @enroll("Ann", [(1, 20)]),
    @enroll("Bo", [(1, 10), (31, 150)]),
    @enroll("Cy"),
    @enroll("Di", [(1, 90)]),
  ]
}

// Di has logged the whole book and crossed it out, and Ed has logged nothing.
pub fn Classroom.enroll_di_and_ed(self) {
  @enroll("Di", [(1, 200)]).send(Server.logs.set_crossed_out(@id, 0, true))
  _ = @enroll("Ed")
}

// Those who mustn't act as this class's teacher: its student Ann, another teacher and an admin.
pub fn Classroom.outsiders(self) -> List<TestClient> {
  [@enroll("Ann"), invited("Tom", :teacher).0, invited("Ada", :admin).0]
}

// The teacher chooses 2 of 3 students in the tab that's returned, and then removes the one who has
// read least.
pub fn Classroom.shrink_to_chosen_number(self) -> BrowserTab {
  for (name, last) in [("Ann", 60), ("Bo", 20), ("Cy", 5)] { _ = @enroll(name, [(1, last)]) }
  tab = @teacher_tab()
  tab.type("Students to wait for", "2")
  @remove("Cy")
  wait(2s)
  tab
}

// Lets time pass until that day in March. Close any tabs first, or it's slow.
pub fn wait_until(day: Int) { wait(march(day).start_of_day() + 10h - Clock.now()) }

pub fn Classroom.student_id(self, name: Str) -> Text {
  listed = @teacher.send(Server.roster.members(@id))
  copy (listed.first_where(it => it.name == name) else panic("not in the class")).id
}

pub fn Classroom.book(self) -> Assignment { @teacher.send(Server.classes.taught(@id)).assignment }

pub fn Classroom.set_length(self, length: PageNumber) {
  @set_book(Assignment { ..@book(), length })
}

pub fn Classroom.set_due(self, due: time.Date) { @set_book(Assignment { ..@book(), due }) }

fn Classroom.set_book(self, book: Assignment) {
  _ = @teacher.send(Server.class_settings.update(@id, Edit.of(@book(), book)))
}

pub fn Classroom.schedule(self) -> Schedule { @teacher.send(Server.classes.taught(@id)).schedule }

pub fn Classroom.add_checkpoint(self, checkpoint: Checkpoint) {
  @teacher.send(Server.checkpoints.add(@id, checkpoint))
}

pub fn Classroom.set_weekdays(self, weekdays: List<Weekday>) {
  change = Edit.of(@schedule().days_off.weekdays, weekdays)
  _ = @teacher.send(Server.days_off.set_weekdays(@id, change))
}

pub fn Classroom.add_break(self, dates: Break) {
  @teacher.send(Server.days_off.add_break(@id, dates))
}

// The call that gives a student a first extension.
pub fn Classroom.extend(self, name: Str, days: Extension) -> ExportCall<Extension?> {
  Server.roster.set_extension(@id, @student_id(name), Edit.of(none, days))
}

pub fn Classroom.code(self) -> Text { @teacher.send(Server.classes.taught(@id)).join_code }

// Returns a new student, who has logged these ranges.
pub fn Classroom.enroll(self, name: Str, ranges: [(Int, Int)] = []) -> TestClient {
  student = joined(name)
  _ = student.send(Server.classes.join(@code()))
  for (first, last) in ranges { student.send(Server.logs.add(@id, first, last)) }
  student
}

pub fn Classroom.remove(self, name: Str) {
  @teacher.send(Server.roster.set_removed(@id, @student_id(name), true))
}

pub fn Classroom.reading(self, student: TestClient) -> Reading {
  student.send(Server.reading.mine(@id))
}

// Returns the question's id.
pub fn Classroom.pin(self, page: PageNumber, text: QuestionText) -> Text {
  @teacher.send(Server.questions.pin(@id, QuestionDetails { page, text }))
}

pub fn Classroom.questions(self) -> List<Question> { @teacher.send(Server.questions.list(@id)) }

pub fn Classroom.question(self, question_id: Str) -> Question {
  copy (@questions().first_where(it => it.id == question_id) else panic("not pinned"))
}

// The call for a student's first answer to a question.
pub fn Classroom.answer(self, question_id: Str, text: MessageText) -> ExportCall<MessageText?> {
  wording = Seen<Text>.of(@question(question_id).details.text)
  Server.answers.write(@id, question_id, wording, Edit.of(none, text))
}

// The call for a first reply to the answer that's listed first.
pub fn Classroom.reply(self, question_id: Str, text: MessageText) -> ExportCall<MessageText?> {
  first = copy @teacher.send(Server.responses.to_question(@id, question_id)).responses[0]
  seen = Seen.of(first.answer)
  Server.responses.reply(@id, question_id, first.student_id, seen, Edit.of(none, text))
}

pub fn Classroom.move_question(self, question_id: Str, page: PageNumber) {
  question = @question(question_id)
  change = Edit.of(question.details, QuestionDetails { ..question.details, page })
  _ = @teacher.send(Server.questions.update(@id, question_id, change))
}

// The call that changes a question's text.
pub fn Classroom.reword(self, question_id: Str, text: QuestionText) -> ExportCall<QuestionDetails> {
  details = @question(question_id).details
  Server.questions.update(@id, question_id, Edit.of(details, QuestionDetails { ..details, text }))
}

pub fn Classroom.teacher_tab(self, section: Str = "") -> BrowserTab {
  @teacher.open_tab("/teach/{@id}{section}")
}

pub fn Classroom.student_tab(self, student: TestClient) -> BrowserTab {
  student.open_tab("/read/{@id}")
}
