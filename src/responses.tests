import test_tabs { css, role }
import server/scenarios { TestClient, becomes_true, kill, start, wait }
import ./classroom { Classroom }
import ./main { play }
import ./state { MessageText }

with scenarios

const reworded_mark = "The question was reworded after this answer"
const changed_mark = "Changed since your reply"

test "a teacher reads a question's answers, and sees who has none and why" with test_tabs {
  play(() => {
    room = Classroom()
    (id, other) = (room.pin(30, "Why?"), room.pin(10, "Who?"))
    _ = room.enroll("Bo", [(1, 40)]).send(room.answer(id, "Money."))
    _ = room.enroll("Ann", [(1, 30)]).send(room.answer(id, "Pride."))
    _ = room.enroll("Cy", [(1, 30)]).send(room.answer(other, "Tom."))
    _ = (room.enroll("Di", [(1, 29)]), room.enroll("Ed", [(2, 200)]))
    tab = room.teacher_tab("/questions")
    expect tab.texts(css(".turnout small")) == ["Open for 4 of 5", "Open for 3 of 5"]
    expect tab.texts(css(".turnout a")) == ["1 answer", "2 answers"]

    tab.click("2 answers")
    expect tab.texts(css("article h3")) == ["Ann", "Bo"]
    expect tab.texts(css(".answer")) == ["Pride.", "Money."]
    expect tab.texts(css(".names > *"))
      == ["Reached it, but no answer (1)", "Cy", "Not there yet (2)", "Di, Ed"]
  })
}

test "a teacher reads one student's answers" with test_tabs {
  play(() => {
    room = Classroom()
    (id, _, _) = (room.pin(10, "Why?"), room.pin(30, "Who?"), room.pin(31, "How?"))
    _ = room.enroll("Ann", [(1, 30)]).send(room.answer(id, "Pride."))
    _ = room.enroll("Bo", [(1, 40)]).send(room.answer(id, "Money."))
    tab = room.teacher_tab("/questions/{id}")
    tab.click(role(:link, "Ann"))
    expect tab.texts(css(".answer")) == ["Pride."]
    expect tab.texts(css("article .badge")) == ["No answer yet", "Not reached"]
  })
}

test "a student can't read the answers by the teacher's queries" {
  play(() => {
    room = Classroom()
    (id, ann) = (room.pin(10, "Why?"), room.enroll("Ann", [(1, 30)]))
    _ = room.enroll("Bo", [(1, 40)]).send(room.answer(id, "Money."))
    bo_id =
      copy room.teacher.send(Server.responses.to_question(room.id, id)).responses[0].student_id
    expect ann.send(Server.responses.to_question(room.id, id)) fails e and e.kind is :not_found
    expect ann.send(Server.responses.by_student(room.id, bo_id)) fails e and e.kind is :not_found
  })
}

test "a teacher replies, sees that the answer has changed, and takes it back" with test_tabs {
  play(() => {
    room = Classroom()
    (id, ann) = (room.pin(10, "Why?"), room.enroll("Ann", [(1, 30)]))
    _ = ann.send(room.answer(id, "Pride."))
    desk = room.teacher_tab("/questions/{id}")
    desk.click("Reply to Ann")
    desk.type("Your reply", "Whose?")
    desk.click("Save reply")
    expect desk.is_visible("You: Whose?") and not desk.is_visible("Changed since your reply")

    tab = room.student_tab(ann)
    expect tab.is_visible("Your teacher: Whose?")
    tab.click("Edit your answer for page 10")
    tab.type("Your answer for page 10", "Tom's pride.")
    tab.click("Save answer for page 10")
    wait(2s)
    expect desk.is_visible("Changed since your reply")

    desk.click("Edit reply to Ann")
    desk.type("Your reply", "")
    desk.click("Save reply")
    expect becomes_true(5s, () => tab.count(css(".reply")) == 0)
  })
}

test "a reply is refused from a student, or to an answer that has changed since it was read" {
  play(() => {
    room = Classroom()
    (id, ann) = (room.pin(10, "Why?"), room.enroll("Ann", [(1, 30)]))
    _ = ann.send(room.answer(id, "Pride."))
    praise = room.reply(id, "Just so.")
    expect ann.send(praise) fails e and e.kind is :not_found
    _ = ann.send(
      Server.answers.write(room.id, id, Seen.of("Why?"), Edit.of("Pride.", "Who cares?"))
    )
    expect room.teacher.send(praise) fails e and e.code == "changed_elsewhere"
  })
}

// Looks at the question's screen, each student's record and their own screen. `students` are in
// order of name.
fn expect_reworded(room: Classroom, id: Str, students: [TestClient], marked: [Bool]) {
  listed = room.teacher.send(Server.responses.to_question(room.id, id)).responses
  cards = room.teacher_tab("/questions/{id}").texts(css("article"))
  expect cards.map(card => card.contains(reworded_mark)) == marked
  expect listed.map(it => room.teacher_tab("/students/{it.student_id}").is_visible(reworded_mark))
    == marked
  expect students.map(student => room.student_tab(student).is_visible(reworded_mark)) == marked
}

test "rewording a question marks each answer as reworded, until that's changed" with test_tabs {
  set_time_limit(120s)
  play(() => {
    room = Classroom()
    id = room.pin(10, "Who is the narrator?")
    students = [room.enroll("Ann", [(1, 20)]), room.enroll("Bo", [(1, 20)])]
    for student in students { _ = student.send(room.answer(id, "Nick")) }
    room.move_question(id, 12)
    expect_reworded(room, id, students, [false, false])

    _ = room.teacher.send(room.reword(id, "Who is Daisy's husband?"))
    expect_reworded(room, id, students, [true, true])

    tab = room.student_tab(students[0])
    tab.click("Edit your answer for page 12")
    expect tab.is_visible(reworded_mark)
    tab.type("Your answer for page 12", "Tom")
    tab.click("Save answer for page 12")
    expect_reworded(room, id, students, [false, true])

    kill()
    start([])
    expect_reworded(room, id, students, [false, true])
    desk = room.teacher_tab("/questions/{id}")
    desk.click("Reply to Bo")
    expect desk.is_visible(reworded_mark)
  })
}

// Ann answered "First.", was told "Good.", and a minute later changed her answer to "Second."
fn changed_after_reply(room: Classroom) -> (Text, TestClient) {
  (id, ann) = (room.pin(10, "Why?"), room.enroll("Ann", [(1, 30)]))
  _ = ann.send(room.answer(id, "First."))
  _ = room.teacher.send(room.reply(id, "Good."))
  wait(1m)
  rewrite(room, id, ann, "First.", "Second.")
  (id, ann)
}

fn rewrite(room: Classroom, id: Str, student: TestClient, was: MessageText, now: MessageText) {
  _ = student.send(Server.answers.write(room.id, id, Seen.of("Why?"), Edit.of(was, now)))
}

// Looks at the question's screen and at Ann's record.
fn expect_changed(room: Classroom, id: Str, is_marked: Bool) {
  for section in ["/questions/{id}", "/students/{room.student_id("Ann")}"] {
    expect room.teacher_tab(section).is_visible(changed_mark) == is_marked
  }
}

test "saving the same reply clears \"Changed since your reply\", until the answer next changes"
    with test_tabs {
  set_time_limit(120s)
  play(() => {
    room = Classroom()
    (id, ann) = changed_after_reply(room)
    expect_changed(room, id, true)

    desk = room.teacher_tab("/questions/{id}")
    desk.click("Edit reply to Ann")
    desk.click("Save reply")
    expect_changed(room, id, false)
    kill()
    start([])
    expect_changed(room, id, false)
    expect room.student_tab(ann).is_visible("Your teacher: Good.")

    rewrite(room, id, ann, "Second.", "Second.")
    expect_changed(room, id, false)
    rewrite(room, id, ann, "Second.", "Third.")
    expect_changed(room, id, true)
  })
}

test "an answer can have both marks, and saving the reply clears only its own" with test_tabs {
  play(() => {
    room = Classroom()
    (id, ann) = changed_after_reply(room)
    rewrite(room, id, ann, "Second.", "First.")
    _ = room.teacher.send(room.reword(id, "Why not?"))
    desk = room.teacher_tab("/questions/{id}")
    expect desk.is_visible(changed_mark) and desk.is_visible(reworded_mark)

    desk.click("Edit reply to Ann")
    desk.click("Save reply")
    expect desk.is_visible("You: Good.")
      and not desk.is_visible(changed_mark)
      and desk.is_visible(reworded_mark)
  })
}

test "a reply from a form that was opened on an earlier answer leaves it marked as changed"
    with test_tabs {
  set_time_limit(120s)
  is_told_at_once = each(true, false)
  play(() => {
    room = Classroom()
    (id, ann) = changed_after_reply(room)
    desk = room.teacher_tab("/questions/{id}")
    desk.click("Edit reply to Ann")
    if not is_told_at_once { desk.set_network(:offline) }
    rewrite(room, id, ann, "Second.", "Third.")
    wait(2s)
    expect desk.is_visible("Third.") == is_told_at_once
    desk.set_network(:ok)
    desk.click("Save reply")
    expect desk.texts(css(".form-error"))
      == ["That wasn't saved, because the answer has changed. Read it, and then save again."]
    expect desk.is_visible("Third.") and desk.is_visible(changed_mark)
    expect_changed(room, id, true)

    wait(2s)
    desk.click("Save reply")
    expect_changed(room, id, false)
  })
}

test "a reply that was changed in another tab isn't overwritten by a stale one" with test_tabs {
  play(() => {
    room = Classroom()
    (id, _) = changed_after_reply(room)
    (stale, desk) = (
      room.teacher.open_tab("/teach/{room.id}/questions/{id}", browser: "phone"),
      room.teacher_tab("/questions/{id}"),
    )
    for tab in [stale, desk] { tab.click("Edit reply to Ann") }
    stale.set_network(:offline)
    desk.type("Your reply", "Better.")
    desk.click("Save reply")
    stale.type("Your reply", "Fine.")
    stale.set_network(:ok)
    stale.click("Save reply")
    wait(2s)
    expect desk.is_visible("You: Better.") and stale.value("Your reply") == "Fine."
    expect stale.has_text(css("form"), "Better.")
  })
}
