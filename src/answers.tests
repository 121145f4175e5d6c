import tasks
import test_tabs { css }
import server/scenarios { becomes_true, wait }
import ../share/schedule { by_march, march_break }
import ./checkpoints
import ./classroom { Classroom }
import ./logs
import ./main { play }
import ./questions { QuestionDetails }
import ./screens { log_by_form }

with scenarios

test "a question opens with the last missing page, and isn't sent until then" with test_tabs {
  play(() => {
    room = Classroom()
    _ = (room.pin(100, "Who was driving?"), room.pin(30, "Is Nick honest?"))
    tab = room.student_tab(room.enroll("Ann", [(1, 10), (12, 29), (5, 9), (31, 60)]))
    expect tab.texts(css(".locked h3")) == ["Page 30", "Page 100"]
    expect tab.texts(css(".locked p"))
      == ["2 pages to log before it opens", "42 pages to log before it opens"]

    log_by_form(tab, "30", "30")
    expect tab.is_visible("1 page to log before it opens")
    expect not tab.received_text().contains("Nick")

    log_by_form(tab, "11", "11")
    expect tab.texts(css(".prompt")) == ["Is Nick honest?"]
    expect tab.attribute("Question on page 30: open", "style") == "left: 15%;"
    expect tab.attribute("Question on page 100: locked", "style") == "left: 50%;"
    expect not tab.received_text().contains("driving")
  })
}

test "a question's own page has to be logged, and no page after it" {
  play(() => {
    room = Classroom()
    for page in [29, 30, 31] { _ = room.pin(page, "Why?") }
    mine = room.enroll("Ann", [(1, 30)]).send(Server.answers.mine(room.id))
    expect mine.map(question => question.open is not none) == [true, true, false]
  })
}

test "changing the schedule or an extension opens and locks nothing" {
  play(() => {
    room = Classroom.scheduled()
    for page in [59, 60, 80, 80] { _ = room.pin(page, "Why?") }
    ann = room.enroll("Ann", [(1, 20), (21, 60)])
    before = ann.send(Server.answers.mine(room.id))
    expect before.map(question => question.open is not none) == [true, true, false, false]

    room.add_checkpoint(by_march(59, -3))
    room.teacher.send(Server.checkpoints.delete(room.id, Seen.of(by_march(80, 5))))
    room.set_weekdays([:monday])
    room.add_break(march_break(1, 19))
    _ = room.teacher.send(room.extend("Ann", 60))
    expect ann.send(Server.answers.mine(room.id)) == before

    ann.send(Server.logs.add(room.id, 61, 80))  // Today is a day off.
    expect ann.send(Server.answers.mine(room.id)).all(question => question.open is not none)
  })
}

test "a question locks again if it's moved on, or an entry is crossed out" with test_tabs {
  play(() => {
    room = Classroom()
    (_, moved) = (room.pin(20, "Is Nick honest?"), room.pin(30, "Who was driving?"))
    tab = room.student_tab(room.enroll("Ann", [(1, 5), (6, 40)]))
    room.move_question(moved, 130)
    expect becomes_true(5s, () => tab.texts(css(".prompt")) == ["Is Nick honest?"])
    wait(1s)
    tab.click("Cross out pages 1–5")
    expect tab.count(css(".prompt")) == 0
  })
}

test "a student answers a question, and then improves the answer" with test_tabs {
  play(() => {
    room = Classroom()
    for page in [10, 20, 30, 90] { _ = room.pin(page, "Why?") }
    tab = room.student_tab(room.enroll("Ann", [(1, 30)]))
    expect tab.texts(css(".tally")) == ["3 open · 1 locked"]
    tab.type("Your answer for page 20", "  ")
    tab.click("Save answer for page 20")
    expect tab.count(css(".field-error, .form-error")) == 1 and tab.count(css(".answer")) == 0
    tab.type("Your answer for page 20", "Pride.")
    tab.click("Save answer for page 20")
    expect tab.texts(css(".tally")) == ["1 answered · 2 open · 1 locked"]
    expect tab.is_visible("Question on page 20: answered")
    expect tab.texts(css("article h3")) == ["Page 10", "Page 30", "Page 20", "Page 90"]

    tab.click("Edit your answer for page 20")
    expect tab.value("Your answer for page 20") == "Pride."
    tab.type("Your answer for page 20", "Pride, and money.")
    tab.click("Save answer for page 20")
    expect tab.texts(css(".answer")) == ["Pride, and money."]
  })
}

test "an answer has up to 10,000 characters, and a longer one stays in its field" with test_tabs {
  set_time_limit(120s)
  play(() => {
    (room, field, longest) = (Classroom(), "Your answer for page 10", "é".repeat(10_000))
    (id, tab) = (room.pin(10, "Why?"), room.student_tab(room.enroll("Ann", [(1, 10)])))
    tab.paste(field, "{longest}.")
    tab.click("Save answer for page 10")
    expect tab.texts(css(".field-error")) == ["Write something, in up to 10,000 characters."]
    expect tab.value(field) == "{longest}." and room.question(id).answer_count == 0

    tab.press_in(field, "backspace")
    tab.click("Save answer for page 10")
    expect tab.texts(css(".answer")) == [longest]
  })
}

test "a locked question can't be answered, even by someone who knows its wording" {
  play(() => {
    room = Classroom()
    (id, ann) = (room.pin(30, "Why?"), room.enroll("Ann", [(2, 200)]))
    expect ann.send(room.answer(id, "Pride.")) fails e
      and e.message == "This question is locked until you've logged every page up to 30."
    expect room.teacher.send(room.answer(id, "Pride.")) fails e and e.kind is :not_found
  })
}

test "an answer is kept while its question is locked again" {
  play(() => {
    room = Classroom()
    (id, ann) = (room.pin(30, "Why?"), room.enroll("Ann", [(1, 30)]))
    _ = ann.send(room.answer(id, "Pride."))
    room.move_question(id, 31)
    expect ann.send(Server.answers.mine(room.id))[0].open is none
    ann.send(Server.logs.add(room.id, 31, 31))
    expect ann.send(Server.answers.mine(room.id))[0].open?.answer?.text == "Pride."
  })
}

test "an answer from a second device doesn't replace the first unasked" with test_tabs {
  play(() => {
    room = Classroom()
    (id, ann) = (room.pin(30, "Why?"), room.enroll("Ann", [(1, 30)]))
    tab = room.student_tab(ann)
    tab.type("Your answer for page 30", "Money.")
    _ = ann.send(room.answer(id, "Pride."))
    wait(2s)
    tab.click("Save answer for page 30")
    expect ann.send(Server.answers.mine(room.id))[0].open?.answer?.text == "Pride."
    tab.click("Keep mine")
    tab.click("Save answer for page 30")
    expect tab.texts(css(".answer")) == ["Money."]
  })
}

test "a student is told if the question was reworded as they wrote" with test_tabs {
  play(() => {
    room = Classroom()
    (id, ann) = (room.pin(30, "Why?"), room.enroll("Ann", [(1, 30)]))
    (tab, from_stale_screen) = (room.student_tab(ann), room.answer(id, "Pride."))
    tab.type("Your answer for page 30", "Pride.")
    rewording = Edit.of(room.question(id).details, QuestionDetails { page: 30, text: "Why not?" })
    _ = room.teacher.send(Server.questions.update(room.id, id, rewording))
    wait(2s)
    tab.click("Save answer for page 30")
    expect room.question(id).answer_count == 0 and tab.value("Your answer for page 30") == "Pride."
    expect tab.has_text(css("body"), "has changed since")
    expect ann.send(from_stale_screen) fails e and e.message.contains("has reworded this question")
    tab.click("Save answer for page 30")
    expect room.question(id).answer_count == 1
  })
}

test "a question's answers go with it, but not one that the teacher hasn't seen" {
  play(() => {
    room = Classroom()
    (id, other, ann) = (room.pin(30, "Why?"), room.pin(30, "How?"), room.enroll("Ann", [(1, 30)]))
    (unanswered, late_answer) = (room.question(id), room.answer(id, "Money."))
    _ = (ann.send(room.answer(id, "Pride.")), ann.send(room.answer(other, "By car.")))
    expect room.teacher.send(Server.questions.delete(room.id, Seen.of(unanswered))) fails e
      and e.code == "changed_elsewhere"

    room.teacher.send(Server.questions.delete(room.id, Seen.of(room.question(id))))
    expect room.questions().map(question => question.answer_count) == [1]
    expect ann.send(late_answer) fails e and e.message == "That question has been deleted."
  })
}

test "when answers race with Delete, none is accepted and then lost" {
  play(() => {
    room = Classroom()
    id = room.pin(30, "Why?")
    students = [room.enroll("Ann", [(1, 30)]), room.enroll("Bo", [(1, 30)])]
    answering = room.answer(id, "Pride.")
    deleting = Server.questions.delete(room.id, Seen.of(room.question(id)))
    replies = simulate(only: [], () => tasks.map_index(3, i => {
      if i < 2 { students[i].post_call(answering) } else { room.teacher.post_call(deleting) }
    }))

    accepted = replies.map(reply => reply.status() == 200)
    counts = room.questions().map(question => question.answer_count)
    expect (accepted == [true, true, false] and counts == [2])
      or (accepted == [false, false, true] and counts.is_empty())
  })
}
