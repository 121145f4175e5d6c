import test_tabs { BrowserTab, css }
import server/scenarios
import ./classroom { Classroom }
import ./main { play }

with scenarios

fn pin_by_form(tab: BrowserTab, page: Str, text: Str) {
  tab.type("Page", page)
  tab.type("Question", text)
  tab.click("Pin it")
}

test "a teacher pins questions, which are listed in page order" with test_tabs {
  play(() => {
    tab = Classroom().teacher_tab()
    tab.click("Questions")
    expect tab.is_visible("No questions yet")
    pin_by_form(tab, "201", "Who is to blame?")
    expect tab.is_visible("The book ends at page 200.")
    pin_by_form(tab, "200", "Who is to blame?")
    pin_by_form(tab, "30", "Is Nick honest?")
    expect tab.texts(css(".question h3")) == ["Page 30", "Page 200"]
    expect tab.texts(css(".prompt")) == ["Is Nick honest?", "Who is to blame?"]
  })
}

test "a question has up to 2,000 characters, and a longer one stays in its field" with test_tabs {
  set_time_limit(120s)
  play(() => {
    (room, longest) = (Classroom(), "é".repeat(2_000))
    tab = room.teacher_tab("/questions")
    pin_by_form(tab, "10", "{longest}?")
    expect tab.texts(css(".field-error")) == ["Write a question of up to 2,000 characters."]
    expect tab.attribute("Question", "aria-invalid") == "true"
    expect tab.value("Question") == "{longest}?" and room.questions().is_empty()

    pin_by_form(tab, "10", longest)
    expect room.questions().map(it => it.details.text) == [longest]
  })
}

test "a teacher moves a question, but not out of the book, and then deletes it" with test_tabs {
  play(() => {
    room = Classroom()
    _ = room.pin(30, "Is Nick honest?")
    tab = room.teacher_tab("/questions")
    tab.click("Edit the question on page 30")
    tab.type("Pinned to page", "300")
    tab.click("Save")
    expect tab.is_visible("The book ends at page 200.")
    tab.type("Pinned to page", "35")
    tab.click("Save")
    tab.click("Delete the question on page 35")
    tab.click("Delete it")
    expect tab.is_visible("No questions yet")
  })
}

test "a half-written question is still there after a look at the students" with test_tabs {
  play(() => {
    tab = Classroom().teacher_tab("/questions")
    tab.type("Question", "Why does Daisy")
    tab.click("Students")
    tab.click("Questions")
    expect tab.value("Question") == "Why does Daisy"
  })
}

test "a screen that's out of date can't overwrite a question, or bring one back" {
  play(() => {
    room = Classroom()
    id = room.pin(30, "Is Nick honest?")
    seen = copy room.questions()[0]
    room.move_question(id, 40)
    rewording = Edit.of(seen.details, QuestionDetails { page: 30, text: "Is he?" })
    late_edit = Server.questions.update(room.id, id, rewording)
    expect room.teacher.send(late_edit) fails e and e.code == "changed_elsewhere"
    expect room.teacher.send(Server.questions.delete(room.id, Seen.of(seen))) fails e
      and e.code == "changed_elsewhere"

    room.teacher.send(Server.questions.delete(room.id, Seen.of(room.questions()[0])))
    expect room.teacher.send(late_edit) fails e and e.message == "That question has been deleted."
  })
}

test "nobody but its teacher lists, pins, changes or deletes a class's questions" {
  play(() => {
    room = Classroom()
    id = room.pin(30, "Is Nick honest?")
    seen = copy room.questions()[0]
    moved = Edit.of(seen.details, QuestionDetails { ..seen.details, page: 1 })
    for other in room.outsiders() {
      expect other.send(Server.questions.list(room.id)) fails e and e.kind is :not_found
      expect other.send(Server.questions.pin(room.id, seen.details)) fails e
        and e.kind is :not_found
      expect other.send(Server.questions.update(room.id, id, moved)) fails e
        and e.kind is :not_found
      expect other.send(Server.questions.delete(room.id, Seen.of(seen))) fails e
        and e.kind is :not_found
    }
  })
}
