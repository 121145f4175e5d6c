import test_tabs { css }
import time
import server/scenarios { stored_rows }
import ../share/schedule { march_break }
import ./classes
import ./classroom { Classroom, gatsby }
import ./logs
import ./main { play }
import ./shelf

with scenarios

test "a corrected length and date change a student's pace, but can't cut off a question"
    with test_tabs {
  play(() => {
    room = Classroom()
    (ann, _) = (room.enroll("Ann", [(1, 40), (91, 150)]), room.pin(100, "Why?"))
    desk = room.teacher_tab("/settings")
    desk.type("Number of pages", "99")
    desk.type("Finish by", "2027-03-02")
    desk.click("Save changes")
    expect desk.is_visible("A question is pinned after that page. Move it or delete it first.")
    desk.type("Number of pages", "100")
    desk.click("Save changes")
    expect room.student_tab(ann).texts(css(".figure")) == ["25 pages a day", "50 of 100", "Page 40"]
  })
}

test "a copy of a class has its questions, and none of its students or answers" with test_tabs {
  play(() => {
    room = Classroom()
    id = room.pin(10, "Why?")
    _ = room.enroll("Ann", [(1, 40)]).send(room.answer(id, "Pride."))
    desk = room.teacher_tab("/settings")
    desk.type("Their class name", "Period 5")
    desk.type("They finish by", "2027-04-01")
    desk.click("Make a copy")
    expect desk.is_visible("Period 5") and desk.has_text(css("main"), "Finish by Apr 1, 2027")
    expect desk.is_visible("Nobody has joined yet") and not desk.is_visible(room.code())
    desk.click("Questions")
    expect desk.texts(css(".prompt")) == ["Why?"] and desk.is_visible("0 answers")
    desk.click("Delete the question on page 10")
    desk.click("Delete it")
    expect room.question(id).answer_count == 1
  })
}

test "a copy's checkpoints move with its due date, and its days off don't" with test_tabs {
  play(() => {
    room = Classroom.scheduled()
    room.add_break(march_break(3, 4))
    (desk, original) = (room.teacher_tab("/settings"), room.schedule())
    desk.type("Their class name", "Period 5")
    desk.type("They finish by", "2027-04-16")
    desk.click("Make a copy")
    desk.click("Schedule")
    expect desk.texts(css(".checkpoints span")) == [
      "Page 80 by Fri, Apr 2, 2027",
      "Page 140 by Fri, Apr 9, 2027",
      "Page 200 by Fri, Apr 16, 2027",
    ]
    expect desk.is_checked("Saturday")
      and desk.is_checked("Sunday")
      and not desk.is_checked("Friday")
    expect desk.texts(css(".breaks span")) == ["Mar 3, 2027 – Mar 4, 2027"]
    expect room.schedule() == original
  })
}

test "a copy is refused if a checkpoint would fall before 2000" with test_tabs {
  play(() => {
    room = Classroom.scheduled()
    (desk, before) = (room.teacher_tab("/settings"), stored_rows("classes"))
    too_early = "That would move the checkpoint at page 80 out of the years 2000 to 2099."
    desk.type("Their class name", "Period 5")
    for (due, reason) in [
      ("2000-01-10", too_early),
      ("2000-01-14", too_early),
      ("1999-12-31", "Enter a year from 2000 to 2099."),
    ] {
      desk.type("They finish by", due)
      desk.click("Make a copy")
      expect desk.texts(css(".field-error")) == [reason] and stored_rows("classes") == before
      expect desk.attribute("They finish by", "aria-invalid") == "true"
      expect desk.value("They finish by") == due
    }

    desk.type("They finish by", "2000-01-15")
    desk.click("Make a copy")
    desk.click("Schedule")
    expect desk.texts(css(".checkpoints span"))[0] == "Page 80 by Sat, Jan 1, 2000"
  })
}

test "a teacher deletes a class, having seen all that would be lost" with test_tabs {
  play(() => {
    room = Classroom()
    when_empty = Seen.of(room.teacher.send(Server.class_settings.contents(room.id)))
    (id, _, ann) = (room.pin(10, "Why?"), room.pin(20, "Who?"), room.enroll("Ann", [(1, 40)]))
    _ = ann.send(room.answer(id, "Pride."))
    expect room.teacher.send(Server.class_settings.delete(room.id, when_empty)) fails e
      and e.code == "changed_elsewhere"

    desk = room.teacher_tab("/settings")
    desk.click("Delete class")
    expect desk.has_text(css("dialog"), "This deletes 1 student's log, 2 questions and 1 answer,")
    desk.click("Delete it")
    expect desk.address() == "/" and desk.is_visible("Nothing on your shelf yet")
    expect ann.send(Server.shelf.mine()).reading.is_empty()
    expect ann.send(Server.logs.add(room.id, 41, 50)) fails e and e.message.contains("deleted")
  })
}

test "nobody but its teacher changes, copies or deletes a class" {
  play(() => {
    room = Classroom()
    others = room.outsiders()
    seen = Seen.of(room.teacher.send(Server.class_settings.contents(room.id)))
    shortening = Server.class_settings.update(room.id, Edit.of(gatsby(), gatsby(length: 1)))
    copying = Server.classes.reuse(room.id, "Mine", gatsby().due)
    for other in others {
      expect other.send(shortening) fails e and e.kind is :not_found
      expect other.send(copying) fails e and e.kind is :not_found
      expect other.send(Server.class_settings.delete(room.id, seen)) fails e
        and e.kind is :not_found
    }
  })
}

test "no class is started, copied or changed to be due in the year 27, 1999 or 2100" {
  due = time.Date.parse(each("0027-03-10", "1999-12-31", "2100-01-01")) else panic("not a date")
  play(() => {
    room = Classroom()
    (before, misdated) = (stored_rows("classes"), Assignment { ..gatsby(), due })
    message = "Enter a year from 2000 to 2099."
    expect room.teacher.send(Server.classes.start(misdated)) fails e and e.message == message
    expect room.teacher.send(Server.classes.reuse(room.id, "Period 5", due)) fails e
      and e.message == message
    changing = Server.class_settings.update(room.id, Edit.of(gatsby(), misdated))
    expect room.teacher.send(changing) fails e and e.message == message
    expect stored_rows("classes") == before
  })
}

type DateForm = starting | copying | changing

test "each form saves a date from 2000 to 2099, and refuses any other at its field" with test_tabs {
  set_time_limit(5m)
  refusals: List<(Text, Text?)> = [
    ("2000-01-01", none),
    ("2099-12-31", none),
    ("0027-03-10", "Enter the year in full."),  // Stet's form says this, and sends nothing.
    ("1999-12-31", "Enter a year from 2000 to 2099."),
    ("2100-01-01", "Enter a year from 2000 to 2099."),
  ]
  (date, refusal) = refusals[each(0..refusals.size)]
  form = DateForm.all[each(0..3)]
  play(() => {
    room = Classroom()
    tab = room.teacher_tab("/settings")
    (name_field, date_field, button) = match form {
      :starting => ("Class name", "Finish by", "Start the class")
      :copying => ("Their class name", "They finish by", "Make a copy")
      :changing => ("Class name", "Finish by", "Save changes")
    }

    if form is :starting {
      tab.visit("/new-class")
      tab.type("Book title", "Emma")
      tab.type("Number of pages", "200")
    }

    before = stored_rows("classes")
    tab.type(name_field, "Period 5")
    tab.type(date_field, date)
    tab.click(button)
    if refusal is some(message) {
      expect tab.texts(css(".field-error")) == [message]
      expect tab.attribute(date_field, "aria-invalid") == "true"
      expect tab.value(date_field) == date and tab.value(name_field) == "Period 5"
      expect stored_rows("classes") == before
    } else {
      expect "{room.teacher.send(Server.shelf.mine()).teaching[0].assignment.due}" == date
    }
  })
}
