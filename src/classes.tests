import test_tabs { css, open_tab }
import server/scenarios { StoredRow, stored_rows }
import ./account { create_account_by_form, joined, signed_in }
import ./classroom { Classroom, gatsby }
import ./main { play }
import ./people { invited }
import ./roster
import ./shelf

test "a teacher starts a class, and is told of a mistake first" with scenarios, test_tabs {
  play(() => {
    tab = invited("tess", :teacher).0.open_tab("/")
    tab.click("Start a class")
    tab.type("Class name", "Period 3")
    tab.type("Book title", "Emma")
    tab.type("Number of pages", "0")
    tab.type("Finish by", "2027-03-10")
    tab.click("Start the class")
    expect tab.is_visible("Enter a number from 1 to 5,000.")
    tab.type("Number of pages", "410")
    tab.click("Start the class")
    tab.visit("/")
    expect tab.texts(css(".book h3")) == ["Emma"]
    expect tab.has_text(css(".book"), "410 pages · Finish by Mar 10, 2027")
  })
}

test "a student can't start a class" with scenarios, test_tabs {
  play(() => {
    ann = joined("ann")
    expect not ann.open_tab("/").is_visible("Start a class")
    expect ann.send(Server.classes.start(gatsby())) fails e
      and e.message == "Only a teacher can start a class."
  })
}

test "someone who is no longer a teacher loses their classes" with scenarios {
  play(() => {
    (tess, tess_id) = invited("tess", :teacher)
    _ = tess.send(Server.classes.start(gatsby()))
    signed_in("admin").send(Server.people.set_role(tess_id, :student))
    expect tess.send(Server.shelf.mine()).teaching.is_empty()
  })
}

test "a student joins with the code, however they type it" with scenarios, test_tabs {
  play(() => {
    (room, ann) = (Classroom(), joined("Ann"))
    tab = ann.open_tab("/")
    tab.type("Class code", "AAAA-AAAA")
    tab.click("Join class")
    expect tab.is_visible("No class has that code. Check it with your teacher.")
    tab.type("Class code", room.code().lower_ascii().replace("-", " "))
    tab.click("Join class")
    expect tab.address() == "/read/{room.id}" and tab.is_visible("Period 3 · Tess")

    expect ann.send(Server.classes.join(room.code())) == room.id
    expect ann.send(Server.shelf.mine()).reading.size == 1
  })
}

test "a student joins with a code that's pasted from a handout" with scenarios {
  play(() => {
    room = Classroom()
    pasted = room.code().replace("-", " – ") + "\u{a0}"
    expect joined("Ann").send(Server.classes.join(pasted)) == room.id
  })
}

test "the teacher's link brings in someone who has no account yet" with scenarios, test_tabs {
  play(() => {
    room = Classroom()
    desk = room.teacher_tab()
    desk.click("Invite students")
    desk.click("Copy link")
    expect (desk.copied() else "").ends_with("/join/{room.code()}")

    tab = open_tab("/join/{room.code()}", browser: "phone")
    create_account_by_form(tab, "ann")
    tab.click("Join class")
    expect tab.texts(css("h1")) == ["The Great Gatsby"]
  })
}

test "a changed code stops working, and those who joined with it stay" with scenarios, test_tabs {
  play(() => {
    room = Classroom()
    (ann, old_code, desk) = (room.enroll("Ann"), room.code(), room.teacher_tab())
    expect ann.send(Server.classes.change_code(room.id)) fails e and e.kind is :not_found
    desk.click("Invite students")
    desk.click("Change code")
    desk.click("Change it")
    expect desk.texts(css("dialog .join-code")) == [room.code()]
    expect joined("Bo").send(Server.classes.join(old_code)) fails e and e.kind is :invalid
    expect ann.send(Server.shelf.mine()).reading.size == 1
  })
}

// All of the app's rows, with a class's code blanked out.
fn rows_without(code: Str) -> List<StoredRow> {
  tables = [
    "names", "classes", "seats", "logs", "pins", "prompts", "answers", "replies", "extensions",
  ]
  tables
    .flat_map(name => stored_rows(name))
    .map(row => StoredRow { ..row, value: row.value.replace(code, "") })
}

test "changing a class's code changes nothing else" with scenarios, test_tabs {
  play(() => {
    room = Classroom()
    for (name, last) in [("Ann", 60), ("Bo", 20), ("Cy", 5)] { _ = room.enroll(name, [(1, last)]) }
    room.teacher.send(Server.roster.set_quorum(room.id, 2))
    old_code = room.code()
    before = rows_without(old_code)
    room.teacher.send(Server.classes.change_code(room.id))
    desk = room.teacher_tab()
    expect desk.is_visible("Wait for 2 of 3 students") and desk.is_visible("Through page 20")
    expect room.code() != old_code and rows_without(room.code()) == before
  })
}

test "a teacher can't join their own class" with scenarios {
  play(() => {
    room = Classroom()
    expect room.teacher.send(Server.classes.join(room.code())) fails e
      and e.message.starts_with("That's your own class.")
  })
}
