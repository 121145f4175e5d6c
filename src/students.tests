// The Students table, and the record of one student that it leads to.
import test_tabs { css, role }
import server/scenarios { wait }
import ./classroom { Classroom }
import ./logs
import ./main { play }
import ./roster
import ./screens { column }

with scenarios, test_tabs

test "the table has each student's figures, and sorts by them" {
  play(() => {
    room = Classroom()
    (ann, bo, _) = room.enroll_three()
    (first, second) = (room.pin(20, "Who?"), room.pin(60, "Why?"))
    for id in [copy first, second] { _ = ann.send(room.answer(id, "Daisy.")) }
    _ = bo.send(room.answer(first, "Tom."))
    tab = room.teacher_tab("/students")
    expect column(tab, 1) == ["Ann", "Bo", "Cy"]
    expect tab.count(css("tbody .mark-gap")) == 1 and tab.count(css("tbody .mark-reread")) == 1
    expect column(tab, 3) == ["120", "60", "20"]
    expect column(tab, 4) == ["120", "60", "198"]
    expect column(tab, 5) == ["8 pages a day", "14 pages a day", "1 page a day"]
    expect column(tab, 7) == ["2", "1", "0"]
    tab.click("Pace needed")
    expect column(tab, 1) == ["Cy", "Ann", "Bo"]
  })
}

test "the table says when each student last logged anything" {
  play(() => {
    room = Classroom()
    (ann, _, _) = (room.enroll("Ann", [(1, 5)]), room.enroll("Bo", [(1, 5)]), room.enroll("Cy"))
    wait(2h)
    ann.send(Server.logs.add(room.id, 6, 9))
    wait(61m)
    expect column(room.teacher_tab("/students"), 8) == ["1 hour ago", "3 hours ago", "Never"]
  })
}

test "the table tells a student who crossed everything out from one who never logged" {
  play(() => {
    room = Classroom()
    room.enroll_di_and_ed()
    wait(61m)
    tab = room.teacher_tab("/students")
    expect column(tab, 4) == ["0", "0"]
    expect column(tab, 8) == ["1 hour ago 1 crossed out", "Never"]
  })
}

test "the table shows 50 students at a time, and finds one who is on the next page" {
  set_time_limit(120s)
  play(() => {
    (room, first_page) = (Classroom(), List.filled_by(50, i => "s{11 + i}"))
    for name in first_page + ["Zoe"] { _ = room.enroll(name) }
    tab = room.teacher_tab("/students")
    expect column(tab, 1) == first_page and tab.is_visible("1–50 of 51")
    tab.click("Next page")
    expect column(tab, 1) == ["Zoe"]

    tab.click("Previous page")
    expect column(tab, 1) == first_page
    tab.type("Find a student", "zo")
    expect column(tab, 1) == ["Zoe"]
  })
}

test "a teacher sees a student's gaps, and what they've crossed out" {
  play(() => {
    room = Classroom()
    cy = room.enroll("Cy", [(1, 200), (1, 20), (23, 50)])
    cy.send(Server.logs.set_crossed_out(room.id, 0, true))
    tab = room.teacher_tab("/students")
    tab.click(role(:link, "Cy"))
    expect tab.texts(css(".figure")) == ["16 pages a day", "48 of 200", "Page 20"]
    expect tab.is_visible("Skipped pages 21–22")
    expect tab.texts(css(".log span")) == ["Pages 23–50", "Pages 1–20", "Pages 1–200 (crossed out)"]
  })
}

test "the Students screen leads to the address of everyone who has joined" {
  play(() => {
    room = Classroom()
    _ = room.enroll_three()
    for member in room.teacher.send(Server.roster.members(room.id)) {
      room.teacher.send(Server.roster.set_removed(room.id, member.id, each(false, true)))
    }

    tab = room.teacher_tab("/students")
    for name in ["Ann", "Bo", "Cy"] {
      tab.click(role(:link, name))
      expect tab.is_visible("{name}@example.com")
      tab.back()
    }
  })
}

test "a student can change their name, and the teacher can still tell who it is" {
  play(() => {
    room = Classroom()
    tab = room.enroll("bo").open_tab("/account")
    tab.type("The name your class knows you by", "Ann")
    tab.click("Change name")
    id = copy room.teacher.send(Server.roster.members(room.id))[0].id
    desk = room.teacher_tab("/students/{id}")
    expect desk.is_visible("Ann") and desk.is_visible("bo@example.com")
  })
}
