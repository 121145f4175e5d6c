// Removing a student from a class, and letting them back.
import test_tabs { css, role }
import server/scenarios
import ./answers
import ./classes
import ./classroom { Classroom }
import ./logs
import ./main { play }
import ./screens { column }
import ./shelf

with scenarios, test_tabs

test "a removed student is shut out and isn't waited for, until they're let back" {
  play(() => {
    room = Classroom()
    (id, (_, _, cy)) = (room.pin(10, "Why?"), room.enroll_three())
    tab = room.teacher_tab("/students")
    tab.click(role(:link, "Cy"))
    tab.click("Remove from class")
    tab.click("Remove")
    expect column(tab, 1) == ["Ann", "Bo"]
    expect room.teacher.send(Server.shelf.mine()).teaching[0].safe_page == 60

    expect cy.send(Server.shelf.mine()).reading.is_empty()
    expect cy.send(Server.classes.join(room.code())) fails e and e.message.contains("removed you")
    expect cy.send(Server.answers.mine(room.id)) fails e and e.message.contains("removed you")
    expect cy.send(Server.logs.add(room.id, 21, 22)) fails e and e.message.contains("removed you")
    expect cy.send(room.answer(id, "Pride.")) fails e and e.message.contains("removed you")

    tab.click("Let Cy back in")
    expect room.reading(cy).log.size == 2
  })
}

test "a teacher can read a removed student's log before letting them back" {
  play(() => {
    room = Classroom()
    _ = room.enroll("Cy", [(1, 200)])
    tab = room.teacher_tab("/students")
    tab.click(role(:link, "Cy"))
    tab.click("Remove from class")
    tab.click("Remove")
    tab.click(role(:link, "Cy"))
    expect tab.is_visible("Removed") and tab.texts(css(".log span")) == ["Pages 1–200"]
  })
}
