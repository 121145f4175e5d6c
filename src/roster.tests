import test_tabs { BrowserTab, css }
import server/scenarios { TestClient, becomes_true }
import ./classroom { Classroom }
import ./logs
import ./main { play }

with scenarios

// With no gaps, Ann has reached 120, Bo 60 and Cy 20. Cy has read the most, but skipped two pages.
fn three_readers(room: Classroom) -> (TestClient, TestClient, TestClient) {
  cy = room.enroll("Cy", [(1, 20), (23, 200)])
  (room.enroll("Ann", [(1, 80), (50, 120)]), room.enroll("Bo", [(31, 60), (1, 30)]), cy)
}

fn safe_pages(tab: BrowserTab) -> Text { tab.texts(css(".safe-page")).join("") }

test "the safe page follows the number of students, which is remembered" with test_tabs {
  play(() => {
    room = Classroom()
    _ = (three_readers(room), room.pin(20, "Who?"), room.pin(60, "Why?"), room.pin(61, "How?"))
    tab = room.teacher_tab()
    expect safe_pages(tab) == "Through page 20" and tab.is_visible("Wait for all 3 students")
    expect tab.is_visible("Waiting on") and tab.texts(css(".behind div")) == ["Cy"]

    tab.type("Students to wait for", "1")
    expect safe_pages(tab) == "Through page 120" and tab.is_visible("Would hear spoilers")
    expect tab.texts(css(".behind li > *")) == ["Bo", "page 60", "Cy", "page 20"]

    tab.type("Students to wait for", "2")
    tab.reload()
    expect safe_pages(tab) == "Through page 60" and tab.is_visible("Wait for 2 of 3 students")
    expect tab.texts(css(".safe-questions .prompt")) == ["Why?", "Who?"]

    tab.visit("/")
    expect tab.texts(css(".standing > *"))
      == ["Through page 60", "Safe to discuss with 2 of 3 students"]
  })
}

test "the chart has a bar for each student, and a line at the safe page" with test_tabs {
  play(() => {
    room = Classroom()
    _ = three_readers(room)
    room.teacher.send(Server.roster.set_quorum(room.id, 2))
    tab = room.teacher_tab()
    for index, width in [60, 30, 10] {
      expect tab.attribute(css(".lane:nth-child({index + 1}) .bar"), "style") == "width: {width}%;"
    }

    expect tab.attribute(css(".bar.short"), "style") == "width: 10%;"
    expect tab.attribute(css(".safe-line"), "style") == "left: 30%;"
    expect tab.has_text(css(".caption"), "2 of 3 reached page 60.")
  })
}

test "waiting for everyone includes a latecomer, and the screen keeps up" with test_tabs {
  play(() => {
    room = Classroom()
    tab = room.teacher_tab()
    expect tab.is_visible("Nobody has joined yet") and tab.is_visible(room.code())
    _ = (room.enroll("Ann", [(1, 200)]), room.enroll("Bo", [(1, 200)]))
    expect becomes_true(5s, () => tab.has_text(css("main"), "2 of 2 reached page 200."))
    expect safe_pages(tab) == "The whole book"
    for count in ["1", "2"] { tab.type("Students to wait for", count) }

    cy = room.enroll("Cy")
    expect becomes_true(5s, () => safe_pages(tab) == "Nothing yet")
    cy.send(Server.logs.add(room.id, 1, 7))
    expect becomes_true(5s, () => safe_pages(tab) == "Through page 7")
  })
}

test "a student can't see the class's progress, or choose how many to wait for" with test_tabs {
  play(() => {
    room = Classroom()
    ann = room.enroll("Ann")
    expect ann.send(Server.roster.members(room.id)) fails e and e.kind is :not_found
    expect ann.send(Server.roster.set_quorum(room.id, 1)) fails e and e.kind is :not_found
    expect ann.open_tab("/teach/{room.id}")
      .is_visible("That class has been deleted, or isn't one of yours.")
  })
}
