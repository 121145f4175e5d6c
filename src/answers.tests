import test_tabs { css }
import server/scenarios { becomes_true }
import ./classroom { Classroom }
import ./logs { log_by_form }
import ./main { play }

with scenarios

test "a question opens with the last missing page, and isn't sent until then" with test_tabs {
  play(() => {
    room = Classroom()
    _ = (room.pin(100, "Who was driving?"), room.pin(30, "Is Nick honest?"))
    tab = room.student_tab(room.enroll("Ann", [(1, 10), (12, 29), (5, 9), (31, 60)]))
    expect tab.texts(css(".locked h3")) == ["Page 30", "Page 100"]
    expect tab.texts(css(".locked p"))
      == ["2 pages to log before it opens", "42 pages to log before it opens"]

    log_by_form(tab, "30", "30")
    expect tab.is_visible("1 page to log before it opens")
    expect not tab.received_text().contains("Nick")

    log_by_form(tab, "11", "11")
    expect tab.texts(css(".prompt")) == ["Is Nick honest?"]
    expect tab.attribute("Question on page 30: open", "style") == "left: 15%;"
    expect tab.attribute("Question on page 100: locked", "style") == "left: 50%;"
    expect not tab.received_text().contains("driving")
  })
}

test "a question's own page has to be logged, and no page after it" {
  play(() => {
    room = Classroom()
    for page in [29, 30, 31] { _ = room.pin(page, "Why?") }
    mine = room.enroll("Ann", [(1, 30)]).send(Server.answers.mine(room.id))
    expect mine.map(question => question.open is not none) == [true, true, false]
  })
}

test "a question locks again if it's moved on, or an entry is crossed out" with test_tabs {
  play(() => {
    room = Classroom()
    (_, moved) = (room.pin(20, "Is Nick honest?"), room.pin(30, "Who was driving?"))
    tab = room.student_tab(room.enroll("Ann", [(1, 5), (6, 40)]))
    room.move_question(moved, 130)
    expect becomes_true(5s, () => tab.texts(css(".prompt")) == ["Is Nick honest?"])
    scenarios.wait(1s)
    tab.click("Cross out pages 1–5")
    expect tab.count(css(".prompt")) == 0
  })
}
