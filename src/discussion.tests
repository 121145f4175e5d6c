// Discussion's safe page, the number that it waits for, and who it lists. Its chart and its slider
// have files of their own, and what it says of the schedule is in pacing.tests.
import test_tabs { css }
import server/scenarios { becomes_true, wait }
import ../share/discussion { Quorum }
import ./classroom { Classroom }
import ./logs
import ./main { play }
import ./roster
import ./screens { bar_tips, safe_pages, teacher_card }
import ./shelf

with scenarios, test_tabs

test "the safe page follows the number of students, which is remembered" {
  play(() => {
    room = Classroom()
    (first, _, _) = (room.pin(20, "Who?"), room.pin(60, "Why?"), room.pin(61, "How?"))
    _ = room.enroll_three().0.send(room.answer(first, "Tom."))
    tab = room.teacher_tab()
    expect safe_pages(tab) == "Through page 20" and tab.is_visible("Wait for all 3 students")
    expect tab.is_visible("Waiting on") and tab.texts(css(".bookmarks div")) == ["Cy"]

    tab.type("Students to wait for", "1")
    expect safe_pages(tab) == "Through page 120" and tab.is_visible("Would hear spoilers")
    expect tab.texts(css(".bookmarks li > *"))
      == ["Bo", "page 60", "Cy", "page 20, skipped pages 21–22"]

    tab.type("Students to wait for", "2")
    tab.reload()
    expect safe_pages(tab) == "Through page 60" and tab.is_visible("Wait for 2 of 3 students")
    expect tab.texts(css(".safe-questions .prompt")) == ["Why?", "Who?"]
    expect tab.texts(css(".safe-questions small")) == ["Page 60 · 0 answers", "Page 20 · 1 answer"]

    tab.visit("/")
    expect tab.texts(css(".standing > *"))
      == ["Safe to discuss with 2 of 3 students", "Through page 60"]
  })
}

test "Waiting on names the first gap of anyone who has one" {
  play(() => {
    room = Classroom()
    (_, cy) = (room.enroll("Ann", [(1, 40)]), room.enroll("Cy", [(3, 120), (130, 140)]))
    (ed, tab) = (room.enroll("Ed"), room.teacher_tab())
    expect safe_pages(tab) == "Nothing yet" and tab.is_visible("Waiting on")
    expect tab.texts(css(".bookmarks li")) == ["Cy skipped pages 1–2", "Ed before page 1"]

    for student in [cy, ed] { student.send(Server.logs.add(room.id, 1, 1)) }
    tab.reload()
    expect tab.texts(css(".bookmarks li")) == ["Cy page 1, skipped page 2", "Ed page 1"]
  })
}

test "a gap is named among the spoilers and on the chart, and for a class of one until it's filled" {
  play(() => {
    room = Classroom.scheduled()
    _ = (room.enroll("Ann", [(1, 20)]), room.enroll("Di", [(1, 90)]))
    (cy, tab) = (room.enroll("Cy", [(3, 120)]), room.teacher_tab())
    tab.type("Students to wait for", "1")
    expect safe_pages(tab) == "Through page 90" and tab.is_visible("Would hear spoilers")
    expect tab.texts(css(".bookmarks li")) == ["Ann page 20", "Cy skipped pages 1–2"]
    expect bar_tips(tab) == ["Di: page 90", "Ann: page 20", "Cy: skipped pages 1–2"]

    for name in ["Ann", "Di"] { room.remove(name) }
    wait(2s)
    expect safe_pages(tab) == "Nothing yet" and tab.is_visible("Waiting on")
    expect tab.texts(css(".bookmarks li")) == ["Cy skipped pages 1–2"]

    cy.send(Server.logs.add(room.id, 1, 2))
    wait(2s)
    expect not tab.is_visible("Waiting on") and tab.count(css(".bookmarks")) == 0
    expect safe_pages(tab) == "Through page 120" and bar_tips(tab) == ["Cy: page 120"]
  })
}

test "when everyone has the same bookmark, Waiting on lists just those with a gap" {
  play(() => {
    room = Classroom()
    (_, bo) = (room.enroll("Ann", [(1, 20)]), room.enroll("Bo", [(1, 20)]))
    tab = room.teacher_tab()
    expect not tab.is_visible("Waiting on")

    bo.send(Server.logs.add(room.id, 150, 160))
    wait(2s)
    expect tab.is_visible("Waiting on")
    expect tab.texts(css(".bookmarks li")) == ["Bo page 20, skipped pages 21–149"]
    expect bar_tips(tab) == ["Ann: page 20", "Bo: page 20, skipped pages 21–149"]

    // Pages past the book's end leave no gap behind them.
    room.set_length(149)
    wait(2s)
    expect not tab.is_visible("Waiting on") and bar_tips(tab) == ["Ann: page 20", "Bo: page 20"]
  })
}

test "waiting for everyone includes a latecomer, and the screen keeps up" {
  play(() => {
    room = Classroom()
    tab = room.teacher_tab()
    expect tab.is_visible("Nobody has joined yet") and tab.is_visible(room.code())
    _ = (room.enroll("Ann", [(1, 200)]), room.enroll("Bo", [(1, 200)]))
    expect becomes_true(5s, () => tab.has_text(css("main"), "2 of 2 reached page 200."))
    expect safe_pages(tab) == "The whole book"
    for count in ["1", "2"] { tab.type("Students to wait for", count) }

    cy = room.enroll("Cy")
    expect becomes_true(5s, () => safe_pages(tab) == "Nothing yet")
    cy.send(Server.logs.add(room.id, 1, 7))
    expect becomes_true(5s, () => safe_pages(tab) == "Through page 7")
  })
}

test "a chosen number stays a number when the class shrinks to it" {
  play(() => {
    room = Classroom()
    tab = room.shrink_to_chosen_number()
    expect tab.texts(css(".quorum")) == ["Wait for 2 students"]
    expect safe_pages(tab) == "Through page 20"
    expect teacher_card(room) == ["Safe to discuss with 2 students", "Through page 20"]

    _ = room.enroll("Di")
    expect becomes_true(5s, () => tab.is_visible("Wait for 2 of 3 students"))
    expect safe_pages(tab) == "Through page 20"
  })
}

test "one press turns that number into everyone, which includes a newcomer" {
  play(() => {
    room = Classroom()
    tab = room.shrink_to_chosen_number()
    tab.click("Wait for everyone")
    expect safe_pages(tab) == "Through page 20" and tab.is_visible("Wait for all 2 students")
    expect teacher_card(room) == ["Safe to discuss with all 2 students", "Through page 20"]

    _ = room.enroll("Di")
    expect becomes_true(5s, () => tab.is_visible("Wait for all 3 students"))
    expect safe_pages(tab) == "Nothing yet"
  })
}

test "each screen says \"all\" just when a newcomer is waited for, and else the number that was chosen" {
  set_time_limit(5m)
  (class_size, chosen) = (each(3, 2, 1, 0), Quorum.of(each(0..=3)))
  play(() => {
    room = Classroom()
    for name in ["Ann", "Bo", "Cy"][..class_size] { _ = room.enroll(name, [(1, 20)]) }
    room.teacher.send(Server.roster.set_quorum(room.id, chosen))
    tab = room.teacher_tab()
    for shown in [tab.texts(css(".quorum")).join(" "), teacher_card(room).join(" ")] {
      says_all = shown.contains("all") or shown.contains("your one student")
      expect says_all == (chosen is none and class_size > 0)
      if chosen is some(number) {
        expect shown.words().list().filter_map(word => word.to_int()).first() == number
      }
    }

    expect tab.is_visible("Wait for everyone") == (chosen is some(number) and number >= class_size)
    _ = room.enroll("Di")
    is_waited_for = room.teacher.send(Server.shelf.mine()).teaching[0].safe_page == 0
    expect is_waited_for == (chosen is none or (chosen is some(number) and number > class_size))
  })
}
