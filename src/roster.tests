import random
import test_tabs { BrowserTab, css, role }
import server/scenarios { TestClient, becomes_true, wait }
import ./classroom { Classroom }
import ./logs
import ./main { play }
import ./people { invited }
import ./screens { bar_tips, column, safe_pages, teacher_card }
import ./shelf
import ./classes
import ./answers

with scenarios

test "the safe page follows the number of students, which is remembered" with test_tabs {
  play(() => {
    room = Classroom()
    (first, _, _) = (room.pin(20, "Who?"), room.pin(60, "Why?"), room.pin(61, "How?"))
    _ = room.enroll_three().0.send(room.answer(first, "Tom."))
    tab = room.teacher_tab()
    expect safe_pages(tab) == "Through page 20" and tab.is_visible("Wait for all 3 students")
    expect tab.is_visible("Waiting on") and tab.texts(css(".behind div")) == ["Cy"]

    tab.type("Students to wait for", "1")
    expect safe_pages(tab) == "Through page 120" and tab.is_visible("Would hear spoilers")
    expect tab.texts(css(".behind li > *"))
      == ["Bo", "page 60", "Cy", "page 20, skipped pages 21–22"]

    tab.type("Students to wait for", "2")
    tab.reload()
    expect safe_pages(tab) == "Through page 60" and tab.is_visible("Wait for 2 of 3 students")
    expect tab.texts(css(".safe-questions .prompt")) == ["Why?", "Who?"]
    expect tab.texts(css(".safe-questions small")) == ["Page 60 · 0 answers", "Page 20 · 1 answer"]

    tab.visit("/")
    expect tab.texts(css(".standing > *"))
      == ["Safe to discuss with 2 of 3 students", "Through page 60"]
  })
}

test "Waiting on names the first gap of anyone who has one" with test_tabs {
  play(() => {
    room = Classroom()
    (_, cy) = (room.enroll("Ann", [(1, 40)]), room.enroll("Cy", [(3, 120), (130, 140)]))
    (ed, tab) = (room.enroll("Ed"), room.teacher_tab())
    expect safe_pages(tab) == "Nothing yet" and tab.is_visible("Waiting on")
    expect tab.texts(css(".behind li")) == ["Cy skipped pages 1–2", "Ed before page 1"]

    for student in [cy, ed] { student.send(Server.logs.add(room.id, 1, 1)) }
    tab.reload()
    expect tab.texts(css(".behind li")) == ["Cy page 1, skipped page 2", "Ed page 1"]
  })
}

test "a gap is named among the spoilers and on the chart, and for a class of one until it's filled"
    with test_tabs {
  play(() => {
    room = Classroom.scheduled()
    _ = (room.enroll("Ann", [(1, 20)]), room.enroll("Di", [(1, 90)]))
    (cy, tab) = (room.enroll("Cy", [(3, 120)]), room.teacher_tab())
    tab.type("Students to wait for", "1")
    expect safe_pages(tab) == "Through page 90" and tab.is_visible("Would hear spoilers")
    expect tab.texts(css(".behind li")) == ["Ann page 20", "Cy skipped pages 1–2"]
    expect bar_tips(tab) == ["Di: page 90", "Ann: page 20", "Cy: skipped pages 1–2"]

    for name in ["Ann", "Di"] { room.remove(name) }
    wait(2s)
    expect safe_pages(tab) == "Nothing yet" and tab.is_visible("Waiting on")
    expect tab.texts(css(".behind li")) == ["Cy skipped pages 1–2"]

    cy.send(Server.logs.add(room.id, 1, 2))
    wait(2s)
    expect not tab.is_visible("Waiting on") and tab.count(css(".behind")) == 0
    expect safe_pages(tab) == "Through page 120" and bar_tips(tab) == ["Cy: page 120"]
  })
}

test "when everyone has the same bookmark, Waiting on lists just those with a gap" with test_tabs {
  play(() => {
    room = Classroom()
    (_, bo) = (room.enroll("Ann", [(1, 20)]), room.enroll("Bo", [(1, 20)]))
    tab = room.teacher_tab()
    expect not tab.is_visible("Waiting on")

    bo.send(Server.logs.add(room.id, 150, 160))
    wait(2s)
    expect tab.is_visible("Waiting on")
    expect tab.texts(css(".behind li")) == ["Bo page 20, skipped pages 21–149"]
    expect bar_tips(tab) == ["Ann: page 20", "Bo: page 20, skipped pages 21–149"]

    // Pages past the book's end leave no gap behind them.
    room.set_length(149)
    wait(2s)
    expect not tab.is_visible("Waiting on") and bar_tips(tab) == ["Ann: page 20", "Bo: page 20"]
  })
}

test "the chart has a bar for each student, and a line at the safe page" with test_tabs {
  play(() => {
    room = Classroom()
    _ = room.enroll_three()
    room.teacher.send(Server.roster.set_quorum(room.id, 2))
    tab = room.teacher_tab()
    for index, width in [60, 30, 10] {
      expect tab.attribute(css(".lane:nth-child({index + 1}) .bar"), "style") == "width: {width}%;"
    }

    expect tab.attribute(css(".bar.short"), "style") == "width: 10%;"
    expect tab.attribute(css(".safe-line"), "style") == "left: 30%;"
    expect tab.has_text(css(".caption"), "2 of 3 reached page 60.")
  })
}

test "waiting for everyone includes a latecomer, and the screen keeps up" with test_tabs {
  play(() => {
    room = Classroom()
    tab = room.teacher_tab()
    expect tab.is_visible("Nobody has joined yet") and tab.is_visible(room.code())
    _ = (room.enroll("Ann", [(1, 200)]), room.enroll("Bo", [(1, 200)]))
    expect becomes_true(5s, () => tab.has_text(css("main"), "2 of 2 reached page 200."))
    expect safe_pages(tab) == "The whole book"
    for count in ["1", "2"] { tab.type("Students to wait for", count) }

    cy = room.enroll("Cy")
    expect becomes_true(5s, () => safe_pages(tab) == "Nothing yet")
    cy.send(Server.logs.add(room.id, 1, 7))
    expect becomes_true(5s, () => safe_pages(tab) == "Through page 7")
  })
}

// Presses the slider at the first stop, and lets go at the last. Each is a percentage of its width.
fn slide(tab: BrowserTab, stops: [Int]) {
  track = tab.bounding_box("Students to wait for")
  for index, stop in stops {
    x = 4.0 + (track.width - 8.0) * F64(stop) / 100.0
    tab.point_at("Students to wait for", x, track.height / 2.0)
    if index == 0 { tab.pointer_down() }
  }

  tab.pointer_up()
}

test "a teacher who slides away from everyone and back still waits for a latecomer" with test_tabs {
  play(() => {
    room = Classroom()
    _ = room.enroll_three()
    tab = room.teacher_tab()
    slide(tab, [100, 0, 100])
    _ = room.enroll("Di")
    expect becomes_true(5s, () => tab.count(css(".lane")) == 4)
    expect safe_pages(tab) == "Nothing yet" and tab.is_visible("Wait for all 4 students")
  })
}

test "a chosen number stays a number when the class shrinks to it" with test_tabs {
  play(() => {
    room = Classroom()
    tab = room.shrink_to_chosen_number()
    expect tab.texts(css(".quorum")) == ["Wait for 2 students"]
    expect safe_pages(tab) == "Through page 20"
    expect teacher_card(room) == ["Safe to discuss with 2 students", "Through page 20"]

    _ = room.enroll("Di")
    expect becomes_true(5s, () => tab.is_visible("Wait for 2 of 3 students"))
    expect safe_pages(tab) == "Through page 20"
  })
}

test "one press turns that number into everyone, which includes a newcomer" with test_tabs {
  play(() => {
    room = Classroom()
    tab = room.shrink_to_chosen_number()
    tab.click("Wait for everyone")
    expect safe_pages(tab) == "Through page 20" and tab.is_visible("Wait for all 2 students")
    expect teacher_card(room) == ["Safe to discuss with all 2 students", "Through page 20"]

    _ = room.enroll("Di")
    expect becomes_true(5s, () => tab.is_visible("Wait for all 3 students"))
    expect safe_pages(tab) == "Nothing yet"
  })
}

test "each screen says \"all\" just when a newcomer is waited for, and else the number that was chosen"
    with test_tabs {
  set_time_limit(5m)
  (class_size, chosen) = (each(3, 2, 1, 0), Quorum.of(each(0..=3)))
  play(() => {
    room = Classroom()
    for name in ["Ann", "Bo", "Cy"][..class_size] { _ = room.enroll(name, [(1, 20)]) }
    room.teacher.send(Server.roster.set_quorum(room.id, chosen))
    tab = room.teacher_tab()
    for shown in [tab.texts(css(".quorum")).join(" "), teacher_card(room).join(" ")] {
      says_all = shown.contains("all") or shown.contains("your one student")
      expect says_all == (chosen is none and class_size > 0)
      if chosen is some(number) {
        expect shown.words().list().filter_map(word => word.to_int()).first() == number
      }
    }

    expect tab.is_visible("Wait for everyone") == (chosen is some(number) and number >= class_size)
    _ = room.enroll("Di")
    is_waited_for = room.teacher.send(Server.shelf.mine()).teaching[0].safe_page == 0
    expect is_waited_for == (chosen is none or (chosen is some(number) and number > class_size))
  })
}

test "a student can't see the class's progress, or choose how many to wait for" with test_tabs {
  play(() => {
    room = Classroom()
    ann = room.enroll("Ann")
    expect ann.send(Server.roster.members(room.id)) fails e and e.kind is :not_found
    expect ann.send(Server.roster.set_quorum(room.id, 1)) fails e and e.kind is :not_found
    expect ann.open_tab("/teach/{room.id}")
      .is_visible("That class has been deleted, or isn't one of yours.")
  })
}

test "the table has each student's figures, and sorts by them" with test_tabs {
  play(() => {
    room = Classroom()
    (ann, bo, _) = room.enroll_three()
    (first, second) = (room.pin(20, "Who?"), room.pin(60, "Why?"))
    for id in [copy first, second] { _ = ann.send(room.answer(id, "Daisy.")) }
    _ = bo.send(room.answer(first, "Tom."))
    tab = room.teacher_tab("/students")
    expect column(tab, 1) == ["Ann", "Bo", "Cy"]
    expect tab.count(css("tbody .mark-gap")) == 1 and tab.count(css("tbody .mark-reread")) == 1
    expect column(tab, 3) == ["120", "60", "20"]
    expect column(tab, 4) == ["120", "60", "198"]
    expect column(tab, 5) == ["8 pages a day", "14 pages a day", "1 page a day"]
    expect column(tab, 7) == ["2", "1", "0"]
    tab.click("Pace needed")
    expect column(tab, 1) == ["Cy", "Ann", "Bo"]
  })
}

test "the table says when each student last logged anything" with test_tabs {
  play(() => {
    room = Classroom()
    (ann, _, _) = (room.enroll("Ann", [(1, 5)]), room.enroll("Bo", [(1, 5)]), room.enroll("Cy"))
    wait(2h)
    ann.send(Server.logs.add(room.id, 6, 9))
    wait(61m)
    expect column(room.teacher_tab("/students"), 8) == ["1 hour ago", "3 hours ago", "Never"]
  })
}

test "the table tells a student who crossed everything out from one who never logged"
    with test_tabs {
  play(() => {
    room = Classroom()
    room.enroll_di_and_ed()
    wait(61m)
    tab = room.teacher_tab("/students")
    expect column(tab, 4) == ["0", "0"]
    expect column(tab, 8) == ["1 hour ago 1 crossed out", "Never"]
  })
}

test "a student who skipped the first pages has started" with test_tabs {
  play(() => {
    room = Classroom()
    _ = (room.enroll("Ann", [(1, 40)]), room.enroll("Bo", [(3, 120)]))
    room.enroll_di_and_ed()
    tab = room.teacher_tab()
    expect safe_pages(tab) == "Nothing yet" and tab.has_text(css(".caption"), "2 of 4 started.")
  })
}

test "a student has started just when they have a page read, wherever it is" with test_tabs {
  set_time_limit(5m)
  (first, is_crossed_out, length) = (each(1, 2, 100, 101), each(false, true), each(100, 200))
  play(() => {
    room = Classroom()
    (ann, _) = (room.enroll("Ann", [(first, 150)]), room.enroll("Ed"))
    ann.send(Server.logs.set_crossed_out(room.id, 0, is_crossed_out))
    room.set_length(length)
    readers = column(room.teacher_tab("/students"), 4).count(pages_read => pages_read != "0")
    expect room.teacher_tab().has_text(css(".caption"), "{readers} of 2 started.")
  })
}

test "a teacher sees a student's gaps, and what they've crossed out" with test_tabs {
  play(() => {
    room = Classroom()
    cy = room.enroll("Cy", [(1, 200), (1, 20), (23, 50)])
    cy.send(Server.logs.set_crossed_out(room.id, 0, true))
    tab = room.teacher_tab("/students")
    tab.click(role(:link, "Cy"))
    expect tab.texts(css(".figure")) == ["16 pages a day", "48 of 200", "Page 20"]
    expect tab.is_visible("Skipped pages 21–22")
    expect tab.texts(css(".log span")) == ["Pages 23–50", "Pages 1–20", "Pages 1–200 (crossed out)"]
  })
}

test "a removed student is shut out and isn't waited for, until they're let back" with test_tabs {
  play(() => {
    room = Classroom()
    (id, (_, _, cy)) = (room.pin(10, "Why?"), room.enroll_three())
    tab = room.teacher_tab("/students")
    tab.click(role(:link, "Cy"))
    tab.click("Remove from class")
    tab.click("Remove")
    expect column(tab, 1) == ["Ann", "Bo"]
    expect room.teacher.send(Server.shelf.mine()).teaching[0].safe_page == 60

    expect cy.send(Server.shelf.mine()).reading.is_empty()
    expect cy.send(Server.classes.join(room.code())) fails e and e.message.contains("removed you")
    expect cy.send(Server.answers.mine(room.id)) fails e and e.message.contains("removed you")
    expect cy.send(Server.logs.add(room.id, 21, 22)) fails e and e.message.contains("removed you")
    expect cy.send(room.answer(id, "Pride.")) fails e and e.message.contains("removed you")

    tab.click("Let Cy back in")
    expect room.reading(cy).log.size == 2
  })
}

test "a teacher can read a removed student's log before letting them back" with test_tabs {
  play(() => {
    room = Classroom()
    _ = room.enroll("Cy", [(1, 200)])
    tab = room.teacher_tab("/students")
    tab.click(role(:link, "Cy"))
    tab.click("Remove from class")
    tab.click("Remove")
    tab.click(role(:link, "Cy"))
    expect tab.is_visible("Removed") and tab.texts(css(".log span")) == ["Pages 1–200"]
  })
}

test "the Students screen leads to the address of everyone who has joined" with test_tabs {
  play(() => {
    room = Classroom()
    _ = room.enroll_three()
    for member in room.teacher.send(Server.roster.members(room.id)) {
      room.teacher.send(Server.roster.set_removed(room.id, member.id, each(false, true)))
    }

    tab = room.teacher_tab("/students")
    for name in ["Ann", "Bo", "Cy"] {
      tab.click(role(:link, name))
      expect tab.is_visible("{name}@example.com")
      tab.back()
    }
  })
}

test "a student can't look up or remove a classmate, and a teacher can't add a stranger" {
  play(() => {
    room = Classroom()
    ((_, bo, _), (_, stranger_id)) = (room.enroll_three(), invited("Mal"))
    ann_id = copy room.teacher.send(Server.roster.members(room.id))[0].id
    for (caller, id) in [(bo, ann_id), (copy room.teacher, stranger_id)] {
      expect caller.send(Server.roster.one(room.id, id)) fails e and e.kind is :not_found
      expect caller.send(Server.roster.set_removed(room.id, id, false)) fails e
        and e.kind is :not_found
    }
  })
}

test "a student can change their name, and the teacher can still tell who it is" with test_tabs {
  play(() => {
    room = Classroom()
    tab = room.enroll("bo").open_tab("/account")
    tab.type("The name your class knows you by", "Ann")
    tab.click("Change name")
    id = copy room.teacher.send(Server.roster.members(room.id))[0].id
    desk = room.teacher_tab("/students/{id}")
    expect desk.is_visible("Ann") and desk.is_visible("bo@example.com")
  })
}

// The home screen's figures are proved, and Discussion works out its own.
test "Discussion agrees with the home screen, whatever is done to the slider or the class"
    with test_tabs {
  set_time_limit(5m)
  play(() => {
    room = Classroom()
    _ = (room.enroll_three(), room.enroll("Di", [(1, 5)]))
    ids = room.teacher.send(Server.roster.members(room.id)).map(member => member.id)
    tab = room.teacher_tab()
    var draws = random.new(each(1, 2))
    for _ in 0..30 {
      match draws.below(4) {
        0 => room.teacher.send(Server.roster.set_quorum(room.id, Quorum.of(draws.below(5))))
        1 => {
          // The first student stays, since an empty class has no slider.
          (id, is_removed) = (ids[1 + draws.below(3)], draws.below(2) == 0)
          room.teacher.send(Server.roster.set_removed(room.id, id, is_removed))
        }
        else => slide(tab, [draws.below(101), draws.below(101), draws.below(101)])
      }

      wait(2s)
      book = copy room.teacher.send(Server.shelf.mine()).teaching[0]
      expect safe_pages(tab) == "Through page {book.safe_page}"
      needed = discussion.quorum_for(book.quorum, book.class_size)
      expect tab.value("Students to wait for") == "{needed}"
    }
  })
}
