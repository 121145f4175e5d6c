import tasks
import test_tabs { BrowserTab, css }
import server/scenarios { kill, start, wait }
import ./account { joined }
import ./classroom { Classroom }
import ./main { play }
import ./screens { log_by_form }

with scenarios

test "a student logs pages, and the form starts where they left off" with test_tabs {
  play(() => {
    room = Classroom()
    tab = room.student_tab(room.enroll("Ann"))
    expect tab.is_visible("Nothing has been logged yet.") and tab.value("From page") == "1"
    log_by_form(tab, "1", "20")
    log_by_form(tab, "31", "31")
    expect tab.texts(css(".log span")) == ["Page 31", "Pages 1–20"]
    expect tab.value("From page") == "32" and tab.value("To page") == ""
  })
}

test "a range that's backward or outside the book is explained, and not saved" with test_tabs {
  play(() => {
    room = Classroom()
    tab = room.student_tab(room.enroll("Ann"))
    log_by_form(tab, "20", "19")
    expect tab.is_visible("The last page can't come before the first.")
    log_by_form(tab, "190", "201")
    expect tab.is_visible("The book ends at page 200.")
    log_by_form(tab, "0", "5")
    expect tab.is_visible("Enter a number from 1 to 5,000.")
    expect tab.is_visible("Nothing has been logged yet.")
  })
}

test "a crossed-out entry stays in the log, but doesn't count until it's restored" with test_tabs {
  play(() => {
    room = Classroom()
    ann = room.enroll("Ann", [(1, 20), (21, 90)])
    tab = room.student_tab(ann)
    tab.click("Cross out pages 21–90")
    expect tab.texts(css(".log span")) == ["Pages 21–90 (crossed out)", "Pages 1–20"]
    expect room.reading(ann).spans == [Span { first: 1, last: 20 }]
    tab.click("Restore pages 21–90")
    expect room.reading(ann).spans.size == 2
    expect ann.send(Server.logs.set_crossed_out(room.id, each(-1, 2), true)) fails e
      and e.message == "That isn't in your log."
  })
}

test "only a class's students can log its pages" {
  play(() => {
    room = Classroom()
    for outsider in [joined("Mal"), copy room.teacher] {
      expect outsider.send(Server.logs.add(room.id, 1, 5)) fails e and e.kind is :not_found
    }
  })
}

test "a range is logged once, whatever the network does" with test_tabs {
  play(() => {
    room = Classroom()
    ann = room.enroll("Ann")
    tab = room.student_tab(ann)
    tab.set_network(each(:lost_request(1), :lost_reply(1), :repeat(5s)))
    log_by_form(tab, "1", "20")
    wait(45s)
    expect room.reading(ann).log.size == 1
  })
}

test "ranges that arrive at once are all kept, and last through a restart" {
  play(() => {
    room = Classroom()
    students = [room.enroll("Ann"), room.enroll("Bo")]
    _ = tasks.map_index(6, i => students[i % 2].post_call(Server.logs.add(room.id, i + 1, i + 1)))
    kill()
    start([])
    expect room.reading(students[0]).spans.map(span => span.first).sorted() == [1, 3, 5]
    expect room.reading(students[1]).spans.map(span => span.first).sorted() == [2, 4, 6]
  })
}

test "a range is logged once, even if the server crashes or its disk fails" {
  set_time_limit(120s)
  play(() => {
    room = Classroom()
    ann = room.enroll("Ann")
    same_call = ann.with_header("idempotency-key", "first-entry")
    _ = simulate(() => same_call.post_call(Server.logs.add(room.id, 1, 20)))
    same_call.send(Server.logs.add(room.id, 1, 20))
    expect room.reading(ann).log.size == 1
  })
}

const full_log = "Your log is full, so only new pages fit now. A crossed-out entry can be restored."

test "a student whose log is full can still finish the book" with test_tabs {
  set_time_limit(5m)
  play(() => {
    room = Classroom()
    ann = room.enroll("Ann", List.filled(499, (1, 10)) + [(11, 20)])
    expect ann.send(Server.logs.add(room.id, 1, 1)) fails e and e.message == full_log
    ann.send(Server.logs.set_crossed_out(room.id, 499, true))
    for (first, last) in [(1, 10), (11, 20)] {
      expect ann.send(Server.logs.add(room.id, first, last)) fails e and e.kind is :invalid
    }

    tab = room.student_tab(ann)
    log_by_form(tab, "15", "30")
    expect tab.texts(css(".figure"))[1..] == ["26 of 200", "Page 10"]
    log_by_form(tab, "15", "30")
    expect tab.is_visible(full_log)

    tab.click("Restore pages 11–20")
    expect tab.texts(css(".bookmark .figure")) == ["Page 30"]
    log_by_form(tab, "31", "200")
    expect tab.is_visible("Finished") and room.reading(ann).log.size == 502
  })
}

test "a long log shows its latest entries, and the rest when asked" with test_tabs {
  play(() => {
    room = Classroom()
    tab = room.student_tab(room.enroll("Ann", List.filled_by(7, i => (i + 1, i + 1))))
    expect tab.texts(css(".log span")).last() == "Page 2"
    tab.click("Show all 7 entries")
    expect tab.texts(css(".log span")).last() == "Page 1"
  })
}
