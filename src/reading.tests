// What a student's screen shows of their progress. The book has 200 pages, and ten days are left.
import test_tabs { BrowserTab, css, open_blank_tab }
import server/scenarios { wait }
import ./account { sign_in_by_form }
import ./classroom { Classroom }
import ./main { play }

with scenarios

fn figure(tab: BrowserTab, name: Str) -> List<Text> { tab.texts(css(".figures .{name} dd")) }

test "overlaps count once, and the bookmark stops at the first gap" with test_tabs {
  play(() => {
    room = Classroom()
    tab = room.student_tab(room.enroll("Ann", [(51, 68), (1, 30), (21, 40)]))
    expect figure(tab, "pages-read") == ["58 of 200", "29% of the book"]
    expect figure(tab, "bookmark") == ["Page 40", "No gaps up to here"]
    expect figure(tab, "pace") == ["15 pages a day", "142 to go in 10 days, counting today"]

    tab.visit("/")
    expect tab.has_text(css(".book"), "58 of 200 read · 15 pages a day")
  })
}

test "the strip draws each stretch in its place, at its size" with test_tabs {
  play(() => {
    room = Classroom()
    tab = room.student_tab(room.enroll("Ann", [(51, 68), (1, 30), (21, 40)]))
    expected = [("read", 10), ("reread", 5), ("read", 5), ("gap", 5), ("read", 9), ("ahead", 66)]
    expect tab.count(css(".strip span")) == expected.size
    for index, (mark, width) in expected {
      style = tab.attribute(css(".strip .mark-{mark}:nth-child({index + 1})"), "style")
      expect style == "--start: {expected[..index].sum(it => it.1)}%; width: {width}%;"
    }

    expect tab.attribute(css(".ribbon"), "style") == "left: 20%;"
    expect tab.name_of(css(".strip")).contains("Gap: pages 41–50. Read: pages 51–68.")
  })
}

test "filling a gap takes two presses, and moves the bookmark past it" with test_tabs {
  play(() => {
    room = Classroom()
    tab = room.student_tab(room.enroll("Ann", [(3, 40), (51, 68)]))
    expect tab.texts(css(".gaps button")) == ["pages 1–2", "pages 41–50"]
    expect figure(tab, "bookmark")[0] == "The cover"
    tab.click("Fill in pages 1–2")
    tab.click("Log pages")
    expect tab.texts(css(".gaps button")) == ["pages 41–50"]
    expect figure(tab, "bookmark")[0] == "Page 40"
  })
}

test "the pace rises overnight, and ends as overdue" with test_tabs {
  set_time_limit(120s)
  play(() => {
    room = Classroom()
    ann = room.enroll("Ann", [(1, 110)])
    tab = room.student_tab(ann)
    expect figure(tab, "pace")[0] == "9 pages a day"
    tab.hide()
    wait(16h)
    tab.show()
    expect figure(tab, "pace")[0] == "10 pages a day"
    tab.close()

    wait(8 * 24h)
    last_day = room.student_tab(ann)
    expect figure(last_day, "pace") == ["90 pages a day", "Today is the last day"]
    last_day.close()

    wait(24h)
    expect figure(room.student_tab(ann), "pace") == ["90 pages overdue", "The book was due Mar 10"]
    ann.send(Server.logs.add(room.id, 111, 200))
    expect figure(room.student_tab(ann), "pace") == ["Finished", "Every page is logged"]
  })
}

test "the days are counted where the student is" with test_tabs {
  play(() => {
    room = Classroom()
    (_, tab) = (room.enroll("ann"), open_blank_tab())
    tab.set_time_zone("Pacific/Honolulu")  // It's still February 28 there.
    tab.visit("/read/{room.id}")
    sign_in_by_form(tab, "ann", "a-password")
    expect figure(tab, "pace") == ["19 pages a day", "200 to go in 11 days, counting today"]
  })
}
