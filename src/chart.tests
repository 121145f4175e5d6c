// Discussion's chart and its caption. Where its bars fall takes layout, so that runs in Chromium.
import test_tabs { BrowserTab, css }
import server/scenarios
import ./classroom { Classroom }
import ./logs
import ./main { play }
import ./roster
import ./screens { column, safe_pages }

with scenarios, test_tabs

test "the chart has a bar for each student, and a line at the safe page" {
  play(() => {
    room = Classroom()
    _ = room.enroll_three()
    room.teacher.send(Server.roster.set_quorum(room.id, 2))
    tab = room.teacher_tab()
    for index, width in [60, 30, 10] {
      expect tab.attribute(css(".lane:nth-child({index + 1}) .bar"), "style") == "width: {width}%;"
    }

    expect tab.attribute(css(".bar.short"), "style") == "width: 10%;"
    expect tab.attribute(css(".safe-line"), "style") == "left: 30%;"
    expect tab.has_text(css(".caption"), "2 of 3 reached page 60.")
  })
}

test "a student who skipped the first pages has started" {
  play(() => {
    room = Classroom()
    _ = (room.enroll("Ann", [(1, 40)]), room.enroll("Bo", [(3, 120)]))
    room.enroll_di_and_ed()
    tab = room.teacher_tab()
    expect safe_pages(tab) == "Nothing yet" and tab.has_text(css(".caption"), "2 of 4 started.")
  })
}

test "a student has started just when they have a page read, wherever it is" {
  set_time_limit(5m)
  (first, is_crossed_out, length) = (each(1, 2, 100, 101), each(false, true), each(100, 200))
  play(() => {
    room = Classroom()
    (ann, _) = (room.enroll("Ann", [(first, 150)]), room.enroll("Ed"))
    ann.send(Server.logs.set_crossed_out(room.id, 0, is_crossed_out))
    room.set_length(length)
    readers = column(room.teacher_tab("/students"), 4).count(pages_read => pages_read != "0")
    expect room.teacher_tab().has_text(css(".caption"), "{readers} of 2 started.")
  })
}

// Each student logs from page 1 to a page between 50 and 170.
fn enroll(room: Classroom, from: Int, to: Int) {
  for number in from..to { _ = room.enroll("s{number}", [(1, 50 + number * 37 % 121)]) }
}

fn expect_every_bar(tab: BrowserTab, class_size: Int) {
  (bars, line) = (tab.bounding_boxes(css(".bar")), tab.bounding_box(css(".safe-line")))
  expect bars.size == class_size and not tab.overflows_horizontally(css("html"))
  var bottom = line.y
  for bar in bars {
    expect bar.height >= 1.0 and bar.y >= bottom
    bottom = bar.y + bar.height
  }

  expect bottom <= line.y + line.height <= tab.bounding_box(css("figcaption")).y

  // Up to 35 share 240 pixels, with one between each and the next.
  if class_size <= 35 {
    height = min(17.6, 241.0 / F64(class_size) - 1.0)
    expect bars.all(bar => (bar.height - height).abs() < 0.1)
  }
}

test "every student's bar shows, in a class of any size up to a whole grade, on a phone too" {
  set_time_limit(5m)
  play(() => {
    room = Classroom()
    var enrolled = 0
    for class_size in [1, 12, 13, 35, 36, 80, 81, 121, 150, 240] {
      enroll(room, enrolled, class_size)
      enrolled = class_size
      tab = room.teacher_tab()
      for width in [1280, 390] {
        tab.resize(width, 800)
        expect_every_bar(tab, class_size)
      }

      tab.close()
    }
  })
}
