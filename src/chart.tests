// Where the bars of Discussion's chart fall. That takes layout, so these run in Chromium.
import test_tabs { BrowserTab, css }
import server/scenarios
import ./classroom { Classroom }
import ./main { play }

with scenarios, test_tabs

// Each student logs from page 1 to a page between 50 and 170.
fn enroll(room: Classroom, from: Int, to: Int) {
  for number in from..to { _ = room.enroll("s{number}", [(1, 50 + number * 37 % 121)]) }
}

fn expect_every_bar(tab: BrowserTab, class_size: Int) {
  (bars, line) = (tab.bounding_boxes(css(".bar")), tab.bounding_box(css(".safe-line")))
  expect bars.size == class_size and not tab.overflows_horizontally(css("html"))
  var bottom = line.y
  for bar in bars {
    expect bar.height >= 1.0 and bar.y >= bottom
    bottom = bar.y + bar.height
  }

  expect bottom <= line.y + line.height <= tab.bounding_box(css("figcaption")).y

  // Up to 35 share 240 pixels, with one between each and the next.
  if class_size <= 35 {
    height = min(17.6, 241.0 / F64(class_size) - 1.0)
    expect bars.all(bar => (bar.height - height).abs() < 0.1)
  }
}

test "every student's bar shows, in a class of any size up to a whole grade, on a phone too" {
  set_time_limit(5m)
  play(() => {
    room = Classroom()
    var enrolled = 0
    for class_size in [1, 12, 13, 35, 36, 80, 81, 121, 150, 240] {
      enroll(room, enrolled, class_size)
      enrolled = class_size
      tab = room.teacher_tab()
      for width in [1280, 390] {
        tab.resize(width, 800)
        expect_every_bar(tab, class_size)
      }

      tab.close()
    }
  })
}
