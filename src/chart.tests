// Where the bars of Discussion's chart fall. That takes layout, so these run in Chromium.
import test_tabs { BrowserTab, css }
import server/scenarios
import ./classroom { Classroom }
import ./main { play }

with scenarios, test_tabs

// Each student logs from page 1 to a page between 50 and 170.
fn enroll(room: Classroom, from: Int, to: Int) {
  for number in from..to { _ = room.enroll("s{number}", [(1, 50 + number * 37 % 121)]) }
}

test "each of a whole grade's 240 students has a bar that shows" {
  set_time_limit(5m)
  play(() => {
    room = Classroom()
    enroll(room, 0, 240)
    bars = room.teacher_tab().bounding_boxes(css(".bar"))
    expect bars.count(bar => bar.height >= 1.0) == 240
  })
}
