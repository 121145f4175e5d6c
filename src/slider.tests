// When Discussion's slider saves its number. A drag takes layout, so most of these run in Chromium.
import test_tabs { BrowserTab, css }
import server/scenarios { wait }
import ./classroom { Classroom }
import ./main { play }
import ./roster { home_card, safe_pages }

with scenarios, test_tabs

const slider = "Students to wait for"

// The students have logged 1-6, 1-12, and so on.
fn class_of(size: Int) -> Classroom {
  room = Classroom()
  for number in 1..=size { _ = room.enroll("s{number}", [(1, number * 6)]) }
  room
}

// Where a number is on the slider of a class of `size`. The thumb is 16 pixels wide.
fn place_of(tab: BrowserTab, number: Int, size: Int) -> (F64, F64) {
  track = tab.bounding_box(slider)
  (8.0 + (track.width - 16.0) * F64(number - 1) / F64(size - 1), track.height / 2.0)
}

fn point_at(tab: BrowserTab, number: Int, size: Int) {
  (x, y) = place_of(tab, number, size)
  tab.point_at(slider, x, y)
}

test "the screen follows a drag, but a number that's dragged past isn't saved" {
  set_time_limit(120s)
  play(() => {
    room = class_of(30)
    tab = room.teacher_tab()
    point_at(tab, 30, 30)
    tab.pointer_down()
    for number in [20, 10, 1] { point_at(tab, number, 30) }
    expect safe_pages(tab) == "Through page 180" and tab.is_visible("Wait for 1 of 30 students")
    expect home_card(room) == ["Safe to discuss with all 30 students", "Through page 6"]

    tab.set_network(:late_reply(8s))
    for number in [2, 20, 30] { point_at(tab, number, 30) }
    tab.pointer_up()
    tab.close()
    wait(10s)
    later = room.teacher_tab()
    expect safe_pages(later) == "Through page 6" and later.is_visible("Wait for all 30 students")

    _ = room.enroll("Zoe")
    wait(2s)
    expect safe_pages(later) == "Nothing yet" and later.is_visible("Wait for all 31 students")
  })
}
