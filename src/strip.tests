// Where the strip's stretches fall on the screen. That takes layout, so these run in Chromium.
import calls { Edit }
import random
import test_tabs { BrowserTab, css }
import server/scenarios
import ../share/pages { Stretch }
import ./class_settings
import ./classroom { Classroom, gatsby }
import ./main { play }

with scenarios, test_tabs

// On a phone, each of this many pages gets less than a pixel.
const length = 600

fn class_with_long_book() -> Classroom {
  room = Classroom()
  lengthening = Edit.of(gatsby(), gatsby(length: length))
  _ = room.teacher.send(Server.class_settings.update(room.id, lengthening))
  room
}

test "a phone shows the gap of a student who starts each day on the page where they stopped" {
  set_time_limit(120s)
  play(() => {
    room = class_with_long_book()
    ranges = List.filled_by(100, day => (max(1, day * 5), day * 5 + 5)) + [(551, 560)]
    tab = room.student_tab(room.enroll("Ann", ranges))
    tab.resize(390, 800)
    expect tab.bounding_box(css(".strip .mark-gap")).overlaps(tab.bounding_box(css(".strip")))
  })
}

// In pixels. A stretch may be widened to this, so that is also how far an edge may be out of place.
const least_width = 2.0

fn expect_in_place(tab: BrowserTab, stretches: [Stretch]) {
  (strip, boxes) = (tab.bounding_box(css(".strip")), tab.bounding_boxes(css(".strip span")))
  page_width = strip.width / F64(length)
  expect boxes.size == stretches.size
  for index, stretch in stretches {
    left = boxes[index].x - strip.x
    right = left + boxes[index].width
    expect (left - F64(stretch.pages.first - 1) * page_width).abs() <= least_width
    expect (right - F64(stretch.pages.last) * page_width).abs() <= least_width
    if stretch.mark is :gap | :ahead { expect min(right, strip.width) - left >= least_width }
  }
}

test "each stretch is drawn where its pages are, and even one unread page shows" {
  set_time_limit(5m)
  play(() => {
    var draws = random.new(1), ranges: List<(Int, Int)> = [(2, 3), (length - 9, length - 1)]
    for _ in 0..each(0, 20, 120) {
      first = 2 + draws.below(length - 20)
      ranges.push((first, first + draws.below(10)))
    }

    room = class_with_long_book()
    ann = room.enroll("Ann", ranges)
    stretches = pages.stretches(room.reading(ann).spans, length)
    for tab in [room.student_tab(ann), ann.open_tab("/"), room.teacher_tab("/students")] {
      for width in [390, 1280] {
        tab.resize(width, 800)
        expect_in_place(tab, stretches)
      }
    }
  })
}

test "one skipped page isn't covered by the pages after it" {
  set_time_limit(120s)
  play(() => {
    room = class_with_long_book()
    tab = room.student_tab(room.enroll("Ann", [(1, 300), (302, 400)]))
    tab.resize(390, 800)
    tab.point_at(css(".strip .mark-gap"), 1.0, 20.0)  // This fails if something else is there.
  })
}
