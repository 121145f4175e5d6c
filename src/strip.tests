// Where the strip's stretches fall on the screen. That takes layout, so these run in Chromium.
import random
import test_tabs { BrowserTab, css }
import server/scenarios
import ../share/pages { Stretch }
import ../share/schedule { by_march }
import ./classroom { Classroom }
import ./main { play }

with scenarios, test_tabs

// On a phone, each of this many pages gets less than a pixel.
const length = 600

fn class_with_long_book() -> Classroom {
  room = Classroom()
  room.set_length(length)
  room
}

test "a phone shows the gap of a student who starts each day on the page where they stopped" {
  set_time_limit(120s)
  play(() => {
    room = class_with_long_book()
    ranges = List.filled_by(100, day => (max(1, day * 5), day * 5 + 5)) + [(551, 560)]
    tab = room.student_tab(room.enroll("Ann", ranges))
    tab.resize(390, 800)
    expect tab.bounding_box(css(".strip .mark-gap")).overlaps(tab.bounding_box(css(".strip")))
  })
}

// In pixels. A stretch may be widened to this, so that is also how far an edge may be out of place.
const least_width = 2.0

fn expect_in_place(tab: BrowserTab, stretches: [Stretch]) {
  (strip, boxes) = (tab.bounding_box(css(".strip")), tab.bounding_boxes(css(".strip span")))
  page_width = strip.width / F64(length)
  expect boxes.size == stretches.size
  for index, stretch in stretches {
    left = boxes[index].x - strip.x
    right = left + boxes[index].width
    expect (left - F64(stretch.pages.first - 1) * page_width).abs() <= least_width
    expect (right - F64(stretch.pages.last) * page_width).abs() <= least_width
    if stretch.mark is :gap | :ahead { expect min(right, strip.width) - left >= least_width }
  }
}

test "each stretch is drawn where its pages are, and even one unread page shows" {
  set_time_limit(5m)
  play(() => {
    var draws = random.new(1), ranges: List<(Int, Int)> = [(2, 3), (length - 9, length - 1)]
    for _ in 0..each(0, 20, 120) {
      first = 2 + draws.below(length - 20)
      ranges.push((first, first + draws.below(10)))
    }

    room = class_with_long_book()
    ann = room.enroll("Ann", ranges)
    stretches = pages.stretches(room.reading(ann).spans, length)
    for tab in [room.student_tab(ann), ann.open_tab("/"), room.teacher_tab("/students")] {
      for width in [390, 1280] {
        tab.resize(width, 800)
        expect_in_place(tab, stretches)
      }
    }
  })
}

test "one skipped page isn't covered by the pages after it" {
  set_time_limit(120s)
  play(() => {
    room = class_with_long_book()
    tab = room.student_tab(room.enroll("Ann", [(1, 300), (302, 400)]))
    tab.resize(390, 800)
    tab.point_at(css(".strip .mark-gap"), 1.0, 20.0)  // This fails if something else is there.
  })
}

// `pages` has the questions' pages and then the checkpoints', each in order.
fn expect_findable(tab: BrowserTab, pages: [Int], book_length: Int) {
  (strip, boxes) = (tab.bounding_box(css(".strip")), tab.bounding_boxes(css(".pin")))
  card = tab.bounding_box(css(".card:has(.strip)"))
  expect boxes.size == pages.size and not tab.overflows_horizontally(css("html"))
  for index, box in boxes {
    middle = box.x + box.width / 2.0 - strip.x
    expect (middle - strip.width * F64(pages[index]) / F64(book_length)).abs() <= 1.0
    expect card.x <= box.x and box.x + box.width <= card.x + card.width
    expect not box.overlaps(strip) and boxes.count(other => other.overlaps(box)) == 1
  }
}

test "questions on nearby pages and checkpoints can each be pressed, on a phone too" {
  set_time_limit(120s)
  play(() => {
    room = Classroom.scheduled()
    ids = [59, 60, 80, 80].map(page => room.pin(page, "Why?"))
    tab = room.student_tab(room.enroll("Ann", [(1, 20), (21, 60)]))
    expect tab.count(css(".pin-open")) == 2 and tab.count(css(".pin-locked")) == 2
    for width in [390, 1200] {
      tab.resize(width, 800)
      expect_findable(tab, [59, 60, 80, 80, 80, 140], 200)
      for id in ids {
        tab.click(css(".pin[href='#question-{id}']"))  // This fails if something else is there.
        expect tab.address().ends_with("#question-{id}")
      }

      for (page, date) in [(80, "Mar 5"), (140, "Mar 12")] {
        tab.click("Checkpoint for page {page} by {date}: to come")
        expect tab.has_text(css("li:target"), date)
      }
    }
  })
}

test "no pin covers another, however crowded the strip and whatever its width" {
  set_time_limit(5m)
  play(() => {
    var draws = random.new(1), questions: List<Int> = [1, 1, length, length]
    for _ in 0..60 { questions.push(1 + draws.below(length)) }
    checkpoints = List.filled_by(25, i => 1 + i * i) + [length - 1]
    room = class_with_long_book()
    for page in questions { _ = room.pin(page, "Why?") }
    for index, page in checkpoints { room.add_checkpoint(by_march(page, index - 20)) }
    tab = room.student_tab(room.enroll("Ann", [(1, 100)]))
    for width in 280..1400 by 20 {
      tab.resize(width, 800)
      expect_findable(tab, questions.sorted() + checkpoints, length)
    }
  })
}
