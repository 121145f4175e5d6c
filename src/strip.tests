// Where the strip's stretches fall on the screen. That takes layout, so these run in Chromium.
import calls { Edit }
import test_tabs { css }
import server/scenarios
import ./class_settings
import ./classroom { Classroom, gatsby }
import ./main { play }

with scenarios, test_tabs

// On a phone, each of this many pages gets less than a pixel.
const length = 600

fn class_with_long_book() -> Classroom {
  room = Classroom()
  lengthening = Edit.of(gatsby(), gatsby(length: length))
  _ = room.teacher.send(Server.class_settings.update(room.id, lengthening))
  room
}

test "a phone shows the gap of a student who starts each day on the page where they stopped" {
  set_time_limit(120s)
  play(() => {
    room = class_with_long_book()
    ranges = List.filled_by(100, day => (max(1, day * 5), day * 5 + 5)) + [(551, 560)]
    tab = room.student_tab(room.enroll("Ann", ranges))
    tab.resize(390, 800)
    expect tab.bounding_box(css(".strip .mark-gap")).overlaps(tab.bounding_box(css(".strip")))
  })
}
