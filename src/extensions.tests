import calls { Edit, Seen }
import test_tabs { css }
import server/scenarios { kill, start, stored_rows }
import ../share/schedule { by_march, march, march_break }
import ./class_settings
import ./classes
import ./classroom { Classroom, wait_until }
import ./main { play }
import ./people { invited }
import ./roster
import ./screens { glance, goals, pace, student_card }

with scenarios

test "a teacher gives an extension, changes it and takes it back, but can't give 61 days"
    with test_tabs {
  play(() => {
    room = Classroom.scheduled()
    ann = room.enroll("Ann")
    tab = room.teacher_tab("/students/{room.student_id("Ann")}")
    for days in ["61", "0"] {
      tab.type("Extra days", days)
      tab.click("Save extension")
      expect tab.texts(css(".field-error")) == ["Enter a number of days from 1 to 60."]
      expect tab.value("Extra days") == days and room.reading(ann).extension is none
    }

    for days in [60, 1] {
      tab.type("Extra days", "{days}")
      tab.click("Save extension")
      expect room.reading(ann).extension == days
    }

    expect tab.is_visible("These dates include 1 extra day.")
    tab.click("Take it back")
    expect stored_rows("extensions").is_empty() and tab.value("Extra days") == ""
    expect tab.texts(css(".goals li"))[0] == "Page 80 by Fri, Mar 5, 2027 To come"
  })
}

test "three extra days move all of a student's dates, and nobody else's" with test_tabs {
  set_time_limit(120s)
  play(() => {
    room = Classroom.scheduled()
    [ann, _, _, di] = room.enroll_four() else panic("four students")
    _ = room.teacher.send(room.extend("Ann", 3))
    kill()
    start([])
    wait_until(8)
    expect goals(room, ann, "Ann") == [
      "Page 80 by Mon, Mar 8, 2027 To come",
      "Page 140 by Mon, Mar 15, 2027 To come",
      "Page 200 by Mon, Mar 22, 2027 To come",
    ]

    for tab in [room.student_tab(ann), ann.open_tab("/")] {
      shown = glance(tab, "main")[0]
      expect shown.contains("Finish by Mar 22, 2027") and not shown.contains("Mar 19")
    }

    expect pace(room, ann, "Ann")
      == ["To reach page 80 by Mar 8", "60 pages a day", "Today is the last day"]
    expect student_card(ann) == ["20 of 200 read · 60 pages a day for page 80 by Mar 8"]

    wait_until(9)
    expect student_card(ann)
      == ["20 of 200 read · 24 pages a day for page 140 by Mar 15", "60 pages behind"]

    wait_until(20)
    expect student_card(ann)
      == ["20 of 200 read · 180 pages a day for page 200 by Mar 22", "120 pages behind"]
    expect student_card(di) == ["90 of 200 read · 110 pages overdue"]

    wait_until(23)
    expect pace(room, ann, "Ann") == ["Pace", "180 pages overdue", "The book was due Mar 22"]
  })
}

test "two extra days end on a weekend, so those pages are due in place of a pace" with test_tabs {
  play(() => {
    room = Classroom.scheduled()
    ann = room.enroll("Ann", [(1, 20)])
    _ = room.teacher.send(room.extend("Ann", 2))
    wait_until(6)
    expect pace(room, ann, "Ann")
      == ["Pace", "60 pages due by Mar 7", "No reading day is left to reach page 80"]
    expect student_card(ann) == ["20 of 200 read · 60 pages due by Mar 7"]
  })
}

test "nobody but its teacher changes an extension, and only for a student who has joined" {
  play(() => {
    room = Classroom.scheduled()
    for other in room.outsiders() {
      expect other.send(room.extend("Ann", 3)) fails e and e.kind is :not_found
    }

    for_stranger = Server.roster.set_extension(room.id, invited("Mal").1, Edit.of(none, 3))
    expect room.teacher.send(for_stranger) fails e and e.kind is :not_found
    expect stored_rows("extensions").is_empty()
  })
}

test "a screen that's out of date can't replace an extension, and being removed keeps it" {
  play(() => {
    room = Classroom.scheduled()
    (ann, id) = (room.enroll("Ann"), room.student_id("Ann"))
    _ = room.teacher.send(room.extend("Ann", 3))
    expect room.teacher.send(room.extend("Ann", 5)) fails e and e.code == "changed_elsewhere"
    for is_removed in [true, false] {
      room.teacher.send(Server.roster.set_removed(room.id, id, is_removed))
    }

    expect room.reading(ann).extension == 3
  })
}

test "a copy has no extensions, and stays as it was when the original is deleted" {
  play(() => {
    room = Classroom.scheduled()
    ann = room.enroll("Ann")
    room.add_break(march_break(3, 4))
    _ = room.teacher.send(room.extend("Ann", 3))
    april_16 = march(31 + 16)
    copy_id = room.teacher.send(Server.classes.reuse(room.id, "Period 5", april_16))
    copied = Classroom { ..room, id: copy_id }
    _ = ann.send(Server.classes.join(copied.code()))
    before = copied.reading(ann)
    expect before.extension is none and room.reading(ann).extension == 3
    expect before.schedule.checkpoints == [by_march(80, 31 + 2), by_march(140, 31 + 9)]

    seen = Seen.of(room.teacher.send(Server.class_settings.contents(room.id)))
    room.teacher.send(Server.class_settings.delete(room.id, seen))
    expect stored_rows("extensions").is_empty() and stored_rows("classes").size == 1
    expect copied.reading(ann) == before
  })
}
