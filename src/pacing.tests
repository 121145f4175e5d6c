// What the screens say of each student in a class that has a schedule.
import calls
import test_tabs { BrowserTab, css }
import server/scenarios { TestClient }
import ../share/schedule { march_break }
import ./checkpoints
import ./classroom { Classroom, wait_until }
import ./logs
import ./main { play }
import ./screens { column, glance, goals, pace, student_card }

with scenarios, test_tabs

test "each student's pace is for the checkpoint that asks most of them" {
  set_time_limit(120s)
  play(() => {
    room = Classroom.scheduled()
    students = room.enroll_four()
    expect pace(room, students[0], "Ann") == [
      "To reach page 80 by Mar 5",
      "12 pages a day",
      "60 to go in 5 reading days, counting today",
    ]
    expect students.flat_map(student_card) == [
      "20 of 200 read · 12 pages a day for page 80 by Mar 5",
      "130 of 200 read · 5 pages a day for page 200 by Mar 19",
      "0 of 200 read · 16 pages a day for page 80 by Mar 5",
      "90 of 200 read · 8 pages a day for page 200 by Mar 19",
    ]

    room.add_break(march_break(3, 4))
    room.add_break(march_break(4, 7))
    expect students.flat_map(student_card) == [
      "20 of 200 read · 30 pages a day for page 80 by Mar 5",
      "130 of 200 read · 10 pages a day for page 80 by Mar 5",
      "0 of 200 read · 40 pages a day for page 80 by Mar 5",
      "90 of 200 read · 10 pages a day for page 200 by Mar 19",
    ]

    expect glance(room.student_tab(students[0]), ".days-off li")
      == ["Every Saturday and Sunday", "Mar 3, 2027 – Mar 4, 2027", "Mar 4, 2027 – Mar 7, 2027"]
  })
}

test "with its checkpoints and days off gone, a class has the plain pace again" {
  play(() => {
    room = Classroom.scheduled()
    students = room.enroll_four()
    room.set_weekdays([])
    for checkpoint in room.schedule().checkpoints {
      room.teacher.send(Server.checkpoints.delete(room.id, calls.Seen.of(checkpoint)))
    }

    expect students.flat_map(student_card) == [
      "20 of 200 read · 10 pages a day",
      "130 of 200 read · 4 pages a day",
      "0 of 200 read · 11 pages a day",
      "90 of 200 read · 6 pages a day",
    ]

    expect pace(room, students[0], "Ann")
      == ["To finish on time", "10 pages a day", "180 to go in 19 days, counting today"]
    expect not room.student_tab(students[0]).is_visible("Schedule")
  })
}

test "a student is behind from the day after a checkpoint, until they catch up" {
  set_time_limit(120s)
  play(() => {
    room = Classroom.scheduled()
    [ann, bo, _, di] = room.enroll_four() else panic("four students")
    wait_until(5)
    expect pace(room, ann, "Ann")
      == ["To reach page 80 by Mar 5", "60 pages a day", "Today is the last day"]

    for (day, note) in [(6, ". Today is a day off"), (8, ", counting today")] {
      wait_until(day)
      expect pace(room, ann, "Ann") == [
        "To reach page 140 by Mar 12",
        "24 pages a day",
        "120 to go in 5 reading days{note}",
        "60 pages behind",
      ]

      expect student_card(bo)
        == ["130 of 200 read · 7 pages a day for page 200 by Mar 19", "20 pages behind"]
      expect student_card(di) == ["90 of 200 read · 11 pages a day for page 200 by Mar 19"]
    }

    expect goals(room, ann, "Ann") == [
      "Page 80 by Fri, Mar 5, 2027 Missed",
      "Page 140 by Fri, Mar 12, 2027 To come",
      "Page 200 by Fri, Mar 19, 2027 To come",
    ]

    expect glance(room.student_tab(di), ".goals .badge") == ["Reached", "To come", "To come"]
    expect glance(room.student_tab(bo), ".goals .badge") == ["Missed", "To come", "To come"]
    bo.send(Server.logs.add(room.id, 11, 30))
    expect glance(room.student_tab(bo), ".goals .badge") == ["Reached", "Reached", "To come"]
    expect student_card(bo) == ["150 of 200 read · 5 pages a day for page 200 by Mar 19"]
  })
}

test "Students shows extensions and pages behind, and sorts by those pages or by the pace" {
  play(() => {
    room = Classroom.scheduled()
    _ = (
      room.enroll_four(),
      room.enroll("Ed", [(6, 200)]),
      room.enroll("Flo", [(1, 70), (81, 200)]),
    )
    _ = (room.teacher.send(room.extend("Ann", 3)), room.teacher.send(room.extend("Flo", 2)))
    wait_until(6)
    tab = room.teacher_tab("/students")
    expect column(tab, 1) == ["Ann 3 extra days", "Bo", "Cy", "Di", "Ed", "Flo 2 extra days"]
    expect column(tab, 6) == ["0", "20", "80", "0", "5", "0"]
    tab.click("Pages behind")
    expect column(tab, 6) == ["0", "0", "0", "5", "20", "80"]

    // Ann has fewer pages left than Cy, and Flo has fewer than Bo.
    tab.click("Pace needed")
    expect column(tab, 5) == [
      "1 page a day for page 140 by Mar 12",
      "7 pages a day for page 200 by Mar 19",
      "11 pages a day for page 200 by Mar 19",
      "28 pages a day for page 140 by Mar 12",
      "60 pages a day for page 80 by Mar 8",
      "10 pages due by Mar 7",
    ]

    tab.close()
    wait_until(20)
    late = room.teacher_tab("/students")
    late.click("Pace needed")
    expect column(late, 6) == ["120", "10", "5", "70", "110", "200"]
    expect column(late, 5)[1..3] == ["10 pages due by Mar 21", "5 pages overdue"]
  })
}

// What Discussion says of the next checkpoint, and of who is behind.
fn schedule_card(room: Classroom) -> List<Text> {
  glance(room.teacher_tab(), ".next-checkpoint p, .next-checkpoint + p, .behind-schedule li")
}

test "Discussion gives the next checkpoint, and who is behind by their own dates" {
  set_time_limit(120s)
  play(() => {
    room = Classroom.scheduled()
    bo = room.enroll_four()[1]
    for day in [1, 5] {
      wait_until(day)
      expect schedule_card(room)
        == ["Page 80 by Mar 5", "Reached by 1 of 4, with no gaps", "Nobody is behind."]
    }

    for day in [6, 8] {
      wait_until(day)
      expect schedule_card(room) == [
        "Page 140 by Mar 12",
        "Reached by 0 of 4, with no gaps",
        "Cy 80 pages behind",
        "Ann 60 pages behind",
        "Bo 20 pages behind",
      ]
    }

    bo.send(Server.logs.add(room.id, 11, 30))
    _ = room.teacher.send(room.extend("Ann", 3))
    expect schedule_card(room)
      == ["Page 140 by Mar 12", "Reached by 1 of 4, with no gaps", "Cy 80 pages behind"]

    wait_until(13)
    expect schedule_card(room)[0] == "Page 200 by Mar 19"
    wait_until(20)
    expect schedule_card(room) == [
      "None is left. The book was due Mar 19.",
      "Cy 200 pages behind",
      "Ann 120 pages behind",
      "Di 110 pages behind",
      "Bo 50 pages behind",
    ]
  })
}

test "students who are equally behind are in order of name, and one who is removed is left out" {
  play(() => {
    room = Classroom.scheduled()
    _ = (room.enroll("Cy", [(3, 120)]), room.enroll("Di", [(1, 78)]))
    _ = (room.enroll("bo", [(1, 9), (12, 80)]), room.enroll("Ed", [(1, 140)]))
    wait_until(8)
    expect schedule_card(room)[1..] == [
      "Reached by 1 of 4, with no gaps",
      "bo 2 pages behind",
      "Cy 2 pages behind",
      "Di 2 pages behind",
    ]

    room.remove("Cy")
    room.remove("Ed")
    expect schedule_card(room)[1..]
      == ["Reached by 0 of 2, with no gaps", "bo 2 pages behind", "Di 2 pages behind"]
  })
}
