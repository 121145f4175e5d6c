import calls { Edit, ExportCall, Seen }
import tasks
import test_tabs { BrowserTab, css }
import server/scenarios { becomes_true, kill, start, wait }
import ../share/book { Assignment }
import ../share/schedule { Schedule, by_march, march, march_break }
import ./answers
import ./checkpoints
import ./class_settings
import ./classes
import ./classroom { Classroom, wait_until }
import ./days_off
import ./main { play }
import ./roster
import ./screens { goals, pace, student_card }
import ./shelf

with scenarios

fn snow_day(room: Classroom, date: time.Date) -> ExportCall<time.Date> {
  Server.snow_days.call(room.id, date)
}

fn day(text: Str) -> time.Date { time.Date.parse(text) else panic("not a date") }

fn saved(room: Classroom) -> (Assignment, Schedule) {
  taught = room.teacher.send(Server.classes.taught(room.id))
  (taught.assignment, taught.schedule)
}

// The days in March of the checkpoints, and then of the due date.
fn dates(room: Classroom) -> List<Int> {
  (book, plan) = saved(room)
  (plan.checkpoints.map(it => it.date) + [book.due]).map(it => time.days_between(march(0), it))
}

fn expect_refused(room: Classroom, date: time.Date, reason: Str) {
  before = saved(room)
  expect room.teacher.send(snow_day(room, date)) fails e
    and e.message == reason
    and e.field == "date"
  expect saved(room) == before
}

test "a snow day is a break, and gives each student a day more for every checkpoint"
    with test_tabs {
  set_time_limit(120s)
  play(() => {
    room = Classroom.scheduled()
    (ann, di) = (room.enroll("Ann", [(1, 20)]), room.enroll("Di", [(1, 90)]))
    (book, plan) = saved(room)
    expect room.teacher.send(snow_day(room, march(3))) == march(22)
    kill()
    start([])
    expect saved(room)
      == (
        Assignment { ..book, due: march(22) },
        Schedule {
          checkpoints: [by_march(80, 8), by_march(140, 15)],
          days_off: DaysOff { ..plan.days_off, breaks: [march_break(3, 3)] },
        },
      )

    expect student_card(ann) == ["20 of 200 read · 12 pages a day for page 80 by Mar 8"]
    expect student_card(di) == ["90 of 200 read · 8 pages a day for page 200 by Mar 22"]
    wait_until(8)
    expect student_card(ann) == ["20 of 200 read · 60 pages a day for page 80 by Mar 8"]
    wait_until(9)
    expect student_card(ann)
      == ["20 of 200 read · 24 pages a day for page 140 by Mar 15", "60 pages behind"]
  })
}

test "a date on the snow day moves, and an earlier one stays" {
  (closed, expected) = each((12, [5, 15, 22]), (19, [5, 12, 22]))
  play(() => {
    room = Classroom.scheduled()
    _ = room.teacher.send(snow_day(room, march(closed)))
    expect dates(room) == expected
  })
}

test "snow days add up, each just once, and deleting one's break moves nothing back" {
  play(() => {
    room = Classroom.scheduled()
    for closed in [3, 4] { _ = room.teacher.send(snow_day(room, march(closed))) }
    expect dates(room) == [9, 16, 23]
    expect_refused(room, march(3), "That day is already off.")
    room.teacher.send(Server.days_off.delete_break(room.id, march_break(3, 3)))
    expect dates(room) == [9, 16, 23] and room.schedule().days_off.breaks == [march_break(4, 4)]

    _ = room.teacher.send(snow_day(room, march(3)))
    expect dates(room) == [10, 17, 24]
  })
}

test "a date moves past a break" {
  play(() => {
    room = Classroom.scheduled()
    room.add_break(march_break(15, 16))
    _ = room.teacher.send(snow_day(room, march(10)))
    expect dates(room) == [5, 17, 22]
  })
}

test "a snow day that has passed takes back a missed checkpoint" with test_tabs {
  play(() => {
    room = Classroom.scheduled()
    ann = room.enroll("Ann", [(1, 20)])
    wait_until(8)
    expect pace(room, ann, "Ann").last() == "60 pages behind"
    _ = room.teacher.send(snow_day(room, march(5)))
    expect pace(room, ann, "Ann")
      == ["To reach page 80 by Mar 8", "60 pages a day", "Today is the last day"]
  })
}

test "an extension counts from the new dates, but doesn't make a later snow day possible"
    with test_tabs {
  play(() => {
    room = Classroom.scheduled()
    ann = room.enroll("Ann", [(1, 20)])
    _ = room.teacher.send(room.extend("Ann", 3))
    wait_until(8)
    _ = room.teacher.send(snow_day(room, march(5)))
    expect goals(room, ann, "Ann") == [
      "Page 80 by Thu, Mar 11, 2027 To come",
      "Page 140 by Thu, Mar 18, 2027 To come",
      "Page 200 by Thu, Mar 25, 2027 To come",
    ]

    expect_refused(room, march(23), "Enter a day no later than the book's due date.")
  })
}

test "a student with an extension can lose their last reading day, until it's made longer"
    with test_tabs {
  play(() => {
    room = Classroom.scheduled()
    ann = room.enroll("Ann", [(1, 20)])
    _ = room.teacher.send(room.extend("Ann", 3))
    wait_until(8)
    expect room.teacher.send(snow_day(room, march(8))) == march(22)
    expect pace(room, ann, "Ann")
      == ["Pace", "60 pages due by Mar 8", "No reading day is left to reach page 80"]
    expect goals(room, ann, "Ann")[1..]
      == ["Page 140 by Thu, Mar 18, 2027 To come", "Page 200 by Thu, Mar 25, 2027 To come"]

    _ = room.teacher.send(
      Server.roster.set_extension(room.id, room.student_id("Ann"), Edit.of(3, 4))
    )
    expect pace(room, ann, "Ann")[..2] == ["To reach page 80 by Mar 9", "60 pages a day"]
  })
}

test "with no schedule only the due date moves, and the questions and the safe page stay" {
  play(() => {
    room = Classroom.scheduled()
    students = [room.enroll("Ann", [(1, 20)]), room.enroll("Di", [(1, 90)])]
    for page in [20, 21, 91] { _ = room.pin(page, "Why?") }
    room.set_weekdays([])
    for checkpoint in room.schedule().checkpoints {
      room.teacher.send(Server.checkpoints.delete(room.id, Seen.of(checkpoint)))
    }

    expect room.teacher.send(snow_day(room, march(3))) == march(20) and dates(room) == [20]
    sent = students.flat_map(student => student.send(Server.answers.mine(room.id)))
    expect sent.map(it => it.open is not none) == [true, false, false, true, true, false]
    expect room.teacher.send(Server.shelf.mine()).teaching[0].safe_page == 20
  })
}

test "a day that's off, after the due date or in a mistyped year is refused" {
  play(() => {
    room = Classroom.scheduled()
    room.add_break(march_break(9, 11))
    for off in [6, 9, 10, 11] { expect_refused(room, march(off), "That day is already off.") }
    expect_refused(room, march(22), "Enter a day no later than the book's due date.")
    for mistyped in ["1999-03-03", "2100-01-01", "9999-12-31"] {
      expect_refused(room, day(mistyped), "Enter a year from 2000 to 2099.")
    }
  })
}

const too_early = "That's 365 days or more before the book's due date. Check the year."

test "a snow day in last year is refused at the field, which keeps what was typed" with test_tabs {
  play(() => {
    room = Classroom.scheduled()
    (before, tab) = (saved(room), room.teacher_tab("/schedule"))
    for date in ["2026-03-02", "2026-03-19"] {
      call_by_form(tab, date)
      expect saved(room) == before
      expect tab.texts(css(".snow-day .field-error")) == [too_early]
      expect tab.value("Day closed") == date
    }

    call_by_form(tab, each("2026-03-20", "2027-03-02"))
    expect dates(room) == [8, 15, 22]
  })
}

test "the 365 days count a leap day, and don't depend on today" {
  (due, last_refused, first_accepted) =
    each(("2028-03-19", "2027-03-20", "2027-03-21"), ("2021-03-19", "2020-03-19", "2020-03-20"))
  play(() => {
    room = Classroom()
    room.set_due(day(due))
    expect_refused(room, day(last_refused), too_early)
    expect room.teacher.send(snow_day(room, day(first_accepted))) == day(due).plus_days(1)
  })
}

test "a day in last year that has another fault is refused for that" {
  play(() => {
    room = Classroom.scheduled()
    expect_refused(room, day("2026-03-07"), "That day is already off.")
    room.add_checkpoint(by_march(90, 6))
    expect_refused(
      room,
      day("2026-03-02"),
      "That would make pages 80 and 90 due on the same day. Change one of their dates first.",
    )

    for _ in 0..50 { room.add_break(march_break(35, 36)) }
    expect_refused(room, day("2026-03-02"), "A class can have up to 50 breaks.")
  })
}

test "a snow day can be the 50th break, but not the 51st" {
  play(() => {
    room = Classroom.scheduled()
    for _ in 0..49 { room.add_break(march_break(35, 36)) }
    expect room.teacher.send(snow_day(room, march(4))) == march(22)
    expect_refused(room, march(3), "A class can have up to 50 breaks.")
  })
}

test "the due date can move to the last day of 2099, and no further" {
  play(() => {
    (room, reason) = (Classroom(), "That would put the due date after 2099.")
    room.set_due(day("2099-12-30"))
    expect room.teacher.send(snow_day(room, day("2099-01-01"))) == day("2099-12-31")
    expect_refused(room, day("2099-12-30"), reason)

    room.set_due(march(19))
    room.add_break(Break { first: march(20), last: day("2099-12-31") })
    expect_refused(room, march(3), reason)
  })
}

test "an older class that's due in a mistyped year is refused, even on the calendar's last day" {
  (due, reason) = each(
    ("0027-03-10", "Enter a day no later than the book's due date."),
    ("2207-03-10", "That would put the due date after 2099."),
    ("9999-12-31", "That would put the due date after 2099."),
  )
  assignment = Assignment { ..classroom.gatsby(), due: day(due) }
  expect with_snow_day(Class { teacher_id: "t", assignment, join_code: "A" }, march(3)) fails e
    and e.message == reason
}

test "a snow day that would move two dates to one day is refused, until one of them is changed" {
  play(() => {
    (room, advice) = (Classroom.scheduled(), "Change one of their dates first.")
    room.add_checkpoint(by_march(90, 6))
    expect_refused(room, march(3), "That would make pages 80 and 90 due on the same day. {advice}")

    // Neither of those moves now.
    _ = room.teacher.send(snow_day(room, march(8)))
    expect dates(room) == [5, 6, 15, 22]

    room.add_checkpoint(by_march(190, 19))
    room.set_due(march(21))
    expect_refused(
      room,
      march(9),
      "That would make pages 190 and 200 due on the same day. {advice}",
    )

    // Friday moves to Monday just as Monday moves on.
    room.set_due(march(22))
    _ = room.teacher.send(snow_day(room, march(9)))
    expect dates(room) == [5, 6, 16, 22, 23]
  })
}

test "nobody but its teacher calls a class's snow day" {
  play(() => {
    room = Classroom.scheduled()
    before = saved(room)
    for other in room.outsiders() {
      expect other.send(snow_day(room, march(3))) fails e and e.kind is :not_found
    }

    expect saved(room) == before
  })
}

test "of snow days that arrive at once, each day pushes the dates once" {
  play(() => {
    (room, closed) = (Classroom.scheduled(), [3, 3, 4])
    replies = simulate(only: [], () => tasks.map_index(3, i => {
      room.teacher.post_call(snow_day(room, march(closed[i])))
    }))

    expect replies.map(reply => reply.status() / 100).sorted() == [2, 2, 4]
    expect dates(room) == [9, 16, 23] and room.schedule().days_off.breaks.size == 2
  })
}

test "a snow day is saved whole or not at all, even if the server crashes or its disk fails" {
  set_time_limit(120s)
  play(() => {
    room = Classroom.scheduled()
    _ = simulate(() => room.teacher.post_call(snow_day(room, march(3))))
    is_saved = not room.schedule().days_off.breaks.is_empty()
    expect dates(room) == if is_saved { [8, 15, 22] } else { [5, 12, 19] }

    again = room.teacher.post_call(snow_day(room, march(3)))
    expect again.status() / 100 == if is_saved { 4 } else { 2 }
    expect dates(room) == [8, 15, 22] and room.schedule().days_off.breaks == [march_break(3, 3)]
  })
}

fn call_by_form(tab: BrowserTab, date: Str) {
  tab.type("Day closed", date)
  tab.click("Call snow day")
}

test "the form tells the teacher the new due date, and pushes once whatever the network does"
    with test_tabs {
  play(() => {
    room = Classroom.scheduled()
    tab = room.teacher_tab("/schedule")
    expect tab.has_text(css(".snow-day"), "Deleting the break later moves nothing back.")
    tab.set_network(each(:ok, :lost_request(1), :lost_reply(1), :repeat(5s)))
    call_by_form(tab, "2027-03-03")
    expect becomes_true(45s, () => tab.is_visible("The book is now due Mon, Mar 22, 2027."))
    wait(45s)
    expect tab.value("Day closed") == "" and tab.count(css(".field-error")) == 0
    expect tab.texts(css(".breaks span")) == ["Mar 3, 2027"]
    expect tab.texts(css(".checkpoints span")) == [
      "Page 80 by Mon, Mar 8, 2027",
      "Page 140 by Mon, Mar 15, 2027",
      "Page 200 by Mon, Mar 22, 2027",
    ]
  })
}

test "a refusal is shown at the field, which keeps what was typed" with test_tabs {
  play(() => {
    room = Classroom.scheduled()
    for _ in 0..50 { room.add_break(march_break(35, 36)) }
    tab = room.teacher_tab("/schedule")
    for (date, reason) in [
      ("2027-03-06", "That day is already off."),
      ("2027-03-22", "Enter a day no later than the book's due date."),
      ("1999-03-03", "Enter a year from 2000 to 2099."),
      ("2027-03-03", "A class can have up to 50 breaks."),
    ] {
      call_by_form(tab, date)
      expect tab.texts(css(".snow-day .field-error")) == [reason]
      expect tab.attribute("Day closed", "aria-invalid") == "true"
      expect tab.value("Day closed") == date
    }
  })
}

test "a tab that was opened before a snow day can't call it again" with test_tabs {
  play(() => {
    room = Classroom.scheduled()
    stale = room.teacher_tab("/schedule")
    stale.set_network(:offline)
    _ = room.teacher.send(snow_day(room, march(3)))
    stale.type("Day closed", "2027-03-03")
    expect stale.is_visible("No breaks yet.")
    stale.set_network(:ok)
    stale.click("Call snow day")
    expect stale.texts(css(".field-error")) == ["That day is already off."]
    expect dates(room) == [8, 15, 22]
  })
}

test "a save from a screen that's older than a snow day doesn't put a date back" {
  play(() => {
    room = Classroom.scheduled()
    (book, _) = saved(room)
    _ = room.teacher.send(snow_day(room, march(3)))
    retitling = Edit.of(book, Assignment { ..book, title: "Emma" })
    expect room.teacher.send(Server.class_settings.update(room.id, retitling)) fails e
      and e.kind is :invalid
    repaging = Edit.of(by_march(80, 5), by_march(70, 5))
    expect room.teacher.send(Server.checkpoints.update(room.id, 80, repaging)) fails e
      and e.kind is :invalid
    expect dates(room) == [8, 15, 22]
  })
}
