import server/access_test { Customer }
import server/scenarios { TestClient, anonymous }
import server/two_worlds
import ../share/schedule { Weekday, by_march, march_break }
import ./account { joined, signed_in }
import ./classes
import ./classroom { Classroom }
import ./main { play }
import ./people { invited }
import ./logs
import ./roster

// This fails if anyone in one class can see or change another, or use what's only for admins. It
// finds each export by itself.
test "each route keeps users apart" with scenarios {
  set_time_limit(5m)
  access_test.run(play, set_up_class, [
    :shared("/_calls/account/join"),
    :shared("/_calls/reset/*"),
    :shared_input("/_calls/classes/join", "code"),
  ])
}

// This plays a scene twice, changing only a secret, and fails if any route then sends an outsider
// something different.
test "an email address is hidden from visitors, and from a teacher who doesn't teach its owner"
    with scenarios {
  set_time_limit(5m)
  two_worlds.run(play, worlds => {
    (admin, (bo, _)) = (signed_in("admin"), invited("bo", :teacher))
    _ = worlds.secretly_either(
      owner: admin,
      outsiders: [bo, anonymous()],
      () => admin.post_call(Server.people.invite("Ann", "ann@example.com", :student)),
      () => admin.post_call(Server.people.invite("Ann", "amy@example.com", :student)),
    )

    room = Classroom()
    _ = bo.send(Server.classes.join(room.code()))
    _ = bo.post_call(room.extend("bo", 3))
  })
}

// This is called for each of two classes, on one server.
fn set_up_class(name: Str) -> Customer {
  (signed_out, admin) = (joined("old-{name}"), signed_in("admin"))
  expect signed_out.post("/_calls/sign_out", "").status() == 204
  room = Classroom(name)
  student = room.enroll("reader-{name}", [(1, 20)])
  (leaver, leaver_id) = invited_to(room, "left-{name}")
  (removed, removed_id) = invited_to(room, "removed-{name}")
  room.teacher.send(Server.roster.set_removed(room.id, invited_to(room, "gone-{name}").1, true))

  student.send(Server.logs.set_crossed_out(room.id, 0, false))
  question_id = room.pin(10, "What would {name} do?")
  room.move_question(question_id, 12)
  _ = student.send(room.answer(question_id, "{name} would run."))
  _ = room.teacher.send(room.reply(question_id, "Where would {name} go?"))
  room.add_checkpoint(by_march(15, 5))
  for day in Weekday.all { room.set_weekdays([day]) }
  room.set_weekdays([:saturday, :sunday])
  room.add_break(march_break(3, 4))
  _ = room.teacher.send(room.extend("reader-{name}", 3))
  Customer {
    people: [copy room.teacher, student],
    staff: [copy admin],
    staff_only: ["/_calls/people/*"],
    refused: [(signed_out, "/_calls/account/my_name")],
    leavers: [
      (leaver, admin.new_call(Server.people.set_disabled(leaver_id, true))),
      (removed, room.teacher.new_call(Server.roster.set_removed(room.id, removed_id, true))),
    ],
  }
}

// Returns a new student, and their id.
fn invited_to(room: Classroom, name: Str) -> (TestClient, Text) {
  (student, id) = invited(name)
  _ = student.send(Server.classes.join(room.code()))
  (student, id)
}
