// Each of these plays a scene twice, changing only a secret. It fails if any query or mutation then
// sends an outsider something different.
import server/scenarios { TestClient }
import server/two_worlds
import ./classes
import ./classroom { Classroom, gatsby }
import ./logs
import ./main { play }
import ./questions { QuestionDetails }
import ./state { MessageText }

with scenarios

// two_worlds tries the other mutations itself, but finds no arguments for this one.
fn try_extending(room: Classroom, ann: TestClient) { _ = ann.post_call(room.extend("Ann", 3)) }

test "nothing that a student reads or does tells them a locked question's text" {
  set_time_limit(5m)
  two_worlds.run(play, worlds => {
    room = Classroom()
    ann = room.enroll("Ann", [(1, 150), (152, 200)])
    first = QuestionDetails { page: 180, text: "Why does Daisy stay?" }
    second = QuestionDetails { page: 180, text: "Who dies?" }
    _ = worlds.secretly_either(
      owner: room.teacher,
      outsiders: [ann],
      () => room.teacher.post_call(Server.questions.pin(room.id, first)),
      () => room.teacher.post_call(Server.questions.pin(room.id, second)),
    )

    // Her guess at the wording is right in one world, and wrong in the other.
    id = copy ann.send(Server.answers.mine(room.id))[0].id
    guess = calls.Seen<Text>.of(first.text)
    _ = ann.post_call(Server.answers.write(room.id, id, guess, calls.Edit.of(none, "Money.")))
    try_extending(room, ann)
  })
}

test "nothing tells a student how a locked question was reworded, whatever is done with it next" {
  set_time_limit(5m)
  two_worlds.run(play, worlds => {
    room = Classroom()
    (id, ann) = (room.pin(180, "Why?"), room.enroll("Ann", [(1, 150)]))
    _ = worlds.secretly_either(
      owner: room.teacher,
      outsiders: [ann],
      () => room.teacher.post_call(room.reword(id, "Who dies?")),
      () => room.teacher.post_call(room.reword(id, "Why does Daisy stay?")),
    )

    _ = room.reading(ann)
    try_extending(room, ann)
    room.move_question(id, 190)
    copy_id = room.teacher.send(Server.classes.reuse(room.id, "Period 5", gatsby().due))
    copied = Classroom { ..room, id: copy_id }
    room.teacher.send(Server.questions.delete(copy_id, calls.Seen.of(copied.questions()[0])))
  })
}

test "nothing tells a student whether a question was reworded once it had locked again" {
  set_time_limit(5m)
  two_worlds.run(play, worlds => {
    room = Classroom()
    (id, ann) = (room.pin(100, "Why?"), room.enroll("Ann", [(1, 150)]))
    _ = ann.send(room.answer(id, "Pride."))
    room.move_question(id, 180)
    _ = worlds.secretly(
      owner: room.teacher,
      outsiders: [ann],
      () => room.teacher.post_call(room.reword(id, "Who dies?")),
    )

    change = calls.Edit<MessageText?>.of("Pride.", "Money.")
    _ = ann.post_call(Server.answers.write(room.id, id, calls.Seen.of("Why?"), change))
    try_extending(room, ann)
  })
}

test "nothing that a student reads or does tells them a classmate's log, answer or reply" {
  set_time_limit(5m)
  two_worlds.run(play, worlds => {
    room = Classroom()
    (id, ann, bo) = (room.pin(10, "Why?"), room.enroll("Ann", [(1, 20)]), room.enroll("Bo"))
    _ = worlds.secretly_either(
      owner: bo,
      outsiders: [ann],
      () => {
        bo.send(Server.logs.add(room.id, 1, 10))
        _ = bo.send(room.answer(id, "Pride."))
        room.teacher.post_call(room.reply(id, "Whose?"))
      },
      () => {
        bo.send(Server.logs.add(room.id, 1, 200))
        _ = bo.send(room.answer(id, "It's all about money."))
        room.teacher.post_call(room.reply(id, "Well put."))
      },
    )

    _ = ann.send(room.answer(id, "Pride."))
    try_extending(room, ann)
  })
}

test "everything that a student is sent is the same with or without a classmate's extension" {
  set_time_limit(5m)
  two_worlds.run(play, worlds => {
    room = Classroom.scheduled()
    (_, bo) = (room.enroll("Ann", [(1, 20)]), room.enroll("Bo", [(1, 10), (31, 150)]))
    extending = room.extend("Ann", 3)
    _ = worlds.secretly(
      owner: room.teacher,
      outsiders: [bo],
      () => room.teacher.post_call(extending),
    )
    _ = (room.reading(bo), bo.post_call(extending))
    room.set_weekdays([:sunday])
    _ = room.teacher.send(room.extend("Bo", 5))
  })
}

// secrecy.stet leaves out this person's home screen, and what they're sent as a teacher.
test "teaching one class tells someone no secret of another, in which they're a student" {
  set_time_limit(5m)
  two_worlds.run(play, worlds => {
    (room, toms) = (Classroom(), Classroom("Tom"))
    (id, bo, _) = (room.pin(10, "Why?"), room.enroll("Bo"), toms.pin(10, "Who?"))
    _ = toms.teacher.send(Server.classes.join(room.code()))
    _ = bo.send(Server.classes.join(toms.code()))
    _ = worlds.secretly_either(
      owner: room.teacher,
      outsiders: [toms.teacher],
      () => {
        bo.send(Server.logs.add(room.id, 1, 10))
        _ = room.teacher.send(room.extend("Bo", 60))
        _ = (room.pin(180, "Why does Daisy stay?"), bo.send(room.answer(id, "Pride.")))
        room.teacher.post_call(room.reply(id, "Whose?"))
      },
      () => {
        bo.send(Server.logs.add(room.id, 1, 200))
        _ = room.teacher.send(room.extend("Bo", 3))
        _ = (room.pin(180, "Who dies?"), bo.send(room.answer(id, "It's all about money.")))
        room.teacher.post_call(room.reply(id, "Well put."))
      },
    )
  })
}
