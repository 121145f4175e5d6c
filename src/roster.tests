// Who may call the roster's exports. The screens that use them are tested in discussion.tests,
// chart.tests, slider.tests, students.tests, removal.tests and extensions.tests.
import test_tabs
import server/scenarios
import ./classroom { Classroom }
import ./main { play }
import ./people { invited }

with scenarios

test "a student can't see the class's progress, or choose how many to wait for" with test_tabs {
  play(() => {
    room = Classroom()
    ann = room.enroll("Ann")
    expect ann.send(Server.roster.members(room.id)) fails e and e.kind is :not_found
    expect ann.send(Server.roster.set_quorum(room.id, 1)) fails e and e.kind is :not_found
    expect ann.open_tab("/teach/{room.id}")
      .is_visible("That class has been deleted, or isn't one of yours.")
  })
}

test "a student can't look up or remove a classmate, and a teacher can't add a stranger" {
  play(() => {
    room = Classroom()
    ((_, bo, _), (_, stranger_id)) = (room.enroll_three(), invited("Mal"))
    ann_id = copy room.teacher.send(Server.roster.members(room.id))[0].id
    for (caller, id) in [(bo, ann_id), (copy room.teacher, stranger_id)] {
      expect caller.send(Server.roster.one(room.id, id)) fails e and e.kind is :not_found
      expect caller.send(Server.roster.set_removed(room.id, id, false)) fails e
        and e.kind is :not_found
    }
  })
}
