// Who may call the roster's exports. The screens that use them are tested in discussion.tests,
// chart.tests, slider.tests, students.tests, removal.tests and extensions.tests.
import random
import test_tabs { BrowserTab, css }
import server/scenarios { becomes_true, wait }
import ./classroom { Classroom }
import ./main { play }
import ./people { invited }
import ./screens { safe_pages }
import ./shelf

with scenarios

// Presses the slider at the first stop, and lets go at the last. Each is a percentage of its width.
fn slide(tab: BrowserTab, stops: [Int]) {
  track = tab.bounding_box("Students to wait for")
  for index, stop in stops {
    x = 4.0 + (track.width - 8.0) * F64(stop) / 100.0
    tab.point_at("Students to wait for", x, track.height / 2.0)
    if index == 0 { tab.pointer_down() }
  }

  tab.pointer_up()
}

test "a teacher who slides away from everyone and back still waits for a latecomer" with test_tabs {
  play(() => {
    room = Classroom()
    _ = room.enroll_three()
    tab = room.teacher_tab()
    slide(tab, [100, 0, 100])
    _ = room.enroll("Di")
    expect becomes_true(5s, () => tab.count(css(".lane")) == 4)
    expect safe_pages(tab) == "Nothing yet" and tab.is_visible("Wait for all 4 students")
  })
}

test "a student can't see the class's progress, or choose how many to wait for" with test_tabs {
  play(() => {
    room = Classroom()
    ann = room.enroll("Ann")
    expect ann.send(Server.roster.members(room.id)) fails e and e.kind is :not_found
    expect ann.send(Server.roster.set_quorum(room.id, 1)) fails e and e.kind is :not_found
    expect ann.open_tab("/teach/{room.id}")
      .is_visible("That class has been deleted, or isn't one of yours.")
  })
}

test "a student can't look up or remove a classmate, and a teacher can't add a stranger" {
  play(() => {
    room = Classroom()
    ((_, bo, _), (_, stranger_id)) = (room.enroll_three(), invited("Mal"))
    ann_id = copy room.teacher.send(Server.roster.members(room.id))[0].id
    for (caller, id) in [(bo, ann_id), (copy room.teacher, stranger_id)] {
      expect caller.send(Server.roster.one(room.id, id)) fails e and e.kind is :not_found
      expect caller.send(Server.roster.set_removed(room.id, id, false)) fails e
        and e.kind is :not_found
    }
  })
}

// The home screen's figures are proved, and Discussion works out its own.
test "Discussion agrees with the home screen, whatever is done to the slider or the class"
    with test_tabs {
  set_time_limit(5m)
  play(() => {
    room = Classroom()
    _ = (room.enroll_three(), room.enroll("Di", [(1, 5)]))
    ids = room.teacher.send(Server.roster.members(room.id)).map(member => member.id)
    tab = room.teacher_tab()
    var draws = random.new(each(1, 2))
    for _ in 0..30 {
      match draws.below(4) {
        0 => room.teacher.send(Server.roster.set_quorum(room.id, Quorum.of(draws.below(5))))
        1 => {
          // The first student stays, since an empty class has no slider.
          (id, is_removed) = (ids[1 + draws.below(3)], draws.below(2) == 0)
          room.teacher.send(Server.roster.set_removed(room.id, id, is_removed))
        }
        else => slide(tab, [draws.below(101), draws.below(101), draws.below(101)])
      }

      wait(2s)
      book = copy room.teacher.send(Server.shelf.mine()).teaching[0]
      expect safe_pages(tab) == "Through page {book.safe_page}"
      needed = discussion.quorum_for(book.quorum, book.class_size)
      expect tab.value("Students to wait for") == "{needed}"
    }
  })
}
