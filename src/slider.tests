// When Discussion's slider saves its number. A drag takes layout, so most of these run in Chromium.
import random
import test_server { NetworkMode }
import test_tabs { BrowserTab, css }
import server/scenarios { Checkpoint, becomes_true, checkpoint, wait }
import ../share/discussion { Quorum }
import ./classes
import ./classroom { Classroom }
import ./main { play }
import ./roster
import ./screens { safe_pages, teacher_card }
import ./shelf

with scenarios, test_tabs

const slider = "Students to wait for"

// The students have logged 1-6, 1-12, and so on.
fn class_of(size: Int) -> Classroom {
  room = Classroom()
  for number in 1..=size { _ = room.enroll("s{number}", [(1, number * 6)]) }
  room
}

fn saved(room: Classroom) -> Quorum? { room.teacher.send(Server.classes.taught(room.id)).quorum }

// How many saves have reached the server.
fn saves(since: Checkpoint) -> Int {
  since.log_lines().count(line => line.contains("attempt") and line.contains("set_quorum"))
}

type Pointer = mouse | finger

// A drag on the slider, as if it were marked from 1 to `size`. That's usually the class's size.
data Drag { tab: BrowserTab, pointer: Pointer, size: Int }

// Where a number is on the slider. The thumb is 16 pixels wide.
fn Drag.place_of(self, number: Int) -> (F64, F64) {
  track = @tab.bounding_box(slider)
  (8.0 + (track.width - 16.0) * F64(number - 1) / F64(@size - 1), track.height / 2.0)
}

// Takes hold of the thumb.
fn Drag.new(tab: BrowserTab, pointer: Pointer, size: Int) -> Drag {
  Drag.from(tab.value(slider).to_int() else panic("not a number"), tab, pointer, size)
}

// Presses the slider at that number, wherever the thumb is.
fn Drag.from(number: Int, tab: BrowserTab, pointer: Pointer, size: Int) -> Drag {
  drag = Drag { tab, pointer, size }
  (x, y) = drag.place_of(number)
  match pointer {
    :mouse => {
      tab.point_at(slider, x, y)
      tab.pointer_down()
    }
    :finger => tab.finger_down(slider, x, y)
  }

  drag
}

fn Drag.pass(self, numbers: [Int]) {
  for number in numbers {
    (x, y) = @place_of(number)
    match @pointer {
      :mouse => @tab.point_at(slider, x, y)
      :finger => @tab.finger_move(slider, x, y)
    }
  }
}

fn Drag.let_go(self) {
  match @pointer {
    :mouse => @tab.pointer_up()
    :finger => @tab.finger_up()
  }
}

test "the screen follows a drag, but a number that's dragged past isn't saved" {
  set_time_limit(120s)
  play(() => {
    room = class_of(30)
    tab = room.teacher_tab()
    drag = Drag(tab, :mouse, 30)
    drag.pass([20, 10, 1])
    expect safe_pages(tab) == "Through page 180" and tab.is_visible("Wait for 1 of 30 students")
    expect teacher_card(room) == ["Safe to discuss with all 30 students", "Through page 6"]

    tab.set_network(:late_reply(8s))
    drag.pass([2, 20, 30])
    drag.let_go()
    tab.close()
    wait(10s)
    later = room.teacher_tab()
    expect safe_pages(later) == "Through page 6" and later.is_visible("Wait for all 30 students")

    _ = room.enroll("Zoe")
    wait(2s)
    expect safe_pages(later) == "Nothing yet" and later.is_visible("Wait for all 31 students")
  })
}

test "whatever the connection does, a drag leaves the old number or the one where it was let go" {
  set_time_limit(5m)
  pointer = each(Pointer.mouse, Pointer.finger)
  faults: List<NetworkMode> = [
    :ok,
    :offline,
    :lost_request(2),
    :lost_reply(2),
    :late_request(8s),
    :late_reply(8s),
    :repeat(3s),
  ]
  play(() => {
    room = class_of(8)
    var draws = random.new(Int(pointer))
    for fault in faults {
      for is_closed_at_once in [false, true] {
        browser = "device {draws.below(1_000_000)}"  // so that it has no earlier fault
        tab = room.teacher.open_tab("/teach/{room.id}", browser: browser)
        (had, since) = (saved(room), checkpoint())
        others = [1, 2, 3, 4, 5, 6, 7, 8].filter(number => number != (had else 8))
        stops = List.filled_by(4, _ => others[draws.below(others.size)])
        (drag, break_at) = (Drag(tab, pointer, 8), draws.below(stops.size))
        for index, stop in stops {
          if index == break_at { tab.set_network(fault, optional: true) }
          drag.pass([stop])
          wait(Duration.from_ms(draws.below(3000)))
          expect safe_pages(tab) == "Through page {(9 - stop) * 6}" and saves(since) == 0
        }

        drag.let_go()
        wanted = if stops[3] == 8 { none } else { Quorum.of(stops[3]) }
        if not is_closed_at_once {
          wait(35s)
          expect saved(room) == if fault is :offline { had } else { wanted }
          expect tab.value(slider) == "{saved(room) else 8}"
          expect tab.screen().contains("wasn't saved") == (fault is :offline)
        }

        tab.close()
        wait(10s)
        expect [had, wanted].has(saved(room))
      }
    }
  })
}

type Interruption =
  | reload
  | back_and_forward
  | other_key
  | lost_focus
  | cancel
  | context_menu
  | second_finger

test "a drag that's interrupted saves nothing until it's let go" {
  set_time_limit(5m)
  interruption = each(
    Interruption.reload, :back_and_forward, :other_key, :lost_focus, :cancel, :context_menu,
    :second_finger,
  )
  play(() => {
    room = class_of(4)
    tab = room.teacher_tab("/students")
    tab.click("Discussion")
    since = checkpoint()
    if interruption is :other_key {
      tab.focus(slider)
      tab.key_down("shift")
    }

    drag = Drag(tab, if interruption is :cancel | :second_finger { :finger } else { :mouse }, 4)
    drag.pass([1])
    match interruption {
      :reload => tab.reload()
      :back_and_forward => {
        tab.back()
        tab.forward()
      }
      :other_key => tab.key_up("shift")
      :lost_focus => tab.press("tab")
      :cancel => tab.cancel_touch()
      :context_menu => tab.fire_event(slider, "contextmenu")
      :second_finger => {
        // Chromium moves the thumb to this finger, and then follows neither.
        (x, y) = drag.place_of(2)
        tab.finger_down(slider, x, y, finger: 2)
        tab.finger_up(finger: 2)
      }
    }

    wait(5s)
    expect saves(since) == 0
    if interruption is :reload | :back_and_forward | :cancel | :context_menu {
      expect tab.is_visible("Wait for all 4 students") and tab.value(slider) == "4"
      tab.press_in(slider, "left")
      expect saved(room) == 3
    } else {
      drag.pass([2])
      drag.let_go()
      expect saved(room) == 2
    }
  })
}

test "a teacher who slides away from everyone and back still waits for a latecomer" {
  play(() => {
    room = Classroom()
    _ = room.enroll_three()
    tab = room.teacher_tab()
    drag = Drag(tab, :mouse, 3)
    drag.pass([1, 3])
    drag.let_go()
    _ = room.enroll("Di")
    expect becomes_true(5s, () => tab.count(css(".lane")) == 4)
    expect safe_pages(tab) == "Nothing yet" and tab.is_visible("Wait for all 4 students")
  })
}

test "a drag back to the end means everyone, even if it began there on a number" {
  set_time_limit(120s)
  pointer = each(Pointer.mouse, Pointer.finger)
  play(() => {
    room = Classroom()
    tab = room.shrink_to_chosen_number()
    Drag(tab, pointer, 2).let_go()
    expect tab.is_visible("Wait for 2 students") and saved(room) == 2

    drag = Drag(tab, pointer, 2)
    drag.pass([1, 2])
    drag.let_go()
    expect tab.is_visible("Wait for all 2 students")
    _ = room.enroll("Di")
    expect becomes_true(5s, () => safe_pages(tab) == "Nothing yet")
  })
}

test "a tap on the track saves its number" {
  set_time_limit(120s)
  play(() => {
    room = class_of(5)
    tab = room.teacher_tab()
    tab.tap(slider)
    expect tab.is_visible("Wait for 3 of 5 students") and saved(room) == 3
  })
}

test "an arrow key that's held down saves once, when it's let go or the focus leaves" {
  set_time_limit(120s)
  is_let_go = each(true, false)
  play(() => {
    room = class_of(8)
    (tab, since) = (room.teacher_tab(), checkpoint())
    tab.focus(slider)
    tab.key_down("left")
    for _ in 0..4 { tab.key_repeat("left") }
    expect tab.is_visible("Wait for 3 of 8 students") and saves(since) == 0

    if is_let_go { tab.key_up("left") } else { tab.focus("Students") }
    expect saves(since) == 1 and saved(room) == 3
  })
}

test "choices that are made during a slow save wait as one, which is saved even after a link" {
  set_time_limit(120s)
  play(() => {
    room = class_of(8)
    (tab, since) = (room.teacher_tab(), checkpoint())
    tab.set_network(:late_reply(1500ms))
    for _ in 0..6 { tab.press_in(slider, "left") }
    expect tab.is_visible("Wait for 2 of 8 students")

    tab.click("Students")
    wait(5s)
    expect tab.address().ends_with("/students") and saves(since) == 2 and saved(room) == 2
  })
}

// The home screen's figures are proved, and Discussion works out its own.
test "Discussion agrees with the home screen, whatever is done to the slider or the class" {
  set_time_limit(5m)
  play(() => {
    room = Classroom()
    _ = (room.enroll_three(), room.enroll("Di", [(1, 5)]))
    ids = room.teacher.send(Server.roster.members(room.id)).map(member => member.id)
    tab = room.teacher_tab()
    var draws = random.new(each(1, 2))
    for _ in 0..30 {
      match draws.below(4) {
        0 => room.teacher.send(Server.roster.set_quorum(room.id, Quorum.of(draws.below(5))))
        1 => {
          // The first student stays, since an empty class has no slider.
          (id, is_removed) = (ids[1 + draws.below(3)], draws.below(2) == 0)
          room.teacher.send(Server.roster.set_removed(room.id, id, is_removed))
        }
        else => {
          // With this many marks, it presses off the thumb and stops between the slider's numbers.
          drag = Drag.from(1 + draws.below(101), tab, :mouse, 101)
          drag.pass([1 + draws.below(101), 1 + draws.below(101)])
          drag.let_go()
        }
      }

      wait(2s)
      book = copy room.teacher.send(Server.shelf.mine()).teaching[0]
      expect safe_pages(tab) == "Through page {book.safe_page}"
      needed = discussion.quorum_for(book.quorum, book.class_size)
      expect tab.value("Students to wait for") == "{needed}"
    }
  })
}
