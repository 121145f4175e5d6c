import tasks
import test_tabs { BrowserTab, css }
import server/scenarios
import ../share/schedule { by_march }
import ./classroom { Classroom }
import ./main { play }

with scenarios

fn add_by_form(tab: BrowserTab, page: Str, date: Str) {
  tab.type("Read to page", page)
  tab.type("By", date)
  tab.click("Add checkpoint")
}

fn listed(tab: BrowserTab) -> List<Text> { tab.texts(css(".checkpoints span")) }

test "a teacher adds a checkpoint on a Sunday, which is listed in its place" with test_tabs {
  play(() => {
    tab = Classroom.scheduled().teacher_tab()
    tab.click("Schedule")
    add_by_form(tab, "100", "2027-03-07")
    expect listed(tab) == [
      "Page 80 by Fri, Mar 5, 2027",
      "Page 100 by Sun, Mar 7, 2027",
      "Page 140 by Fri, Mar 12, 2027",
      "Page 200 by Fri, Mar 19, 2027",
    ]

    expect tab.value("Read to page") == "" and tab.value("By") == ""
  })
}

test "a checkpoint that doesn't fit is refused at its field, and what was typed stays"
    with test_tabs {
  play(() => {
    room = Classroom.scheduled()
    (tab, before) = (room.teacher_tab("/schedule"), room.schedule())
    for (page, date, field, reason) in [
      ("80", "2027-03-08", "Read to page", "Page 80 already has a checkpoint."),
      ("100", "2027-03-05", "By", "Page 80 is already due that day."),
      ("100", "2027-03-15", "By", "Enter an earlier date than page 140 has."),
      ("100", "2027-03-04", "By", "Enter a later date than page 80 has."),
      ("200", "2027-03-18", "Read to page", "Enter a page before the book's last, which is 200."),
      ("180", "2027-03-19", "By", "Enter a date before the book's due date."),
      ("10", "1999-03-01", "By", "Enter a year from 2000 to 2099."),
    ] {
      add_by_form(tab, page, date)
      expect tab.texts(css(".field-error")) == [reason]
      expect tab.attribute(field, "aria-invalid") == "true"
      expect tab.value("Read to page") == page and tab.value("By") == date
    }

    expect room.schedule() == before
  })
}

test "a teacher changes a checkpoint, moves it past another, and deletes it" with test_tabs {
  play(() => {
    room = Classroom.scheduled()
    tab = room.teacher_tab("/schedule")
    tab.click("Edit the checkpoint at page 80")
    tab.type("Date", "2027-03-04")
    tab.click("Save")
    expect listed(tab)[0] == "Page 80 by Thu, Mar 4, 2027"

    tab.click("Edit the checkpoint at page 80")
    tab.type("Page", "150")
    tab.click("Save")
    expect tab.texts(css(".field-error")) == ["Enter a later date than page 140 has."]
    tab.type("Date", "2027-03-15")
    tab.click("Save")
    expect listed(tab)[..2] == ["Page 140 by Fri, Mar 12, 2027", "Page 150 by Mon, Mar 15, 2027"]
    expect tab.count(css("#notices > *")) == 0

    tab.click("Delete the checkpoint at page 150")
    tab.click("Delete it")
    expect room.schedule().checkpoints == [by_march(140, 12)] and listed(tab).size == 2
  })
}

test "Settings keeps the book's end and due date after every checkpoint, and moves none"
    with test_tabs {
  play(() => {
    room = Classroom.scheduled()
    tab = room.teacher_tab("/settings")
    for (field, refused, accepted, words) in [
      ("Number of pages", "140", "141", "end"),
      ("Finish by", "2027-03-12", "2027-03-13", "be due"),
    ] {
      tab.type(field, refused)
      tab.click("Save changes")
      expect tab.texts(css(".field-error"))
        == ["The book has to {words} after the checkpoint at page 140. Move it or delete it first."]
      expect tab.attribute(field, "aria-invalid") == "true" and tab.value(field) == refused
      tab.type(field, accepted)
      tab.click("Save changes")
    }

    expect tab.has_text(css(".book-header"), "141 pages · Finish by Mar 13, 2027")
    expect room.schedule().checkpoints == [by_march(80, 5), by_march(140, 12)]
  })
}

test "a class has up to 100 checkpoints, which can still be changed" {
  set_time_limit(120s)
  play(() => {
    room = Classroom()
    for page in reverse 1..=100 { room.add_checkpoint(by_march(page, page - 100)) }
    expect room.add_checkpoint(by_march(101, 1)) fails e
      and e.message == "A class can have up to 100 checkpoints."

    moving = Edit.of(by_march(1, -99), by_march(101, 1))
    _ = room.teacher.send(Server.checkpoints.update(room.id, 1, moving))
    expect room.schedule().checkpoints == List.filled_by(100, i => by_march(i + 2, i - 98))
  })
}

test "a screen that's out of date can't overwrite a checkpoint, or bring one back" {
  play(() => {
    (room, seen) = (Classroom.scheduled(), by_march(80, 5))
    _ = room.teacher.send(Server.checkpoints.update(room.id, 80, Edit.of(seen, by_march(80, 6))))
    late_edit = Server.checkpoints.update(room.id, 80, Edit.of(seen, by_march(90, 5)))
    expect room.teacher.send(late_edit) fails e and e.code == "changed_elsewhere"
    expect room.teacher.send(Server.checkpoints.delete(room.id, Seen.of(seen))) fails e
      and e.code == "changed_elsewhere"

    room.teacher.send(Server.checkpoints.delete(room.id, Seen.of(by_march(80, 6))))
    expect room.teacher.send(late_edit) fails e
      and e.message == "That checkpoint has been moved or deleted."
    expect room.schedule().checkpoints == [by_march(140, 12)]
  })
}

test "of checkpoints that clash and arrive at once, just one is saved" {
  play(() => {
    room = Classroom()
    rivals = [by_march(10, 7), by_march(20, 6), by_march(30, 5)]
    replies = simulate(only: [], () => tasks.map_index(3, i => {
      room.teacher.post_call(Server.checkpoints.add(room.id, rivals[i]))
    }))

    winner = replies.find_where(reply => reply.status() == 200) else panic("none was saved")
    expect replies.count(reply => reply.status() / 100 == 4) == 2
    expect room.schedule().checkpoints == [rivals[winner]]
  })
}

test "nobody but its teacher adds, changes or deletes a class's checkpoints" {
  play(() => {
    (room, first) = (Classroom.scheduled(), by_march(80, 5))
    adding = Server.checkpoints.add(room.id, by_march(100, 7))
    moving = Server.checkpoints.update(room.id, 80, Edit.of(first, by_march(70, 5)))
    deleting = Server.checkpoints.delete(room.id, Seen.of(first))
    for other in room.outsiders() {
      expect other.send(adding) fails e and e.kind is :not_found
      expect other.send(moving) fails e and e.kind is :not_found
      expect other.send(deleting) fails e and e.kind is :not_found
    }

    expect room.schedule().checkpoints == [first, by_march(140, 12)]
  })
}
