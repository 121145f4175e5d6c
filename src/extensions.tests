import calls { Edit, Seen }
import server/scenarios { stored_rows }
import ../share/schedule { by_march, march, march_break }
import ./class_settings
import ./classes
import ./classroom { Classroom }
import ./main { play }
import ./people { invited }
import ./roster

with scenarios

test "nobody but its teacher changes an extension, and only for a student who has joined" {
  play(() => {
    room = Classroom.scheduled()
    ann = room.enroll("Ann")
    for other in [ann, invited("Tom", :teacher).0, invited("Ada", :admin).0] {
      expect other.send(room.extend("Ann", 3)) fails e and e.kind is :not_found
    }

    for_stranger = Server.roster.set_extension(room.id, invited("Mal").1, Edit.of(none, 3))
    expect room.teacher.send(for_stranger) fails e and e.kind is :not_found
    expect stored_rows("extensions").is_empty()
  })
}

test "a screen that's out of date can't replace an extension, and being removed keeps it" {
  play(() => {
    room = Classroom.scheduled()
    (ann, id) = (room.enroll("Ann"), room.student_id("Ann"))
    _ = room.teacher.send(room.extend("Ann", 3))
    expect room.teacher.send(room.extend("Ann", 5)) fails e and e.code == "changed_elsewhere"
    for is_removed in [true, false] {
      room.teacher.send(Server.roster.set_removed(room.id, id, is_removed))
    }

    expect room.reading(ann).extension == 3
  })
}

test "a copy has no extensions, and stays as it was when the original is deleted" {
  play(() => {
    room = Classroom.scheduled()
    ann = room.enroll("Ann")
    room.add_break(march_break(3, 4))
    _ = room.teacher.send(room.extend("Ann", 3))
    april_16 = march(31 + 16)
    copy_id = room.teacher.send(Server.classes.reuse(room.id, "Period 5", april_16))
    copied = Classroom { ..room, id: copy_id }
    _ = ann.send(Server.classes.join(copied.code()))
    before = copied.reading(ann)
    expect before.extension is none and room.reading(ann).extension == 3
    expect before.schedule.checkpoints == [by_march(80, 31 + 2), by_march(140, 31 + 9)]

    seen = Seen.of(room.teacher.send(Server.class_settings.contents(room.id)))
    room.teacher.send(Server.class_settings.delete(room.id, seen))
    expect stored_rows("extensions").is_empty() and stored_rows("classes").size == 1
    expect copied.reading(ann) == before
  })
}
