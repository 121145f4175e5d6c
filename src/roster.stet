// A class's students, as its teacher sees them.
import server/backend { User }
import ../share/discussion { Quorum }
import ../share/pages { Span }
import ./access { Teacher }
import ./account
import ./state { Class, State }

pub data ClassMember { key id: Text, name: Text, spans: List<Span>, reached: Int }

export query members(user: User, db: State, class_id: Text) -> List<ClassMember> {
  members_of(db, access.teacher(db, user, class_id))
}

// Those who are furthest on come first. Anyone who has been removed is left out.
pub fn members_of(db: State, teacher: Teacher) -> List<ClassMember> {
  found = db.students_in(teacher.class_id, is_removed: false).map(id => member(db, teacher, id))
  found.sorted_by(it => (-it.reached, it.name[..]))
}

fn member(db: State, teacher: Teacher, id: Str) -> ClassMember {
  spans = access.students_log(db, teacher, id).spans()
  reached = pages.reached(spans, teacher.class.assignment.length)
  ClassMember { id, name: account.name_of(db, id), spans, reached }
}

// With none, the teacher waits for everyone, including those who join later.
export mutation set_quorum(user: User, edit db: State, class_id: Text, quorum: Quorum?) {
  teacher = access.teacher(db, user, class_id)
  db.classes.put(class_id, Class { ..teacher.class, quorum })
}
