// How a whole class stands against its schedule.
import locale
import time
import ../../share/pace
import ../../share/schedule { Plan }
import ../../src/classes { TaughtClass }
import ../../src/roster { ClassMember }
import ./names { Name }
import ./today
import ./words

// This goes by the class's own dates, whatever extensions its students have.
pub view NextCheckpoint(taught: TaughtClass, members: List<ClassMember>) {
  live plan = Plan(taught.assignment, taught.schedule, extension: none)

  <div class="stack next-checkpoint">
    <h2 class="eyebrow">"Next checkpoint"</h2>
    if @plan.all().first_where(checkpoint => checkpoint.date >= today.date) is some(next) {
      there = members.count(member => member.reached >= next.page)
      <p class="next-page">"Page {next.page} by {words.day(next.date)}"</p>
      <p class="muted">"Reached by {there} of {members.size}, with no gaps"</p>
    } else {
      <p class="muted">"None is left. The book was due {words.day(@plan.final.date)}."</p>
    }
  </div>
}

data StudentBehind { key id: Text, name: Text, pages: Int }

// Each goes by their own dates. Those with most pages to make up come first, and then by name.
fn students_behind(
  taught: TaughtClass,
  members: [ClassMember],
  date: time.Date,
) -> List<StudentBehind> {
  var found = List<StudentBehind>()
  for member in members {
    plan = Plan(taught.assignment, taught.schedule, member.extension)
    pages = pace.pages_behind(member.spans, plan, date)
    if pages > 0 {
      found.push(StudentBehind { id: member.id, name: member.name, pages })
    }
  }

  locale.sort_by(edit found, it => it.name)
  found.sorted_by(it => -it.pages)
}

pub view BehindSchedule(taught: TaughtClass, members: List<ClassMember>) {
  live behind = students_behind(taught, members, today.date)

  if @behind.is_empty() {
    <p class="muted">"Nobody is behind."</p>
  } else {
    <h2 class="eyebrow">"Behind schedule"</h2>
    <ul class="list behind-schedule">
      for student in @behind {
        <li>
          <div>
            <a href="/teach/{taught.id}/students/{student.id}"><Name name={student.name}/></a>
          </div>
          <span class="muted">"{words.page_count(student.pages)} behind"</span>
        </li>
      }
    </ul>
  }
}
