// A table of a class's students, for their teacher.
import fields
import extra/data_table
import widgets/relative_time { RelativeTime }
import ../../share/book { max_pages }
import ../../share/pages { Span }
import ../../share/progress { Progress }
import ../../share/schedule { Extension, Plan }
import ../../src/classes { TaughtClass }
import ../../src/roster { ClassMember }
import ./class_layout { ClassLayout }
import ./names { Name }
import ./pace_words
import ./strip { Strip }
import ./today
import ./words

// Enough for a whole class.
const rows_at_first = 50

data StudentRow {
  id: Text,
  name: Text,
  extension: Extension?,
  spans: List<Span>,
  reached: Int,
  pages_read: Int,
  urgency: Int,
  pace: Text,
  aim: Text?,
  pages_behind: Int,
  answer_count: Int,
  last_logged_at: Moment?,
  crossed_out_count: Int,
}

StudentRow is fields.Fields

fn StudentRow.new(member: ClassMember, progress: Progress) -> StudentRow {
  StudentRow {
    id: member.id,
    name: member.name,
    extension: member.extension,
    spans: member.spans,
    reached: member.reached,
    pages_read: progress.pages_read,
    urgency: urgency_of(progress),
    pace: pace_words.headline(progress),
    aim: pace_words.aim(progress),
    pages_behind: progress.pages_behind,
    answer_count: member.answer_count,
    last_logged_at: member.last_logged_at,
    crossed_out_count: member.crossed_out_count,
  }
}

// A column sorts by one number. This orders paces by their kind, then by the pages that they show,
// and then by all the pages that are left.
fn urgency_of(progress: Progress) -> Int {
  (kind, shown) = match progress.pace {
    :finished => (0, 0)
    :daily(count, _) => (1, count)
    :due(goal) => (2, goal.pages_left)
    :overdue => (3, progress.pages_left)
  }

  base = max_pages + 1
  (kind * base + shown) * base + progress.pages_left
}

view StudentsScreen(class_id: Text) at "/teach/{class_id}/students" in ClassLayout {
  live taught = await Server.classes.taught(class_id)
  live members = await Server.roster.members(class_id)
  live removed = await Server.roster.removed(class_id)

  <StudentTable taught={@taught} members={@members}/>
  if not @removed.is_empty() {
    <div class="stack short-form">
      <h2>"Removed from the class"</h2>
      <ul class="list">
        for student in @removed {
          <li>
            <div>
              <a href="/teach/{class_id}/students/{student.id}"><Name name={student.name}/></a>
            </div>
            <button
              class="small"
              aria-label="Let {student.name} back in"
              on.click={await Server.roster.set_removed(class_id, student.id, false)}
            >
              "Let back in"
            </button>
          </li>
        }
      </ul>
    </div>
  }
}

view StudentTable(taught: TaughtClass, members: List<ClassMember>) {
  var query = data_table.Query { page_size: rows_at_first }
  live rows = members.map(member => {
    plan = Plan(taught.assignment, taught.schedule, member.extension)
    StudentRow(member, Progress(member.spans, plan, today.date))
  })

  live columns = [
    data_table.column("name", "Student"),
    data_table.column("strip", "The book", width: 320, has_data: false),
    data_table.column("reached", "No gaps to", searchable: false),
    data_table.column("pages_read", "Pages read", searchable: false),
    data_table.column("urgency", "Pace needed", searchable: false),
    data_table.column("pages_behind", "Pages behind", searchable: false),
    data_table.column("answer_count", "Answers", searchable: false),
    data_table.column("last_logged_at", "Last logged", searchable: false),
  ]
  live table = data_table.table(
    @rows,
    row => row.id,
    @columns,
    @query,
    default_sort: "name",
    on.query: @query = value,
  )

  if not members.is_empty() { <data_table.Search table={@table} label="Find a student"/> }
  <data_table.Table table={@table} label="Students' progress" empty="Nobody has joined yet">
    view cell(row, field) {
      match field {
        "name" => {
          <a class="row-link" href="/teach/{taught.id}/students/{row.id}">
            <Name name={row.name}/>
          </a>
          if row.extension is some(days) {
            <div><small class="muted">{words.extra_days(days)}</small></div>
          }
        }
        "strip" => <Strip spans={row.spans} length={taught.assignment.length}/>
        "urgency" => {
          "{row.pace}"
          if row.aim is some(aim) { <div><small class="muted">"for {aim}"</small></div> }
        }
        "last_logged_at" => if row.last_logged_at is some(moment) {
          <RelativeTime at={moment} is_past={true}/>
          if row.crossed_out_count > 0 {
            <div><small class="muted">"{row.crossed_out_count} crossed out"</small></div>
          }
        } else {
          "Never"
        }
        else => "{@table.cell_text(row, field)}"
      }
    }
  </data_table.Table>
  if members.size > rows_at_first { <data_table.Footer table={@table}/> }
}
