// One student's reading, as their teacher sees it.
import avatar { Avatar }
import router
import widgets/dialog
import ../../src/classes
import ../../src/roster
import ./class_layout { ClassLayout }
import ./log_list { LogList }
import ./progress { Figures, Progress }
import ./strip { BookStrip }
import ./today
import ./words

view StudentScreen(class_id: Text, id: Text) at "/teach/{class_id}/students/{id}" in ClassLayout {
  live taught = await Server.classes.taught(class_id)
  live student = await Server.roster.one(class_id, id)
  live standing = Progress(@student.spans, @taught.assignment, today.date)

  <title>{@student.name}</title>
  <div class="row">
    <Avatar name={@student.name}/>
    <h2>{@student.name}</h2>
    if @student.is_removed {
      <span class="badge warning">"Removed"</span>
    } else {
      <button class="ghost end" on.click={await remove(class_id, id, @student.name)}>
        "Remove from class"
      </button>
    }
  </div>
  <div class="card stack panel">
    <Figures progress={@standing} assignment={@taught.assignment}/>
    <BookStrip spans={@student.spans} length={@taught.assignment.length}/>
    if not @standing.gaps.is_empty() {
      <p>"Skipped {@standing.gaps.map(words.page_range).join(", ")}"</p>
    }
  </div>
  <div class="desk">
    <div class="desk-side stack">
      <h2>"Log"</h2>
      <LogList log={@student.log}/>
    </div>
  </div>
}

fn remove(class_id: Str, student_id: Str, name: Str) {
  detail = "They'll lose the book and its questions, and won't count toward discussion. Their work is kept, in case you let them back in."
  if await dialog.confirm(
    "Remove {name}?",
    detail: detail,
    accept: "Remove",
    is_destructive: true,
  ) {
    await Server.roster.set_removed(class_id, student_id, true)
    router.push("/teach/{class_id}/students")
  }
}
