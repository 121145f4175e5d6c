// One student's reading and answers, as their teacher sees it.
import avatar { Avatar }
import icons { Icon }
import router
import widgets/dialog
import ../../share/progress { Progress }
import ../../share/schedule { Plan }
import ../../src/classes
import ../../src/responses { StudentWork }
import ../../src/roster
import ./class_layout { ClassLayout }
import ./extension_form { ExtensionForm }
import ./figures { Figures }
import ./log_list { LogList }
import ./my_schedule { CheckpointFlags, ScheduleList }
import ./names { Name }
import ./response { ResponseBody }
import ./strip { BookStrip }
import ./today
import ./words

view StudentScreen(class_id: Text, id: Text) at "/teach/{class_id}/students/{id}" in ClassLayout {
  live taught = await Server.classes.taught(class_id)
  live student = await Server.roster.one(class_id, id)
  live all_work = await Server.responses.by_student(class_id, id)
  live plan = Plan(@taught.assignment, @taught.schedule, @student.extension)
  live progress = Progress(@student.spans, @plan, today.date)

  <title>{names.in_text(@student.name)}</title>
  <a class="back" href="/teach/{class_id}/students">
    <Icon name={icons.arrow_left}/>"All students"
  </a>
  <div class="row">
    <Avatar name={@student.name}/>
    <h2><Name name={@student.name}/></h2>
    <span class="muted">{@student.email}</span>
    if @student.is_removed {
      <span class="badge warning">"Removed"</span>
    } else {
      <button class="ghost end" on.click={await remove(class_id, id, @student.name)}>
        "Remove from class"
      </button>
    }
  </div>
  <div class="card stack panel">
    <Figures progress={@progress}/>
    <BookStrip spans={@student.spans} length={@taught.assignment.length}>
      view below() { <CheckpointFlags progress={@progress}/> }
    </BookStrip>
    if not @progress.gaps.is_empty() {
      <p>"Skipped {@progress.gaps.map(words.page_range).join(", ")}"</p>
    }
  </div>
  <div class="desk">
    <div class="desk-side stack panel">
      <ScheduleList progress={@progress} extension={@student.extension}/>
      <ExtensionForm class_id={class_id} student_id={id} extension={@student.extension}/>
    </div>
    <div class="desk-main stack">
      <h2>"Answers"</h2>
      if @all_work.is_empty() { <p class="muted">"You haven't pinned any questions yet."</p> }
      for work in @all_work key work.question.id {
        <WorkCard class_id={class_id} work={work} reached={@progress.reached}/>
      }
    </div>
    <div class="stack">
      <h2>"Log"</h2>
      <LogList log={@student.log}/>
    </div>
  </div>
}

view WorkCard(class_id: Text, work: StudentWork, reached: Int) {
  live details = work.question.details

  <article class="card stack question" tabindex="-1">
    <div class="row">
      <h3 class="eyebrow">"Page {@details.page}"</h3>
      if reached < @details.page {
        <span class="badge end">"Not reached"</span>
      } else if work.response is none {
        <span class="badge warning end">"No answer yet"</span>
      }
    </div>
    <p class="prompt">{@details.text}</p>
    if work.response is some(given) { <ResponseBody class_id={class_id} response={given}/> }
  </article>
}

fn remove(class_id: Str, student_id: Str, name: Str) {
  detail = "They'll lose the book and its questions, and won't count toward discussion. Their work is kept, in case you let them back in."
  if await dialog.confirm(
    "Remove {names.in_text(name)}?",
    detail: detail,
    accept: "Remove",
    is_destructive: true,
  ) {
    await Server.roster.set_removed(class_id, student_id, true)
    router.push("/teach/{class_id}/students")
  }
}
