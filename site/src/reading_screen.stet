// A student's screen for one book.
import ../../share/book { Assignment }
import ../../share/pages
import ../../share/progress { Progress }
import ../../share/schedule { Plan }
import ../../src/answers
import ../../src/logs { LoggedRange }
import ../../src/reading
import ./cover { BookHeader }
import ./figures { Figures }
import ./gap_list { GapList }
import ./layout { Shell }
import ./log_form { LogForm }
import ./log_list { LogList }
import ./my_questions { QuestionList, QuestionPins }
import ./my_schedule { CheckpointFlags, ScheduleList }
import ./strip { BookStrip }
import ./today
import ./words

view ReadingScreen(class_id: Text) at "/read/{class_id}" in Shell {
  live mine = await Server.reading.mine(class_id)
  live questions = await Server.answers.mine(class_id)
  live length = @mine.assignment.length
  live plan = Plan(@mine.assignment, @mine.schedule, @mine.extension)
  live progress = Progress(@mine.spans, @plan, today.date)

  <title>{@mine.assignment.title}</title>
  <BookHeader
    assignment={Assignment { ..@mine.assignment, due: @plan.final.date }}
    teacher_name={@mine.teacher_name}
  />
  <div class="card stack panel">
    <Figures progress={@progress}/>
    <BookStrip spans={@mine.spans} length={@length}>
      <QuestionPins questions={@questions} length={@length}/>
      view below() { <CheckpointFlags progress={@progress}/> }
    </BookStrip>
    <GapList gaps={@progress.gaps}/>
  </div>
  <div class="desk">
    <div class="desk-side">
      <LogForm class_id={class_id} next_page={pages.next_page(@mine.spans, @length)}/>
    </div>
    <div class="desk-main stack">
      <QuestionList class_id={class_id} questions={@questions} spans={@mine.spans}/>
    </div>
    <div class="stack panel">
      <ScheduleList progress={@progress} extension={@mine.extension}/>
      <div class="stack">
        <h2>"Your log"</h2>
        <LogList log={@mine.log}>
          view buttons(entry) { <CrossOutButton class_id={class_id} entry={entry}/> }
        </LogList>
      </div>
    </div>
  </div>
}

view CrossOutButton(class_id: Text, entry: LoggedRange) {
  live verb = if entry.is_crossed_out { "Restore" } else { "Cross out" }

  <button
    class="ghost small"
    aria-label="{@verb} {words.page_range(entry.pages)}"
    on.click={await Server.logs.set_crossed_out(class_id, entry.position, not entry.is_crossed_out)}
  >
    {@verb}
  </button>
}
