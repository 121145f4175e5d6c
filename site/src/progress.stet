// Where one student stands, as they and their teacher both see it.
import time
import ../../share/pace { Goal, Pace }
import ../../share/pages { Span }
import ../../share/schedule { Checkpoint, Plan }
import ./words

pub data Progress {
  plan: Plan,
  today: time.Date,
  reached: Int,
  pages_read: Int,
  pages_left: Int,
  pages_behind: Int,
  goals: List<Goal>,
  pace: Pace,
  gaps: List<Span>,
}

pub fn Progress.new(spans: [Span], plan: Plan, today: time.Date) -> Progress {
  spec unread = pace.unlogged_to(spans, plan.final.page)
  claim result.plan == plan
  claim result.pages_left == unread and result.pages_read == plan.final.page - unread
  claim result.pages_behind == pace.pages_behind(spans, plan, today)
  claim result.goals == pace.goals(spans, plan, today) and result.pace == pace.needed(result.goals)
  claim result.reached == pages.reached(spans, plan.final.page)
  claim result.gaps == pages.gaps(spans, plan.final.page)

  // Nobody is told that they've finished while a page is unread, or that they're late too soon.
  claim if plan.ends_with_final() {
    (result.pace is :finished) == every page in 1..=plan.final.page { pages.is_logged(spans, page) }
  }

  claim if plan.ends_with_final() {
    (result.pace is :overdue) == (unread > 0 and today > plan.final.date)
  }

  // The pace is enough for each checkpoint that's still to come, and one fewer wouldn't be.
  claim if result.pace is :daily(count, _) {
    (every it in plan.all() { it.date < today or is_enough(count, it, spans, plan, today) })
      and any it in plan.all() {
        it.date >= today and not is_enough(count - 1, it, spans, plan, today)
      }
  }

  length = plan.final.page
  pages_read = pages.count_read(spans, length)
  goals = pace.goals(spans, plan, today)
  Progress {
    plan,
    today,
    reached: pages.reached(spans, length),
    pages_read,
    pages_left: length - pages_read,
    pages_behind: pace.pages_behind(spans, plan, today),
    pace: pace.needed(goals),
    goals,
    gaps: pages.gaps(spans, length),
  }
}

spec fn is_enough(
  daily: Int,
  goal: Checkpoint,
  spans: [Span],
  plan: Plan,
  today: time.Date,
) -> Bool {
  days = today.through(goal.date).count(date => not plan.days_off.has(date))
  daily * days >= pace.unlogged_to(spans, goal.page)
}

pub fn Progress.pace_text(self) -> Text {
  match @pace {
    :finished => "Finished"
    :overdue => "{words.page_count(@pages_left)} overdue"
    :due(goal) => "{words.page_count(goal.pages_left)} due by {words.day(goal.checkpoint.date)}"
    :daily(count, _) => "{words.page_count(count)} a day"
  }
}

// Gives "page 80 by Mar 5" for a daily pace, unless the book's end is the only checkpoint.
pub fn Progress.aim(self) -> Text? {
  :daily(_, goal) = @pace else return none
  if @plan.checkpoints.is_empty() { none } else { words.checkpoint(goal.checkpoint) }
}

// Pages that show as overdue aren't given a second time.
pub fn Progress.behind_text(self) -> Text? {
  if @pages_behind == 0 or @pace is :overdue { return none }
  "{words.page_count(@pages_behind)} behind"
}

pub view Figures(progress: Progress) {
  live length = progress.plan.final.page

  <dl class="figures">
    <div class="pace">
      <dt class="eyebrow">
        if progress.aim() is some(aim) {
          "To reach {aim}"
        } else if progress.pace is :daily(_, _) {
          "To finish on time"
        } else {
          "Pace"
        }
      </dt>
      <dd
        class="figure"
        class.danger={progress.pace is :overdue}
        class.success={progress.pace is :finished}
      >
        {progress.pace_text()}
      </dd>
      <dd class="muted">{pace_note(progress)}</dd>
      if progress.behind_text() is some(behind) {
        <dd><span class="badge warning">{behind}</span></dd>
      }
    </div>
    <div class="pages-read">
      <dt class="eyebrow">"Pages read"</dt>
      <dd class="figure">"{progress.pages_read} of {@length}"</dd>
      <dd class="muted">"{progress.pages_read * 100 / @length}% of the book"</dd>
    </div>
    <div class="bookmark">
      <dt class="eyebrow">"Bookmark"</dt>
      <dd class="figure">
        if progress.reached == 0 { "The cover" } else { "Page {progress.reached}" }
      </dd>
      <dd class="muted">
        if progress.reached == 0 { "Page 1 isn't logged yet" } else { "No gaps up to here" }
      </dd>
    </div>
  </dl>
}

fn pace_note(progress: Progress) -> Text {
  Progress { plan, today, .. } = progress
  match progress.pace {
    :finished => "Every page is logged"
    :overdue => "The book was due {words.day(plan.final.date)}"
    :due(goal) => "No reading day is left to reach page {goal.checkpoint.page}"
    :daily(_, goal) if goal.checkpoint.date == today => "Today is the last day"
    :daily(_, goal) => {
      unit = if plan.days_off.is_empty() { "day" } else { "reading day" }
      when = if plan.days_off.has(today) { ". Today is a day off" } else { ", counting today" }
      "{goal.pages_left} to go in {goal.days_left.with_noun(unit, "{unit}s")}{when}"
    }
  }
}
