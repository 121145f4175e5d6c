// How a student's pace is put into words.
import ../../share/progress { Progress }
import ./words

// Gives "12 pages a day", or what stands in its place.
pub fn headline(progress: Progress) -> Text {
  match progress.pace {
    :finished => "Finished"
    :overdue => "{words.page_count(progress.pages_left)} overdue"
    :due(goal) => "{words.page_count(goal.pages_left)} due by {words.day(goal.checkpoint.date)}"
    :daily(count, _) => "{words.page_count(count)} a day"
  }
}

// Gives "page 80 by Mar 5" for a daily pace, unless the book's end is the only checkpoint.
pub fn aim(progress: Progress) -> Text? {
  :daily(_, goal) = progress.pace else return none
  if progress.plan.checkpoints.is_empty() { none } else { words.checkpoint(goal.checkpoint) }
}

// Gives "60 to go in 5 reading days, counting today", or another reason for the headline.
pub fn note(progress: Progress) -> Text {
  Progress { plan, today, .. } = progress
  match progress.pace {
    :finished => "Every page is logged"
    :overdue => "The book was due {words.day(plan.final.date)}"
    :due(goal) => "No reading day is left to reach page {goal.checkpoint.page}"
    :daily(_, goal) if goal.checkpoint.date == today => "Today is the last day"
    :daily(_, goal) => {
      unit = if plan.days_off.is_empty() { "day" } else { "reading day" }
      when = if plan.days_off.has(today) { ". Today is a day off" } else { ", counting today" }
      "{goal.pages_left} to go in {goal.days_left.with_noun(unit, "{unit}s")}{when}"
    }
  }
}

// Gives "60 pages behind". Pages that show as overdue aren't given a second time.
pub fn behind(progress: Progress) -> Text? {
  if progress.pages_behind == 0 or progress.pace is :overdue { return none }
  "{words.page_count(progress.pages_behind)} behind"
}
