// All of one student's figures, as they and their teacher both see them.
import time
import ./pace { Goal, Pace }
import ./pages { Span }
import ./schedule { Checkpoint, Plan }

pub data Progress {
  plan: Plan,
  today: time.Date,
  reached: Int,
  pages_read: Int,
  pages_left: Int,
  pages_behind: Int,
  goals: List<Goal>,
  pace: Pace,
  gaps: List<Span>,
}

pub fn Progress.new(spans: [Span], plan: Plan, today: time.Date) -> Progress {
  spec unread = pace.unlogged_to(spans, plan.final.page)
  claim result.plan == plan
  claim result.pages_left == unread and result.pages_read == plan.final.page - unread
  claim result.pages_behind == pace.pages_behind(spans, plan, today)
  claim result.goals == pace.goals(spans, plan, today) and result.pace == pace.needed(result.goals)
  claim result.reached == pages.reached(spans, plan.final.page)
  claim result.gaps == pages.gaps(spans, plan.final.page)

  // Nobody is told that they've finished while a page is unread, or that they're late too soon.
  claim if plan.ends_with_final() {
    (result.pace is :finished) == every page in 1..=plan.final.page { pages.is_logged(spans, page) }
  }

  claim if plan.ends_with_final() {
    (result.pace is :overdue) == (unread > 0 and today > plan.final.date)
  }

  // The pace is enough for each checkpoint that's still to come, and one fewer wouldn't be.
  claim if result.pace is :daily(count, _) {
    (every it in plan.all() { it.date < today or is_enough(count, it, spans, plan, today) })
      and any it in plan.all() {
        it.date >= today and not is_enough(count - 1, it, spans, plan, today)
      }
  }

  length = plan.final.page
  pages_read = pages.count_read(spans, length)
  goals = pace.goals(spans, plan, today)
  Progress {
    plan,
    today,
    reached: pages.reached(spans, length),
    pages_read,
    pages_left: length - pages_read,
    pages_behind: pace.pages_behind(spans, plan, today),
    pace: pace.needed(goals),
    goals,
    gaps: pages.gaps(spans, length),
  }
}

spec fn is_enough(
  daily: Int,
  goal: Checkpoint,
  spans: [Span],
  plan: Plan,
  today: time.Date,
) -> Bool {
  days = today.through(goal.date).count(date => not plan.days_off.has(date))
  daily * days >= pace.unlogged_to(spans, goal.page)
}
