// How fast a student has to read to meet each checkpoint, and how far behind they are.
import time
import ./pages { Span }
import ./reading_days
import ./schedule { Checkpoint, Plan }

pub type Status = reached | missed | to_come

// What one checkpoint asks of a student. `days_left` are the reading days, from today.
pub data Goal { checkpoint: Checkpoint, pages_left: Int, days_left: Int, status: Status }

// `due` is for pages that have no reading day left before their date.
pub type Pace = finished | overdue | due(goal: Goal) | daily(pages: Int, goal: Goal)

pub spec fn unlogged_to(spans: [Span], last: Int) -> Int {
  range_list(1, last + 1).count(page => not pages.is_logged(spans, page))
}

pub spec fn Goal.is_true_of(self, spans: [Span], plan: Plan, today: time.Date) -> Bool {
  is_read = every page in 1..=@checkpoint.page { pages.is_logged(spans, page) }
  @pages_left == unlogged_to(spans, @checkpoint.page)
    and @days_left == today.through(@checkpoint.date).count(date => not plan.days_off.has(date))
    and (@pages_left == 0) == is_read
    and (@status is :reached) == is_read
    and (@status is :missed) == (not is_read and @checkpoint.date < today)
}

// One for each checkpoint, including the final one.
pub fn goals(spans: [Span], plan: Plan, today: time.Date) -> List<Goal> {
  claim result.map(goal => goal.checkpoint) == plan.checkpoints + [plan.final]
  claim every goal in result { goal.is_true_of(spans, plan, today) }

  plan.all().map(checkpoint => goal_for(checkpoint, spans, plan, today))
}

fn goal_for(checkpoint: Checkpoint, spans: [Span], plan: Plan, today: time.Date) -> Goal {
  claim result.checkpoint == checkpoint and result.is_true_of(spans, plan, today)

  pages_left = checkpoint.page - pages.count_read(spans, checkpoint.page)
  unmet: Status = if checkpoint.date < today { :missed } else { :to_come }
  Goal {
    checkpoint,
    pages_left,
    days_left: reading_days.count(today, checkpoint.date, plan.days_off),
    status: if pages_left == 0 { :reached } else { unmet },
  }
}

// Whether this many pages on each reading day are enough, if the goal is still to be met.
pub spec fn Goal.is_met_by(self, daily: Int) -> Bool {
  @status is not :to_come or daily * @days_left >= @pages_left
}

// `goals` are in order of their dates.
pub fn needed(goals: [Goal]) -> Pace {
  claim (result is :finished) == every goal in goals { goal.status is :reached }
  claim (result is :finished | :overdue) == every goal in goals { goal.status is not :to_come }

  spec stuck = goals.first_where(goal => goal.status is :to_come and goal.days_left <= 0)
  claim (result is :due(_)) == (stuck is not none)
  claim if result is :due(named) { stuck == named }

  // A student who keeps to the pace is late for nothing, and isn't asked for a page a day more than
  // it takes. It's named for the first checkpoint that they'd miss with one fewer.
  claim if result is :daily(pages, named) {
    (every goal in goals { goal.is_met_by(pages) })
      and goals.first_where(goal => not goal.is_met_by(pages - 1)) == named
  }

  var pace: Pace = if goals.all(goal => goal.status is :reached) { :finished } else { :overdue }
  for done, goal in goals {
    invariant every it in goals[..done] { it.status is not :to_come or it.days_left > 0 }
    invariant match pace {
      :daily(most, named) => (every it in goals[..done] { it.is_met_by(most) })
        and goals[..done].first_where(it => not it.is_met_by(most - 1)) == named
      :due(_) => false
      else => (every it in goals[..done] { it.status is not :to_come })
        and (pace is :finished) == every it in goals { it.status is :reached }
    }

    if goal.status is not :to_come { continue }
    if goal.days_left <= 0 { return :due(goal) }
    pages = goal.pages_left.ceil_div(goal.days_left)
    if pace is :daily(most, _) and most >= pages { continue }
    pace = :daily(pages, goal)
  }

  pace
}

// The unlogged pages up to the latest checkpoint that has passed.
pub fn pages_behind(spans: [Span], plan: Plan, today: time.Date) -> Int {
  claim result == match (plan.checkpoints + [plan.final]).last_where(it => it.date < today) {
    some(latest) => unlogged_to(spans, latest.page)
    none => 0
  }

  // Nobody is called behind unless they still lack a page whose date has passed.
  claim result == 0 or any it in plan.checkpoints + [plan.final] {
    it.date < today and any page in 1..=it.page { not pages.is_logged(spans, page) }
  }

  page = plan.all().last_where(checkpoint => checkpoint.date < today)?.page else return 0
  page - pages.count_read(spans, page)
}

// Whether `now` has the same pages as `was`, and no date is earlier.
pub spec fn are_no_earlier(now: [Checkpoint], was: [Checkpoint]) -> Bool {
  now.size == was.size
    and every i in 0..was.size { now[i].page == was[i].page and now[i].date >= was[i].date }
}

pub proof fn later_dates_add_no_pages_behind(
  spans: [Span],
  now: Plan,
  was: Plan,
  today: time.Date,
) {
  spec all = was.checkpoints + [was.final]

  require are_no_earlier(now.checkpoints + [now.final], all)
  require every j in 0..all.size {
    every i in 0..j { all[i].page <= all[j].page }
  }

  claim pages_behind(spans, now, today) <= pages_behind(spans, was, today)

  if (now.checkpoints + [now.final]).last_where(it => it.date < today) is some(nearer) {
    prove all.last_where(it => it.date < today) is some(further) and nearer.page <= further.page
    if all.last_where(it => it.date < today) is some(further) {
      range_list_join(1, nearer.page + 1, further.page + 1)
    }
  }
}
