import ./book { PageNumber }
import ./pages { spans_of }
import ./schedule { DaysOff, Weekday, by_march, march, march_break }

fn only(page: PageNumber, date: time.Date) -> Plan {
  Plan { checkpoints: [], final: Checkpoint { page, date }, days_off: DaysOff {} }
}

fn days_left(today: time.Date, due: time.Date) -> Int {
  goals([], only(1, due), today)[0].days_left
}

fn pace_of(ranges: [(Int, Int)], plan: Plan, day: Int) -> Text {
  match needed(goals(spans_of(ranges), plan, march(day))) {
    :finished => "finished"
    :overdue => "overdue"
    :due(goal) => "{goal.pages_left} due by {goal.checkpoint.date.day}"
    :daily(pages, goal) => "{pages} for {goal.checkpoint.page}"
  }
}

test "today and the due date are both days for reading" {
  expect days_left(march(1), march(10)) == 10
  expect days_left(march(10), march(10)) == 1
  expect days_left(march(each(11, 31)), march(10)) == 0
}

test "the days are counted across a new year and a leap day" {
  new_years_eve = time.Date { year: 2027, month: 12, day: 31 }
  expect days_left(new_years_eve, time.Date { year: 2028, month: 3, day: 1 }) == 1 + 31 + 29 + 1
}

test "the pace is rounded up, even for a date far in the future" {
  expect pace_of([], only(100, march(10)), 1) == "10 for 100"
  expect pace_of([], only(101, march(10)), 1) == "11 for 101"
  expect pace_of([], only(1, time.Date { year: 9999, month: 12, day: 31 }), 1) == "1 for 1"
}

test "a finished book is never overdue" {
  expect pace_of([(1, 1)], only(1, march(10)), 11) == "finished"
  expect pace_of([], only(1, march(10)), 11) == "overdue"
}

fn usual_plan() -> Plan {
  Plan {
    checkpoints: [by_march(80, 5), by_march(140, 12)],
    final: by_march(200, 19),
    days_off: DaysOff { weekdays: [:saturday, :sunday] },
  }
}

test "checkpoints tie once they're rounded up, and the earliest is named" {
  // That's 11.2, 11.6 and 11.7 pages a day.
  expect pace_of([(1, 24)], usual_plan(), 1) == "12 for 80"
}

test "the earliest checkpoint with unlogged pages and no reading day takes the pace's place" {
  var plan = usual_plan()
  plan.days_off.breaks.push(march_break(1, 12))
  expect pace_of([(1, 20)], plan, 1) == "60 due by 5"
  expect pace_of([(1, 90)], plan, 1) == "50 due by 12"
  expect pace_of([(1, 140)], plan, 1) == "12 for 200"
}

type Page = Int where 1 <= it <= 40
type Day = Int where 1 <= it <= 24
type Step = Int where 1 <= it <= 8
type Steps = List<(Step, Step)> where 1 <= it.size <= 5
type FewWeekdays = List<Weekday> where it.size <= 3
type Breaks = List<(Day, Step)> where it.size <= 2

// Reads the lowest unlogged pages on each reading day, and returns the checkpoints that it missed.
fn missed_at(daily: Int, spans: [Span], plan: Plan, today: time.Date) -> List<Checkpoint> {
  var unread = List.filled_by(plan.final.page, i => i + 1), missed = List<Checkpoint>()
  unread.retain(page => not spans.any(span => span.has(page)))
  for date in today.through(plan.final.date) {
    if not plan.days_off.has(date) { unread.remove_range(0, min(daily, unread.size)) }
    missed.append(plan.all().filter(it => it.date == date and unread.any(page => page <= it.page)))
  }

  missed
}

test "reading at the pace meets every checkpoint, and one fewer a day misses the one it names" (
  steps: Steps,
  ranges: List<(Page, Step)>,
  weekdays: FewWeekdays,
  breaks: Breaks,
  day: Day,
) {
  all = List.filled_by(
    steps.size,
    i => by_march(steps[..i + 1].sum(it => it.0), steps[..i + 1].sum(it => it.1)),
  )
  days_off = DaysOff {
    weekdays,
    breaks: breaks.map(((first, days)) => march_break(first, first + days - 1)),
  }

  plan = Plan { checkpoints: all[..all.size - 1], final: all[all.size - 1], days_off }
  spans = ranges.map(((first, size)) => Span { first, last: first + size - 1 })
  today = march(day)
  match needed(goals(spans, plan, today)) {
    :daily(pages, goal) => {
      expect missed_at(pages, spans, plan, today).is_empty()
      expect missed_at(pages - 1, spans, plan, today).first() == goal.checkpoint
    }
    :due(goal) => expect missed_at(plan.final.page, spans, plan, today).first() == goal.checkpoint
    :finished => expect missed_at(0, spans, plan, march(1)).is_empty()
    :overdue => expect today > plan.final.date and pages_behind(spans, plan, today) > 0
  }
}
