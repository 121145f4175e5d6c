import ./pages { spans_of }
import ./schedule { DaysOff, by_march, march }

test "a student with a gap, who has missed a checkpoint" {
  plan = Plan { checkpoints: [by_march(80, 5)], final: by_march(200, 19), days_off: DaysOff {} }
  figures = Progress(spans_of([(1, 20), (11, 30), (41, 100)]), plan, march(10))
  expect figures.reached == 30 and figures.gaps == spans_of([(31, 40)])
  expect (figures.pages_read, figures.pages_left, figures.pages_behind) == (90, 110, 10)
  expect figures.pace is :daily(11, _)
}
