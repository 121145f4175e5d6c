// What a teacher plans between the start of a book and its due date.
import time
import ./book { Assignment, PageNumber }

// The claims and the rules of the saved data have their own figures for these limits, so that one
// slip can't change both.
pub const max_checkpoints = 100
pub const max_breaks = 50

// A teacher's dates have to be in these years, which catches most that are mistyped.
pub const first_year = 2000
pub const last_year = 2099

pub fn is_in_allowed_years(date: time.Date) -> Bool { first_year <= date.year <= last_year }

// Every page through `page` is to be read by the end of `date`.
pub data Checkpoint { page: PageNumber, date: time.Date }

// The book's last page and its due date, which end every class's schedule but aren't saved in it.
pub fn final_checkpoint(book: Assignment) -> Checkpoint {
  Checkpoint { page: book.length, date: book.due }
}

pub type Weekday = monday | tuesday | wednesday | thursday | friday | saturday | sunday

// The days from `first` through `last`.
pub data Break { first: time.Date, last: time.Date }

// Every other day is a reading day. `breaks` may overlap.
pub data DaysOff { weekdays: List<Weekday> = [], breaks: List<Break> = [] }

pub fn DaysOff.has(self, date: time.Date) -> Bool {
  @weekdays.any(day => Int(day) + 1 == date.weekday())
    or @breaks.any(it => it.first <= date <= it.last)
}

pub fn DaysOff.is_empty(self) -> Bool { @weekdays.is_empty() and @breaks.is_empty() }

// `checkpoints` are in order, and leave out the final one.
pub data Schedule { checkpoints: List<Checkpoint> = [], days_off: DaysOff = DaysOff {} }

// The dates that someone reads by. `final` is the book's last page and their due date.
pub data Plan { checkpoints: List<Checkpoint>, final: Checkpoint, days_off: DaysOff }

// The calendar days that one student is given beyond each of the class's dates.
pub type Extension = Int where 1 <= it <= 60, "Enter a number of days from 1 to 60."

pub fn Plan.new(assignment: Assignment, schedule: Schedule, extension: Extension?) -> Plan {
  spec extra = extension else 0
  claim result.days_off == schedule.days_off
  claim result.final.is_after(Checkpoint { page: assignment.length, date: assignment.due }, extra)
  claim result.checkpoints.size == schedule.checkpoints.size
  claim every i, own in result.checkpoints { own.is_after(schedule.checkpoints[i], extra) }

  // An extension never takes time away, or puts a checkpoint after the student's due date.
  claim result.final.date >= assignment.due
  claim if schedule.checkpoints.all(
    it => it.page < assignment.length and it.date < assignment.due
  ) {
    result.ends_with_final()
  }

  Plan {
    checkpoints: schedule.checkpoints.map(checkpoint => checkpoint.extended(extension)),
    final: final_checkpoint(assignment).extended(extension),
    days_off: schedule.days_off,
  }
}

pub fn Plan.all(self) -> List<Checkpoint> { @checkpoints + [@final] }

pub spec fn Plan.ends_with_final(self) -> Bool {
  every it in @checkpoints { it.page <= @final.page and it.date <= @final.date }
}

// Older data can have a mistyped due date that's within 60 days of this.
const calendar_end = time.Date { year: 9999, month: 12, day: 31 }

spec fn Checkpoint.is_after(self, original: Checkpoint, days: Int) -> Bool {
  @page == original.page
    and time.days_between(original.date, @date)
      == min(days, time.days_between(original.date, calendar_end))
}

fn Checkpoint.extended(self, extension: Extension?) -> Checkpoint {
  days = extension else return self
  Checkpoint { page: @page, date: @date.plus_days(days) else calendar_end }
}
