// What a teacher plans between the start of a book and its due date.
import time
import ./book { Assignment, PageNumber }

pub const max_checkpoints = 100
pub const max_breaks = 50

// Every page through `page` is to be read by the end of `date`.
pub data Checkpoint { page: PageNumber, date: time.Date }

pub type Weekday = monday | tuesday | wednesday | thursday | friday | saturday | sunday

// The days from `first` through `last`.
pub data Break { first: time.Date, last: time.Date }

// Every other day is a reading day. `breaks` may overlap.
pub data DaysOff { weekdays: List<Weekday> = [], breaks: List<Break> = [] }

pub fn DaysOff.has(self, date: time.Date) -> Bool {
  @weekdays.any(day => Int(day) + 1 == date.weekday())
    or @breaks.any(it => it.first <= date <= it.last)
}

pub fn DaysOff.is_empty(self) -> Bool { @weekdays.is_empty() and @breaks.is_empty() }

// `checkpoints` are in order, and leave out the final one, which is the book's end and due date.
pub data Schedule { checkpoints: List<Checkpoint> = [], days_off: DaysOff = DaysOff {} }

// The dates that someone reads by. `final` is the book's last page and their due date.
pub data Plan { checkpoints: List<Checkpoint>, final: Checkpoint, days_off: DaysOff }

pub fn Plan.new(assignment: Assignment, schedule: Schedule) -> Plan {
  final = Checkpoint { page: assignment.length, date: assignment.due }
  Plan { checkpoints: schedule.checkpoints, final, days_off: schedule.days_off }
}

pub fn Plan.all(self) -> List<Checkpoint> { @checkpoints + [@final] }
