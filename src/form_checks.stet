// Refusals that more than one form gives. Each is shown at the form's `field`.
import calls
import time
import ../share/book { Assignment, PageNumber }
import ../share/schedule { DaysOff, first_year, last_year, max_breaks }

pub fn check_has_page(book: Assignment, page: PageNumber, field: Str) {
  if page > book.length {
    fail calls.invalid("The book ends at page {book.length}.", field: field)
  }
}

pub fn check_year(date: time.Date, field: Str) {
  claim succeeds == (2000 <= date.year <= 2099)

  if not schedule.is_in_allowed_years(date) {
    fail calls.invalid("Enter a year from {first_year} to {last_year}.", field: field)
  }
}

pub fn check_room_for_break(days_off: DaysOff, field: Str) {
  if days_off.breaks.size >= max_breaks {
    fail calls.invalid("A class can have up to {max_breaks} breaks.", field: field)
  }
}
