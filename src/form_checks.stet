// Refusals that more than one form gives. Each is shown at the form's `field`.
import calls
import time
import ../share/book { Assignment, PageNumber }

pub fn check_has_page(book: Assignment, page: PageNumber, field: Str) {
  if page > book.length {
    fail calls.invalid("The book ends at page {book.length}.", field: field)
  }
}

pub fn check_year(date: time.Date, field: Str) {
  claim succeeds == (2000 <= date.year <= 2099)

  if date.year < 2000 or date.year > 2099 {
    fail calls.invalid("Enter a year from 2000 to 2099.", field: field)
  }
}
