// How pages and counts are written in a sentence.
import locale
import time
import ../../share/book { PageNumber }
import ../../share/discussion { Quorum }
import ../../share/pages { Span }
import ../../share/schedule { Break, Checkpoint, Extension, Weekday }

// Gives "7" or "7–12".
pub fn numbers(span: Span) -> Text {
  if span.size() == 1 { "{span.first}" } else { "{span.first}–{span.last}" }
}

// Gives "page 7" or "pages 7–12".
pub fn page_range(span: Span) -> Text {
  if span.size() == 1 { "page {numbers(span)}" } else { "pages {numbers(span)}" }
}

pub fn page_count(count: Int) -> Text { count.with_noun("page", "pages") }

pub fn answer_count(count: Int) -> Text { count.with_noun("answer", "answers") }

pub fn day(date: time.Date) -> Text { locale.date(date, :month_and_day) }

// Gives "Fri, Mar 5, 2027".
pub fn day_in_full(date: time.Date) -> Text {
  "{locale.date(date, :short_weekday)}, {locale.date(date)}"
}

// Gives "page 80 by Mar 5".
pub fn checkpoint(it: Checkpoint) -> Text { "page {it.page} by {day(it.date)}" }

// Gives "Page 80 by Fri, Mar 5, 2027".
pub fn checkpoint_in_full(it: Checkpoint) -> Text { "Page {it.page} by {day_in_full(it.date)}" }

pub fn weekday(it: Weekday) -> Text { locale.weekday_name(Int(it) + 1) }

pub fn break_dates(dates: Break) -> Text {
  Break { first, last } = dates
  if first == last { locale.date(first) } else { "{locale.date(first)} – {locale.date(last)}" }
}

pub fn extra_days(days: Extension) -> Text { days.with_noun("extra day", "extra days") }

// Gives "page 20" or "page 20, skipped pages 21–22", since someone who has skipped a page may have
// read far past their bookmark.
pub fn place(reached: Int, spans: [Span], length: PageNumber) -> Text {
  bookmark = if reached == 0 { "before page 1" } else { "page {reached}" }
  gap = pages.first_gap(spans, length) else return bookmark
  skipped = "skipped {page_range(gap)}"
  if reached == 0 { skipped } else { "{bookmark}, {skipped}" }
}

pub fn safe_pages(safe_page: Int, length: Int) -> Text {
  if safe_page == 0 { return "Nothing yet" }
  if safe_page == length { "The whole book" } else { "Through page {safe_page}" }
}

// Only none is "all", since a number that's as large as the class won't grow with it.
pub fn head_count(chosen: Quorum?, class_size: Int) -> Text {
  match chosen {
    none if class_size == 1 => "your one student"
    none => "all {class_size} students"
    some(number) if number < class_size => "{number} of {class_size} students"
    some(number) if number == class_size => student_count(number)
    some(number) => "{student_count(number)} (the class has {class_size})"
  }
}

fn student_count(count: Int) -> Text { count.with_noun("student", "students") }
