// What a student's logged ranges add up to. They may overlap, skip pages and come in any order.
import ./book { PageNumber }

// The pages from `first` through `last`.
pub data Span { first: Int, last: Int } where 1 <= first <= last

pub fn Span.has(self, page: Int) -> Bool { @first <= page <= @last }

pub fn Span.size(self) -> Int { @last - @first + 1 }

pub spec fn is_logged(spans: [Span], page: Int) -> Bool {
  any span in spans { span.first <= page <= span.last }
}

// Says whether each page up to `last` is logged, at the index that's its number. A log can have
// more ranges than its book has pages, so this doesn't search them for each page.
fn logged_pages(spans: [Span], last: PageNumber) -> List<Bool> {
  claim result.size == last + 1
  claim every page in 0..=last { result[page] == is_logged(spans, page) }

  ends = furthest_ends(spans, last)
  var logged = List<Bool>(), covered_to = -1
  for page in 0..=last {
    invariant every span in spans { span.first >= page or span.last <= covered_to }
    invariant covered_to == -1
      or any span in spans { span.first < page and span.last == covered_to }

    covered_to = max(covered_to, ends[page])
    logged.push(page <= covered_to)
  }

  logged
}

// For each page, where the longest range that starts on it ends, or -1 if none does.
fn furthest_ends(spans: [Span], last: PageNumber) -> List<Int> {
  claim result.size == last + 1
  claim every span in spans { span.first > last or span.last <= result[span.first] }
  claim every page in 0..=last {
    result[page] == -1 or any span in spans { span.first == page and span.last == result[page] }
  }

  var ends = List.filled(last + 1, -1)
  for span in spans {
    if span.first <= last and span.last > ends[span.first] { ends[span.first] = span.last }
  }

  ends
}

// The page that a student has reached with no gaps, which is 0 until they've logged the first.
pub fn reached(spans: [Span], length: PageNumber) -> Int {
  claim 0 <= result <= length
  claim every page in 1..=result { is_logged(spans, page) }
  claim result == length or not is_logged(spans, result + 1)

  logged = logged_pages(spans, length)
  for page in 1..=length {
    if not logged[page] { return page - 1 }
  }

  length
}

// How many of the pages from 1 through `last` have been logged. Each counts once.
pub fn count_read(spans: [Span], last: PageNumber) -> Int {
  claim result == range_list(1, last + 1).count(page => is_logged(spans, page))
  claim 0 <= result <= last
  claim (result == last) == every page in 1..=last { is_logged(spans, page) }

  logged = logged_pages(spans, last)
  var count = 0
  for page in 1..=last {
    if logged[page] { count += 1 }
  }

  count
}

pub fn has_started(spans: [Span], length: PageNumber) -> Bool {
  claim result == any page in 1..=length { is_logged(spans, page) }

  prove every span in spans { is_logged(spans, span.first) }
  spans.any(span => span.first <= length)
}

// A gap is an unread page that has a read one somewhere after it.
pub type Mark = read | reread | gap | ahead

// Pages in a row that have the same mark.
pub data Stretch { pages: Span, mark: Mark }

pub spec fn is_gap(spans: [Span], page: Int, length: Int) -> Bool {
  not is_logged(spans, page) and any later in page + 1..=length { is_logged(spans, later) }
}

// What each mark tells a student about a page.
spec fn Mark.is_true_of(self, spans: [Span], page: Int, length: Int) -> Bool {
  times = spans.count(span => span.first <= page <= span.last)
  match self {
    :read => times == 1
    :reread => times > 1
    :gap => is_gap(spans, page, length)
    :ahead => every later in page..=length { not is_logged(spans, later) }
  }
}

// Cuts the whole book into stretches, in order.
pub fn stretches(spans: [Span], length: PageNumber) -> List<Stretch> {
  // They run from the first page to the last, and none is left out or drawn twice.
  claim result.first()?.pages.first == 1 and result.last()?.pages.last == length
  claim every stretch in result { stretch.pages.last <= length }
  claim every i in 1..result.size {
    result[i].pages.first == result[i - 1].pages.last + 1 and result[i].mark != result[i - 1].mark
  }

  claim every page in 1..=length {
    any stretch in result { stretch.pages.has(page) }
  }

  claim every stretch in result {
    every page in stretch.pages.first..=stretch.pages.last {
      stretch.mark.is_true_of(spans, page, length)
    }
  }

  var found = List<Stretch>()
  for page in 1..=length {
    mark = mark_of(spans, page, length)
    if found.last()?.mark == mark {
      found[found.size - 1].pages.last = page
    } else {
      found.push(Stretch { pages: Span { first: page, last: page }, mark })
    }
  }

  found
}

// A range can lie past the end of the book, if the teacher has corrected its length since.
fn mark_of(spans: [Span], page: Int, length: Int) -> Mark {
  claim result.is_true_of(spans, page, length)

  prove every span in spans { is_logged(spans, span.first) }
  match spans.count(span => span.has(page)) {
    0 => if spans.any(span => page < span.first <= length) { :gap } else { :ahead }
    1 => :read
    else => :reread
  }
}

pub fn gaps(spans: [Span], length: PageNumber) -> List<Span> {
  claim every page in 1..=length {
    (any gap in result { gap.first <= page <= gap.last }) == is_gap(spans, page, length)
  }

  // So pressing a gap puts a range in the form that can be logged.
  claim every gap in result { gap.last <= length }

  stretches(spans, length).filter(stretch => stretch.mark is :gap).map(stretch => stretch.pages)
}

// The gap that holds a student's bookmark back. This doesn't search the log for each page, as
// `gaps` does, so it suits a whole class.
pub fn first_gap(spans: [Span], length: PageNumber) -> Span? {
  claim (result is none) == every page in 1..=length { not is_gap(spans, page, length) }
  claim if result is some(gap) {
    (every page in 1..gap.first { is_logged(spans, page) })
      and (every page in gap.first..=gap.last { is_gap(spans, page, length) })
      and is_logged(spans, gap.last + 1)
  }

  first = reached(spans, length) + 1
  resumed = try spans.map(span => span.first).filter(page => first < page <= length).min()
  prove is_logged(spans, resumed) and is_gap(spans, first, length)
  Span { first, last: resumed - 1 }
}

// The first unread page after the latest range, or else the first of all. It's none if all are
// read.
pub fn next_page(spans: [Span], length: PageNumber) -> Int? {
  claim (result is none) == every page in 1..=length { is_logged(spans, page) }
  claim if result is some(page) { 1 <= page <= length and not is_logged(spans, page) }

  for page in (spans.last()?.last else 0) + 1..=length {
    if not spans.any(span => span.has(page)) { return page }
  }

  bookmark = reached(spans, length)
  if bookmark < length { bookmark + 1 } else { none }
}
