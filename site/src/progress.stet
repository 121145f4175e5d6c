// Where one student stands, as they and their teacher both see it.
import locale
import time
import ../../share/book { Assignment }
import ../../share/pace { Pace }
import ../../share/pages { Span }
import ./words

pub data Progress {
  reached: Int,
  pages_read: Int,
  pages_left: Int,
  days_left: Int,
  pace: Pace,
  gaps: List<Span>,
}

pub fn Progress.new(spans: [Span], assignment: Assignment, today: time.Date) -> Progress {
  spec unread = range_list(1, assignment.length + 1).count(page => not pages.is_logged(spans, page))
  spec days = today.through(assignment.due).size
  claim result.pages_left == unread and result.pages_read == assignment.length - unread
  claim result.days_left == days
  claim result.reached == pages.reached(spans, assignment.length)
  claim result.gaps == pages.gaps(spans, assignment.length)

  // Nobody is told that they've finished while a page is unread, or that they're late too soon.
  claim (result.pace is :finished)
    == every page in 1..=assignment.length { pages.is_logged(spans, page) }
  claim (result.pace is :overdue) == (unread > 0 and today > assignment.due)
  claim if result.pace is :daily(count) { count * days >= unread > (count - 1) * days }

  pages_read = pages.count_read(spans, assignment.length)
  pages_left = assignment.length - pages_read
  days_left = pace.days_left(today, assignment.due)
  Progress {
    reached: pages.reached(spans, assignment.length),
    pages_read,
    pages_left,
    days_left,
    pace: pace.needed(pages_left, days_left),
    gaps: pages.gaps(spans, assignment.length),
  }
}

pub fn Progress.pace_text(self) -> Text {
  match @pace {
    :finished => "Finished"
    :overdue => "{words.page_count(@pages_left)} overdue"
    :daily(count) => "{words.page_count(count)} a day"
  }
}

pub view Figures(progress: Progress, assignment: Assignment) {
  <dl class="figures">
    <div class="pace">
      <dt class="eyebrow">
        if progress.pace is :daily(_) { "To finish on time" } else { "Pace" }
      </dt>
      <dd
        class="figure"
        class.danger={progress.pace is :overdue}
        class.success={progress.pace is :finished}
      >
        {progress.pace_text()}
      </dd>
      <dd class="muted">{pace_note(progress, assignment.due)}</dd>
    </div>
    <div class="pages-read">
      <dt class="eyebrow">"Pages read"</dt>
      <dd class="figure">"{progress.pages_read} of {assignment.length}"</dd>
      <dd class="muted">"{progress.pages_read * 100 / assignment.length}% of the book"</dd>
    </div>
    <div class="bookmark">
      <dt class="eyebrow">"Bookmark"</dt>
      <dd class="figure">
        if progress.reached == 0 { "The cover" } else { "Page {progress.reached}" }
      </dd>
      <dd class="muted">
        if progress.reached == 0 { "Page 1 isn't logged yet" } else { "No gaps up to here" }
      </dd>
    </div>
  </dl>
}

fn pace_note(progress: Progress, due: time.Date) -> Text {
  match progress.pace {
    :finished => "Every page is logged"
    :overdue => "The book was due {locale.date(due, :month_and_day)}"
    :daily(_) if progress.days_left == 1 => "Today is the last day"
    :daily(_) => "{progress.pages_left} to go in {progress.days_left} days, counting today"
  }
}
