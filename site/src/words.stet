// How pages are written in a sentence.
import ../../share/pages { Span }

// Gives "7" or "7–12".
pub fn numbers(span: Span) -> Text {
  if span.size() == 1 { "{span.first}" } else { "{span.first}–{span.last}" }
}

// Gives "page 7" or "pages 7–12".
pub fn page_range(span: Span) -> Text {
  if span.size() == 1 { "page {numbers(span)}" } else { "pages {numbers(span)}" }
}

pub fn page_count(count: Int) -> Text { count.with_noun("page", "pages") }
