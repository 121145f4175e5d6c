// How a book is shown wherever it's named.
import locale
import ../../share/book { Assignment }

// A cloth cover, whose color comes from the title so that a book is easy to find again.
pub view Cover(title: Str) {
  live hue = title.bytes.sum(byte => Int(byte)) * 47 % 360

  <div class="cover" aria-hidden="true" style.background-color="hsl({@hue} 38% 31%)">
    <span>{title}</span>
  </div>
}

pub fn length_and_due(assignment: Assignment) -> Text {
  "{assignment.length.with_noun("page", "pages")} · Finish by {locale.date(assignment.due)}"
}
