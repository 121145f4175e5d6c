// How a book is shown wherever it's named.
import locale
import ../../share/book { Assignment }
import ./names { Name }

// A cloth cover, whose color comes from the title so that a book is easy to find again.
pub view Cover(title: Str) {
  live hue = title.bytes.sum(byte => Int(byte)) * 47 % 360

  <div class="cover" aria-hidden="true" style.background-color="hsl({@hue} 38% 31%)">
    <span>{title}</span>
  </div>
}

// `children` are the screen's buttons.
pub view BookHeader(assignment: Assignment, teacher_name: Str? = none, children: view()) {
  <div class="book-header">
    <Cover title={assignment.title}/>
    <div class="about">
      <p class="eyebrow">
        <Name name={assignment.class_name}/>
        if teacher_name is some(name) { " · " <Name name={name}/> }
      </p>
      <h1>{assignment.title}</h1>
      <p class="muted">
        if not assignment.author.is_blank() { <Name name={assignment.author}/> " · " }
        {length_and_due(assignment)}
      </p>
    </div>
    <div class="row">children()</div>
  </div>
}

pub fn length_and_due(assignment: Assignment) -> Text {
  "{assignment.length.with_noun("page", "pages")} · Finish by {locale.date(assignment.due)}"
}
