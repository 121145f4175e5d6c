// The book drawn as a strip, from its first page to its last.
import ../../share/book { PageNumber }
import ../../share/pages { Mark, Span, Stretch }
import ./words

table label_of(mark: Mark) -> Str {
  :read   => "Read"
  :reread => "Reread"
  :gap    => "Gap"
  :ahead  => "Still to come"
}

fn describe(stretch: Stretch) -> Text {
  "{label_of(stretch.mark)}: {words.page_range(stretch.pages)}"
}

// How much of the strip's width this many pages take.
pub fn percent(page_count: Int, length: PageNumber) -> F64 { F64(page_count) * 100.0 / F64(length) }

pub view Strip(spans: List<Span>, length: PageNumber) {
  live stretches = pages.stretches(spans, length)

  <div class="strip" role="img" aria-label={@stretches.map(describe).join(". ")}>
    for stretch in @stretches key stretch.pages.first {
      <span
        class="mark-{stretch.mark.name}"
        style.--start="{percent(stretch.pages.first - 1, length)}%"
        style.width="{percent(stretch.pages.size(), length)}%"
        data-tip={describe(stretch)}
      ></span>
    }
  </div>
}

// A tall strip, with a ribbon where the pages without gaps end. `children` go along its top,
// and `below` along its foot.
pub view BookStrip(spans: List<Span>, length: PageNumber, children: view(), below: view()) {
  live reached = pages.reached(spans, length)

  <div class="book-strip">
    children()
    <div class="pages">
      <Strip spans={spans} length={length}/>
      <span class="ribbon" style.left="{percent(@reached, length)}%"></span>
    </div>
    below()
    <div class="scale" aria-hidden="true">
      <span>"1"</span>
      <ul class="legend">
        for mark in Mark.all { <li><i class="mark-{mark.name}"></i>{label_of(mark)}</li> }
      </ul>
      <span>{length}</span>
    </div>
  </div>
}
