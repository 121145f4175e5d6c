// A bar for each student, as long as what they've read with no gaps, and a line at the safe page.
import ../../share/book { PageNumber }
import ../../share/pages
import ../../src/roster { ClassMember }
import ./names
import ./strip { percent }
import ./words

pub view ClassChart(members: List<ClassMember>, safe_page: Int, length: PageNumber) {
  live there = members.count(member => {
    if safe_page == 0 {
      pages.has_started(member.spans, length)
    } else {
      member.reached >= safe_page
    }
  })

  live milestone = if safe_page == 0 { "started" } else { "reached page {safe_page}" }

  <figure class="class-chart">
    <div
      class="bars"
      role="img"
      aria-label="How far each student has read with no gaps"
      style.--lanes={members.size}
    >
      for member in members {
        <div
          class="lane"
          data-tip="{names.in_text(member.name)}: {words.place(member.reached, member.spans, length)}"
        >
          <div
            class="bar"
            class.short={member.reached < safe_page}
            style.width="{percent(member.reached, length)}%"
          ></div>
        </div>
      }
      <span class="safe-line" style.left="{percent(safe_page, length)}%"></span>
    </div>
    <figcaption>
      <span>"1"</span>
      <span class="caption">
        "One bar for each student. {@there} of {members.size} {@milestone}."
      </span>
      <span>{length}</span>
    </figcaption>
  </figure>
}
