// One student's pace, pages read and bookmark.
import ../../share/progress { Progress }
import ./pace_words

pub view Figures(progress: Progress) {
  live length = progress.plan.final.page

  <dl class="figures">
    <div class="pace">
      <dt class="eyebrow">
        if pace_words.aim(progress) is some(aim) {
          "To reach {aim}"
        } else if progress.pace is :daily(_, _) {
          "To finish on time"
        } else {
          "Pace"
        }
      </dt>
      <dd
        class="figure"
        class.danger={progress.pace is :overdue}
        class.success={progress.pace is :finished}
      >
        {pace_words.headline(progress)}
      </dd>
      <dd class="muted">{pace_words.note(progress)}</dd>
      if pace_words.behind(progress) is some(behind) {
        <dd><span class="badge warning">{behind}</span></dd>
      }
    </div>
    <div class="pages-read">
      <dt class="eyebrow">"Pages read"</dt>
      <dd class="figure">"{progress.pages_read} of {@length}"</dd>
      <dd class="muted">"{progress.pages_read * 100 / @length}% of the book"</dd>
    </div>
    <div class="bookmark">
      <dt class="eyebrow">"Bookmark"</dt>
      <dd class="figure">
        if progress.reached == 0 { "The cover" } else { "Page {progress.reached}" }
      </dd>
      <dd class="muted">
        if progress.reached == 0 { "Page 1 isn't logged yet" } else { "No gaps up to here" }
      </dd>
    </div>
  </dl>
}
