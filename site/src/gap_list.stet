// The pages that a student has skipped. Pressing a gap puts it in the form, ready to log.
import form_state
import ../../share/pages { Span }
import ./words

pub view GapList(gaps: List<Span>) {
  if not gaps.is_empty() {
    <div class="row gaps">
      <span>"You've skipped"</span>
      for gap in gaps key gap.first {
        <button
          class="small"
          aria-label="Fill in {words.page_range(gap)}"
          on.click={await put_in_form(gap)}
        >
          {words.page_range(gap)}
        </button>
      }
      <small class="muted">"Questions after a gap stay locked until you fill it."</small>
    </div>
  }
}

fn put_in_form(gap: Span) {
  await form_state.enter("log-form", "first", "{gap.first}")
  await form_state.enter("log-form", "last", "{gap.last}")
  Window.focus("log-button")
}
