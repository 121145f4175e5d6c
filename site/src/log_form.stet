// Where a student logs a range of pages.
import widgets/toasts
import ../../share/book { PageNumber }
import ../../share/pages { Span }
import ../../src/logs
import ./layout { Field }
import ./words

// `next_page` is where the student would carry on from, if there's anything left to read.
pub view LogForm(class_id: Text, next_page: Int?) {
  fn save(first: PageNumber, last: PageNumber) {
    await Server.logs.add(class_id, first, last)
    toasts.show("Logged {words.page_range(Span { first, last })}", kind: :success)
  }

  <form
    id="log-form"
    class="card"
    on.submit={
      // allow(unchecked-edit): the first page is only a suggestion, for a new entry.
      await save(form)
      form.reset()
    }
  >
    <h2>"Log your reading"</h2>
    <div class="pair">
      start = next_page.map(page => "{page}") else ""
      <Field
        label="From page"
        name="first"
        value={start}
        inputmode="numeric"
        autocomplete="off"
        required
      />
      <Field label="To page" name="last" inputmode="numeric" autocomplete="off" required/>
    </div>
    <button id="log-button" class="primary">"Log pages"</button>
    <small class="muted">"It's fine to skip ahead or reread. Each page counts once."</small>
  </form>
}
