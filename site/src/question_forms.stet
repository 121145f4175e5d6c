// A teacher's forms for pinning a question and changing one.
import editing { Draft }
import icons { Icon }
import widgets/toasts
import ../../src/questions { Question, QuestionDetails }
import ./layout { Field }

pub view NewQuestionForm(class_id: Text) {
  var draft = Draft<QuestionDetails>.blank()

  <form
    class="card"
    edits={edit @draft}
    key={class_id}
    on.submit={
      _ = await Server.questions.pin(class_id, form)
      form.reset()
      toasts.show("Question pinned", kind: :success)
      Window.focus("new-question-page")
    }
  >
    <h2>"Pin a question"</h2>
    <Field
      id="new-question-page"
      label="Page"
      inputmode="numeric"
      value={edit @draft.page}
      required
    />
    <label>"Question" <textarea value={edit @draft.text} required></textarea></label>
    <small class="muted">"A student sees it once they've logged every page up to this one."</small>
    <button class="primary"><Icon name={icons.pin}/>"Pin it"</button>
  </form>
}

pub view QuestionEditor(class_id: Text, question: Question, on.close) {
  var draft = Draft.of(question.details)

  <form
    edits={edit @draft}
    key={question.id}
    on.submit={
      await Server.questions.update(class_id, question.id, form)
      on.close()
    }
  >
    <Field label="Pinned to page" inputmode="numeric" value={edit @draft.page} required/>
    <label>"Wording" <textarea value={edit @draft.text} required autofocus></textarea></label>
    <div class="row">
      <button class="primary">"Save"</button>
      <button type="button" on.click={on.close()}>"Cancel"</button>
    </div>
  </form>
}
