// An open question, with the student's answer or the form for one.
import calls
import editing { Draft }
import locale
import widgets/toasts
import ../../src/answers { OpenQuestion }
import ./reworded_mark { RewordedMark }

pub view AnswerCard(class_id: Text, id: Text, page: Int, question: OpenQuestion) {
  var is_editing = question.answer is none

  <article class="card stack question" tabindex="-1">
    <div class="row">
      <h3 class="eyebrow">"Page {page}"</h3>
      if question.answer is none {
        <span class="badge primary end">"Ready to answer"</span>
      } else {
        <span class="badge success end">"Answered"</span>
      }
    </div>
    <p class="prompt">{question.text}</p>
    if question.is_reworded { <RewordedMark/> }
    if not @is_editing and question.answer is some(answer) {
      <p class="answer">{answer.text}</p>
      <div class="row">
        <small class="muted">"Saved {locale.date_time(answer.written_at)}"</small>
        <button
          class="ghost small end"
          aria-label="Edit your answer for page {page}"
          on.click={@is_editing = true}
        >
          "Edit"
        </button>
      </div>
    } else {
      <AnswerForm
        class_id={class_id}
        id={id}
        page={page}
        question={question}
        on.close={@is_editing = false}
      />
    }
    if question.reply is some(reply) { <p class="reply"><b>"Your teacher: "</b>{reply.text}</p> }
  </article>
}

view AnswerForm(class_id: Text, id: Text, page: Int, question: OpenQuestion, on.close) {
  live decision = calls.deciding_on(question.text)
  var draft = Draft.of(question.answer?.text)

  <form
    edits={edit @draft}
    key={id}
    on.submit={
      await Server.answers.write(class_id, id, @decision.seen, form)
      toasts.show("Answer saved", kind: :success)
      on.close()
    }
  >
    <textarea
      aria-label="Your answer for page {page}"
      placeholder="What do you think?"
      value={edit @draft}
      required
    ></textarea>
    <div class="row">
      <button class="primary" aria-label="Save answer for page {page}">"Save answer"</button>
      if question.answer is not none {
        <button type="button" on.click={on.close()}>"Cancel"</button>
      }
      <small class="muted">"Only your teacher can read it."</small>
    </div>
  </form>
}
