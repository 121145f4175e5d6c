// A class's questions, as its teacher sees them.
import calls
import icons { Icon }
import widgets/dialog
import ../../src/questions { Question }
import ../../src/roster { ClassMember }
import ./class_layout { ClassLayout }
import ./question_forms { NewQuestionForm, QuestionEditor }
import ./words

view QuestionsScreen(class_id: Text) at "/teach/{class_id}/questions" in ClassLayout {
  live pinned = await Server.questions.list(class_id)
  live members = await Server.roster.members(class_id)

  <div class="desk">
    <div class="desk-side"><NewQuestionForm class_id={class_id}/></div>
    <div class="desk-main stack">
      if @pinned.is_empty() {
        <div class="empty">
          <Icon name={icons.pin}/>
          <h2>"No questions yet"</h2>
          <p>"Pin each one to the last page that it gives anything away about."</p>
        </div>
      }
      for question in @pinned {
        <QuestionCard class_id={class_id} question={question} members={@members}/>
      }
    </div>
  </div>
}

view QuestionCard(class_id: Text, question: Question, members: List<ClassMember>) {
  live page = question.details.page
  live open_for = members.count(member => member.reached >= @page)
  var is_editing = false

  <article class="card stack question" tabindex="-1">
    if @is_editing {
      <QuestionEditor class_id={class_id} question={question} on.close={@is_editing = false}/>
    } else {
      <div class="row">
        <h3 class="eyebrow">"Page {@page}"</h3>
        <button
          class="ghost small end"
          aria-label="Edit the question on page {@page}"
          on.click={@is_editing = true}
        >
          "Edit"
        </button>
        <DeleteButton class_id={class_id} question={question}/>
      </div>
      <p class="prompt">{question.details.text}</p>
      <div class="row turnout">
        <a href="/teach/{class_id}/questions/{question.id}">
          {words.answer_count(question.answer_count)}
        </a>
        <small class="muted end">"Open for {@open_for} of {members.size}"</small>
      </div>
    }
  </article>
}

view DeleteButton(class_id: Text, question: Question) {
  live decision = calls.deciding_on(question)
  live label = "Delete the question on page {question.details.page}"

  <button
    class="ghost small"
    aria-label={@label}
    on.click={
      answers = words.answer_count(question.answer_count)
      detail = if question.answer_count == 0 { "" } else { "Its {answers} will be deleted too." }
      if await dialog.confirm(
        "{@label}?",
        detail: detail,
        accept: "Delete it",
        is_destructive: true,
      ) {
        await Server.questions.delete(class_id, @decision.seen)
      }
    }
  >
    "Delete"
  </button>
}
