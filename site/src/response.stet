// A student's answer, as their teacher reads it and replies to it.
import calls { Seen }
import editing { Draft }
import locale
import ../../src/responses { Response }
import ./names { Name }
import ./reworded_mark { RewordedMark }

pub view ResponseBody(class_id: Text, response: Response) {
  var is_replying = false
  live verb = if response.reply is none { "Reply" } else { "Edit reply" }

  if response.is_reworded { <RewordedMark/> }
  <p class="answer">{response.answer.text}</p>
  if @is_replying {
    if response.is_changed { <div><ChangedMark/></div> }
    <ReplyForm class_id={class_id} response={response} on.close={@is_replying = false}/>
  } else {
    if response.reply is some(reply) { <p class="reply"><b>"You: "</b>{reply.text}</p> }
    <div class="row">
      <small class="muted">"Answered {locale.date_time(response.answer.written_at)}"</small>
      if response.is_changed { <ChangedMark/> }
      <button
        class="ghost small end"
        aria-label="{@verb} to {response.student_name}"
        on.click={@is_replying = true}
      >
        {@verb}
      </button>
    </div>
  }
}

view ChangedMark() {
  <span class="badge warning">"Changed since your reply"</span>
}

view ReplyForm(class_id: Text, response: Response, on.close) {
  // A later answer only counts as seen once the teacher has been told of it.
  var read_answer = response.answer
  var draft = Draft.of(response.reply?.text)

  <form
    edits={edit @draft}
    key="{response.question_id} {response.student_id}"
    on.submit={
      // allow(unchecked-edit): no refresh changes this var
      seen = Seen.of(@read_answer)
      await Server.responses.reply(
        class_id, response.question_id, response.student_id, seen, form,
      ) catch error {
        if error.code == "changed_elsewhere" { @read_answer = response.answer }
        fail error
      }
      on.close()
    }
  >
    <textarea aria-label="Your reply" value={edit @draft} autofocus></textarea>
    <div class="row">
      <button class="primary">"Save reply"</button>
      <button type="button" on.click={on.close()}>"Cancel"</button>
      <small class="muted">
        "Only " <Name name={response.student_name}/> " will see it. Leave it empty for no reply."
      </small>
    </div>
  </form>
}
