// Where a teacher gives one student more time.
import editing { Draft }
import widgets/toasts
import ../../share/schedule { Extension }
import ../../src/roster
import ./layout { Field }

pub view ExtensionForm(class_id: Text, student_id: Text, extension: Extension?) {
  var draft = Draft.of(extension)

  <form
    class="card"
    edits={edit @draft}
    key={student_id}
    on.submit={
      await Server.roster.set_extension(class_id, student_id, form)
      toasts.show("Saved", kind: :success)
    }
  >
    <h2>"Extension"</h2>
    <Field label="Extra days" inputmode="numeric" autocomplete="off" value={edit @draft}/>
    <small class="muted">
      "Moves every checkpoint and the due date for this student, by calendar days. Classmates aren't told."
    </small>
    <div class="row">
      <button>"Save extension"</button>
      if extension is not none {
        <button class="ghost" on.click={@draft.set(none)}>"Take it back"</button>
      }
    </div>
  </form>
}
