// A teacher's forms for adding a checkpoint, and for changing or deleting one.
import calls
import editing { Draft }
import icons { Icon }
import widgets/dialog
import widgets/toasts
import ../../share/schedule { Checkpoint }
import ../../src/checkpoints
import ./layout { Field }
import ./words

pub view NewCheckpointForm(class_id: Text) {
  var draft = Draft<Checkpoint>.blank()

  <form
    class="card"
    edits={edit @draft}
    key={class_id}
    on.submit={
      await Server.checkpoints.add(class_id, form)
      form.reset()
      toasts.show("Checkpoint added", kind: :success)
      Window.focus("new-checkpoint-page")
    }
  >
    <h2>"Add a checkpoint"</h2>
    <Field
      id="new-checkpoint-page"
      label="Read to page"
      inputmode="numeric"
      value={edit @draft.page}
      required
    />
    <Field label="By" type="date" value={edit @draft.date} required/>
    <button class="primary"><Icon name={icons.flag}/>"Add checkpoint"</button>
  </form>
}

pub view CheckpointRow(class_id: Text, checkpoint: Checkpoint) {
  var is_editing = false

  <li>
    if @is_editing {
      <CheckpointEditor class_id={class_id} checkpoint={checkpoint} on.close={@is_editing = false}/>
    } else {
      <div><span>{words.checkpoint_in_full(checkpoint)}</span></div>
      <button
        class="ghost small"
        aria-label="Edit the checkpoint at page {checkpoint.page}"
        on.click={@is_editing = true}
      >
        "Edit"
      </button>
      <DeleteButton class_id={class_id} checkpoint={checkpoint}/>
    }
  </li>
}

view CheckpointEditor(class_id: Text, checkpoint: Checkpoint, on.close) {
  var draft = Draft.of(checkpoint)

  <form
    class="editor"
    edits={edit @draft}
    key={checkpoint.page}
    on.submit={
      await Server.checkpoints.update(class_id, checkpoint.page, form)
      on.close()
    }
  >
    <div class="pair">
      <Field label="Page" inputmode="numeric" value={edit @draft.page} required autofocus/>
      <Field label="Date" type="date" value={edit @draft.date} required/>
    </div>
    <div class="row">
      <button class="primary">"Save"</button>
      <button type="button" on.click={on.close()}>"Cancel"</button>
    </div>
  </form>
}

view DeleteButton(class_id: Text, checkpoint: Checkpoint) {
  live decision = calls.deciding_on(checkpoint)
  live label = "Delete the checkpoint at page {checkpoint.page}"

  <button
    class="ghost small"
    aria-label={@label}
    on.click={
      if await dialog.confirm("{@label}?", accept: "Delete it", is_destructive: true) {
        await Server.checkpoints.delete(class_id, @decision.seen)
      }
    }
  >
    "Delete"
  </button>
}
