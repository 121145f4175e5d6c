// Shows a teacher the code and the link that students join with.
import browser { window }
import icons { Icon }
import widgets/dialog
import widgets/toasts
import ../../src/classes { TaughtClass }

pub view InviteDialog(taught: TaughtClass, on.close) {
  <dialog.Dialog class="invite" aria-label="How students join" on.close={on.close()}>
    <div class="stack">
      <h2>"Join {taught.assignment.class_name}"</h2>
      <p>"Students create an account, and then enter this code or open the link."</p>
      <p class="join-code">{taught.join_code}</p>
      <div class="row">
        <button class="primary" on.click={await copy_link(taught.join_code)}>
          <Icon name={icons.link}/>"Copy link"
        </button>
        <button on.click={await change_code(taught.id)}>"Change code"</button>
        <button class="ghost end" on.click={on.close()}>"Done"</button>
      </div>
    </div>
  </dialog.Dialog>
}

fn copy_link(code: Str) {
  link = "{window.location.origin}/join/{code}"
  if await Clipboard.write(link) {
    toasts.show("Link copied", kind: :success)
  } else {
    toasts.show("It couldn't be copied. The link is {link}", kind: :warning, duration: 0s)
  }
}

fn change_code(class_id: Str) {
  detail = "The old code and link will stop working. Students who have joined will stay."
  if await dialog.confirm("Change the code?", detail: detail, accept: "Change it") {
    await Server.classes.change_code(class_id)
  }
}
