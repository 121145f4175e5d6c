// The number that Discussion waits for, on its way from the slider to the server.
import calls { CallError }
import ../../share/discussion { Quorum }
import ../../src/roster

// A Quorum of none already means everyone. Wrapping it tells that choice from there being none.
data Choice { quorum: Quorum? }

// A choice is first `held`, then `unsent`, then in a call that's pending, and at last `saved`.
pub helper quorum_choice(class_id: Text, saved: Quorum?) {
  var held: Choice? = none    // The slider hasn't been let go yet.
  var unsent: Choice? = none  // It's waiting for an earlier save to end.

  // The newest choice, however far it has got. One that's canceled or fails just drops out.
  pub live latest = if (@held else @unsent) is some(choice) {
    choice.quorum
  } else if Server.roster.set_quorum.pending_for(class_id) is some(call) {
    call.quorum
  } else {
    saved
  }

  pub fn hold(quorum: Quorum?) { @held = Choice { quorum } }

  pub fn cancel() { @held = none }

  pub fn let_go() {
    if @held.take() is some(choice) { save(choice.quorum) }
  }

  pub fn save(quorum: Quorum?) {
    @unsent = Choice { quorum }
    send_unsent()
  }

  // Each save holds up the page's links, so of the choices made during one, only the last is sent.
  action send_unsent() {
    queue if running

    choice = @unsent.take() else return
    await Server.roster.set_quorum(class_id, choice.quorum) catch error {
      if error.kind is not :unreachable { fail error }
      fail CallError { ..error, message: "The number to wait for wasn't saved. {error.message}" }
    }
  }
}
