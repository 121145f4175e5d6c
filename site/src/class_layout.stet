// The heading that goes around a teacher's screens for one class.
import icons { Icon }
import ../../src/classes
import ./cover { BookHeader }
import ./invite_dialog { InviteDialog }
import ./layout { Shell }

pub view ClassLayout(class_id: Text, children: view()) at "/teach/{class_id}" in Shell {
  live taught = await Server.classes.taught(class_id)
  var is_inviting = false

  <title>"{@taught.assignment.title}, {@taught.assignment.class_name}"</title>
  <BookHeader assignment={@taught.assignment}>
    <button on.click={@is_inviting = true}><Icon name={icons.user_plus}/>"Invite students"</button>
  </BookHeader>
  children()
  if @is_inviting {
    <InviteDialog taught={@taught} on.close={@is_inviting = false}/>
  }
}
