// A teacher's first screen for a class.
import icons { Icon }
import ./class_layout { ClassLayout }
import ../../src/classes

view DiscussionScreen(class_id: Text) at "/teach/{class_id}" in ClassLayout {
  live taught = await Server.classes.taught(class_id)

  <div class="empty">
    <Icon name={icons.users}/>
    <h2>"Nobody has joined yet"</h2>
    <p>"Students create an account, and then join with this code."</p>
    <p class="join-code">{@taught.join_code}</p>
  </div>
}
