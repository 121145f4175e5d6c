// The heading and the tabs that go around a teacher's screens for one class.
import icons { Icon }
import router
import ../../src/classes
import ./cover { BookHeader }
import ./invite_dialog { InviteDialog }
import ./layout { Shell }
import ./names

table Section | label: Str {
  discussion  | "Discussion"
  students    | "Students"
  questions   | "Questions"
  schedule    | "Schedule"
  settings    | "Settings"
}

fn Section.address(self, class_id: Str) -> Href {
  if self is :discussion { "/teach/{class_id}" } else { "/teach/{class_id}/{@name}" }
}

pub view ClassLayout(class_id: Text, children: view()) at "/teach/{class_id}" in Shell {
  live taught = await Server.classes.taught(class_id)
  live current = Section.from_name(router.segments().get(2) else "") else :discussion
  var is_inviting = false

  <title>
    "{names.in_text(@taught.assignment.title)}, {names.in_text(@taught.assignment.class_name)}"
  </title>
  <BookHeader assignment={@taught.assignment}>
    <button on.click={@is_inviting = true}><Icon name={icons.user_plus}/>"Invite students"</button>
  </BookHeader>

  // These are links, since leaving by `router.push` discards what's been typed in a form.
  <nav class="sections" aria-label="Class">
    for section in Section.all {
      <a href={section.address(class_id)} aria-current={if section == @current { "page" }}>
        {section.label}
      </a>
    }
  </nav>
  <div class="stack panel">children()</div>
  if @is_inviting {
    <InviteDialog taught={@taught} on.close={@is_inviting = false}/>
  }
}
