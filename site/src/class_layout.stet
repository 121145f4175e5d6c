// The heading and the tabs that go around a teacher's screens for one class.
import icons { Icon }
import router
import widgets/tabs
import ../../src/classes
import ./cover { BookHeader }
import ./invite_dialog { InviteDialog }
import ./layout { Shell }

table Section | label: Str {
  discussion  | "Discussion"
  students    | "Students"
  questions   | "Questions"
  settings    | "Settings"
}

fn go_to(class_id: Str, section: Section) {
  if section is :discussion {
    router.push("/teach/{class_id}")
  } else {
    router.push("/teach/{class_id}/{section.name}")
  }
}

pub view ClassLayout(class_id: Text, children: view()) at "/teach/{class_id}" in Shell {
  live taught = await Server.classes.taught(class_id)
  live current = Section.from_name(router.segments().get(2) else "") else :discussion
  var is_inviting = false

  <title>"{@taught.assignment.title}, {@taught.assignment.class_name}"</title>
  <BookHeader assignment={@taught.assignment}>
    <button on.click={@is_inviting = true}><Icon name={icons.user_plus}/>"Invite students"</button>
  </BookHeader>
  <tabs.Tabs
    id="sections"
    aria-label="Class"
    items={Section.all}
    selected={@current}
    on.select={go_to(class_id, value)}
  >
    view label(section) { {section.label} }
  </tabs.Tabs>
  <tabs.Panel id="sections" class="stack panel">children()</tabs.Panel>
  if @is_inviting {
    <InviteDialog taught={@taught} on.close={@is_inviting = false}/>
  }
}
