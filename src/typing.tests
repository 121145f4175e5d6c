// Looking at another screen mustn't lose what someone was writing, and signing out has to.
import test_tabs { BrowserTab, open_tab }
import server/scenarios
import ./account { sign_in_by_form }
import ./classroom { Classroom }
import ./main { play }

with scenarios, test_tabs

// Leaves by pressing each of `way_out`. After Back, the text is in its field, or quoted in a
// notice.
fn expect_kept(tab: BrowserTab, field: Str, way_out: [Str]) {
  tab.type(field, "Half a thought")
  began_at = tab.address()
  for control in way_out { tab.click(control) }
  if tab.address() != began_at { tab.back() }
  expect tab.screen().contains("Half a thought")
}

test "a teacher's typing outlasts each way of leaving each of a class's forms" {
  set_time_limit(5m)
  play(() => {
    room = Classroom()
    id = room.pin(10, "Why?")
    _ = room.enroll("Ann", [(1, 10)]).send(room.answer(id, "Pride."))
    forms: List<(Text, Text)> = [
      ("/questions", "Question"),
      ("/questions", "Wording"),
      ("/questions/{id}", "Your reply"),
      ("/schedule", "Read to page"),
      ("/settings", "Book title"),
      ("/settings", "Their class name"),
    ]
    (section, field) = forms[each(0..forms.size)]
    tab = room.teacher_tab(section)
    if field == "Wording" { tab.click("Edit the question on page 10") }
    if field == "Your reply" { tab.click("Reply to Ann") }
    way_out = each("Books", "Discussion", "Students", "Questions", "Schedule", "Settings")
    expect_kept(tab, field, [way_out])
  })
}

test "a student's unsaved answer outlasts each way of leaving their book" {
  play(() => {
    room = Classroom()
    _ = room.pin(10, "Why?")
    tab = room.student_tab(room.enroll("Ann", [(1, 10)]))
    ways_out: List<List<Str>> = [
      ["Books"],
      ["Account: Ann", "All your books"],
      ["Account: Ann", "Your account"],
    ]
    expect_kept(tab, "Your answer for page 10", ways_out[each(0..ways_out.size)])
  })
}

test "signing out of a shared computer erases an unsaved answer" {
  play(() => {
    (room, field) = (Classroom(), "Your answer for page 10")
    _ = (room.pin(10, "Why?"), room.enroll("Ann", [(1, 10)]))
    tab = open_tab("/read/{room.id}", browser: "library")
    sign_in_by_form(tab, "Ann", "a-password")
    expect_kept(tab, field, ["Books"])
    expect tab.value(field) == "Half a thought"

    tab.click("Account: Ann")
    tab.click("Sign out")
    sign_in_by_form(tab, "Ann", "a-password")
    tab.click("The Great Gatsby")
    expect tab.value(field) == "" and not tab.screen().contains("Half a thought")
  })
}
