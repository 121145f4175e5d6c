// The reason that a field was refused has to be readable. These run in Chromium, which has layout.
import test_tabs { BrowserTab, css }
import server/scenarios
import ./classroom { Classroom }
import ./main { play }

with scenarios, test_tabs

fn expect_reason_below(tab: BrowserTab, field: Str, mistake: Str, button: Str) {
  tab.type(field, mistake)
  tab.click(button)
  box = tab.bounding_box(field)
  expect tab.bounding_box(css(".field-error")).y >= box.y + box.height
}

test "the reason that a due date was refused is clear of its field" {
  play(() => {
    tab = Classroom().teacher_tab("/settings")
    expect_reason_below(tab, "Finish by", "1999-12-31", "Save changes")
  })
}

test "a reason is clear of each kind of field, on a wide screen and on a phone" {
  set_time_limit(5m)
  mistakes: List<(Text, Text, Text, Text)> = [
    ("/settings", "Book title", "", "Save changes"),
    ("/settings", "Number of pages", "0", "Save changes"),
    ("/questions", "Page", "201", "Pin it"),
    ("/questions", "Question", "", "Pin it"),
  ]
  (section, field, mistake, button) = mistakes[each(0..mistakes.size)]
  width = each(1280, 390)
  play(() => {
    tab = Classroom().teacher_tab(section)
    tab.resize(width, 800)
    if section == "/questions" {
      tab.type("Page", "10")
      tab.type("Question", "Why?")
    }

    expect_reason_below(tab, field, mistake, button)
  })
}

test "the reason that a checkpoint can't be moved is shown whole on a phone" {
  play(() => {
    tab = Classroom.scheduled().teacher_tab("/schedule")
    tab.resize(390, 800)
    tab.click("Edit the checkpoint at page 80")
    expect_reason_below(tab, "Page", "200", "Save")
    expect not tab.overflows_horizontally(css(".field-error"))
  })
}
