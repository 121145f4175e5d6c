import test_tabs { BrowserTab, css }
import server/scenarios { becomes_true }
import ../share/schedule { march_break }
import ./classroom { Classroom }
import ./main { play }

with scenarios

test "a teacher takes six weekdays off, but not all seven" with test_tabs {
  play(() => {
    room = Classroom.scheduled()
    tab = room.teacher_tab("/schedule")
    expect tab.is_checked("Saturday") and tab.is_checked("Sunday")
    for day in ["Friday", "Monday", "Tuesday", "Wednesday", "Thursday"] { tab.click(day) }
    tab.click("Save weekdays")
    expect tab.texts(css("fieldset .field-error, fieldset + .field-error"))
      == ["Leave at least one day of the week for reading."]
    expect tab.is_checked("Monday") and room.schedule().days_off.weekdays == [:saturday, :sunday]

    tab.click("Wednesday")
    tab.click("Save weekdays")
    expect tab.count(css(".field-error")) == 0
    expect room.schedule().days_off.weekdays == Weekday.all.filter(day => day != :wednesday)
  })
}

test "a weekday that's sent seven times is one day off" {
  play(() => {
    room = Classroom()
    room.set_weekdays(List.filled(7, :friday))
    expect room.schedule().days_off.weekdays == [:friday]
  })
}

fn add_by_form(tab: BrowserTab, first: Str, last: Str) {
  tab.type("First day off", first)
  tab.type("Last day off", last)
  tab.click("Add break")
}

test "a teacher adds breaks that overlap, and deletes one" with test_tabs {
  play(() => {
    tab = Classroom().teacher_tab("/schedule")
    expect tab.is_visible("No breaks yet.")
    add_by_form(tab, "2027-03-04", "2027-03-07")
    add_by_form(tab, "2027-03-05", "2027-03-05")
    add_by_form(tab, "2027-03-03", "2027-03-04")
    expect tab.texts(css(".breaks span"))
      == ["Mar 3, 2027 – Mar 4, 2027", "Mar 4, 2027 – Mar 7, 2027", "Mar 5, 2027"]

    tab.click("Delete the break for Mar 4, 2027 – Mar 7, 2027")
    tab.click("Delete it")
    expect tab.texts(css(".breaks span")) == ["Mar 3, 2027 – Mar 4, 2027", "Mar 5, 2027"]
  })
}

test "the break that's deleted is the one that was asked about, even if the list has changed"
    with test_tabs {
  play(() => {
    room = Classroom()
    room.add_break(march_break(8, 8))
    tab = room.teacher_tab("/schedule")
    tab.click("Delete the break for Mar 8, 2027")
    room.add_break(march_break(3, 4))
    expect becomes_true(5s, () => tab.count(css(".breaks li")) == 2)
    tab.click("Delete it")
    expect room.schedule().days_off.breaks == [march_break(3, 4)]
  })
}

test "a break that's backward or in a mistyped year is refused at its field" with test_tabs {
  play(() => {
    tab = Classroom().teacher_tab("/schedule")
    for (first, last, field, reason) in [
      ("2027-03-09", "2027-03-08", "Last day off", "The last day can't come before the first."),
      ("1999-12-31", "2027-03-08", "First day off", "Enter a year from 2000 to 2099."),
      ("2027-03-09", "2100-01-01", "Last day off", "Enter a year from 2000 to 2099."),
    ] {
      add_by_form(tab, first, last)
      expect tab.texts(css(".field-error")) == [reason]
      expect tab.attribute(field, "aria-invalid") == "true"
      expect tab.value("First day off") == first and tab.value("Last day off") == last
    }

    expect tab.is_visible("No breaks yet.")
  })
}

test "a class has up to 50 breaks, and deleting one leaves any with the same dates" {
  play(() => {
    (room, dates) = (Classroom(), march_break(3, 4))
    for _ in 0..50 { room.add_break(dates) }
    expect room.add_break(dates) fails e and e.message == "A class can have up to 50 breaks."
    room.teacher.send(Server.days_off.delete_break(room.id, dates))
    expect room.teacher.send(Server.days_off.delete_break(room.id, march_break(3, 5))) fails e
      and e.message == "That break has been deleted."
    expect room.schedule().days_off.breaks == List.filled(49, dates)
  })
}

test "nobody but its teacher changes a class's days off" {
  play(() => {
    (room, dates) = (Classroom(), march_break(3, 4))
    room.add_break(dates)
    ticking = Server.days_off.set_weekdays(room.id, Edit.of([], [:monday]))
    for other in room.outsiders() {
      expect other.send(ticking) fails e and e.kind is :not_found
      expect other.send(Server.days_off.add_break(room.id, dates)) fails e and e.kind is :not_found
      expect other.send(Server.days_off.delete_break(room.id, dates)) fails e
        and e.kind is :not_found
    }

    expect room.schedule().days_off == DaysOff { breaks: [dates] }
  })
}
