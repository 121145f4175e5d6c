// A teacher's forms for the weekdays that are off, and for breaks and snow days.
import editing { Draft }
import icons { Icon }
import widgets/dialog
import widgets/toasts
import ../../share/schedule { Break, Weekday }
import ../../src/days_off
import ../../src/snow_days
import ./layout { Field }
import ./words

pub view WeekdaysForm(class_id: Text, weekdays: List<Weekday>) {
  var draft = Draft.of(weekdays)

  <form
    edits={edit @draft}
    key={class_id}
    on.submit={
      await Server.days_off.set_weekdays(class_id, form)
      toasts.show("Saved", kind: :success)
    }
  >
    <fieldset name="weekdays">
      <legend>"Off every week"</legend>
      <div class="weekdays">
        for day in Weekday.all {
          <label>
            <input type="checkbox" value={day} checked={edit @draft}/>{words.weekday(day)}
          </label>
        }
      </div>
    </fieldset>
    <button>"Save weekdays"</button>
  </form>
}

pub view NewBreakForm(class_id: Text) {
  var draft = Draft<Break>.blank()

  <form
    class="card"
    edits={edit @draft}
    key={class_id}
    on.submit={
      await Server.days_off.add_break(class_id, form)
      form.reset()
      toasts.show("Break added", kind: :success)
    }
  >
    <h2>"Add a break"</h2>
    <Field label="First day off" type="date" value={edit @draft.first} required/>
    <Field label="Last day off" type="date" value={edit @draft.last} required/>
    <button>"Add break"</button>
  </form>
}

pub view SnowDayForm(class_id: Text) {
  <form
    class="card snow-day"
    on.submit={
      due = await Server.snow_days.call(class_id, form)
      form.reset()
      toasts.show("The book is now due {words.day_in_full(due)}.", kind: :success, duration: 10s)
    }
  >
    <h2>"Snow day"</h2>
    <p class="muted">
      "The day becomes a break. The due date, and each checkpoint from that day on, move to their "
      "next reading day. Deleting the break later moves nothing back."
    </p>
    <Field label="Day closed" type="date" name="date" required/>
    <button><Icon name={icons.snowflake}/>"Call snow day"</button>
  </form>
}

pub view BreakList(class_id: Text, breaks: List<Break>) {
  <h3>"Breaks"</h3>
  if breaks.is_empty() { <p class="muted">"No breaks yet."</p> }
  <ul class="list breaks">
    for position, dates in breaks.sorted_by(it => (it.first, it.last)) key position {
      label = "Delete the break for {words.break_dates(dates)}"
      <li>
        <div><span>{words.break_dates(dates)}</span></div>
        <button
          class="ghost small"
          aria-label={label}
          on.click={
            if await dialog.confirm("{label}?", accept: "Delete it", is_destructive: true) {
              await Server.days_off.delete_break(class_id, dates)
            }
          }
        >
          "Delete"
        </button>
      </li>
    }
  </ul>
}
