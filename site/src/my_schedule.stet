// One student's checkpoints and days off, as they and their teacher both see them.
import icons { Icon }
import locale
import ../../share/pace { Status }
import ../../share/progress { Progress }
import ../../share/schedule { DaysOff, Extension }
import ./pins { Pin, Pins }
import ./words

table label_of(status: Status) -> Str {
  :reached => "Reached"
  :missed  => "Missed"
  :to_come => "To come"
}

// The final checkpoint has no flag, since that's where the strip ends.
pub view CheckpointFlags(progress: Progress) {
  live length = progress.plan.final.page

  if not progress.plan.checkpoints.is_empty() {
    <Pins is_above={false}>
      for goal in progress.goals[..progress.plan.checkpoints.size] key goal.checkpoint.page {
        <Pin
          page={goal.checkpoint.page}
          length={@length}
          label="Checkpoint for {words.checkpoint(goal.checkpoint)}: {label_of(goal.status).lower_ascii()}"
          class="flag flag-{goal.status.name}"
          href="#checkpoint-{goal.checkpoint.page}"
        >
          <Icon name={if goal.status is :missed { icons.flag_off } else { icons.flag }}/>
        </Pin>
      }
    </Pins>
  }
}

// Draws nothing if the class's due date is all that there is to say.
pub view ScheduleList(progress: Progress, extension: Extension?) {
  live plan = progress.plan

  if not @plan.checkpoints.is_empty() or not @plan.days_off.is_empty() or extension is not none {
    <div class="stack my-schedule">
      <h2>"Schedule"</h2>
      if extension is some(days) {
        <p class="muted">"These dates include {words.extra_days(days)}."</p>
      }
      <ul class="list goals">
        for goal in progress.goals key goal.checkpoint.page {
          <li id="checkpoint-{goal.checkpoint.page}">
            <div><span>{words.checkpoint_in_full(goal.checkpoint)}</span></div>
            <span
              class="badge"
              class.success={goal.status is :reached}
              class.warning={goal.status is :missed}
            >
              {label_of(goal.status)}
            </span>
          </li>
        }
      </ul>
      if not @plan.days_off.is_empty() { <DaysOffList days_off={@plan.days_off}/> }
    </div>
  }
}

view DaysOffList(days_off: DaysOff) {
  <h3 class="eyebrow">"Days off"</h3>
  <ul class="list days-off">
    if not days_off.weekdays.is_empty() {
      <li>"Every {locale.list(days_off.weekdays.map(words.weekday))}"</li>
    }
    for position, dates in days_off.breaks.sorted_by(it => (it.first, it.last)) key position {
      <li>{words.break_dates(dates)}</li>
    }
  </ul>
}
