// Where a teacher plans a class's reading.
import ../../share/schedule { final_checkpoint }
import ../../src/classes
import ./checkpoint_forms { CheckpointRow, NewCheckpointForm }
import ./class_layout { ClassLayout }
import ./days_off_forms { BreakList, NewBreakForm, SnowDayForm, WeekdaysForm }
import ./words

view ScheduleScreen(class_id: Text) at "/teach/{class_id}/schedule" in ClassLayout {
  live taught = await Server.classes.taught(class_id)
  live final = final_checkpoint(@taught.assignment)

  <div class="desk">
    <div class="desk-side"><NewCheckpointForm class_id={class_id}/></div>
    <div class="desk-main stack">
      <h2>"Checkpoints"</h2>
      <ul class="list checkpoints">
        for checkpoint in @taught.schedule.checkpoints key checkpoint.page {
          <CheckpointRow class_id={class_id} checkpoint={checkpoint}/>
        }
        <li>
          <div>
            <span>{words.checkpoint_in_full(@final)}</span>
            <small>"The end of the book, which is changed in Settings"</small>
          </div>
        </li>
      </ul>
    </div>
  </div>
  <div class="desk">
    <div class="desk-main stack">
      <h2>"Days off"</h2>
      <p class="muted">"The daily pace leaves these out. Students can still log pages on them."</p>
      <WeekdaysForm class_id={class_id} weekdays={@taught.schedule.days_off.weekdays}/>
      <BreakList class_id={class_id} breaks={@taught.schedule.days_off.breaks}/>
    </div>
    <div class="desk-side"><NewBreakForm class_id={class_id}/></div>
    <SnowDayForm class_id={class_id}/>
  </div>
}
