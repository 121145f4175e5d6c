// A reading log, as its student and their teacher see it.
import locale
import ../../share/pages { Span }
import ../../src/logs { LoggedRange }
import ./words

const shown_at_first = 6

fn heading(span: Span) -> Text {
  if span.size() == 1 { "Page {span.first}" } else { "Pages {words.numbers(span)}" }
}

pub view LogList(log: List<LoggedRange>, buttons: view(LoggedRange)) {
  var shows_all = false
  live shown = if @shows_all { log.size } else { min(log.size, shown_at_first) }

  if log.is_empty() { <p class="muted">"Nothing has been logged yet."</p> }
  <ul class="list log">
    for entry in log[..@shown] {
      <li>
        <div>
          if entry.is_crossed_out {
            <span class="muted"><s>{heading(entry.pages)}</s>" (crossed out)"</span>
          } else {
            <span>{heading(entry.pages)}</span>
          }
          <small>{locale.date_time(entry.logged_at)}</small>
        </div>
        buttons(entry)
      </li>
    }
  </ul>
  if @shown < log.size {
    <button class="ghost small" on.click={@shows_all = true}>"Show all {log.size} entries"</button>
  }
}
