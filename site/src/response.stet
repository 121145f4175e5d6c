// A student's answer, as their teacher reads it.
import locale
import ../../src/responses { Response }

pub view ResponseBody(response: Response) {
  <p class="answer">{response.answer.text}</p>
  <small class="muted">{locale.date_time(response.answer.written_at)}</small>
}
