// A student's questions: as pins along their strip, and as a list.
import icons { Icon }
import ../../share/book { PageNumber }
import ../../share/pages { Span }
import ../../src/answers { MyQuestion, OpenQuestion }
import ./strip { percent }
import ./words

pub view QuestionPins(questions: List<MyQuestion>, length: PageNumber) {
  if not questions.is_empty() {
    <div class="pins">
      for question in questions { <QuestionPin question={question} length={length}/> }
    </div>
  }
}

view QuestionPin(question: MyQuestion, length: PageNumber) {
  live stage = stage_of(question)
  live label = "Question on page {question.page}: {@stage.name}"

  <a
    class="pin pin-{@stage.name}"
    href="#question-{question.id}"
    aria-label={@label}
    data-tip={@label}
    style.left="{percent(question.page, length)}%"
  >
    match @stage {
      :locked => <Icon name={icons.lock}/>
      :open => "?"
    }
  </a>
}

type Stage = locked | open

fn stage_of(question: MyQuestion) -> Stage {
  if question.open is none { :locked } else { :open }
}

pub view QuestionList(questions: List<MyQuestion>, spans: List<Span>) {
  <h2>"Questions"</h2>
  if questions.is_empty() {
    <p class="muted">"Your teacher hasn't pinned any questions yet. Enjoy the book!"</p>
  }
  for question in questions {
    <div id="question-{question.id}">
      if question.open is some(open) {
        <OpenCard page={question.page} question={open}/>
      } else {
        <LockedCard page={question.page} spans={spans}/>
      }
    </div>
  }
}

view OpenCard(page: Int, question: OpenQuestion) {
  <article class="card stack question">
    <h3 class="eyebrow">"Page {page}"</h3>
    <p class="prompt">{question.text}</p>
  </article>
}

view LockedCard(page: PageNumber, spans: List<Span>) {
  live missing = page - pages.count_read(spans, page)

  <article class="locked row">
    <Icon name={icons.lock}/>
    <h3 class="eyebrow">"Page {page}"</h3>
    <p class="end">"{words.page_count(@missing)} to log before it opens"</p>
  </article>
}
