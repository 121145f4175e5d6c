// A student's questions: as pins along their strip, and as a list.
import icons { Icon }
import ../../share/book { PageNumber }
import ../../share/pages { Span }
import ../../src/answers { MyQuestion }
import ./answer_card { AnswerCard }
import ./pins { Pin, Pins }
import ./words

pub view QuestionPins(questions: List<MyQuestion>, length: PageNumber) {
  if not questions.is_empty() {
    <Pins is_above={true}>
      for question in questions { <QuestionPin question={question} length={length}/> }
    </Pins>
  }
}

view QuestionPin(question: MyQuestion, length: PageNumber) {
  live stage = stage_of(question)

  <Pin
    page={question.page}
    length={length}
    label="Question on page {question.page}: {@stage.name}"
    class="pin-{@stage.name}"
    href="#question-{question.id}"
  >
    match @stage {
      :locked => <Icon name={icons.lock}/>
      :open => "?"
      :answered => <Icon name={icons.check}/>
    }
  </Pin>
}

type Stage = locked | open | answered

fn stage_of(question: MyQuestion) -> Stage {
  open = question.open else return :locked
  if open.answer is none { :open } else { :answered }
}

// Gives "2 answered · 1 open · 3 locked", leaving out any that are 0.
fn tally(questions: [MyQuestion]) -> Text {
  var parts = List<Text>()
  for stage in reverse Stage.all {
    count = questions.count(question => stage_of(question) == stage)
    if count > 0 { parts.push("{count} {stage.name}") }
  }

  parts.join(" · ")
}

// What needs an answer comes first, and then the latest answers, so neither is far to scroll to.
fn place_in_list(question: MyQuestion) -> (Int, Int) {
  match stage_of(question) {
    :open => (0, question.page)
    :answered => (1, -question.page)
    :locked => (2, question.page)
  }
}

pub view QuestionList(class_id: Text, questions: List<MyQuestion>, spans: List<Span>) {
  <div class="row">
    <h2>"Questions"</h2>
    <p class="muted end tally">{tally(questions)}</p>
  </div>
  if questions.is_empty() {
    <p class="muted">"Your teacher hasn't pinned any questions yet. Enjoy the book!"</p>
  }
  for question in questions.sorted_by(place_in_list) {
    <div class="anchor" id="question-{question.id}">
      if question.open is some(open) {
        <AnswerCard class_id={class_id} id={question.id} page={question.page} question={open}/>
      } else {
        <LockedCard page={question.page} spans={spans}/>
      }
    </div>
  }
}

view LockedCard(page: PageNumber, spans: List<Span>) {
  live missing = page - pages.count_read(spans, page)

  <article class="locked row">
    <Icon name={icons.lock}/>
    <h3 class="eyebrow">"Page {page}"</h3>
    <p class="end">"{words.page_count(@missing)} to log before it opens"</p>
  </article>
}
