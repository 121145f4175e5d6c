// Everyone's answers to one question.
import avatar { Avatar }
import icons { Icon }
import ../../src/responses
import ./class_layout { ClassLayout }
import ./names { Name }
import ./response { ResponseBody }

view QuestionScreen(class_id: Text, id: Text) at "/teach/{class_id}/questions/{id}" in ClassLayout {
  live review = await Server.responses.to_question(class_id, id)

  <title>"Answers for page {@review.question.details.page}"</title>
  <a class="back" href="/teach/{class_id}/questions">
    <Icon name={icons.arrow_left}/>"All questions"
  </a>
  <div class="stack question">
    <h2 class="eyebrow">"Question on page {@review.question.details.page}"</h2>
    <p class="prompt lead">{@review.question.details.text}</p>
  </div>
  <div class="desk">
    <div class="desk-main stack">
      if @review.responses.is_empty() { <p class="empty">"Nobody has answered this yet."</p> }
      for item in @review.responses key item.student_id {
        <article class="card stack question" tabindex="-1">
          <div class="row">
            <Avatar name={item.student_name}/>
            <h3>
              <a href="/teach/{class_id}/students/{item.student_id}">
                <Name name={item.student_name}/>
              </a>
            </h3>
          </div>
          <ResponseBody class_id={class_id} response={item}/>
        </article>
      }
    </div>
    <div class="desk-side stack panel">
      <Names heading="Reached it, but no answer" listed={@review.yet_to_answer}/>
      <Names heading="Not there yet" listed={@review.yet_to_reach}/>
    </div>
  </div>
}

view Names(heading: Str, listed: List<Text>) {
  if not listed.is_empty() {
    <div class="stack question names">
      <h3 class="eyebrow">"{heading} ({listed.size})"</h3>
      <p>
        for index, name in listed.sorted() key index {
          if index > 0 { ", " }
          <Name name={name}/>
        }
      </p>
    </div>
  }
}
