// Where a teacher corrects a class's book, reuses it for another class, or deletes the class.
import calls
import editing { Draft }
import router
import widgets/dialog
import widgets/toasts
import ../../share/book { Assignment }
import ../../src/class_settings { Contents }
import ../../src/classes
import ./assignment_fields { AssignmentFields }
import ./class_layout { ClassLayout }
import ./layout { Field }
import ./words

view SettingsScreen(class_id: Text) at "/teach/{class_id}/settings" in ClassLayout {
  live taught = await Server.classes.taught(class_id)
  live contents = await Server.class_settings.contents(class_id)

  <div class="columns settings">
    <BookForm class_id={class_id} assignment={@taught.assignment}/>
    <div class="stack panel">
      <ReuseForm class_id={class_id}/>
      <DeleteClass class_id={class_id} contents={@contents}/>
    </div>
  </div>
}

view BookForm(class_id: Text, assignment: Assignment) {
  var draft = Draft.of(assignment)

  <form
    class="card"
    edits={edit @draft}
    key={class_id}
    on.submit={
      await Server.class_settings.update(class_id, form)
      toasts.show("Saved", kind: :success)
    }
  >
    <h2>"The class and its book"</h2>
    <AssignmentFields draft={edit @draft}/>
    <button class="primary">"Save changes"</button>
  </form>
}

view ReuseForm(class_id: Text) {
  <form
    class="card"
    on.submit={
      new_id = await Server.classes.reuse(class_id, form)
      router.push("/teach/{new_id}")
    }
  >
    <h2>"Teach it to another class"</h2>
    <p class="muted">
      "They get their own code, and a copy of the book, the schedule and your questions. Checkpoints move with the due date, and days off stay where they are."
    </p>
    <div class="pair">
      <Field label="Their class name" name="class_name" required/>
      <Field label="They finish by" name="due" type="date" required/>
    </div>
    <button>"Make a copy"</button>
  </form>
}

view DeleteClass(class_id: Text, contents: Contents) {
  live decision = calls.deciding_on(contents)

  <div class="card stack">
    <h2>"Delete the class"</h2>
    <p class="muted">{loss(contents)}</p>
    <div>
      <button
        class="danger"
        on.click={
          if await dialog.confirm(
            "Delete this class?",
            detail: loss(contents),
            accept: "Delete it",
            is_destructive: true,
          ) {
            await Server.class_settings.delete(class_id, @decision.seen)
            router.push("/")
          }
        }
      >
        "Delete class"
      </button>
    </div>
  </div>
}

fn loss(contents: Contents) -> Text {
  logs = contents.students.with_noun("student's log", "students' logs")
  questions = contents.questions.with_noun("question", "questions")
  "This deletes {logs}, {questions} and {words.answer_count(contents.answers)}, and can't be undone."
}
