// Where a teacher starts a class.
import editing { Draft }
import router
import ../../share/book { Assignment }
import ../../src/classes
import ./assignment_fields { AssignmentFields }
import ./layout { Shell }

view NewClassScreen() at "/new-class" in Shell {
  var draft = Draft<Assignment>.blank()

  <title>"Start a class"</title>
  <hgroup>
    <h1>"Start a class"</h1>
    <p>"Use the page numbers of the edition that your students have."</p>
  </hgroup>
  <form
    class="card short-form"
    edits={edit @draft}
    key={1}
    on.submit={
      class_id = await Server.classes.start(form)
      router.push("/teach/{class_id}")
    }
  >
    <AssignmentFields draft={edit @draft}/>
    <footer>
      <button type="button" on.click={router.push("/")}>"Cancel"</button>
      <button class="primary">"Start the class"</button>
    </footer>
  </form>
}
