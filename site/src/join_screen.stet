// Joining a class, by a code that's typed or one that's in a teacher's link.
import router
import ../../src/classes
import ./layout { Field, Shell }

view JoinScreen(code: Text) at "/join/{code}" in Shell {
  <title>"Join a class"</title>
  <h1>"Join a class"</h1>
  <JoinClassForm code={code}/>
}

pub view JoinClassForm(code: Str = "") {
  <form
    class="card short-form"
    on.submit={
      // allow(unchecked-edit): the code comes from the link, and replaces nothing.
      class_id = await Server.classes.join(form)
      router.push("/read/{class_id}")
    }
  >
    <Field
      label="Class code"
      name="code"
      value={code}
      placeholder="ABCD-2345"
      required
      autocomplete="off"
      autocapitalize="characters"
    />
    <div class="row">
      <button class="primary">"Join class"</button>
      <small class="muted">"Its teacher will see your name, email, log and answers."</small>
    </div>
  </form>
}
