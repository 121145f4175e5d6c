// The fields for a class and its book, in the forms that start a class and change one.
import editing { Draft }
import ../../share/book { Assignment }
import ./layout { Field }

pub view AssignmentFields(edit draft: Draft<Assignment>) {
  <Field
    label="Class name"
    value={edit @draft.class_name}
    placeholder="English 10, Period 3"
    required
  />
  <Field label="Book title" value={edit @draft.title} required/>
  <Field label="Author (optional)" value={edit @draft.author}/>
  <div class="pair">
    <Field label="Number of pages" inputmode="numeric" value={edit @draft.length} required/>
    <Field label="Finish by" type="date" value={edit @draft.due} required/>
  </div>
}
