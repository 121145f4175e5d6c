// The admins' list of accounts. For anyone else the query is refused, and they get the error page.
import extra/data_table { DataTable }
import ../../src/people { Person }
import ../../src/roles { Role }
import ./layout { Field, Shell }
import ./names { Name }

view PeopleScreen() at "/people" in Shell {
  live everyone = await Server.people.list()
  live columns = [
    data_table.column("name", "Name"),
    data_table.column("email", "Email"),
    data_table.column("role", "Role", filter: true),
    data_table.column("changes", "Change", has_data: false),
  ]
  live table = data_table.table(@everyone, person => person.id, @columns, default_sort: "name")

  <title>"People"</title>
  <hgroup>
    <h1>"People"</h1>
    <p>"Everyone who signs up is a student until you make them a teacher."</p>
  </hgroup>
  <DataTable table={@table} label="Accounts">
    view cell(person, field) {
      if field == "changes" {
        if person.may_change { <AccountButtons person={person}/> }
      } else if field == "name" {
        <Name name={person.name}/>
      } else {
        {@table.cell_text(person, field)}
        if field == "role" and person.is_invited { ", invited" }
        if field == "role" and person.is_disabled { ", disabled" }
      }
    }
  </DataTable>
  <h2>"Invite someone"</h2>
  <InviteForm/>
}

view InviteForm() {
  <form
    class="card short-form"
    on.submit={
      await Server.people.invite(form)
      form.reset()
    }
  >
    <Field label="Their name" name="name" required autocomplete="off"/>
    <Field label="Their email" name="email" type="email" required autocomplete="off"/>
    <label>
      "Their role"
      <select name="role">
        for role in Role.all key role { <option value={role}>{role.name}</option> }
      </select>
    </label>
    <p class="muted">"An admin can demote or disable any other admin, including you."</p>
    <button class="primary">"Invite"</button>
  </form>
}

view AccountButtons(person: Person) {
  <div class="row">
    for role in Role.all.filter(it => it != person.role) key role {
      <button
        class="small"
        aria-label="Make {person.email} {role.name}"
        on.click={await Server.people.set_role(person.id, role)}
      >
        "Make {role.name}"
      </button>
    }
    verb = if person.is_disabled { "Enable" } else { "Disable" }
    <button
      class="small"
      aria-label="{verb} {person.email}"
      on.click={await Server.people.set_disabled(person.id, not person.is_disabled)}
    >
      {verb}
    </button>
    if person.is_invited {
      <button
        class="small"
        aria-label="Delete {person.email}"
        on.click={await Server.people.withdraw(person.id)}
      >
        "Delete"
      </button>
    }
  </div>
}
