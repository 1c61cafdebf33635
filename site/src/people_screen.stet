// The technician's list of accounts. Anyone else is refused, and gets the error page.
import editing { Draft }
import icons { Icon }
import extra/data_table { DataTable }
import widgets/menus
import ../../src/account { UserName }
import ../../src/people { Person }
import ../../src/roles { Role }
import ./form_parts { FormButtons, FormDialog }
import ./layout { Field, Shell }

table title_of(role: Role) -> Str {
  :student      => "Student"
  :inspector    => "Inspector"
  :furnace_lead => "Furnace lead"
  :technician   => "Technician"
}

view PeopleScreen() at "/people" in Shell {
  live everyone = await Server.people.list()
  live columns = [
    data_table.column("name", "Name"),
    data_table.column("email", "Email"),
    data_table.column("role", "Role"),
    data_table.actions_column("Change"),
  ]
  live table = data_table.table(@everyone, person => person.id, @columns, default_sort: "name")
  var renaming_id: Text? = none

  <title>"People"</title>
  <header>
    <hgroup>
      <h1>"People"</h1>
      <p>"Everyone joins as a student. Choose your furnace leads and inspectors here."</p>
    </hgroup>
  </header>
  <DataTable table={@table} label="People">
    view cell(person, field) {
      match field {
        "role" => <RoleCell person={person}/>
        "actions" => <PersonMenu person={person} on.rename={@renaming_id = person.id}/>
        else => "{@table.cell_text(person, field)}"
      }
    }
  </DataTable>
  if @everyone.first_where(person => person.id == @renaming_id) is some(person) {
    <NameEditor person={person} on.close={@renaming_id = none}/>
  }
  <section>
    <h2>"Invite someone"</h2>
    <InviteForm/>
  </section>
}

view RoleCell(person: Person) {
  "{title_of(person.role)} "
  if person.is_invited { <span class="badge">"Invited"</span> }
  if person.is_disabled { <span class="badge danger">"Disabled"</span> }
}

view PersonMenu(person: Person, on.rename) {
  <menus.Menu class="ghost icon small" aria-label="Change {person.email}">
    view label() { <Icon name={icons.ellipsis}/> }
    <menus.MenuItem on.click={on.rename()}>"Rename"</menus.MenuItem>
    if person.may_change { <AccountItems person={person}/> }
  </menus.Menu>
}

view AccountItems(person: Person) {
  for role in Role.all if role != person.role {
    <menus.MenuItem on.click={await Server.people.set_role(person.id, role)}>
      "Make {title_of(role).lower_ascii()}"
    </menus.MenuItem>
  }
  <menus.MenuItem on.click={await Server.people.set_disabled(person.id, not person.is_disabled)}>
    if person.is_disabled { "Enable" } else { "Disable" }
  </menus.MenuItem>
  if person.is_invited {
    <menus.MenuItem on.click={await Server.people.withdraw(person.id)}>
      "Withdraw invitation"
    </menus.MenuItem>
  }
}

view NameEditor(person: Person, on.close) {
  var draft = Draft<UserName>.of(person.name)

  <FormDialog title="Rename {person.email}" on.close={on.close()}>
    <form
      edits={edit @draft}
      key={person.id}
      on.submit={
        await Server.people.rename(person.id, form)
        on.close()
      }
    >
      <Field label="New name" value={edit @draft} required autofocus autocomplete="off"/>
      <small class="muted">"It will show everywhere, also on their earlier entries."</small>
      <FormButtons on.cancel={on.close()}/>
    </form>
  </FormDialog>
}

view InviteForm() {
  <form
    class="short-form"
    on.submit={
      await Server.people.invite(form)
      form.reset()
    }
  >
    <Field label="Their name" name="name" required autocomplete="off"/>
    <Field label="Their email" name="email" type="email" required autocomplete="off"/>
    <label>
      "Their role"
      <select name="role">
        for role in Role.all { <option value={role}>{title_of(role)}</option> }
      </select>
    </label>
    <p class="muted">"A technician can demote or disable any other technician, including you."</p>
    <footer><button class="primary">"Invite"</button></footer>
  </form>
}
