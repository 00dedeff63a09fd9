// The officers' list of accounts. For anyone else the query is refused, and they get the error
// page.
import fields
import icons { Icon }
import extra/data_table
import widgets/menus
import widgets/toasts
import ../../share/park { Park }
import ../../src/people { Person }
import ../../src/places
import ../../src/roles { Role }
import ./layout { Field, Shell }

data Row { id: Text, name: Text, email: Text, role: Text, district: Text, state: Text }

Row is fields.Fields

table role_title(role: Role) -> Str {
  :ranger  => "Ranger"
  :officer => "Permit officer"
}

fn row_of(person: Person) -> Row {
  Row {
    id: person.id,
    name: person.name,
    email: person.email,
    role: role_title(person.role),
    district: person.district?.name else "None",
    state: if person.is_disabled {
      "Disabled"
    } else if person.is_invited {
      "Invited"
    } else {
      "Active"
    },
  }
}

view PeopleScreen() at "/people" in Shell {
  live everyone = await Server.people.list()
  live park = await Server.places.park()
  live columns = [
    data_table.column("name", "Name"),
    data_table.column("email", "Email"),
    data_table.column("role", "Role"),
    data_table.column("district", "District"),
    data_table.column("state", "Account"),
    data_table.actions_column("Actions"),
  ]
  live rows = @everyone.map(row_of)
  live table =
    data_table.table(@rows, row => row.id, @columns, default_sort: "name", is_paged: false)

  <title>"People"</title>
  <hgroup>
    <h1>"People"</h1>
    <p>"Whoever is posted to a district plans its closures. That can be an officer too."</p>
  </hgroup>
  <data_table.Table table={@table} label="People">
    view cell(row, field) {
      if field != "actions" {
        "{@table.cell_text(row, field)}"
      } else if @everyone.first_where(person => person.id == row.id) is some(person) {
        <PersonMenu park={@park} person={person}/>
      }
    }
  </data_table.Table>
  <section>
    <h2>"Invite someone"</h2>
    <InvitationForm park={@park}/>
  </section>
}

view PersonMenu(park: Park, person: Person) {
  <menus.Menu class="ghost icon small" aria-label="Change {person.email}">
    view label() { <Icon name={icons.ellipsis}/> }
    for district in park.districts if person.district?.id != district.id {
      <menus.MenuItem on.click={await Server.people.post(person.id, district.id)}>
        "Post to {district.name}"
      </menus.MenuItem>
    }
    if person.district is not none {
      <menus.MenuItem on.click={await Server.people.post(person.id, none)}>
        "Take off their district"
      </menus.MenuItem>
    }
    if person.may_change { <AccountChoices person={person}/> }
  </menus.Menu>
}

view AccountChoices(person: Person) {
  for role in Role.all if role != person.role {
    <menus.MenuItem on.click={await Server.people.set_role(person.id, role)}>
      "Make {role_title(role).lower_ascii()}"
    </menus.MenuItem>
  }
  <menus.MenuItem on.click={await Server.people.set_disabled(person.id, not person.is_disabled)}>
    if person.is_disabled { "Enable" } else { "Disable" }
  </menus.MenuItem>
  if person.is_invited {
    <menus.MenuItem on.click={await Server.people.withdraw(person.id)}>
      "Withdraw the invitation"
    </menus.MenuItem>
  }
}

view InvitationForm(park: Park) {
  <form
    class="short-form"
    on.submit={
      await Server.people.invite(form)
      form.reset()
      toasts.show("They'll get a link by email.", kind: :success)
    }
  >
    <Field label="Their name" name="name" required autocomplete="off"/>
    <Field label="Their email" name="email" type="email" required autocomplete="off"/>
    <div class="pair">
      <label>
        "Their role"
        <select name="role">
          for role in Role.all { <option value={role}>{role_title(role)}</option> }
        </select>
      </label>
      <label>
        "Their district"
        <select name="district_id">
          <option value="">"None"</option>
          for district in park.districts { <option value={district.id}>{district.name}</option> }
        </select>
      </label>
    </div>
    <p class="muted">"A permit officer can demote or disable any other, including you."</p>
    <footer><button class="primary">"Invite"</button></footer>
  </form>
}
