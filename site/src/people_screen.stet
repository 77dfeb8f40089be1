// The list of accounts, for deputies and directors. For anyone else the query is refused, and they
// get the error page.
import icons { Icon }
import extra/data_table
import widgets/menus { Menu, MenuItem }
import widgets/toasts
import ../../src/account
import ../../src/people { Person }
import ../../src/roles { Role }
import ./layout { Field, Shell }
import ./names { Name }

view PeopleScreen() at "/people" in Shell {
  live everyone = await Server.people.list()
  live is_director = await Server.account.is_director()
  live columns = [
    data_table.column("name", "Name"),
    data_table.column("email", "Email"),
    data_table.column("role", "Role"),
    data_table.actions_column("Change"),
  ]
  live table = data_table.table(@everyone, person => person.id, @columns, default_sort: "name")

  <title>"People"</title>
  <main class="flow">
    <h1>"People"</h1>
    <div class="with-panel">
      <div class="stack">
        <data_table.Table table={@table} label="People">
          view cell(person, field) {
            match field {
              "name" | "email" => <Name text={@table.cell_text(person, field)}/>
              "role" => <Standing person={person}/>
              else => if person.may_change {
                <PersonMenu person={person} is_director={@is_director}/>
              }
            }
          }
        </data_table.Table>
        <data_table.Footer table={@table}/>
      </div>
      <InviteForm is_director={@is_director}/>
    </div>
  </main>
}

view Standing(person: Person) {
  <span class="row">
    "{person.role.name} "
    if person.is_invited { <span class="badge">"Invited"</span> }
    if person.is_disabled { <span class="badge danger">"Disabled"</span> }
  </span>
}

view PersonMenu(person: Person, is_director: Bool) {
  <Menu class="ghost icon small" aria-label="Change {person.email}">
    view label() { <Icon name={icons.ellipsis}/> }
    for role in Role.all.filter(it => is_director and it != person.role) key role {
      <MenuItem on.click={await Server.people.set_role(person.id, role)}>
        "Make {role.name}"
      </MenuItem>
    }
    <MenuItem on.click={await Server.people.set_disabled(person.id, not person.is_disabled)}>
      if person.is_disabled { "Enable" } else { "Disable" }
    </MenuItem>
    if person.is_invited {
      <MenuItem on.click={await Server.people.withdraw(person.id)}>
        "Withdraw the invitation"
      </MenuItem>
    }
  </Menu>
}

view InviteForm(is_director: Bool) {
  <form
    class="card"
    on.submit={
      await Server.people.invite(form)
      form.reset()
      toasts.show("The invitation is on its way.", kind: :success)
    }
  >
    <h2>"Invite someone"</h2>
    <Field label="Their name" name="name" dir="auto" required autocomplete="off"/>
    <Field label="Their email" name="email" type="email" required autocomplete="off"/>
    <label>
      "Their role"
      <select name="role">
        for role in Role.all.filter(it => is_director or it is :member) key role {
          <option value={role}>{role.name}</option>
        }
      </select>
    </label>
    <small class="muted">
      "A member books their own work. A deputy also invites members, and can cancel anyone's booking. A director also draws up the tombs, and can demote or disable any other director."
    </small>
    <button class="primary">"Invite"</button>
  </form>
}
