// The farmers' list of accounts, where they give out shares and roles.
import icons { Icon }
import locale
import extra/data_table { DataTable, column }
import widgets/dialog
import widgets/menus { Menu, MenuItem }
import widgets/toasts
import ../../src/people { Person }
import ../../src/roles { Role }
import ../../src/shares
import ./layout { Field, Shell }

view PeopleScreen() at "/people" in Shell {
  live everyone = await Server.people.list()
  live share_count = @everyone.count(person => person.has_share)
  live columns = [
    column("name", "Name", also_shows: ["email"]),
    column("number", "Number", cell_class: "member-number"),
    column("role", "Role", filter: true),
    column("has_share", "Weekly box", filter: true),
    data_table.actions_column("Change"),
  ]
  live table =
    data_table.table(@everyone, person => person.id, @columns, default_sort: "name,number")
  var is_inviting = false

  <title>"People"</title>
  <header>
    <hgroup>
      <h1>"People"</h1>
      <p>"{@share_count.with_noun("person gets", "people get")} a box each week."</p>
    </hgroup>
    <button class="primary" on.click={@is_inviting = true}>"Invite someone"</button>
  </header>
  <DataTable table={@table} label="Accounts">
    view cell(person, field) {
      match field {
        "name" => <PersonName person={person}/>
        "number" => if person.number is some(number) { "#{number}" }
        "has_share" => <ShareSwitch person={person}/>
        "actions" => if person.may_change { <PersonMenu person={person}/> }
        else => "{@table.cell_text(person, field)}"
      }
    }
  </DataTable>
  if @is_inviting { <InviteDialog on.close={@is_inviting = false}/> }
}

view PersonName(person: Person) {
  "{person.name} "
  if person.is_invited { <span class="badge">"Invited"</span> }
  if person.is_disabled { <span class="badge danger">"Disabled"</span> }
  <small class="muted">{person.email}</small>
}

view ShareSwitch(person: Person) {
  <input
    type="checkbox"
    role="switch"
    aria-label="Weekly box for {person.email}"
    disabled={person.is_disabled}
    checked={Server.shares.set.pending_for(person.id)?.has_share else person.has_share}
    on.change={Server.shares.set(person.id, checked)}
  />
  if not person.kept_boxes.is_empty() {
    days = person.kept_boxes.map(day => locale.date(day, :month_and_day))
    <small class="muted">"Still has a box for {locale.list(days)}"</small>
  }
}

view PersonMenu(person: Person) {
  <Menu class="ghost icon" aria-label="Change {person.email}">
    view label() { <Icon name={icons.ellipsis}/> }
    for role in Role.all.filter(it => it != person.role) key role {
      <MenuItem on.click={Server.people.set_role(person.id, role)}>"Make a {role.name}"</MenuItem>
    }
    <MenuItem on.click={Server.people.set_disabled(person.id, not person.is_disabled)}>
      if person.is_disabled { "Enable account" } else { "Disable account" }
    </MenuItem>
    if person.is_invited {
      <MenuItem on.click={Server.people.withdraw(person.id)}>"Withdraw invitation"</MenuItem>
    }
  </Menu>
}

view InviteDialog(on.close) {
  <dialog.Dialog aria-label="Invitation" on.close={on.close()}>
    <form
      on.submit={
        await Server.people.invite(form)
        toasts.show("The invitation is on its way.", kind: :success)
        on.close()
      }
    >
      <h2>"Invite someone to the farm"</h2>
      <Field label="Their name" name="name" required autocomplete="off"/>
      <Field label="Their email" name="email" type="email" required autocomplete="off"/>
      <label>
        "Their role"
        <select name="role">
          for role in Role.all { <option value={role}>{role.name}</option> }
        </select>
      </label>
      <p class="muted">
        "A new member starts with a weekly box. A farmer can change anyone's account, including yours."
      </p>
      <footer>
        <button type="button" on.click={on.close()}>"Cancel"</button>
        <button class="primary">"Invite"</button>
      </footer>
    </form>
  </dialog.Dialog>
}
