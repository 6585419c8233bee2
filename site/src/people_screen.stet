// The coordinators' list of accounts. For a writer the query is refused, and they get the error
// page.
import avatar { Avatar }
import icons { Icon }
import widgets/menus { Menu, MenuItem }
import widgets/toasts
import ../../src/account
import ../../src/people { Person, Uninvited }
import ../../src/roles { Role }
import ./layout { Field, Shell }

view PeopleScreen() at "/people" in Shell {
  live everyone = await Server.people.list()
  live is_admin = await Server.account.is_admin()

  <title>"People"</title>
  <header>
    <hgroup>
      <h1>"People"</h1>
      <p>
        "Coordinators keep the editor book and invite writers. No role can see another's stories."
      </p>
    </hgroup>
  </header>
  <div class="columns">
    <section class="wide">
      <h2>"The collective"</h2>
      <ul class="list">
        for person in @everyone { <PersonRow person={person} is_admin={@is_admin}/> }
      </ul>
    </section>
    <section>
      <h2>"Invite someone"</h2>
      <InviteForm is_admin={@is_admin}/>
    </section>
  </div>
}

view InviteForm(is_admin: Bool) {
  <form
    class="card"
    on.submit={
      await Server.people.invite(form)
      form.reset()
      toasts.show("Their invitation is on its way.", kind: :success)
    }
  >
    <Field label="Their name" name="name" required autocomplete="off"/>
    <Field label="Their email" name="email" type="email" required autocomplete="off"/>
    <label>
      "Their role"
      <select name="role">
        for role in Role.all.filter(it => is_admin or it is :writer) key role {
          <option value={role}>{role.name}</option>
        }
      </select>
    </label>
    if is_admin {
      <p class="muted">"An admin can demote or disable any other admin, including you."</p>
    }
    <button class="primary">"Invite"</button>
  </form>
}

view PersonRow(person: Person, is_admin: Bool) {
  <li class="person" tabindex="-1">
    <Avatar name={person.name}/>
    <div>{person.name}<small>"{person.email} · {person.role.name}"</small></div>
    if person.is_invited { <span class="badge">"Invited"</span> }
    if person.is_disabled { <span class="badge danger">"Disabled"</span> }
    if person.may_change { <PersonMenu person={person} is_admin={is_admin}/> }
  </li>
}

view PersonMenu(person: Person, is_admin: Bool) {
  fn set_role(role: Role) {
    report(person.name, await Server.people.set_role(person.id, role))
  }

  fn set_disabled(is_disabled: Bool) {
    report(person.name, await Server.people.set_disabled(person.id, is_disabled))
  }

  <Menu class="ghost icon" aria-label="Change {person.email}">
    view label() { <Icon name={icons.ellipsis}/> }
    for role in Role.all.filter(it => is_admin and it != person.role) key role {
      <MenuItem on.click={await set_role(role)}>"Make {role.name}"</MenuItem>
    }
    <MenuItem on.click={await set_disabled(not person.is_disabled)}>
      if person.is_disabled { "Enable" } else { "Disable" }
    </MenuItem>
    if person.is_invited {
      <MenuItem on.click={Server.people.withdraw(person.id)}>"Cancel the invitation"</MenuItem>
    }
  </Menu>
}

// The toast stays until it's dismissed, since nothing else says whom to invite again.
fn report(sender: Str, canceled: [Uninvited]) {
  if canceled.is_empty() { return }
  noun = if canceled.size == 1 { "invitation" } else { "invitations" }
  people = canceled.map(it => "{it.name} ({it.email})").join(", ")
  toasts.show("Canceled {sender}'s {noun} to {people}.", duration: 0s)
}
