// The instructors' list of accounts. For anyone else the query is refused, and they get the error
// page.
import avatar { Avatar }
import icons { Icon }
import widgets/menus
import widgets/toasts
import ../../src/account
import ../../src/people { Person }
import ../../src/roles { Role }
import ./layout { Field, Shell }

view PeopleScreen() at "/people" in Shell {
  live everyone = await Server.people.list()
  live me = await Server.account.me()

  <title>"People"</title>
  <header>
    <hgroup>
      <h1>"People"</h1>
      <p>"Disable anyone who has left, and they drop out of the class."</p>
    </hgroup>
  </header>
  <div class="columns">
    <section class="wide">
      <h2>"Accounts"</h2>
      <ul class="list">
        for person in @everyone { <PersonRow person={person} is_admin={@me.is_admin}/> }
      </ul>
    </section>
    <section>
      <h2>"Invite someone"</h2>
      <InviteForm is_admin={@me.is_admin}/>
    </section>
  </div>
}

view InviteForm(is_admin: Bool) {
  <form
    on.submit={
      await Server.people.invite(form)
      form.reset()
      toasts.show("The invitation is on its way.", kind: :success)
    }
  >
    <Field label="Their name" name="name" required autocomplete="off"/>
    <Field label="Their email" name="email" type="email" required autocomplete="off"/>
    <label>
      "Their role"
      <select name="role">
        for role in Role.all.filter(it => is_admin or it is :student) key role {
          <option value={role}>{role.name}</option>
        }
      </select>
    </label>
    if is_admin {
      <p class="muted">"An admin can demote or disable any other admin, including you."</p>
    }
    <button class="primary">"Invite"</button>
  </form>
}

view PersonRow(person: Person, is_admin: Bool) {
  <li tabindex="-1">
    <Avatar name={person.name}/>
    <div><strong>{person.name}</strong><small>{person.email}</small></div>
    if person.is_invited { <span class="badge warning">"invited"</span> }
    if person.is_disabled { <span class="badge danger">"disabled"</span> }
    <span class="badge" class.primary={person.role is not :student}>{person.role.name}</span>
    <menus.Menu
      class="ghost icon"
      aria-label="Change {person.email}"
      disabled={not person.may_change}
    >
      view label() { <Icon name={icons.ellipsis}/> }
      for role in Role.all.filter(it => is_admin and it != person.role) key role {
        <menus.MenuItem on.click={Server.people.set_role(person.id, role)}>
          "Make {role.name}"
        </menus.MenuItem>
      }
      <menus.MenuItem on.click={Server.people.set_disabled(person.id, not person.is_disabled)}>
        if person.is_disabled { "Enable" } else { "Disable" }
      </menus.MenuItem>
      if person.is_invited {
        <menus.MenuItem on.click={Server.people.withdraw(person.id)}>
          "Withdraw the invitation"
        </menus.MenuItem>
      }
    </menus.Menu>
  </li>
}
