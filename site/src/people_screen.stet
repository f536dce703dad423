// The staff's list of accounts. For anyone else the query is refused, and they get the error page.
import widgets/dialog
import ../../src/account { UserName }
import ../../src/people { Person }
import ../../src/roles { Role }
import ./layout { Field, Shell }
import ./occasions

view PeopleScreen() at "/people" in Shell {
  live everyone = await Server.people.list()
  live is_admin = await Server.account.is_admin()
  live occasion = occasions.of(@everyone.filter(person => person.is_invited))

  fn invite(name: UserName, email: Text, role: Role) {
    await @occasion.send(it => await Server.people.invite(name, email, role, it))
  }

  <title>"People"</title>
  <main class="flow narrow">
    <nav><a href="/account">"Back"</a></nav>
    <h1>"People"</h1>
    <ul class="list">
      for person in @everyone { <PersonRow person={person} is_admin={@is_admin}/> }
    </ul>
    <h2>"Invite someone"</h2>
    <form
      class="card"
      key={@occasion.number}
      on.submit={
        await invite(form)
        form.reset()
      }
    >
      <Field label="Their name" name="name" required autocomplete="off"/>
      <Field label="Their email" name="email" type="email" required autocomplete="off"/>
      <label>
        "Their role"
        <select name="role">
          for role in Role.all.filter(it => @is_admin or it is :member) key role {
            <option value={role}>{role.name}</option>
          }
        </select>
      </label>
      if @is_admin {
        <p class="muted">"An admin can demote or disable any other admin, including you."</p>
      }
      <button class="primary">"Invite"</button>
    </form>
  </main>
}

view PersonRow(person: Person, is_admin: Bool) {
  live occasion = occasions.of(person)

  fn set_role(role: Role) {
    await @occasion.send(it => await Server.people.set_role(person.id, role, it))
  }

  fn set_disabled(is_disabled: Bool) {
    await @occasion.send(it => await Server.people.set_disabled(person.id, is_disabled, it))
  }

  <li tabindex="-1">
    <div>
      "{person.name} ({person.email})"
      <small>
        {person.role.name}
        if person.is_invited { ", invited" }
      </small>
    </div>
    if person.may_change {
      for role in Role.all.filter(it => is_admin and it != person.role) key role {
        <button
          key={@occasion.number}
          aria-label="Make {person.email} {role.name}"
          on.click={await set_role(role)}
        >
          "Make {role.name}"
        </button>
      }
      verb = if person.is_disabled { "Enable" } else { "Disable" }
      <button
        key={@occasion.number}
        aria-label="{verb} {person.email}"
        on.click={
          if person.is_disabled {
            await set_disabled(false)
          } else if await dialog.confirm(
            "Disable {person.name} ({person.email})?",
            detail: "Their upcoming trips will be canceled and their seats given up for good.",
            accept: "Yes, disable them",
            decline: "Keep them",
            is_destructive: true,
          ) {
            await set_disabled(true)
          }
        }
      >
        {verb}
      </button>
      if person.is_invited {
        <button
          aria-label="Delete {person.email}"
          on.click={await Server.people.withdraw(person.id)}
        >
          "Delete"
        </button>
      }
    }
  </li>
}
