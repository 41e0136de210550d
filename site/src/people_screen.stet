// The instructors' list of accounts. For anyone else the query is refused, and they get the error
// page.
import editing { Draft }
import unicode
import widgets/dialog
import ../../src/account { UserName }
import ../../src/people { Person }
import ../../src/roles { Role }
import ./form_dialog { FormDialog }
import ./layout { Field, NarrowShell }

view PeopleScreen() at "/people" in NarrowShell {
  live everyone = await Server.people.list()
  live is_admin = await Server.account.is_admin()

  // Inviting someone again also gives them the role. Returns false if the admin backs out.
  fn invite(name: UserName, email: Text, role: Role) -> Bool {
    invitee = @everyone.first_where(person => {
      person.is_invited and unicode.name_key(person.email) == unicode.name_key(email)
    })

    if invitee is some(person) and not await agrees_to_role(person, role) { return false }
    await Server.people.invite(name, email, role)
    true
  }

  <title>"People"</title>
  <h1>"People"</h1>
  <ul class="list">
    for person in @everyone { <PersonRow person={person} is_admin={@is_admin}/> }
  </ul>
  <h2>"Invite someone"</h2>
  <form class="card" on.submit={if await invite(form) { form.reset() }}>
    <Field label="Their name" name="name" required autocomplete="off"/>
    <Field label="Their email" name="email" type="email" required autocomplete="off"/>
    <label>
      "Their role"
      <select name="role">
        for role in Role.all.filter(it => @is_admin or it is :trainee) key role {
          <option value={role}>{role.name}</option>
        }
      </select>
    </label>
    if @is_admin {
      <p class="muted">"An admin can demote or disable any other admin, including you."</p>
    }
    <button class="primary">"Invite"</button>
  </form>
}

// Asks first if the role would bar a trainee from today's nights.
fn agrees_to_role(person: Person, role: Role) -> Bool {
  if person.role is not :trainee or role is :trainee { return true }
  await dialog.confirm(
    "Make {person.name} an {role.name}?",
    detail: "They'll be allowed to see every actual sky. So they'll never be able to hand in or replace a list for any night that exists while they're an instructor or admin, even if they're made a trainee again. Lists that they've already handed in stay.",
    accept: "Make {role.name}",
  )
}

view PersonRow(person: Person, is_admin: Bool) {
  var is_renaming = false

  <li tabindex="-1">
    <div>
      "{person.name} ({person.email})"
      <small>
        {person.role.name}
        if person.is_invited { ", invited" }
      </small>
    </div>
    <span class="row buttons">
      if person.may_rename {
        <button aria-label="Rename {person.email}" on.click={@is_renaming = true}>"Rename"</button>
      }
      if person.may_change {
        for role in Role.all.filter(it => is_admin and it != person.role) key role {
          <button
            aria-label="Make {person.email} {role.name}"
            on.click={
              if await agrees_to_role(person, role) {
                await Server.people.set_role(person.id, role)
              }
            }
          >
            "Make {role.name}"
          </button>
        }
        verb = if person.is_disabled { "Enable" } else { "Disable" }
        <button
          aria-label="{verb} {person.email}"
          on.click={await Server.people.set_disabled(person.id, not person.is_disabled)}
        >
          {verb}
        </button>
        if person.is_invited {
          <button
            aria-label="Delete {person.email}"
            on.click={await Server.people.withdraw(person.id)}
          >
            "Delete"
          </button>
        }
      }
    </span>
    if person.may_rename and @is_renaming {
      <NameDialog person={person} on.close={@is_renaming = false}/>
    }
  </li>
}

view NameDialog(person: Person, on.close) {
  var draft = Draft<UserName>.of(person.name)

  <FormDialog
    heading="Correct a name"
    save_label="Save"
    on.close={on.close()}
    edits={edit @draft}
    key={person.id}
    on.submit={
      await Server.people.rename(person.id, form)
      on.close()
    }
  >
    <Field label="Name" value={edit @draft} required autofocus autocomplete="off"/>
    <p class="muted">
      "This is {person.email}. The new name shows everywhere, in revealed nights too."
    </p>
  </FormDialog>
}
