// The secretary's list of accounts. For anyone else the query is refused, and they get the error
// page.
import icons { Icon }
import widgets/menus { Menu, MenuItem }
import ../../src/people { Person }
import ./layout { Field, Shell }

view PeopleScreen() at "/people" in Shell {
  live everyone = await Server.people.list()

  <title>"Accounts"</title>
  <hgroup><h1>"Accounts"</h1><p>"Everyone here can follow the election."</p></hgroup>
  <div class="columns">
    <ul class="list wide">
      for person in @everyone { <PersonRow person={person}/> }
    </ul>
    <div><InvitationForm/></div>
  </div>
}

view InvitationForm() {
  <form
    class="card"
    on.submit={
      await Server.people.invite(form)
      form.reset()
    }
  >
    <h2>"Invite someone"</h2>
    <p class="muted">
      "This is for someone who isn't on the roll, such as the president of the election."
    </p>
    <Field label="Their name" name="name" required autocomplete="off"/>
    <Field label="Their email" name="email" type="email" required autocomplete="off"/>
    <label>
      "Their role"
      <select name="role">
        <option value="member">"Member"</option>
        <option value="secretary">"Secretary"</option>
      </select>
    </label>
    <p class="muted">"A secretary can demote or disable any other, including you."</p>
    <button class="primary">"Invite"</button>
  </form>
}

view PersonRow(person: Person) {
  <li tabindex="-1">
    <div>{person.name}<small>{person.email}</small></div>
    if person.role is :secretary { <span class="badge primary">"Secretary"</span> }
    if person.is_invited { <span class="badge warning">"Invited"</span> }
    if person.is_disabled { <span class="badge danger">"Disabled"</span> }
    if person.may_change { <PersonMenu person={person}/> }
  </li>
}

view PersonMenu(person: Person) {
  <Menu class="ghost icon" aria-label="Change {person.email}">
    view label() { <Icon name={icons.ellipsis}/> }
    if person.role is :secretary {
      <MenuItem on.click={await Server.people.set_role(person.id, :member)}>
        "Make a member"
      </MenuItem>
    } else {
      <MenuItem on.click={await Server.people.set_role(person.id, :secretary)}>
        "Make a secretary"
      </MenuItem>
    }
    <MenuItem on.click={await Server.people.set_disabled(person.id, not person.is_disabled)}>
      if person.is_disabled { "Enable" } else { "Disable" }
    </MenuItem>
    if person.is_invited {
      <MenuItem on.click={await Server.people.withdraw(person.id)}>
        "Withdraw the invitation"
      </MenuItem>
    }
  </Menu>
}
