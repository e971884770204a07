// The roll of the community. Everyone reads it, and the secretary keeps it.
import calls
import fields
import icons { Icon }
import locale
import time
import extra/data_table
import widgets/dialog
import widgets/menus { Menu, MenuItem }
import ../../src/account
import ../../src/roll { Entry }
import ./layout { Shell }
import ./monk_dialogs { AccountDialog, EditMonkDialog, NewMonkDialog }

data Line {
  id: Text,
  name: Text,
  standing: Text,
  professed: time.Date,
  born: time.Date,
  priest: Text,
  account: Text,
}

Line is fields.Fields

fn Line.new(entry: Entry) -> Line {
  monk = entry.particulars
  Line {
    id: entry.id,
    name: monk.name,
    standing: monk.standing.label,
    professed: monk.professed,
    born: monk.born,
    priest: if monk.is_priest { "Yes" } else { "No" },
    account: match entry.account {
      :missing => "None"
      :invited => "Invited"
      :active => "Yes"
    },
  }
}

type OpenDialog = adding | editing(Text) | inviting(Text)

view RollScreen() at "/roll" in Shell {
  live entries = await Server.roll.list()
  live is_secretary = await Server.account.is_secretary()
  live columns = [
    data_table.column("name", "Name"),
    data_table.column("standing", "Standing"),
    data_table.column("professed", "Professed"),
    data_table.column("born", "Born"),
    data_table.column("priest", "Priest"),
    data_table.column("account", "Account"),
    data_table.actions_column("Change"),
  ]
  live lines = data_table.table(@entries.map(entry => Line(entry)), line => line.id, @columns)
  var open_dialog: OpenDialog? = none

  fn entry_with_id(id: Str) -> Entry? { @entries.first_where(entry => entry.id == id) }

  <title>"The roll"</title>
  <header>
    <hgroup><h1>"The roll"</h1><p>"The professed, in order of profession."</p></hgroup>
    if @is_secretary {
      <button class="primary" on.click={@open_dialog = :adding}>
        <Icon name={icons.plus}/>"Add a monk"
      </button>
    }
  </header>
  <data_table.Table table={@lines} label="The roll" empty="Nobody is on the roll yet.">
    view cell(line, field) {
      match field {
        "professed" => "{locale.date(line.professed)}"
        "born" => "{locale.date(line.born)}"
        "account" if @is_secretary and entry_with_id(line.id)?.account is some(:missing) => <button
          class="small"
          aria-label="Invite {line.name}"
          on.click={@open_dialog = :inviting(line.id)}
        >
          "Invite"
        </button>
        "actions" => {
          if @is_secretary and entry_with_id(line.id) is some(entry) {
            <MonkMenu
              entry={entry}
              on.edit={@open_dialog = :editing(line.id)}
              on.invite={@open_dialog = :inviting(line.id)}
            />
          }
        }
        else => "{@lines.cell_text(line, field)}"
      }
    }
  </data_table.Table>
  <data_table.Footer table={@lines}/>
  if @open_dialog is some(:adding) { <NewMonkDialog on.close={@open_dialog = none}/> }
  if @open_dialog is some(:editing(id)) and entry_with_id(id) is some(entry) {
    <EditMonkDialog entry={entry} on.close={@open_dialog = none}/>
  }
  if @open_dialog is some(:inviting(id)) and entry_with_id(id) is some(entry) {
    <AccountDialog entry={entry} on.close={@open_dialog = none}/>
  }
}

view MonkMenu(entry: Entry, on.edit, on.invite) {
  live name = entry.particulars.name
  live decision = calls.deciding_on(entry.particulars)

  <Menu class="ghost icon" aria-label="Change {@name}">
    view label() { <Icon name={icons.ellipsis}/> }
    <MenuItem on.click={on.edit()}>"Edit"</MenuItem>
    if entry.account is :invited {
      <MenuItem on.click={on.invite()}>"Invite him again"</MenuItem>
    }
    if entry.account is :active {
      <MenuItem on.click={on.invite()}>"Change his account"</MenuItem>
    }
    <MenuItem
      on.click={
        detail = "Elections that have begun keep his name, and any account of his stays."
        if await dialog.confirm(
          "Take {@name} off the roll?",
          detail: detail,
          accept: "Remove",
          is_destructive: true,
        ) {
          await Server.roll.remove(entry.id, @decision.seen)
        }
      }
    >
      "Take off the roll"
    </MenuItem>
  </Menu>
}
