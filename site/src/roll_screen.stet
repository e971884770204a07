// The roll of the community. Everyone reads it, and the secretary keeps it.
import fields
import icons { Icon }
import locale
import time
import extra/data_table
import widgets/dialog
import ../../share/monks { Standing }
import ../../src/account
import ../../src/roll { Entry }
import ./layout { Field, Shell }

data Line {
  id: Text,
  name: Text,
  standing: Text,
  professed: time.Date,
  born: time.Date,
  priest: Text,
}

Line is fields.Fields

fn Line.new(entry: Entry) -> Line {
  monk = entry.particulars
  Line {
    id: entry.id,
    name: monk.name,
    standing: monk.standing.label,
    professed: monk.professed,
    born: monk.born,
    priest: if monk.is_priest { "Yes" } else { "No" },
  }
}

view RollScreen() at "/roll" in Shell {
  live entries = await Server.roll.list()
  live is_secretary = await Server.account.is_secretary()
  live columns = [
    data_table.column("name", "Name"),
    data_table.column("standing", "Standing"),
    data_table.column("professed", "Professed"),
    data_table.column("born", "Born"),
    data_table.column("priest", "Priest"),
  ]
  live lines = data_table.table(@entries.map(entry => Line(entry)), line => line.id, @columns)
  var is_adding = false

  <title>"The roll"</title>
  <header>
    <hgroup><h1>"The roll"</h1><p>"The professed, in order of profession."</p></hgroup>
    if @is_secretary {
      <button class="primary" on.click={@is_adding = true}>
        <Icon name={icons.plus}/>"Add a monk"
      </button>
    }
  </header>
  <data_table.Table table={@lines} label="The roll" empty="Nobody is on the roll yet.">
    view cell(line, field) {
      match field {
        "professed" => "{locale.date(line.professed)}"
        "born" => "{locale.date(line.born)}"
        else => "{@lines.cell_text(line, field)}"
      }
    }
  </data_table.Table>
  <data_table.Footer table={@lines}/>
  if @is_adding { <NewMonkDialog on.close={@is_adding = false}/> }
}

view NewMonkDialog(on.close) {
  <dialog.Dialog aria-label="A new monk" on.close={on.close()}>
    <h2>"A new monk"</h2>
    <form
      on.submit={
        await Server.roll.add(form)
        on.close()
      }
    >
      <Field label="Name" name="name" required autofocus autocomplete="off"/>
      <label>
        "Standing"
        <select name="standing">
          for standing in Standing.all { <option value={standing.name}>{standing.label}</option> }
        </select>
      </label>
      <Field label="Born" name="born" type="date" required/>
      <Field label="Professed" name="professed" type="date" required/>
      <label><input type="checkbox" name="is_priest"/> "Ordained priest"</label>
      <footer>
        <button type="button" on.click={on.close()}>"Cancel"</button>
        <button class="primary">"Save"</button>
      </footer>
    </form>
  </dialog.Dialog>
}
