// The dialogs in which the secretary keeps the roll.
import editing { Draft }
import widgets/dialog { Dialog }
import widgets/toasts
import ../../share/monks { Particulars, Standing }
import ../../src/roll { Entry }
import ./layout { DialogButtons, Field }

pub view NewMonkDialog(on.close) {
  var draft = Draft<Particulars>.blank()

  <Dialog aria-label="A new monk" on.close={on.close()}>
    <h2>"A new monk"</h2>
    <form
      edits={edit @draft}
      key={0}
      on.submit={
        await Server.roll.add(form)
        on.close()
      }
    >
      <MonkFields monk={edit @draft}/>
      <DialogButtons on.cancel={on.close()}/>
    </form>
  </Dialog>
}

pub view EditMonkDialog(entry: Entry, on.close) {
  var draft = Draft.of(entry.particulars)

  <Dialog aria-label="Edit a monk" on.close={on.close()}>
    <h2>{entry.particulars.name}</h2>
    <form
      edits={edit @draft}
      key={entry.id}
      on.submit={
        await Server.roll.update(entry.id, form)
        on.close()
      }
    >
      <MonkFields monk={edit @draft}/>
      <DialogButtons on.cancel={on.close()}/>
    </form>
  </Dialog>
}

view MonkFields(edit monk: Draft<Particulars>) {
  <Field label="Name" value={edit @monk.name} required autofocus autocomplete="off"/>
  <label>
    "Standing"
    <select value={edit @monk.standing}>
      for standing in Standing.all { <option value={standing.name}>{standing.label}</option> }
    </select>
  </label>
  <div class="pair">
    <Field label="Born" type="date" value={edit @monk.born} required/>
    <Field label="Professed" type="date" value={edit @monk.professed} required/>
  </div>
  <label><input type="checkbox" checked={edit @monk.is_priest}/> "Ordained priest"</label>
}

pub view AccountDialog(entry: Entry, on.close) {
  <Dialog aria-label="His account" on.close={on.close()}>
    <h2>"An account for {entry.particulars.name}"</h2>
    <form
      on.submit={
        await Server.roll.give_account(entry.id, form)
        toasts.show("{entry.particulars.name} has an account.", kind: :success)
        on.close()
      }
    >
      <Field label="His email" name="email" type="email" required autofocus autocomplete="off"/>
      <p class="muted">
        "He's mailed a link to choose a password, unless that address already has one. An election that has begun keeps the account that he had then."
      </p>
      if entry.account is :invited {
        <p class="muted">"His earlier invitation ends, unless that election needs it."</p>
      } else if entry.account is :active {
        <p class="muted">
          "His present account can still sign in, until you disable it in Accounts."
        </p>
      }
      <DialogButtons on.cancel={on.close()}/>
    </form>
  </Dialog>
}
