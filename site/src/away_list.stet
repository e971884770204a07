// Who is away, and the secretary's controls for marking them.
import widgets/dialog
import ../../src/absences
import ../../src/room { Room }

pub view AwayList(shown: Room, may_mark: Bool) {
  if shown.away.is_empty() { return }
  <section>
    <h2>"Away"</h2>
    <ul class="list away">
      for name in shown.away {
        <li>
          <div>"{name} is away."</div>
          if may_mark {
            <button
              class="small"
              aria-label="Mark back {name}"
              on.click={await Server.absences.mark_back(shown.id, name)}
            >
              "Mark back"
            </button>
          }
        </li>
      }
    </ul>
  </section>
}

pub view AwayForm(shown: Room) {
  live present = shown.sheet.electors.filter(name => not shown.away.has(name))

  if @present.is_empty() { return }
  <details>
    <summary>"Mark an elector away"</summary>
    <form
      class="row"
      on.submit={
        name = (await confirmed(shown, form)) else return
        await Server.absences.mark_away(shown.id, name)
        form.reset()
      }
    >
      <div>
        <select name="name" aria-label="Elector who is away" required>
          <option value="">"Choose an elector"</option>
          for name in @present { <option value={name}>{name}</option> }
        </select>
      </div>
      <button>"Mark away"</button>
    </form>
  </details>
}

// A mark can be taken back, but a closing can't. Returns none if he thinks better of it.
fn confirmed(shown: Room, name: Text) -> Text? {
  is_open = shown.status is :sitting(sitting) and sitting.phase is :open
  if not is_open { return name }
  detail = "If the others have voted, that may close the scrutiny, which can't be opened again."
  is_sure = await dialog.confirm("Mark {name} away?", detail: detail, accept: "Mark him away")
  if is_sure { name } else { none }
}
