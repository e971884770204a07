// A closed scrutiny, while the tellers check its count.
import icons
import ../../share/house_rules { Seniority }
import ../../src/counts { Count }
import ../../src/presiding
import ../../src/room { Room, Sitting, Teller, Verdict }
import ../../src/tellers
import ./count_chart { CountChart, verdict }
import ./layout { Notice, ReasonDialog }

pub view Counting(sitting: Sitting, seniority: Seniority) {
  if sitting.count_to_check is some(count) {
    <Desk sitting={sitting} count={count} seniority={seniority}/>
  } else {
    <Notice icon={icons.scale} title="The tellers are checking the count.">
      "It's announced here as soon as two of them have confirmed it."
    </Notice>
  }
  <ul class="list tellers">
    for teller in sitting.tellers { <TellerLine teller={teller}/> }
  </ul>
}

view Desk(sitting: Sitting, count: Count, seniority: Seniority) {
  live own = sitting.tellers.first_where(teller => teller.is_reader)?.verdict else Verdict.undecided
  live marked = sitting.stalls.count(stall => stall.has_voted)
  var is_objecting = false

  <p class="alert warning desk">
    "Only the tellers can see this. The urn holds {count.ballots} ballots, and {@marked} in the choir are marked as having voted."
  </p>
  <CountChart count={count} seniority={seniority}/>
  <p><strong>"If it's confirmed: {verdict(count)}."</strong></p>
  <div class="row">
    if @own is not :confirmed {
      <button class="primary" on.click={await Server.tellers.confirm(sitting.id)}>
        "Confirm the count"
      </button>
    }
    if @own is not :objected { <button on.click={@is_objecting = true}>"Object"</button> }
  </div>
  if @is_objecting {
    <ReasonDialog
      title="Object to this count"
      accept="Record my objection"
      on.accept={await Server.tellers.object(sitting.id, value)}
      on.close={@is_objecting = false}
    >
      "If two tellers object, the scrutiny is held again. Everyone can read your reason in the minutes, so leave the count out of it."
    </ReasonDialog>
  }
}

view TellerLine(teller: Teller) {
  <li>
    <div>{teller.name}</div>
    match teller.verdict {
      :undecided => <span class="status">"Checking"</span>
      :confirmed => <span class="status success">"Confirmed"</span>
      :objected => <span class="status danger">"Objected"</span>
    }
  </li>
}

pub view Appointment(shown: Room) {
  live others = shown.sheet.electors.filter(
    name => not shown.sheet.tellers.has(name) and not shown.sheet.before_tellers.has(name)
  )

  if @others.is_empty() { return }
  <details>
    <summary>"Appoint another teller"</summary>
    <form class="row" on.submit={await Server.presiding.appoint_teller(shown.id, form)}>
      <div>
        <select name="name" aria-label="New teller">
          for name in @others { <option value={name}>{name}</option> }
        </select>
      </div>
      <button>"Appoint"</button>
    </form>
  </details>
}
