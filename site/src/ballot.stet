// An elector's ballot paper. It's only drawn until he has voted, so no screen keeps his choice.
import widgets/dialog
import ../../src/room { Sitting }
import ../../src/voting

pub view Ballot(sitting: Sitting) {
  // The choice isn't kept on the device either, where the next to use it could find it.
  <form class="ballot" data-never-store="" on.submit={await cast(sitting, form)}>
    <fieldset name="choice">
      <legend>"I choose as abbot"</legend>
      <div class="ballot-names">
        for candidate in sitting.names {
          <label>
            <input
              type="radio"
              name="choice"
              value={candidate.id}
              disabled={not candidate.may_be_named}
              required
            />
            {candidate.name}
          </label>
        }
        <label class="blank">
          <input type="radio" name="choice" value="blank" required/>"A blank ballot"
        </label>
      </div>
    </fieldset>
    <div class="row">
      <button class="primary">"Cast my ballot"</button>
      if sitting.names.any(candidate => not candidate.may_be_named) {
        <small class="muted">"You can't vote for yourself."</small>
      }
    </div>
  </form>
}

fn cast(sitting: Sitting, choice: Text) {
  chosen = sitting.names.first_where(candidate => candidate.id == choice)
  question = if chosen is some(candidate) {
    "Vote for {candidate.name}?"
  } else {
    "Cast a blank ballot?"
  }

  detail = "Once it's in the urn, it can't be changed or shown again."
  if await dialog.confirm(question, detail: detail, accept: "Put it in the urn") {
    await Server.voting.cast(sitting.id, chosen?.id)
  }
}
