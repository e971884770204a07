// The ballot, whether it's the reader's own or on a carried paper.
import widgets/dialog
import ../../src/room { Sitting }
import ../../src/voting

// It's only drawn until he has voted, so no screen keeps his choice.
pub view OwnBallot(sitting: Sitting) {
  action cast(choice: Text) {
    skip if running

    chosen = (await confirmed(sitting, "Cast this ballot?", choice)) else return
    await Server.voting.cast(sitting.id, chosen.candidate)
  }

  <BallotForm sitting={sitting} button="Cast my ballot" on.submit={cast(form)}/>
}

// The names are drawn afresh whenever `names_key` changes.
pub view BallotForm(sitting: Sitting, button: Str, names_key: Str = "", ...form) {
  // The choice isn't kept on the device, where the next to use it could find it.
  <form class="ballot" data-never-store="" ...>
    <fieldset name="choice" key={names_key}>
      <legend>"I choose as abbot"</legend>
      <div class="ballot-names">
        for candidate in sitting.names {
          <label>
            <input
              type="radio"
              name="choice"
              value={candidate.id}
              disabled={not candidate.may_be_named}
              required
            />
            {candidate.name}
          </label>
        }
        <label class="blank">
          <input type="radio" name="choice" value="blank" required/>"A blank ballot"
        </label>
      </div>
    </fieldset>
    <div class="row">
      <button class="primary">{button}</button>
      if sitting.names.any(candidate => not candidate.may_be_named) {
        <small class="muted">"You can't vote for yourself."</small>
      }
    </div>
  </form>
}

pub data Choice { candidate: Text? }

// Returns none if he thinks better of it. If the ballot goes before he answers, a notice quotes the
// question, so that mustn't give his choice.
pub fn confirmed(sitting: Sitting, question: Text, choice: Text) -> Choice? {
  chosen = sitting.names.first_where(candidate => candidate.id == choice)
  ballot = if chosen is some(candidate) { "It's for {candidate.name}." } else { "It's blank." }
  detail = "{ballot} Once it's in the urn, it can't be changed or shown again."
  is_sure = await dialog.confirm(question, detail: detail, accept: "Put it in the urn")
  if is_sure { Choice { candidate: chosen?.id } } else { none }
}
