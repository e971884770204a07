// An elector's ballot paper. It's only drawn until he has voted, so no screen keeps his choice.
import widgets/dialog
import ../../src/carrying { ShownPaper }
import ../../src/room { Sitting }
import ../../src/voting

// `paper` is given if the reader is a teller who has carried this ballot to someone else. Only such
// a ballot is wiped.
pub view Ballot(sitting: Sitting, paper: ShownPaper? = none, on.wipe) {
  // The names are drawn afresh each time, since a browser remembers which of them had the focus.
  var times_wiped = 0

  fn wipe() {
    @times_wiped += 1
    on.wipe()
  }

  action cast(choice: Text) {
    skip if running

    chosen = (await confirmed(sitting, paper, choice)) else return

    // The tellers may see the screen while a ballot is on its way, or after it has failed.
    if paper is not none { wipe() }
    await Server.voting.cast(sitting.id, chosen.candidate, paper_id: paper?.id)
  }

  // It may be the teller who signs in again, reloads or goes Back, and the page would show him the
  // paper as it was left.
  task start_afresh {
    run while paper is not none
    restart on Server.session_ended

    cast.stop()                    // This takes its question away too.
    _ = await Window.next_frame()  // By then the page has put back its scrolling.
    wipe()
  }

  // The choice isn't kept on the device either, where the next to use it could find it.
  <form class="ballot" data-never-store="" on.submit={cast(form)}>
    <fieldset name="choice" key={@times_wiped}>
      <legend>"I choose as abbot"</legend>
      <div class="ballot-names">
        for candidate in sitting.names {
          <label>
            <input
              type="radio"
              name="choice"
              value={candidate.id}
              disabled={not candidate.may_be_named}
              required
            />
            {candidate.name}
          </label>
        }
        <label class="blank">
          <input type="radio" name="choice" value="blank" required/>"A blank ballot"
        </label>
      </div>
    </fieldset>
    <div class="row">
      <button class="primary">
        if paper is some(carried) {
          "Cast the ballot of {carried.elector}"
        } else {
          "Cast my ballot"
        }
      </button>
      if sitting.names.any(candidate => not candidate.may_be_named) {
        <small class="muted">"You can't vote for yourself."</small>
      }
    </div>
  </form>
}

data Choice { candidate: Text? }

// Returns none if he thinks better of it.
fn confirmed(sitting: Sitting, paper: ShownPaper?, choice: Text) -> Choice? {
  chosen = sitting.names.first_where(candidate => candidate.id == choice)
  ballot = if chosen is some(candidate) { "It's for {candidate.name}." } else { "It's blank." }

  // If the paper goes before he answers, a notice quotes the question. So that mustn't give his
  // choice.
  question = if paper is some(carried) {
    "Cast the ballot of {carried.elector}?"
  } else {
    "Cast this ballot?"
  }

  detail = "{ballot} Once it's in the urn, it can't be changed or shown again."
  is_sure = await dialog.confirm(question, detail: detail, accept: "Put it in the urn")
  if is_sure { Choice { candidate: chosen?.id } } else { none }
}
