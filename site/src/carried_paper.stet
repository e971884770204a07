// The paper that two tellers carry to an elector who has no account.
import calls
import icons { Icon }
import page
import ../../src/carrying { HandBack, ShownPaper }
import ../../src/room { Sitting, StandingPaper }
import ../../src/voting
import ./ballot { BallotForm, confirmed }

pub view OfferButtons(sitting: Sitting) {
  if sitting.reader_may_carry_to.is_empty() { return }
  <div class="row offers">
    for name in sitting.reader_may_carry_to {
      <button on.click={await Server.carrying.offer(sitting.id, name)}>
        "Offer to carry the paper to {name}"
      </button>
    }
  </div>
}

pub view PaperNotice(paper: StandingPaper) {
  live shown = paper.shown
  live decision = calls.deciding_on(paper.shown)

  <div class="alert paper-notice" role="status">
    <div class="stack">
      if paper.progress is :out(second) {
        <strong>"{@shown.teller} and {second} are carrying the paper to {@shown.elector}"</strong>
        <p>"The scrutiny can't close until it's cast or called off."</p>
      } else {
        <strong>"{@shown.teller} offers to carry the paper to {@shown.elector}"</strong>
        <p>"It goes out when another teller joins him."</p>
      }
      if paper.reader_may_call_off {
        <div class="row">
          if paper.reader_may_join {
            <button class="primary" on.click={await Server.carrying.join(@decision.seen)}>
              "Join him"
            </button>
          }
          <button on.click={await Server.carrying.call_off(@decision.seen)}>"Call it off"</button>
        </div>
      }
    </div>
  </div>
}

// The first teller's screen, while the elector holds it.
//
// The tellers get that screen back, so it mustn't show what he chose. A tick could give that away,
// and so could the focus or the scrolling. So the paper is *wiped*, which draws its names afresh
// and puts both the focus and the scrolling at its heading. That's done:
// - as it appears, when the teller may be far down his own ballot, or have reloaded or gone Back
// - when the session ends or is renewed, since it's the teller who signs in again
// - as the ballot is sent, since the call may be slow or fail
pub view CarriedPaper(sitting: Sitting, paper: ShownPaper, second: Str) {
  live decision = calls.deciding_on(paper)

  // No key is used twice, or after Back the page would put a tick back in the names that had it.
  var names_key = page.uuid()

  fn wipe() {
    @names_key = page.uuid()
    Window.focus("carried")
    Window.scroll_to("carried")
  }

  task wipe_when_shown {
    restart on Server.session_ended

    cast.stop()                    // This takes its question away too.
    _ = await Window.next_frame()  // By then the page has put back its scrolling.
    wipe()
  }

  action cast(choice: Text) {
    skip if running

    chosen = (await confirmed(sitting, "Cast the ballot of {paper.elector}?", choice)) else return
    wipe()
    await Server.voting.cast(sitting.id, chosen.candidate, paper_id: paper.id)
  }

  <hgroup id="carried" class="carried" tabindex="-1">
    <h3>"The ballot of {paper.elector}"</h3>
    <p>"Carried by {paper.teller} and {second}. Mark it yourself, where they can't see."</p>
  </hgroup>
  <BallotForm
    sitting={sitting}
    button="Cast the ballot of {paper.elector}"
    names_key={@names_key}
    on.submit={cast(form)}
  />
  <div class="row closing">
    <button on.click={await Server.carrying.call_off(@decision.seen)}>"Call it off"</button>
    <small class="muted">"For the teller, if no ballot is to be cast."</small>
  </div>
}

// This takes the place of the whole chapter room, so that no count shows.
pub view HandBackNotice(lent: HandBack) {
  live decision = calls.deciding_on(lent)

  <div class="card proclamation">
    <Icon name={if lent.was_cast { icons.vote } else { icons.circle_dashed }}/>
    <p role="status">
      if lent.was_cast {
        "The ballot of {lent.elector} is in the urn."
      } else {
        "The paper for {lent.elector} was called off, and nothing was cast."
      }
    </p>
    <h1>"Please hand this back to the teller"</h1>
    <button on.click={await Server.carrying.take_back(@decision.seen)}>
      "I'm the teller: take it back"
    </button>
  </div>
}
