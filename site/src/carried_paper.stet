// The paper that two tellers carry to an elector who has no account.
import calls
import icons { Icon }
import page
import ../../src/carrying { HandBack, ShownPaper }
import ../../src/room { Sitting, StandingPaper }
import ./ballot { Ballot }

pub view OfferButtons(sitting: Sitting) {
  if sitting.reader_may_carry_to.is_empty() { return }
  <div class="row offers">
    for name in sitting.reader_may_carry_to {
      <button on.click={await Server.carrying.offer(sitting.id, name)}>
        "Offer to carry the paper to {name}"
      </button>
    }
  </div>
}

pub view PaperNotice(paper: StandingPaper) {
  live shown = paper.shown
  live decision = calls.deciding_on(paper.shown)

  <div class="alert paper-notice" role="status">
    <div class="stack">
      if paper.progress is :out(second) {
        <strong>"{@shown.teller} and {second} are carrying the paper to {@shown.elector}"</strong>
        <p>"The scrutiny can't close until it's cast or called off."</p>
      } else {
        <strong>"{@shown.teller} offers to carry the paper to {@shown.elector}"</strong>
        <p>"It goes out when another teller joins him."</p>
      }
      if paper.reader_may_call_off {
        <div class="row">
          if paper.reader_may_join {
            <button class="primary" on.click={await Server.carrying.join(@decision.seen)}>
              "Join him"
            </button>
          }
          <button on.click={await Server.carrying.call_off(@decision.seen)}>"Call it off"</button>
        </div>
      }
    </div>
  </div>
}

// The first teller's screen, while the elector holds it.
pub view CarriedPaper(sitting: Sitting, paper: ShownPaper, second: Str) {
  live decision = calls.deciding_on(paper)

  // After Back, the page would put a tick back in a ballot that had the same key.
  var showing = page.uuid()

  // A paper is wiped as it appears too, when the teller may be far down his own ballot. This always
  // ends in the same place, since the focus or the scrolling could give a choice away.
  fn go_to_heading() {
    Window.focus("carried")
    Window.scroll_to("carried")
  }

  <hgroup id="carried" class="carried" tabindex="-1">
    <h3>"The ballot of {paper.elector}"</h3>
    <p>"Carried by {paper.teller} and {second}. Mark it yourself, where they can't see."</p>
  </hgroup>
  <Ballot sitting={sitting} paper={paper} on.wipe={go_to_heading()} key={@showing}/>
  <div class="row closing">
    <button on.click={await Server.carrying.call_off(@decision.seen)}>"Call it off"</button>
    <small class="muted">"For the teller, if no ballot is to be cast."</small>
  </div>
}

// This takes the place of the whole chapter room, so that no count shows.
pub view HandBackNotice(lent: HandBack) {
  live decision = calls.deciding_on(lent)

  <div class="card proclamation">
    <Icon name={if lent.was_cast { icons.vote } else { icons.circle_dashed }}/>
    <p role="status">
      if lent.was_cast {
        "The ballot of {lent.elector} is in the urn."
      } else {
        "The paper for {lent.elector} was called off, and nothing was cast."
      }
    </p>
    <h1>"Please hand this back to the teller"</h1>
    <button on.click={await Server.carrying.take_back(@decision.seen)}>
      "I'm the teller: take it back"
    </button>
  </div>
}
