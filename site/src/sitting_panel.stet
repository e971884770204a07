// The scrutiny that's being held.
import icons
import widgets/dialog
import ../../share/house_rules { Round, Seniority }
import ../../src/presiding
import ../../src/room { Sitting }
import ./ballot { OwnBallot }
import ./carried_paper { CarriedPaper, OfferButtons, PaperNotice }
import ./layout { Notice }
import ./rules_sheet { in_words }
import ./tellers_desk { Counting }

pub view SittingPanel(sitting: Sitting, seniority: Seniority, is_secretary: Bool) {
  <div class="card stack panel">
    <header>
      <h2>"Scrutiny {sitting.id.number}"</h2>
      match sitting.phase {
        :ready => <span class="badge">"Not yet open"</span>
        :open => <span class="badge success">"Open"</span>
        :counting => <span class="badge warning">"With the tellers"</span>
      }
    </header>
    if sitting.phase is not :counting {
      <div class="terms">
        <p>{terms(sitting, seniority)}</p>
        <p class="muted">{outlook(sitting.next_round, seniority)}</p>
      </div>
    }
    match sitting.phase {
      :ready => <Ready sitting={sitting} is_secretary={is_secretary}/>
      :open
        if sitting.paper is some(paper)
          and paper.is_on_readers_screen
          and paper.progress is :out(second) => <CarriedPaper
            sitting={sitting}
            paper={paper.shown}
            second={second}
            key={paper.shown.id}
          />
      :open => {
        if sitting.paper is some(paper) { <PaperNotice paper={paper}/> }
        <OwnVote sitting={sitting}/>
        <OfferButtons sitting={sitting}/>
        if is_secretary { <Closing sitting={sitting}/> }
      }
      :counting => <Counting sitting={sitting} seniority={seniority}/>
    }
  </div>
}

fn terms(sitting: Sitting, seniority: Seniority) -> Text {
  rule = match sitting.majority {
    :most_votes => "The most votes elect. A tie elects nobody."
    :most_votes_or_senior => "The most votes elect. A tie goes to the senior by {seniority.name}."
    else =>
      "{sitting.majority.label} elects. That's {sitting.needed} votes if every voter names someone."
  }

  if sitting.standing_aside.is_empty() { return rule }
  verb = if sitting.standing_aside.size == 1 { "doesn't" } else { "don't" }
  "{rule} {sitting.standing_aside.join(" and ")} {verb} vote in this runoff."
}

fn outlook(next: Round, seniority: Seniority) -> Text {
  names = next.narrowing.label.lower_ascii()
  majority = in_words(next.majority, seniority).lower_ascii()
  "If nobody is elected, the next is among {names}, by {majority}."
}

view Ready(sitting: Sitting, is_secretary: Bool) {
  <h3>"On the ballot"</h3>
  <ul class="field-names">
    for candidate in sitting.names { <li>{candidate.name}</li> }
  </ul>
  if is_secretary {
    <div class="row">
      <button class="primary" on.click={await Server.presiding.open(sitting.id)}>
        "Open scrutiny {sitting.id.number}"
      </button>
    </div>
  } else {
    <p class="muted">"The secretary will open it when the chapter is ready."</p>
  }
}

view OwnVote(sitting: Sitting) {
  match sitting.own_vote {
    :to_cast => <OwnBallot sitting={sitting}/>
    :cast => <Notice icon={icons.vote} title="Your ballot is in the urn.">
      "The result will appear here once two tellers have confirmed it."
    </Notice>
    :not_called => <Notice icon={icons.hourglass} title="The electors are voting.">
      "You have no vote in this scrutiny."
    </Notice>
  }
}

view Closing(sitting: Sitting) {
  live absent = sitting.stalls.filter(stall => not stall.has_voted).map(stall => stall.name)

  <div class="row closing">
    <button
      disabled={
        sitting.stalls.size - @absent.size < sitting.quorum
          or sitting.paper?.progress is some(:out(_))
      }
      on.click={
        verb = if @absent.size == 1 { "hasn't" } else { "haven't" }
        detail = "{@absent.join(", ")} {verb} voted, and a scrutiny can't be opened again."
        if await dialog.confirm("Close it now?", detail: detail, accept: "Close it") {
          await Server.presiding.close(sitting.id)
        }
      }
    >
      "Close the scrutiny"
    </button>
    <small class="muted">
      if sitting.stalls.any(stall => stall.is_away and not stall.has_voted) {
        "It closes by itself when all who aren't away have voted, and the quorum of {sitting.quorum} is met."
      } else {
        "It closes by itself when all have voted. The quorum is {sitting.quorum}."
      }
    </small>
  </div>
}
