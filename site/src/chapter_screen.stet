// The first screen, which shows where the election stands.
import calls
import locale
import ../../src/account
import ../../src/motions
import ../../src/preparing
import ../../src/presiding
import ../../src/room { Room, Unsigned }
import ./away_list { AwayForm, AwayList }
import ./carried_paper { HandBackNotice }
import ./choir { Choir }
import ./count_chart { ResultCard }
import ./countersigning { MotionNotice }
import ./layout { ReasonDialog, Shell }
import ./outcome_panels { ElectPanel, OutcomePanel }
import ./preparation { NoElection, Preparation }
import ./sitting_panel { SittingPanel }
import ./tellers_desk { Appointment }

view ChapterScreen() at "/" in Shell {
  live is_secretary = await Server.account.is_secretary()
  live proposed = await Server.preparing.proposed()
  live latest = await Server.room.latest()

  <title>"The chapter room"</title>
  if @latest?.hand_back is some(lent) {
    <HandBackNotice lent={lent}/>
  } else if @proposed is some(proposal) {
    <Preparation proposal={proposal} is_secretary={@is_secretary}/>
  } else if @latest is some(shown) {
    <ElectionRoom shown={shown} is_secretary={@is_secretary} key={shown.id}/>
  } else {
    <NoElection is_secretary={@is_secretary}/>
  }
}

view ElectionRoom(shown: Room, is_secretary: Bool) {
  // Between scrutinies, the result that has just been announced takes the choir's place.
  live fresh = if shown.status is :sitting(sitting) and sitting.phase is :ready {
    shown.results.last()
  } else {
    none
  }

  live earlier = shown.results.filter(past => past != @fresh).reversed()
  live seniority = shown.sheet.rules.seniority

  // An elector whose paper is on a teller's screen is offered none of that teller's acts.
  live shows_paper =
    shown.status is :sitting(sitting) and sitting.paper?.is_on_readers_screen == true
  live presides = is_secretary and not @shows_paper

  <header>
    <hgroup>
      <h1>{shown.sheet.house}</h1>
      <p>"Election of an abbot, {locale.date(shown.sheet.day, style: :long)}"</p>
    </hgroup>
    if is_secretary and shown.status is :ended(_) {
      <a class="button" href="/rules/edit">"Prepare another election"</a>
    } else if @presides and shown.motion is none {
      <DissolveButton shown={shown}/>
    }
  </header>
  if shown.motion is some(motion) {
    <MotionNotice
      motion={Unsigned { ..motion, reader_may_sign: motion.reader_may_sign and not @shows_paper }}
      is_secretary={@presides}
    />
  }
  match shown.status {
    :sitting(sitting) => <div class="chapter">
      <SittingPanel
        sitting={sitting}
        seniority={@seniority}
        is_secretary={is_secretary}
        key={sitting.id.number}
      />
      if @fresh is some(past) {
        <ResultCard past={past} seniority={@seniority}/>
      } else {
        <Choir sitting={sitting}/>
      }
    </div>
    :awaiting(elect) => <ElectPanel
      elect={elect}
      is_secretary={is_secretary}
      key={elect.won.number}
    />
    :ended(outcome) => <OutcomePanel outcome={outcome} election={shown.id}/>
  }
  if @presides and needs_teller(shown) { <Appointment shown={shown}/> }
  <AwayList shown={shown} may_mark={@presides}/>
  if @presides and shown.status is not :ended(_) { <AwayForm shown={shown}/> }
  if not @earlier.is_empty() {
    <section>
      <h2>"Results"</h2>
      <div class="results">
        for past in @earlier { <ResultCard past={past} seniority={@seniority}/> }
      </div>
    </section>
  }
}

fn needs_teller(shown: Room) -> Bool {
  match shown.status {
    :sitting(sitting) => shown.motion is not none
      or sitting.phase is :counting
      or sitting.paper?.progress is some(:offered)
    :awaiting(elect) => shown.motion is not none or elect.recorded is not none
    :ended(_) => false
  }
}

view DissolveButton(shown: Room) {
  live decision =
    calls.deciding_on(presiding.Progress { election: shown.id, results: shown.results.size })
  var is_asking = false

  <button class="ghost" on.click={@is_asking = true}>
    if shown.has_voting_begun { "Propose to dissolve" } else { "Dissolve the election" }
  </button>
  if @is_asking and shown.has_voting_begun {
    <ReasonDialog
      title="Propose to dissolve the election?"
      accept="Propose it"
      on.accept={await Server.motions.propose(@decision.seen, value)}
      on.close={@is_asking = false}
    >
      "Voting has begun, so a teller other than you has to agree. Everyone can read your reason at once, so leave any count out of it."
    </ReasonDialog>
  } else if @is_asking {
    <ReasonDialog
      title="Dissolve the election?"
      accept="Dissolve it"
      on.accept={await Server.presiding.dissolve(@decision.seen, value)}
      on.close={@is_asking = false}
    >
      "It ends with no abbot, and can't be resumed. Your reason stays on record."
    </ReasonDialog>
  }
}
