// The first screen, which shows where the election stands.
import locale
import ../../src/account
import ../../src/preparing
import ../../src/room { Room }
import ./choir { Choir }
import ./count_chart { ResultCard }
import ./layout { Shell }
import ./preparation { NoElection, Preparation }
import ./sitting_panel { SittingPanel }

view ChapterScreen() at "/" in Shell {
  live is_secretary = await Server.account.is_secretary()
  live proposed = await Server.preparing.proposed()
  live latest = await Server.room.latest()

  <title>"The chapter room"</title>
  if @proposed is some(proposal) {
    <Preparation proposal={proposal} is_secretary={@is_secretary}/>
  } else if @latest is some(shown) {
    <ElectionRoom shown={shown} is_secretary={@is_secretary}/>
  } else {
    <NoElection is_secretary={@is_secretary}/>
  }
}

view ElectionRoom(shown: Room, is_secretary: Bool) {
  <header>
    <hgroup>
      <h1>{shown.sheet.house}</h1>
      <p>"Election of an abbot, {locale.date(shown.sheet.day, style: :long)}"</p>
    </hgroup>
  </header>
  match shown.status {
    :sitting(sitting) => <div class="chapter">
      <SittingPanel sitting={sitting} is_secretary={is_secretary} key={sitting.id.number}/>
      <Choir sitting={sitting}/>
    </div>
    :awaiting(elect) => <h2>"{elect.name} is elected"</h2>
  }
  if not shown.results.is_empty() {
    <section>
      <h2>"Results, the latest first"</h2>
      <div class="results">
        for past in shown.results.reversed() { <ResultCard past={past}/> }
      </div>
    </section>
  }
}
