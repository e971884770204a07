// The rules of the election that's proposed, or else of the latest one.
import ../../src/preparing
import ../../src/room
import ./layout { Shell }
import ./rules_sheet { RulesSheet }

view RulesScreen() at "/rules" in Shell {
  live proposed = await Server.preparing.proposed()
  live latest = await Server.room.latest()

  <title>"The rules"</title>
  if @proposed is some(proposal) {
    <hgroup><h1>"The rules"</h1><p>"These are proposed, and may still change."</p></hgroup>
    <RulesSheet sheet={proposal.sheet} ineligible={proposal.ineligible}/>
  } else if @latest is some(shown) {
    <hgroup><h1>"The rules"</h1><p>"These were frozen before the first scrutiny."</p></hgroup>
    <RulesSheet sheet={shown.sheet}/>
  } else {
    <h1>"The rules"</h1>
    <p class="empty">"The secretary hasn't entered any yet."</p>
  }
}
