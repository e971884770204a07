// The first screen, which shows where the election stands.
import ../../src/account
import ../../src/preparing
import ./layout { Shell }
import ./preparation { NoElection, Preparation }

view ChapterScreen() at "/" in Shell {
  live is_secretary = await Server.account.is_secretary()
  live proposed = await Server.preparing.proposed()

  <title>"The chapter room"</title>
  if @proposed is some(proposal) {
    <Preparation proposal={proposal} is_secretary={@is_secretary}/>
  } else {
    <NoElection is_secretary={@is_secretary}/>
  }
}
