// What the chapter room shows before the rules are frozen.
import calls
import icons { Icon }
import locale
import widgets/dialog
import ../../src/preparing
import ../../src/presiding
import ../../src/proposal { Proposal }
import ./rules_sheet { RulesSheet }

pub view NoElection(is_secretary: Bool) {
  <h1>"The chapter room"</h1>
  if is_secretary {
    <p>"No election has been called. There are three things to do first."</p>
    <ol class="list">
      <Step number={1} detail="Enter each professed monk, and invite those who will vote.">
        <a href="/roll">"Make up the roll"</a>
      </Step>
      <Step
        number={2}
        detail="Say who may be chosen, what each scrutiny needs, and who the tellers are."
      >
        <a href="/rules/edit">"Enter the rules"</a>
      </Step>
      <Step
        number={3}
        detail="The house reads them here. Once they're frozen, the first scrutiny can open."
      >
        "Freeze them"
      </Step>
    </ol>
  } else {
    <p class="empty">
      "No election has been called. When the secretary has entered its rules, you'll see them here."
    </p>
  }
}

view Step(number: Int, detail: Str, children: view()) {
  <li><span class="numeral">"{number}"</span><div>children()<small>{detail}</small></div></li>
}

pub view Preparation(proposal: Proposal, is_secretary: Bool) {
  <header>
    <hgroup>
      <h1>{proposal.sheet.house}</h1>
      <p>"Rules proposed for the election of {locale.date(proposal.sheet.day, style: :long)}"</p>
    </hgroup>
    if is_secretary {
      <DiscardButton proposal={proposal}/>
      <a class="button" href="/rules/edit">"Change the rules"</a>
      <FreezeButton proposal={proposal}/>
    }
  </header>
  if not proposal.obstacles.is_empty() {
    <div class="alert warning obstacles">
      <div>
        <strong>"Before the rules can be frozen"</strong>
        <ul>
          for obstacle in proposal.obstacles { <li>{obstacle}</li> }
        </ul>
      </div>
    </div>
  }
  <RulesSheet sheet={proposal.sheet} ineligible={proposal.ineligible}/>
}

view FreezeButton(proposal: Proposal) {
  // An elector who accepts his invitation meanwhile changes nothing that has to be read again.
  live decision = calls.deciding_on(Proposal { ..proposal, obstacles: [] })

  <button
    class="primary"
    disabled={not proposal.obstacles.is_empty()}
    on.click={
      detail = "From then on nobody can change the rules, the electors or the eligible names."
      if await dialog.confirm("Freeze the rules?", detail: detail, accept: "Freeze") {
        await Server.presiding.freeze(@decision.seen)
      }
    }
  >
    <Icon name={icons.lock}/>
    "Freeze the rules"
  </button>
}

view DiscardButton(proposal: Proposal) {
  live decision = calls.deciding_on(proposal)

  <button
    class="ghost"
    on.click={
      if await dialog.confirm(
        "Discard these rules?",
        accept: "Discard them",
        is_destructive: true,
      ) {
        await Server.preparing.discard(@decision.seen)
      }
    }
  >
    "Discard"
  </button>
}
