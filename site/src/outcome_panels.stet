// The chapter room once someone has been elected, or the election has ended.
import icons { Icon }
import widgets/dialog
import ../../src/answering
import ../../src/room { Elect, Outcome }

pub view ElectPanel(elect: Elect) {
  <div class="card proclamation">
    <Icon name={icons.bell_ring}/>
    <p>"Elected in scrutiny {elect.won.number}"</p>
    <h2>{elect.name}</h2>
    match elect.answerer {
      :reader => <Question elect={elect} yes="I accept" no="I decline">
        "The chapter has chosen you. Do you accept?"
      </Question>
      :reader_as_secretary => <Question elect={elect} yes="He accepts" no="He declines">
        "He has no account, so ask him, and record his answer here."
      </Question>
      :someone_else => <p>"The chapter is waiting for his answer."</p>
    }
  </div>
}

view Question(elect: Elect, yes: Str, no: Str, children: view()) {
  <p>children()</p>
  <div class="row">
    <button
      class="primary"
      on.click={
        detail = "This ends the election, and can't be taken back."
        if await dialog.confirm("Accept the election?", detail: detail, accept: "Accept") {
          await Server.answering.accept(elect.won)
        }
      }
    >
      {yes}
    </button>
    <button
      on.click={
        detail = "Voting starts again without the name of {elect.name}. This can't be taken back."
        if await dialog.confirm(
          "Decline the election?",
          detail: detail,
          accept: "Decline",
          is_destructive: true,
        ) {
          await Server.answering.decline(elect.won)
        }
      }
    >
      {no}
    </button>
  </div>
}

pub view OutcomePanel(outcome: Outcome, election: Int) {
  <div class="card proclamation">
    match outcome {
      :accepted(abbot) => {
        <Icon name={icons.church}/>
        <p><em lang="la">"Habemus abbatem"</em></p>
        <h2>{abbot}</h2>
        <p>"has been elected, and has accepted."</p>
      }
      :all_declined => {
        <h2>"No abbot was chosen"</h2>
        <p>"Everyone who was eligible has declined."</p>
      }
      :dissolved(reason) => {
        <h2>"The election was dissolved"</h2>
        <p>{reason}</p>
      }
    }
    <a href="/records/{election}">"Read the record"</a>
  </div>
}
