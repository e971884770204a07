// The chapter room once someone has been elected, or the election has ended.
import icons { Icon }
import widgets/dialog
import ../../src/answering
import ../../src/room { Elect, Outcome }
import ./countersigning { consequence, WaitingAnswer }

pub view ElectPanel(elect: Elect, is_secretary: Bool) {
  <div class="card proclamation">
    <Icon name={icons.bell_ring}/>
    <p>"Elected in scrutiny {elect.won.number}"</p>
    <h2>{elect.name}</h2>
    if elect.recorded is some(recorded) {
      <WaitingAnswer name={elect.name} recorded={recorded} is_secretary={is_secretary}/>
    } else {
      match elect.answerer {
        :reader => <Question elect={elect}/>
        :reader_as_secretary => <Recording elect={elect}/>
        :someone_else => <p>"The chapter is waiting for his answer."</p>
      }
    }
  </div>
}

view Question(elect: Elect) {
  <p>"The chapter has chosen you. Do you accept?"</p>
  <div class="row">
    <button
      class="primary"
      on.click={
        detail = consequence(elect.name, :accepted)
        if await dialog.confirm("Accept the election?", detail: detail, accept: "Accept") {
          await Server.answering.accept(elect.won)
        }
      }
    >
      "I accept"
    </button>
    <button
      on.click={
        if await dialog.confirm(
          "Decline the election?",
          detail: consequence(elect.name, :declined),
          accept: "Decline",
          is_destructive: true,
        ) {
          await Server.answering.decline(elect.won)
        }
      }
    >
      "I decline"
    </button>
  </div>
}

// These don't ask first, since a recorded answer can be withdrawn until it's witnessed.
view Recording(elect: Elect) {
  <p>
    "He had no account when the rules were frozen, so ask him, and record his answer for a teller to witness."
  </p>
  <div class="row">
    <button class="primary" on.click={await Server.answering.record(elect.won, :accepted)}>
      "He accepts"
    </button>
    <button on.click={await Server.answering.record(elect.won, :declined)}>"He declines"</button>
  </div>
}

pub view OutcomePanel(outcome: Outcome, election: Int) {
  <div class="card proclamation">
    match outcome {
      :accepted(abbot) => {
        <Icon name={icons.church}/>
        <p><em lang="la">"Habemus abbatem"</em></p>
        <h2>{abbot}</h2>
        <p>"has been elected, and has accepted."</p>
      }
      :all_declined => {
        <h2>"No abbot was chosen"</h2>
        <p>"Everyone who was eligible has declined."</p>
      }
      :dissolved(reason) => {
        <h2>"The election was dissolved"</h2>
        <p>{reason}</p>
      }
    }
    <a href="/records/{election}">"Read the record"</a>
  </div>
}
