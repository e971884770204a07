// What a secretary has set down, while it waits for a teller's signature.
import calls
import widgets/dialog
import ../../src/answering { Answer, ShownAnswer }
import ../../src/motions { ShownMotion }
import ../../src/room { Unsigned }

pub view MotionNotice(motion: Unsigned<ShownMotion>, is_secretary: Bool) {
  live shown = motion.shown
  live decision = calls.deciding_on(motion.shown)

  <div class="alert warning motion" role="status">
    <div class="stack">
      <strong>"{@shown.proposer} proposes to dissolve the election"</strong>
      <blockquote>{@shown.reason}</blockquote>
      <p>"It goes on as usual unless a teller other than {@shown.proposer} agrees."</p>
      if motion.reader_may_sign or is_secretary {
        <div class="row">
          if motion.reader_may_sign {
            <button
              on.click={
                if await dialog.confirm(
                  "Dissolve the election?",
                  detail: "It ends with no abbot, and can't be resumed. The reason given is: {@shown.reason}",
                  accept: "Dissolve it",
                  is_destructive: true,
                ) {
                  await Server.motions.agree(@decision.seen)
                }
              }
            >
              "Agree to dissolve"
            </button>
          }
          if is_secretary {
            <button on.click={await Server.motions.withdraw(@decision.seen)}>
              "Withdraw the proposal"
            </button>
          }
        </div>
      }
    </div>
  </div>
}

pub view WaitingAnswer(name: Str, recorded: Unsigned<ShownAnswer>, is_secretary: Bool) {
  live shown = recorded.shown
  live decision = calls.deciding_on(recorded.shown)

  <p role="status">
    "{@shown.recorder} has recorded that {name} " <strong>{@shown.answer.name}</strong>
    ". That's waiting for a teller other than {@shown.recorder} to witness it."
  </p>
  if recorded.reader_may_sign or is_secretary {
    <div class="row">
      if recorded.reader_may_sign {
        <button
          class="primary"
          on.click={
            if await dialog.confirm(
              "Witness that {name} {@shown.answer.name}?",
              detail: consequence(name, @shown.answer),
              accept: "Witness it",
              is_destructive: @shown.answer is :declined,
            ) {
              await Server.answering.witness(@decision.seen)
            }
          }
        >
          "Witness his answer"
        </button>
      }
      if is_secretary {
        <button on.click={await Server.answering.withdraw(@decision.seen)}>
          "Withdraw the answer"
        </button>
      }
    </div>
  }
}

pub fn consequence(name: Str, answer: Answer) -> Text {
  match answer {
    :accepted => "This ends the election, and can't be taken back."
    :declined => "Voting starts again without the name of {name}. This can't be taken back."
  }
}
