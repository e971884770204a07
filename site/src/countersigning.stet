// What a secretary has set down, while it waits for a teller's signature.
import calls
import widgets/dialog
import ../../src/motions { ShownMotion }
import ../../src/room { Unsigned }

pub view MotionNotice(motion: Unsigned<ShownMotion>, is_secretary: Bool) {
  live shown = motion.shown
  live decision = calls.deciding_on(motion.shown)

  <div class="alert warning motion" role="status">
    <div class="stack">
      <strong>"{@shown.proposer} proposes to dissolve the election"</strong>
      <blockquote>{@shown.reason}</blockquote>
      <p>"It goes on as usual unless a teller other than {@shown.proposer} agrees."</p>
      if motion.reader_may_sign or is_secretary {
        <div class="row">
          if motion.reader_may_sign {
            <button
              on.click={
                if await dialog.confirm(
                  "Dissolve the election?",
                  detail: "It ends with no abbot, and can't be resumed. The reason given is: {@shown.reason}",
                  accept: "Dissolve it",
                  is_destructive: true,
                ) {
                  await Server.motions.agree(@decision.seen)
                }
              }
            >
              "Agree to dissolve"
            </button>
          }
          if is_secretary {
            <button on.click={await Server.motions.withdraw(@decision.seen)}>
              "Withdraw the proposal"
            </button>
          }
        </div>
      }
    </div>
  </div>
}
