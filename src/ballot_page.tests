// How the scenes mark and cast a ballot on the page, whether it's an elector's own or a carried
// one.
import test_server { NetworkMode }
import test_tabs { BrowserTab, css, role }

pub const cast_button = css(".ballot button")

pub fn name_on_ballot(name: Str) -> Text { css(".ballot label", text: name) }

pub type Hand = keyboard | finger | mouse

// How far a voter has got: he has ticked a name, been asked whether he's sure, or sent it.
pub type Reached = ticked | asked | sent

// `choice` is a name, or "A blank ballot".
pub fn cast_on_page(tab: BrowserTab, choice: Str, hand: Hand = :mouse) {
  go_as_far_as(tab, :asked, choice, hand: hand)
  use_control(tab, hand, "Put it in the urn", ["tab", "enter"])
}

// If he gets as far as sending it, the network holds it up in this way.
pub fn go_as_far_as(
  tab: BrowserTab,
  reached: Reached,
  choice: Str,
  hand: Hand = :mouse,
  network: NetworkMode = :late_request(20s),
) {
  if hand is :keyboard { tab.focus(role(:radio, choice)) }
  use_control(tab, hand, name_on_ballot(choice), ["space"])
  if reached is :ticked { return }
  use_control(tab, hand, cast_button, ["enter"])
  if reached is :asked { return }
  tab.set_network(network)
  tab.click("Put it in the urn")
}

fn use_control(tab: BrowserTab, hand: Hand, target: Str, keys: [Str]) {
  match hand {
    :keyboard => for key in keys { tab.press(key) }
    :finger => tab.tap(target)
    :mouse => tab.click(target)
  }
}
